// These tests run the real main on a simulated machine.
import file_details
import server/scenarios { CommandResult, main_host, run_command, read_file, write_file }
import ./by_hand
import ./estimate { Sett }
import ./mapping { Mapping }
import ./weaver
import ./end_to_end/weaving {
  Limit, Name, SmallWidth, advised, capitals, check_by_weaving, check_ground_and_picture, name_from,
}

pub fn with_tool(scene: fn()) { scenarios.run(main, autostart: false, scene) }

const reports = embed "golden/"

pub fn golden(file: Str) -> Text {
  (_, bytes) = reports.first_where(((name, _)) => name == file) else panic("it's in golden/")
  bytes.utf8_lossy()
}

pub fn check_report(arguments: Str, file: Str) {
  expect run_command(arguments) == CommandResult { exit_code: 0, stdout: golden(file) }
}

// The option that names this mapping, if there is one.
pub fn naming(named: Mapping?) -> Text { named.map(each => "--mapping '{each}'") else "" }

// The mapping's name on a line of the printed comparison.
pub fn name_on(mapping_line: Str) -> Str { mapping_line.cut_text("  ").0 }

// The draft and the cloth in the default folder.
pub fn pictures() -> (Text?, Text?) {
  (read_file("coverlet/draft.svg"), read_file("coverlet/cloth.svg"))
}

// Runs the command over two old pictures, and expects it to leave both as they were.
pub fn run_over_old_pictures(arguments: Str) -> CommandResult {
  write_file("coverlet/draft.svg", "old draft")
  write_file("coverlet/cloth.svg", "old cloth")
  result = run_command(arguments)
  expect pictures() == ("old draft", "old cloth")
  result
}

pub fn mode_of(path: Path) -> Int? {
  main_host().run_function(() => file_details.metadata(path, follow: false)?.mode)
}

// Every name on the disk, with its identity, size, time, mode and contents.
pub fn all_files() -> List<(Text, io.Stat?, Int?, Text?)> {
  main_host().run_function(() => io.walk(".", _ => true)).map(entry => {
    // A folder's time changes when a temporary file comes and goes.
    stat = if entry.stat.kind == :folder { none } else { some(entry.stat) }
    (entry.name, stat, mode_of(entry.path), read_file(entry.name))
  })
}

test "the report compares the mappings, and spells out the chosen one" with scenarios {
  with_tool(() => {
    result = run_command("Ada --width 21")
    expect result.exit_code == 0
    expect result.stdout.starts_with("""
      cycle 1234     clarity 22.6%, longest skip 5
      cycle 1243     clarity 23.1%, longest skip 3
      """)
    expect result.stdout.contains("quarters 1234  clarity 30.1%, longest skip 5  <- chosen\n")
    expect result.stdout.contains("""
      Shaft 1: ABCDEFG
      Shaft 2: HIJKLMN
      Shaft 3: OPQRSTU
      Shaft 4: VWXYZ

      Column  1  2  3  4  5  6  7  8  9  10  11  12
      Letter  A  +  D  +  A  +  +  +  A  +   D   +
      Shaft   1  4  1  2  1  2  3  2  1  2   1   4
      Row     D  D  A  A  A  B  B  A  A  A   D   D

      The phrase is in columns 1-7, and then mirrored. A + marks an added thread.
      Thread columns 9-12, then 1-12, then 1-5: 21 threads.
      Weave rows 9-12, then 1-12, then 1-4: 20 rows.
      Follow each row with one of thin yarn (tabby), lifting 1 and 3, then 2 and 4, in turn.
      Row A lifts 3 and 4, B lifts 1 and 4, C lifts 1 and 2, D lifts 2 and 3.
      """)
  })
}

test "the widest cloth can be woven" with scenarios {
  set_time_limit(120s)
  with_tool(() => check_report("Ada --width 250000", "widest.txt"))
}

// The first mapping puts A and B in one block, so the yarn has to skip them all.
test "the skip limit is 9 unless another is given" with scenarios {
  (name, verdict) =
    each(("CBABABABABC", "longest skip 9"), ("CBABABABABAD", "rejected: skips 10 threads"))
  with_tool(() => {
    expect run_command("{name} -w 99").stdout.lines()[0].contains(verdict)
  })
}

test "if every mapping is rejected, the weaver is told what to change" with scenarios {
  (options, verdict, advice) = each(
    ("-w 21 -s 2", "skips 3 threads", "Try --max-skip 3, or reword the phrase"),
    ("-w 8", "needs a width of 9", "The phrase and its mirror image need a --width of at least 9"),
  )
  with_tool(() => {
    result = run_command("Ada {options}")
    expect result.exit_code == 1
    expect result.stdout.contains("cycle 1243     rejected: {verdict}\n")
    expect result.stderr == "coverlet: every mapping was rejected. {advice}.\n"
    expect read_file("coverlet/cloth.svg") is none and read_file("coverlet/draft.svg") is none
  })
}

test "a run that's rejected prints every mapping's line, and saves nothing" with scenarios {
  (options, file, subject, skip) = each(
    ("--max-skip 2", "all_rejected.txt", "every mapping", 3),
    ("--max-skip 4 --mapping 'quarters 1234'", "named_rejected.txt", "quarters 1234", 5),
  )
  with_tool(() => {
    before = all_files()
    expect run_command("Ada --width 21 {options}") == CommandResult {
      exit_code: 1,
      stdout: golden(file),
      stderr: "coverlet: {subject} was rejected. Try --max-skip {skip}, or reword the phrase.\n",
    }

    expect all_files() == before
  })
}

test "a whole piece is spelled out" with scenarios {
  (arguments, file) = each(
    ("Elizabeth --width 121 --length 21", "short.txt"),
    ("'Margaret Ann 1952' --width 337 --border 12 --length 431", "placemat.txt"),
    ("Ada --width 60 --border 5", "even.txt"),
    ("Elizabeth --width 41 --border 8 --length 18", "shortest.txt"),
    ("Elizabeth --width 121 --sett 20", "sett.txt"),
    ("'Margaret Ann 1952' --width 337 --border 12 --length 1200 --sett 24", "runner.txt"),
    ("Emma --width 50 --border 4 --length 10 --sett 200", "finest_sett.txt"),
  )
  with_tool(() => check_report(arguments, file))
}

test "if the borders leave no field, the needed widths include them" with scenarios {
  width = each(1, 21, 24, 25)
  length = each("", "--length 26")
  with_tool(() => {
    result = run_command("Elizabeth --width {width} --border 12 {length}")
    expect result.exit_code == 1 and result.stdout == golden("no_field.txt")
    expect result.stderr.ends_with("--width of at least 43.\n") and pictures() == (none, none)
    expect run_command("Elizabeth --width 42 --border 12 {length}").exit_code == 1
    expect run_command("Elizabeth --width 43 --border 12 {length}").exit_code == 0
  })
}

type ShortName = List<phrase.Place> where 1 <= it.size <= 7
type FieldWidth = Int where 29 <= it <= 70  // These hold any short name, by any mapping.
type FieldLength = Int where 2 <= it <= 90
type SmallBorder = Int where 4 <= it <= 13

// Runs the command for a piece, and holds it to the square cloth that's as wide as its field.
fn check_piece(
  name: Str,
  field_width: Int,
  field_length: Int,
  border: Int,
  named: Mapping? = none,
) {
  (width, length) = (field_width + 2 * border, field_length + 2 * border)
  framing = if border == 0 { "" } else { "--border {border}" }
  square = run_command("{name} -w {field_width} {naming(named)}").stdout
  result = run_command("{name} -w {width} --length {length} {framing} {naming(named)} -o woven")
  expect result.exit_code == 0

  printed = result.stdout
  expect lines_without(printed, ["Thread a border ", "Weave ", "Saved "])
    == lines_without(square, ["Weave ", "Saved "])
  expect weaver.thread_loom(printed).shafts
    == by_hand.bordered(weaver.thread_loom(square).shafts, border)
  expect weaver.row_order(printed) == by_hand.rows(weaver.repeat_shafts(printed), length, border)
  expect printed.lines()
    .any(line => line.starts_with("Weave rows ") and line.ends_with(": {field_length} rows."))

  cloth = weaver.weave(printed)
  expect cloth.size == length
  expect weaver.longest_skip(cloth) <= weaver.longest_skip(weaver.weave(square))
  check_ground_and_picture(printed, cloth)
}

fn lines_without(text: Str, openings: [Str]) -> List<Str> {
  text.lines().filter(line => not openings.any(opening => line.starts_with(opening)))
}

test "any piece has its square's threading, and the borders and rows that I'd work out by hand" (
  places: ShortName,
  width: FieldWidth,
  length: FieldLength,
  border: SmallBorder?,
) with scenarios {
  with_tool(() => check_piece(name_from(places), width, length, border else 0))
}

// This name's repeat has 12 rows.
test "so does the shortest, and one that's a row either side of whole repeats" with scenarios {
  length = each(2, 3, 11, 12, 13, 23, 24, 25)
  border = each(0, 4, 7)
  with_tool(() => check_piece("ADA", 50, length, border))
}

test "a sett adds only what I'd work out by hand from the printed directions" (
  places: ShortName,
  field_width: FieldWidth,
  field_length: FieldLength?,
  border: SmallBorder?,
  sett: Sett,
) with scenarios {
  both_borders = 2 * (border else 0)
  var arguments = "{name_from(places)} -w {field_width + both_borders}"
  if border is some(threads) { arguments.add(" --border {threads}") }
  if field_length is some(rows) { arguments.add(" --length {rows + both_borders}") }
  with_tool(() => check_sett(arguments, sett))
}

fn check_sett(arguments: Str, sett: Sett) {
  plain = run_command(arguments).stdout
  added = by_hand.supplies(weaver.thread_loom(plain).shafts, weaver.row_order(plain).size, sett)
  expect run_command("{arguments} --sett {sett}")
    == CommandResult { exit_code: 0, stdout: plain.replace("\nSaved ", "\n{added}\n\nSaved ") }
}

test "a named mapping is spelled out, however low its score" with scenarios {
  (arguments, name, file) = each(
    ("Sarah --width 337", "zigzag 1234", "runner_up.txt"),
    ("Elizabeth --width 121", "zigzag 1234", "least_clear.txt"),
    ("Elizabeth --width 121", "threes 1234", "winner.txt"),
    ("'Mary Lee' --width 161 --border 9 --length 120 --sett 20", "pairs 1324", "named_piece.txt"),
    ("'Zoë 2002' --width 121", "cycle 1234", "named_key.txt"),
    ("Ada --width 60", "common 1324", "named_even.txt"),
  )
  with_tool(() => {
    check_report("{arguments} --mapping '{name}'", file)
    expect pictures().0 is some(draft) and draft.contains(">Mapping: {name}<")
  })
}

// In the first two cases another mapping is sound. In the others none is, but another needs less.
test "a named mapping that's rejected isn't woven, and the advice is for that mapping"
    with scenarios {
  (options, advice) = each(
    ("-w 21 -s 4", "Try --max-skip 5, or reword the phrase"),
    ("-w 12", "The phrase and its mirror image need a --width of at least 13"),
    ("-w 21 -s 2", "Try --max-skip 5, or reword the phrase"),
    ("-w 8 --border 4", "The phrase and its mirror image need a --width of at least 21"),
  )
  with_tool(() => {
    lines = run_command("Ada {options} -o unnamed").stdout.lines()[..18].join("\n")
    expect run_over_old_pictures("Ada {options} --mapping 'quarters 1234'") == CommandResult {
      exit_code: 1,
      stdout: "{lines.replace("  <- chosen", "")}\n",
      stderr: "coverlet: quarters 1234 was rejected. {advice}.\n",
    }
  })
}

test "naming a mapping moves only the mark, and naming the winner changes nothing" (
  places: ShortName,
  width: SmallWidth,
  max_skip: Limit,
  border: SmallBorder?,
  named: Mapping,
) with scenarios {
  var arguments = "{name_from(places)} -w {width} -s {max_skip} --length 40 --sett 12"
  if border is some(threads) { arguments.add(" --border {threads}") }
  with_tool(() => {
    unnamed = run_command(arguments)
    lines = unnamed.stdout.lines()[..18]
    if lines.first_where(line => line.ends_with("<- chosen")) is some(winner) {
      before = pictures()
      expect run_command("{arguments} --mapping '{name_on(winner)}'") == unnamed
      expect pictures() == before
    }

    result = run_command("{arguments} {naming(named)}")
    for at, line in lines {
      is_woven = name_on(line) == named.name() and not line.contains("rejected")
      mark = if is_woven { "  <- chosen" } else { "" }
      expect result.stdout.lines()[at] == line.trim_suffix("  <- chosen") + mark
    }

    expect result.exit_code == if result.stdout.contains("<- chosen") { 0 } else { 1 }
  })
}

test "a weaver who names a mapping and takes the advice gets sound cloth from its key" (
  places: Name,
  first_width: SmallWidth,
  first_limit: Limit,
  named: Mapping,
) with scenarios {
  name = name_from(places)
  arguments = "{name} -s {first_limit} {naming(named)}"
  with_tool(() => {
    width = advised("{arguments} -w {first_width}", "at least ") else first_width
    max_skip = advised("{arguments} -w {width}", "--max-skip ") else first_limit
    check_by_weaving(capitals(name), width, max_skip, named)

    sheet = read_file("woven/draft.svg") else panic("it was saved")
    expect sheet.contains(">Mapping: {named}<")
    for shaft in 1..=4 {
      expect sheet.contains(">Shaft {shaft}: {named.letters_on(shaft)}<")
    }
  })
}

test "a named mapping's borders, rows and supplies are those that I'd work out by hand" (
  places: ShortName,
  width: FieldWidth,
  length: FieldLength,
  border: SmallBorder,
  sett: Sett,
  named: Mapping,
) with scenarios {
  name = "{name_from(places)} -s {width}"  // No mapping is rejected at this limit.
  size = "-w {width + 2 * border} --length {length + 2 * border} --border {border}"
  with_tool(() => {
    check_piece(name, width, length, border, named)
    check_sett("{name} {size} {naming(named)}", sett)
  })
}
