// What --mapping weaves, and what it leaves as it was.
import server/scenarios { read_file, run_command }
import ../estimate { Sett }
import ../main { check_report, name_on, naming, pictures, with_tool }
import ../mapping { Mapping }
import ./pieces { FieldLength, FieldWidth, ShortName, SmallBorder, check_piece, check_sett }
import ./weaving { Limit, Name, SmallWidth, advised, capitals, check_by_weaving, name_from }

test "a named mapping is spelled out, however low its score" with scenarios {
  (arguments, name, file) = each(
    ("Sarah --width 337", "zigzag 1234", "runner_up.txt"),
    ("Elizabeth --width 121", "zigzag 1234", "least_clear.txt"),
    ("Elizabeth --width 121", "threes 1234", "winner.txt"),
    ("'Mary Lee' --width 161 --border 9 --length 120 --sett 20", "pairs 1324", "named_piece.txt"),
    ("'Zoë 2002' --width 121", "cycle 1234", "named_key.txt"),
    ("Ada --width 60", "common 1324", "named_even.txt"),
  )
  with_tool(() => {
    check_report("{arguments} --mapping '{name}'", file)
    expect pictures().0 is some(draft) and draft.contains(">Mapping: {name}<")
  })
}

test "naming a mapping moves only the mark, and naming the winner changes nothing" (
  places: ShortName,
  width: SmallWidth,
  max_skip: Limit,
  border: SmallBorder?,
  named: Mapping,
) with scenarios {
  var arguments = "{name_from(places)} -w {width} -s {max_skip} --length 40 --sett 12"
  if border is some(threads) { arguments.add(" --border {threads}") }
  with_tool(() => {
    unnamed = run_command(arguments)
    lines = unnamed.stdout.lines()[..18]
    if lines.first_where(line => line.ends_with("<- chosen")) is some(winner) {
      before = pictures()
      expect run_command("{arguments} --mapping '{name_on(winner)}'") == unnamed
      expect pictures() == before
    }

    result = run_command("{arguments} {naming(named)}")
    for at, line in lines {
      is_woven = name_on(line) == named.name() and not line.contains("rejected")
      mark = if is_woven { "  <- chosen" } else { "" }
      expect result.stdout.lines()[at] == line.trim_suffix("  <- chosen") + mark
    }

    expect result.exit_code == if result.stdout.contains("<- chosen") { 0 } else { 1 }
  })
}

test "a weaver who names a mapping and takes the advice gets sound cloth from its key" (
  places: Name,
  first_width: SmallWidth,
  first_limit: Limit,
  named: Mapping,
) with scenarios {
  name = name_from(places)
  arguments = "{name} -s {first_limit} {naming(named)}"
  with_tool(() => {
    width = advised("{arguments} -w {first_width}", "at least ") else first_width
    max_skip = advised("{arguments} -w {width}", "--max-skip ") else first_limit
    check_by_weaving(capitals(name), width, max_skip, named)

    sheet = read_file("woven/draft.svg") else panic("it was saved")
    expect sheet.contains(">Mapping: {named}<")
    for shaft in 1..=4 {
      expect sheet.contains(">Shaft {shaft}: {named.letters_on(shaft)}<")
    }
  })
}

test "a named mapping's borders, rows and supplies are those that I'd work out by hand" (
  places: ShortName,
  width: FieldWidth,
  length: FieldLength,
  border: SmallBorder,
  sett: Sett,
  named: Mapping,
) with scenarios {
  name = "{name_from(places)} -s {width}"  // No mapping is rejected at this limit.
  size = "-w {width + 2 * border} --length {length + 2 * border} --border {border}"
  with_tool(() => {
    check_piece(name, width, length, border, named)
    check_sett("{name} {size} {naming(named)}", sett)
  })
}
