// What --border, --length and --sett add to a square cloth.
import server/scenarios { CommandResult, run_command }
import ../by_hand
import ../estimate { Sett }
import ../main { check_report, naming, with_tool }
import ../mapping { Mapping }
import ../phrase
import ../weaver
import ./weaving { check_ground_and_picture, name_from }

test "a whole piece is spelled out" with scenarios {
  (arguments, file) = each(
    ("Elizabeth --width 121 --length 21", "short.txt"),
    ("'Margaret Ann 1952' --width 337 --border 12 --length 431", "placemat.txt"),
    ("Ada --width 60 --border 5", "even.txt"),
    ("Elizabeth --width 41 --border 8 --length 18", "shortest.txt"),
    ("Elizabeth --width 121 --sett 20", "sett.txt"),
    ("'Margaret Ann 1952' --width 337 --border 12 --length 1200 --sett 24", "runner.txt"),
    ("Emma --width 50 --border 4 --length 10 --sett 200", "finest_sett.txt"),
  )
  with_tool(() => check_report(arguments, file))
}

pub type ShortName = List<phrase.Place> where 1 <= it.size <= 7
pub type FieldWidth = Int where 29 <= it <= 70  // These hold any short name, by any mapping.
pub type FieldLength = Int where 2 <= it <= 90
pub type SmallBorder = Int where 4 <= it <= 13

fn lines_without(text: Str, openings: [Str]) -> List<Str> {
  text.lines().filter(line => not openings.any(opening => line.starts_with(opening)))
}

// Runs the command for a piece, and holds it to the square cloth that's as wide as its field.
pub fn check_piece(
  name: Str,
  field_width: Int,
  field_length: Int,
  border: Int,
  named: Mapping? = none,
) {
  (width, length) = (field_width + 2 * border, field_length + 2 * border)
  framing = if border == 0 { "" } else { "--border {border}" }
  square = run_command("{name} -w {field_width} {naming(named)}").stdout
  result = run_command("{name} -w {width} --length {length} {framing} {naming(named)} -o woven")
  expect result.exit_code == 0

  printed = result.stdout
  expect lines_without(printed, ["Thread a border ", "Weave ", "Saved "])
    == lines_without(square, ["Weave ", "Saved "])
  expect weaver.thread_loom(printed).shafts
    == by_hand.bordered(weaver.thread_loom(square).shafts, border)
  expect weaver.row_order(printed) == by_hand.rows(weaver.repeat_shafts(printed), length, border)
  expect printed.lines()
    .any(line => line.starts_with("Weave rows ") and line.ends_with(": {field_length} rows."))

  cloth = weaver.weave(printed)
  expect cloth.size == length
  expect weaver.longest_skip(cloth) <= weaver.longest_skip(weaver.weave(square))
  check_ground_and_picture(printed, cloth)
}

test "any piece has its square's threading, and the borders and rows that I'd work out by hand" (
  places: ShortName,
  width: FieldWidth,
  length: FieldLength,
  border: SmallBorder?,
) with scenarios {
  with_tool(() => check_piece(name_from(places), width, length, border else 0))
}

// This name's repeat has 12 rows.
test "the shortest piece has the rows that I'd work out by hand, as does one near whole repeats"
    with scenarios {
  length = each(2, 3, 11, 12, 13, 23, 24, 25)
  border = each(0, 4, 7)
  with_tool(() => check_piece("ADA", 50, length, border))
}

pub fn check_sett(arguments: Str, sett: Sett) {
  plain = run_command(arguments).stdout
  added = by_hand.supplies(weaver.thread_loom(plain).shafts, weaver.row_order(plain).size, sett)
  expect run_command("{arguments} --sett {sett}")
    == CommandResult { exit_code: 0, stdout: plain.replace("\nSaved ", "\n{added}\n\nSaved ") }
}

test "a sett adds only what I'd work out by hand from the printed directions" (
  places: ShortName,
  field_width: FieldWidth,
  field_length: FieldLength?,
  border: SmallBorder?,
  sett: Sett,
) with scenarios {
  both_borders = 2 * (border else 0)
  var arguments = "{name_from(places)} -w {field_width + both_borders}"
  if border is some(threads) { arguments.add(" --border {threads}") }
  if field_length is some(rows) { arguments.add(" --length {rows + both_borders}") }
  with_tool(() => check_sett(arguments, sett))
}
