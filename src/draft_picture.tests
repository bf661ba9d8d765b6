import ./report
import ./samples { Outcome }
import ./weaver

// Returns the picture, and the report that's printed with it.
fn drawn(
  typed: Str,
  width: Int = 200,
  border: Size = 0,
  length: Size? = none,
  sett: estimate.Sett? = none,
) -> (Text, Text) {
  limits = compare.Limits { width, max_skip: 9, border }
  Outcome { phrase: words, trials, design } = samples.outcome_of(typed, limits)
  piece = Piece(design.draft, length else (width - 1), border)
  needs = sett.map(given => estimate.of(piece, given))
  (
    draw(words, design, piece, needs),
    report.comparison(trials, design.mapping) + report.instructions(words, design, piece, needs),
  )
}

// The last is wider than the narrowest page.
const phrases: List<Text> = ["A", "Ada Lovelace", "Zoë Юля 1848", "A Name in the Coverlet"]

// The column and row of each mark of these classes, counting cells from the page's corner.
fn marks(picture: Str, classes: [Str]) -> List<(Int, Int)> {
  elements(picture, classes)
    .map(line => (weaver.attribute(line, "x") / cell, weaver.attribute(line, "y") / cell))
}

fn thread_marks(picture: Str) -> List<(Int, Int)> {
  marks(picture, ["letter-thread", "added-thread"])
}

// The classes of the labels above the threads.
const label_classes: [Str] = ["letter", "mirrored", "added"]

fn words_in(picture: Str, classes: [Str]) -> List<Text> {
  elements(picture, classes).map(line => "{line.trim_suffix("</text>").cut('>').1 else ""}")
}

fn elements(picture: Str, classes: [Str]) -> List<Text> {
  picture.lines()
    .filter(line => classes.any(class => line.contains(" class='{class}'")))
    .map(line => "{line}")
}

fn shaft_at(row: Int) -> Int { threading_top / cell + 4 - row }

test "the threading is the printed one, with each letter above its thread" {
  (picture, printed) = drawn(each("A", "Ada Lovelace", "Zoë Юля 1848"))
  labels = weaver.cells(printed, "Letter")
  threads = thread_marks(picture)
  columns = threads.map(((column, _)) => column)
  expect columns == List.filled_by(labels.size, at => margin / cell + at)
  expect threads.map(((_, row)) => "{shaft_at(row)}") == weaver.cells(printed, "Shaft")
  expect words_in(picture, label_classes) == labels
  expect marks(picture, label_classes).map(((column, _)) => column) == columns

  added = marks(picture, ["added-thread"])
  for at, thread in threads { expect added.has(thread) == (labels[at] == "+") }
}

test "the drawdown is what the threading, the tie-up and the printed rows weave" {
  (picture, printed) = drawn(each("A", "Ada Lovelace", "A Name in the Coverlet"))
  threads = thread_marks(picture)
  lifts = marks(picture, ["lift"])
  treadles = marks(picture, ["row"]).map(((column, _)) => column)
  names = words_in(picture, ["treadle"])
  first_treadle = marks(picture, ["treadle"])[0].0
  expect treadles.map(treadle => names[treadle - first_treadle]) == weaver.cells(printed, "Row")

  woven = treadles.map(
    treadle => threads.map(((_, row)) => if lifts.has((treadle, row)) { "|" } else { "-" }).join("")
  )
  expect weaver.look_at(picture, "grid", cell) == woven
}

test "each row of the drawdown is level with the mark for its treadle" {
  (picture, _) = drawn(each(phrases))
  placed = picture.lines().filter(line => line.starts_with("<use "))
  expect placed.map(line => weaver.attribute(line, "y"))
    == marks(picture, ["row"]).map(((_, row)) => row * cell)
}

// Each number, with the column and row of its cell.
fn numbers(picture: Str) -> List<(Text, Int, Int)> {
  words = words_in(picture, ["number"])
  cells = marks(picture, ["number"])
  List.filled_by(words.size, at => (words[at], cells[at].0, cells[at].1))
}

test "each thread is level with the number of its shaft" {
  (picture, printed) = drawn(each(phrases))
  threads = thread_marks(picture)
  shafts = numbers(picture).filter(((_, column, _)) => column < threads[0].0)
  expect shafts.map(((number, _, _)) => number).sorted() == ["1", "2", "3", "4"]

  by_row = Map.of(shafts, ((number, _, row)) => (row, number))
  expect threads.map(((_, row)) => by_row[row]) == weaver.cells(printed, "Shaft")
}

test "the first and every fifth column and row has its own number" {
  (picture, _) = drawn(each(phrases))
  labels = marks(picture, label_classes)
  rows = marks(picture, ["row"])
  last_treadle = marks(picture, ["treadle"])[3].0
  var expected = List<(Text, Int, Int)>()
  for count in 1..=labels.size {
    if count > 1 and count % 5 != 0 { continue }
    expected.push(("{count}", labels[count - 1].0, labels[count - 1].1 - 1))
    expected.push(("{count}", last_treadle + 2, rows[count - 1].1))
  }

  expect numbers(picture).filter(((_, column, _)) => column >= labels[0].0).sorted()
    == expected.sorted()
}

test "the two shaded columns are the ends of the phrase, and the threading turns on each" {
  (picture, printed) = drawn(each(phrases))
  threads = thread_marks(picture)
  labels = words_in(picture, label_classes)
  grid = elements(picture, ["grid"])[0]
  shaded = elements(picture, ["turn"])
  turns = marks(picture, ["turn"]).map(((column, _)) => column - threads[0].0)
  expect turns == [0, weaver.phrase_end(printed) - 1]

  for at, turn in turns {
    expect weaver.attribute(shaded[at], "width") == cell
    for name in ["y", "height"] {
      expect weaver.attribute(shaded[at], name) == weaver.attribute(grid, name)
    }

    for left in 0..threads.size {
      right = (2 * turn - left).floor_mod(threads.size)
      expect threads[left].1 == threads[right].1 and labels[left] == labels[right]
    }
  }

  // The shading is opaque, so it would hide a thread that was drawn before it.
  expect elements(picture, ["turn", "letter-thread", "added-thread"])[..2] == shaded
}

test "the bold letters spell the phrase once" {
  expect words_in(drawn("Zoë & Юля, 1848").0, ["letter"]).join("") == "ZOËЮЛЯ1848"
}

test "the notes are the printed directions, the chosen mapping and its key" {
  (picture, printed) = drawn(each(phrases), border: each(0, 12))
  lines = printed.lines().map(line => "{line}")
  directions = lines.filter(
    line => ["The ", "Thread ", "Weave ", "Follow "].any(opening => line.starts_with(opening))
  )
  chosen = lines.first_where(line => line.ends_with("<- chosen")) else panic("one was chosen")
  legend: List<Text> = [
    "The tie-up, at the top right, marks the shafts to lift. The mirrors are shaded.",
    "",
    "Mapping: {chosen.cut_text("  ").0}",
  ]
  key = List.filled_by(4, at => "Shaft {at + 1}: {weaver.key(printed, at + 1)}")
  expect words_in(picture, ["note"]) == directions + legend + key
}

test "a sett adds the printed size, heddles and yarn to the notes, before the mapping" {
  (picture, printed) = drawn("Ada", border: 12, sett: 24)
  others = words_in(drawn("Ada", border: 12).0, ["note"])
  gap = others.find("") else panic("a blank line comes before the mapping")
  added = printed.lines().last_items(5).map(line => "{line}")
  expect added[1].starts_with("Size on the loom: ")
  expect words_in(picture, ["note"]) == others[..gap] + added + others[gap..]
}

// Eight pixels a character is generous for ordinary words in a font of 13.
test "the narrowest page has room for the notes on the largest piece" {
  piece = Piece(samples.draft_of([1], spare: 247_995), 250_000, border: 1000)
  for line in wording.directions(piece) + wording.supplies(estimate.of(piece, 1)) {
    expect margin + 8 * line.size <= least_page_width
  }
}

fn without_notes(picture: Str) -> List<Str> {
  picture.cut_text("class='note'").0
    .lines()
    .filter(line => not line.starts_with("<svg ") and not line.contains("class='paper'"))
}

test "the sheet draws the same whole repeat, whatever the border and length" {
  (picture, _) = drawn("Ada Lovelace", 99 + 2 * 6, border: 6, length: each(14, 501))
  expect without_notes(picture) == without_notes(drawn("Ada Lovelace", 99).0)
}

// Both keys have each of A to Z and each label once, and every label is on its thread's shaft.
fn check_key(typed: Str) {
  (picture, printed) = drawn(typed)
  labels = weaver.cells(printed, "Letter")
  shafts = weaver.cells(printed, "Shaft")
  alphabet = "ABCDEFGHIJKLMNOPQRSTUVWXYZ".char_list().map(char => "{char}")
  for sheet in [printed, words_in(picture, ["note"]).join("\n")] {
    var listed = List<Text>()
    for shaft in 1..=4 {
      entries = weaver.key(sheet, shaft).split(' ').map(word => "{word.trim_suffix("\u{200e}")}")
      plain = entries[0].char_list().map(char => "{char}")
      var others = List<Text>()
      for at, label in labels {
        if shafts[at] != "{shaft}" or label == "+" { continue }
        if alphabet.has(label) { expect plain.has(label) } else { others.push_unique(label) }
      }

      expect entries[1..] == others
      listed += plain
    }

    expect listed.sorted() == alphabet
  }
}

const characters: List<Char> = "aEzëËéøßẞıяЯ花שר٣ʻ019²〇㊉ǆ+ ".char_list()

type Picks = List<u8> where it.size <= 16

test "the key decodes every thread of any phrase, in print and on the sheet" (picks: Picks) {
  check_key(picks.map(pick => "{characters[Int(pick) % characters.size]}").join("") + "n")
}

test "a weaver who has only this sheet gets the printed cloth" {
  width = each(99, 100, 241)
  (picture, printed) = drawn(each(phrases), width)
  directions = words_in(picture, ["note"]).join("\n")
  threads = weaver.follow(directions, "Thread columns ", thread_marks(picture).sorted())
  rows =
    weaver.follow(directions, "Weave rows ", marks(picture, ["row"]).sorted_by(((_, row)) => row))
  lifts = marks(picture, ["lift"])
  woven = rows.map(
    ((treadle, _)) => threads
      .map(((_, row)) => if lifts.has((treadle, row)) { "|" } else { "-" })
      .join("")
  )
  expect threads.size == width
  expect woven == weaver.weave(printed)
}

test "every mark is on the page, and each note is below all that comes before it" {
  (picture, _) = drawn(each(phrases), border: each(0, 12), sett: each(none, 24))
  paper = elements(picture, ["paper"])[0]
  (width, height) = (weaver.attribute(paper, "width"), weaver.attribute(paper, "height"))
  expect picture.contains("viewBox=\"0 0 {width} {height}\"")

  var lowest = 0
  for line in picture.lines() {
    if not line.contains(" y='") { continue }
    (x, y) = (weaver.attribute(line, "x"), weaver.attribute(line, "y"))
    expect 0 <= x <= width - cell and 0 <= y <= height - cell
    if line.contains("class='note'") { expect y >= lowest + cell }
    lowest = max(lowest, y)
  }
}

test "a phrase can't add markup" {
  expect words_in(drawn("<b>Ann & Jo").0, ["title"]) == ["&lt;b&gt;Ann &amp; Jo"]
}

fn room_for_title(picture: Str) -> Int {
  weaver.attribute(elements(picture, ["paper"])[0], "width")
    - weaver.attribute(elements(picture, ["title"])[0], "x")
}

// An em dash is as wide as the font's size.
test "a title with a long ornament isn't cut off" {
  expect room_for_title(drawn("{"—".repeat(26)} Emma").0) > 26 * 28
}

test "the page has an em for each character of the title, however few are woven" (count: u8) {
  typed = "{each("Emma", "Elizabeth Atwater")}{each("~", "♥", " —").repeat(count)}"
  (picture, _) = drawn(typed)
  expect picture.contains(".title \{ font: 28px")
  expect room_for_title(picture) >= 28 * typed.char_count()
}

// These letters all take one place in the alphabet, so every mapping puts them on one line.
test "the page has an em for each character of the key" {
  count = each(1, 24, 40)
  typed = List.filled_by(count, at => "{Char.of(u32(0x4e00 + 26 * at)) else panic("it's Chinese")}")
  check_key(typed.join(""))

  (picture, _) = drawn(typed.join(""))
  page_width = weaver.attribute(elements(picture, ["paper"])[0], "width")
  left = weaver.attribute(elements(picture, ["note"])[0], "x")
  expect picture.contains(".note \{ font-size: 13px")
  for line in words_in(picture, ["note"]).last_items(4) {
    expect left + 13 * line.char_count() <= page_width
  }
}
