import ./report
import ./weaver

// Returns the picture, and the report that's printed with it.
fn drawn(typed: Str) -> (Text, Text) {
  words = phrase.parse(typed) else panic("it has letters")
  trials = compare.try_all(words, compare.Limits { width: 200, max_skip: 9 })
  design = compare.clearest(trials) else panic("it fits")
  (draw(words, design), report.instructions(words, design))
}

// The column and row of each mark of these classes, counting cells from the page's corner.
fn marks(picture: Str, classes: [Str]) -> List<(Int, Int)> {
  elements(picture, classes)
    .map(line => (weaver.attribute(line, "x") / cell, weaver.attribute(line, "y") / cell))
}

fn words_in(picture: Str, classes: [Str]) -> List<Text> {
  elements(picture, classes).map(line => "{line.trim_suffix("</text>").cut('>').1 else ""}")
}

fn elements(picture: Str, classes: [Str]) -> List<Text> {
  picture.lines()
    .filter(line => classes.any(class => line.contains(" class='{class}'")))
    .map(line => "{line}")
}

fn shaft_at(row: Int) -> Int { threading_top / cell + 4 - row }

test "the threading is the printed one, with each letter above its thread" {
  (picture, printed) = drawn(each("A", "Ada Lovelace", "Zoë Юля 1848"))
  labels = weaver.cells(printed, "Letter")
  threads = marks(picture, ["letter-thread", "added-thread"])
  columns = threads.map(((column, _)) => column)
  expect columns == List.filled_by(labels.size, at => margin / cell + at)
  expect threads.map(((_, row)) => "{shaft_at(row)}") == weaver.cells(printed, "Shaft")
  expect words_in(picture, ["letter", "mirrored", "added"]) == labels
  expect marks(picture, ["letter", "mirrored", "added"]).map(((column, _)) => column) == columns

  added = marks(picture, ["added-thread"])
  for at, thread in threads { expect added.has(thread) == (labels[at] == "+") }
}

test "the drawdown is what the threading, the tie-up and the printed rows weave" {
  (picture, printed) = drawn(each("A", "Ada Lovelace", "A Name in the Coverlet"))
  threads = marks(picture, ["letter-thread", "added-thread"])
  lifts = marks(picture, ["lift"])
  treadles = marks(picture, ["row"]).map(((column, _)) => column)
  names = words_in(picture, ["treadle"])
  first_treadle = marks(picture, ["treadle"])[0].0
  expect treadles.map(treadle => names[treadle - first_treadle]) == weaver.cells(printed, "Row")

  woven = treadles.map(
    treadle => threads.map(((_, row)) => if lifts.has((treadle, row)) { "|" } else { "-" }).join("")
  )
  expect weaver.look_at(picture, "grid", cell) == woven
}

test "a phrase can't add markup" {
  expect words_in(drawn("<b>Ann & Jo").0, ["title"]) == ["&lt;b&gt;Ann &amp; Jo"]
}
