// What a draft says to the weaver, in words that the report and the pictures share.
import unicode
import ./estimate { Estimate }
import ./loom { Block }
import ./mapping { Mapping }
import ./motif { Thread }
import ./phrase { Phrase }
import ./piece { Piece }
import ./warp { Layout }

const added_mark = "+"

pub fn label(thread: Thread, phrase: Phrase) -> Text {
  if thread.letter is some(at) { phrase.letters[at].label } else { added_mark }
}

// A line for each shaft, with its letters from A to Z, and then the phrase's others.
pub fn key(mapping: Mapping, phrase: Phrase) -> List<Text> {
  others = phrase.beyond_a_to_z()
  loom.shafts.map(shaft => {
    var line = "Shaft {shaft}: {mapping.letters_on(shaft)}"
    for letter in others {
      if mapping.shaft(letter.place) == shaft { line.add(" {letter.label}") }
    }

    left_to_right(line)
  })
}

// How to get the whole cloth from the one repeat that's written out.
pub fn directions(piece: Piece) -> List<Text> {
  var lines: List<Text> = [
    "The phrase is in columns 1-{piece.across.motif_size}, and then mirrored. A {added_mark} marks an added thread.",
  ]
  lines += threading(piece) + treadling(piece)
  lines.push(
    "Follow each row with one of thin yarn (tabby), lifting 1 and 3, then 2 and 4, in turn."
  )
  lines
}

fn threading(piece: Piece) -> List<Text> {
  count = piece.threads.size - 2 * piece.border
  field = "Thread columns {sequence(piece.across, count)}: {count} threads."
  if piece.border == 0 { return [field] }

  [
    thread_border(piece.threads.first_items(piece.border)),
    field,
    thread_border(piece.threads.last_items(piece.border)),
  ]
}

fn treadling(piece: Piece) -> List<Text> {
  count = piece.rows.size - 2 * piece.border
  field = "Weave rows {sequence(piece.along, count)}: {count} rows."
  if piece.border == 0 { return [field] }

  [
    weave_border(piece.rows.first_items(piece.border)),
    field,
    weave_border(piece.rows.last_items(piece.border)),
  ]
}

fn thread_border(threads: [Thread]) -> Text {
  shafts = threads[..4].map(thread => "{thread.shaft}").join(" ")
  "Thread a border on shafts {shafts}, in turn: {threads.size} added threads."
}

fn weave_border(rows: [Block]) -> Text {
  labels = rows[..4].map(row => row.label()).join(" ")
  "Weave a border of rows {labels}, in turn: {rows.size} rows."
}

// Which parts of the repeat make up `total` threads or rows.
fn sequence(layout: Layout, total: Size) -> Text {
  period = layout.period()
  lead = layout.lead()
  repeats = layout.repeats()
  trail = total - lead - repeats * period

  var parts = List<Text>()
  if lead > 0 { parts.push(span(period - lead + 1, period)) }
  if repeats == 1 { parts.push(span(1, period)) }
  if repeats > 1 { parts.push("{span(1, period)} ({repeats} times)") }
  if trail > 0 { parts.push(span(1, trail)) }
  parts.join(", then ")
}

fn span(first: Int, last: Int) -> Text {
  if first == last { "{first}" } else { "{first}-{last}" }
}

// A blank line and then the estimate, or nothing if there isn't one.
pub fn supplies(estimate: Estimate?) -> List<Text> {
  needs = estimate else return []
  [
    "",
    "Size on the loom: {decimal(needs.width_tenths)} by {decimal(needs.length_tenths)} in.",
    "Heddles on shafts 1 to 4: {needs.heddles.map(count => "{count}").join(", ")}.",
    "Warp: {needs.threads} threads of {needs.thread_inches} in, {needs.warp_yards} yd.",
    "Pattern yarn and tabby: {needs.weft_yards} yd of each.",
  ]
}

fn decimal(tenths: Int) -> Text { "{tenths / 10}.{tenths % 10}" }

// Hebrew or Arabic would turn its line around, and stand above the wrong shafts. An invisible mark
// after each letter keeps it in its place.
pub fn left_to_right(text: Str) -> Text {
  var marked = ""
  for grapheme in unicode.graphemes(text) {
    marked.add(grapheme)
    if grapheme.char_list().any(char => is_right_to_left(char)) { marked.add("\u{200e}") }
  }

  marked
}

// Unicode keeps these ranges for scripts that are read from right to left.
table is_right_to_left(char: Char) -> Bool {
  '\u{590}'..='\u{8ff}'     => true
  '\u{fb1d}'..='\u{fdff}'   => true
  '\u{fe70}'..='\u{fefe}'   => true
  '\u{10800}'..='\u{10fff}' => true
  '\u{1e800}'..='\u{1efff}' => true
  else                      => false
}
