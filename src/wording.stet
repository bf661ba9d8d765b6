// What a draft says to the weaver, in words that the report and the pictures share.
import unicode
import ./estimate { Estimate }
import ./loom
import ./mapping { Mapping }
import ./motif { Thread }
import ./phrase { Phrase }
import ./piece { Piece, Sequence }

const added_mark = "+"

pub fn label(thread: Thread, phrase: Phrase) -> Text {
  if thread.letter is some(at) { phrase.letters[at].label } else { added_mark }
}

// A line for each shaft, with its letters from A to Z, and then the phrase's others.
pub fn key(mapping: Mapping, phrase: Phrase) -> List<Text> {
  others = phrase.beyond_a_to_z()
  loom.shafts.map(shaft => {
    var line = "Shaft {shaft}: {mapping.letters_on(shaft)}"
    for letter in others {
      if mapping.shaft(letter.place) == shaft { line.add(" {letter.label}") }
    }

    left_to_right(line)
  })
}

// How to get the whole cloth from the one repeat that's written out.
pub fn directions(piece: Piece) -> List<Text> {
  var lines: List<Text> = [
    "The phrase is in columns 1-{piece.motif_size}, and then mirrored. A {added_mark} marks an added thread.",
  ]
  lines += edge_to_edge(:threads, piece.threads, piece.across, piece.border, each => "{each.shaft}")
  lines += edge_to_edge(:rows, piece.rows, piece.along, piece.border, each => each.label())
  lines.push(
    "Follow each row with one of thin yarn (tabby), lifting 1 and 3, then 2 and 4, in turn."
  )
  lines
}

// The words that tell the directions for threads from those for rows.
table Terms | field_opening: Str | noun: Str | border_opening: Str         | border_noun: Str {
  threads   | "Thread columns"   | "threads" | "Thread a border on shafts" | "added threads"
  rows      | "Weave rows"       | "rows"    | "Weave a border of rows"    | "rows"
}

// A line for the field's threads or rows, between a line for each border, if there are any.
fn edge_to_edge<T>(
  terms: Terms,
  items: [T],
  field: Sequence,
  border: Size,
  name_of: fn(T) -> Text,
) -> List<Text> {
  field_line = "{terms.field_opening} {spans(field)}: {items.size - 2 * border} {terms.noun}."
  if border == 0 { return [field_line] }

  [
    border_line(terms, items.first_items(border), name_of),
    field_line,
    border_line(terms, items.last_items(border), name_of),
  ]
}

// A border goes around and around the ring of shafts, so just its first time around is given.
fn border_line<T>(terms: Terms, border: [T], name_of: fn(T) -> Text) -> Text {
  names = border.first_items(loom.shafts.size).map(name_of).join(" ")
  "{terms.border_opening} {names}, in turn: {border.size} {terms.border_noun}."
}

// The parts of the repeat to use, as in "5-6, then 1-6 (2 times), then 1".
fn spans(sequence: Sequence) -> Text {
  Sequence { period, before, repeats, after } = sequence
  var parts = List<Text>()
  if before > 0 { parts.push(span(period - before + 1, period)) }
  if repeats == 1 { parts.push(span(1, period)) }
  if repeats > 1 { parts.push("{span(1, period)} ({repeats} times)") }
  if after > 0 { parts.push(span(1, after)) }
  parts.join(", then ")
}

fn span(first: Int, last: Int) -> Text {
  if first == last { "{first}" } else { "{first}-{last}" }
}

// A blank line and then the estimate, or nothing if there isn't one.
pub fn supplies(estimate: Estimate?) -> List<Text> {
  needs = estimate else return []
  [
    "",
    "Size on the loom: {decimal(needs.width_tenths)} by {decimal(needs.length_tenths)} in.",
    "Heddles on shafts 1 to 4: {needs.heddles.map(count => "{count}").join(", ")}.",
    "Warp: {needs.threads} threads of {needs.thread_inches} in, {needs.warp_yards} yd.",
    "Pattern yarn and tabby: {needs.weft_yards} yd of each.",
  ]
}

fn decimal(tenths: Int) -> Text { "{tenths / 10}.{tenths % 10}" }

// Hebrew or Arabic would turn its line around, and stand above the wrong shafts. An invisible mark
// after each letter keeps it in its place.
pub fn left_to_right(text: Str) -> Text {
  var marked = ""
  for grapheme in unicode.graphemes(text) {
    marked.add(grapheme)
    if grapheme.char_list().any(char => is_right_to_left(char)) { marked.add("\u{200e}") }
  }

  marked
}

// Unicode keeps these ranges for scripts that are read from right to left.
table is_right_to_left(char: Char) -> Bool {
  '\u{590}'..='\u{8ff}'     => true
  '\u{fb1d}'..='\u{fdff}'   => true
  '\u{fe70}'..='\u{fefe}'   => true
  '\u{10800}'..='\u{10fff}' => true
  '\u{1e800}'..='\u{1efff}' => true
  else                      => false
}
