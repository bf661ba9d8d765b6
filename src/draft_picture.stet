// Draws one repeat as a weaver's draft. The threading is at the top, with the tie-up to its right.
// Below the tie-up is the order of the rows, and below the threading is the drawdown that they
// weave.
import markup
import ./compare { Design }
import ./draft { Draft }
import ./estimate { Estimate }
import ./loom { Block, Shaft }
import ./phrase { Phrase }
import ./piece { Piece }
import ./svg
import ./wording

// Sizes are in pixels.
const cell = 16
const margin = 3 * cell
const line_height = 20
const title_em = 28           // The size of the title's font. Few characters are wider than this.
const least_page_width = 760  // This leaves room for the notes.
const threading_top = 8 * cell
const drawdown_top = threading_top + 5 * cell

// The squared paper is drawn for cells of 16 pixels.
const materials: Html = """
  <style>
  text \{ font: 11px sans-serif; fill: #2b2620; text-anchor: middle }
  .title \{ font: 28px Georgia, serif; text-anchor: start }
  .note \{ font-size: 13px; text-anchor: start }
  .number, .mirrored \{ fill: #857b6c }
  .letter \{ font-size: 13px; font-weight: bold }
  .added \{ fill: #b0402c }
  .paper \{ fill: #fdfaf2 }
  .grid \{ fill: url(#squares); stroke: #857b6c }
  .letter-thread, .lift, .row \{ fill: #2b2620 }
  .added-thread \{ fill: none; stroke: #b0402c; stroke-width: 2 }
  .yarn \{ fill: #263f70; shape-rendering: crispEdges }
  .turn \{ fill: #f3e3b5 }
  </style>
  <defs>
  <pattern id="squares" width="16" height="16" patternUnits="userSpaceOnUse">
  <rect width="16" height="16" fill="none" stroke="#a89f90" stroke-opacity="0.4"/>
  </pattern>
  </defs>

  """

pub fn draw(phrase: Phrase, design: Design, piece: Piece, estimate: Estimate?) -> Text {
  draft = design.draft
  side = draft.layout.period() * cell
  treadles_left = margin + side + cell
  notes_top = drawdown_top + side + 2 * cell
  lines = notes(phrase, design, piece, estimate)
  title_right = margin + phrase.title.char_count() * title_em
  width = max(max(treadles_left + 4 * cell, title_right) + margin, least_page_width)
  height = notes_top + lines.size * line_height + cell

  var parts: List<Html> = [
    materials,
    svg.rect("paper", 0, 0, width, height),
    text("title", margin, 4 * cell, phrase.title),
  ]
  parts += threading(phrase, draft)
    + tie_up(treadles_left)
    + treadling(draft, treadles_left)
    + drawdown(draft)
  for at, line in lines {
    parts.push(text("note", margin, notes_top + at * line_height, line))
  }

  svg.document("{phrase.title}: the draft", width, height, parts)
}

// A long key needs no room of its own. Threads on one shaft are never side by side, and they're
// mirrored, so the threading is already about four cells wide for each entry on a line.
fn notes(phrase: Phrase, design: Design, piece: Piece, estimate: Estimate?) -> List<Text> {
  legend: List<Text> = [
    "The tie-up, at the top right, marks the shafts to lift. The mirrors are shaded.",
  ]
  heading: List<Text> = ["", "Mapping: {design.mapping.name()}"]
  wording.directions(piece)
    + legend
    + wording.supplies(estimate)
    + heading
    + wording.key(design.mapping, phrase)
}

fn threading(phrase: Phrase, draft: Draft) -> List<Html> {
  threads = draft.repeat_threads()
  motif_size = draft.layout.motif_size
  var parts = [0, motif_size - 1].map(
    at => svg.rect("turn", margin + at * cell, threading_top, cell, 4 * cell)
  )
  parts.push(grid(margin, threading_top, threads.size, 4))
  for shaft in loom.shafts {
    parts.push(label("number", margin - cell, shaft_top(shaft), "{shaft}"))
  }

  for at, thread in threads {
    x = margin + at * cell
    is_added = thread.letter is none
    style = if is_added { "added" } else if at < motif_size { "letter" } else { "mirrored" }
    if is_numbered(at) {
      parts.push(label("number", x, threading_top - 2 * cell, "{at + 1}"))
    }

    parts.push(label(style, x, threading_top - cell, wording.label(thread, phrase)))
    parts.push(
      mark(if is_added { "added-thread" } else { "letter-thread" }, x, shaft_top(thread.shaft))
    )
  }

  parts
}

fn tie_up(left: Int) -> List<Html> {
  var parts: List<Html> = [grid(left, threading_top, 4, 4)]
  for block in Block.all {
    x = left + Int(block) * cell
    parts.push(label("treadle", x, threading_top - cell, block.label()))
    for shaft in loom.shafts {
      if block.lifts(shaft) { parts.push(mark("lift", x, shaft_top(shaft))) }
    }
  }

  parts
}

fn treadling(draft: Draft, left: Int) -> List<Html> {
  rows = draft.repeat_rows()
  var parts: List<Html> = [grid(left, drawdown_top, 4, rows.size)]
  for at, row in rows {
    y = drawdown_top + at * cell
    parts.push(mark("row", left + Int(row) * cell, y))
    if is_numbered(at) {
      parts.push(label("number", left + 4 * cell + cell / 2, y, "{at + 1}"))
    }
  }

  parts
}

fn drawdown(draft: Draft) -> List<Html> {
  rows = draft.repeat_rows()
  svg.pattern_yarn(draft.repeat_threads(), rows, margin, drawdown_top, cell)
    + [grid(margin, drawdown_top, rows.size, rows.size)]
}

// Shaft 1 is at the bottom, nearest the cloth.
fn shaft_top(shaft: Shaft) -> Int { threading_top + (4 - shaft) * cell }

fn is_numbered(at: Size) -> Bool { at == 0 or (at + 1) % 5 == 0 }

fn grid(x: Int, y: Int, columns: Size, rows: Size) -> Html {
  svg.rect("grid", x, y, columns * cell, rows * cell)
}

// A mark or a label is centered in the cell whose top left corner is given.
fn mark(class: Str, x: Int, y: Int) -> Html { svg.rect(class, x + 3, y + 3, cell - 6, cell - 6) }

fn label(class: Str, x: Int, y: Int, words: Str) -> Html {
  text(class, x + cell / 2, y + cell - 4, words)
}

fn text(class: Str, x: Int, y: Int, words: Str) -> Html {
  "<text class='{class}' x='{x}' y='{y}'>{words}</text>\n"
}
