// Draws the woven cloth: indigo wool over a ground of unbleached cotton.
import markup
import ./loom { Shaft }
import ./phrase { Phrase }
import ./piece { Piece }
import ./svg

// Sizes are in pixels. A thread is one cell wide, and a pattern row with its tabby is one cell
// high.
const cell = 6
const margin = 8 * cell
const hem = 3 * cell
const fringe = 4 * cell

// The tiles are drawn for cells of 6 pixels.
const materials: Html = """
  <style>
  .table \{ fill: #57463a }
  .ground \{ fill: url(#plain-weave) }
  .fringe \{ fill: url(#bare-warp) }
  .yarn \{ fill: url(#wool) }
  </style>
  <defs>
  <pattern id="bare-warp" width="6" height="6" patternUnits="userSpaceOnUse">
  <rect x="1.5" width="3" height="6" fill="#eee4cd"/>
  </pattern>
  <linearGradient id="wool" x2="0" y2="1">
  <stop offset="0" stop-color="#1f3560"/>
  <stop offset="0.35" stop-color="#2f4b80"/>
  <stop offset="1" stop-color="#152547"/>
  </linearGradient>
  </defs>

  """

// This tile lifts its left thread in the first tabby row. The directions begin with the odd shafts,
// so it has to line up with a thread that's on one of those.
fn plain_weave(first_shaft: Shaft) -> Html {
  left = if first_shaft % 2 == 1 { 0 } else { cell }
  """
    <defs>
    <pattern id="plain-weave" x="{left}" width="12" height="12" patternUnits="userSpaceOnUse">
    <rect width="12" height="12" fill="#d9ccb0"/>
    <path d="M0 0h12M0 6h12M0 12h12" stroke="#eee4cd" stroke-width="4.4"/>
    <path d="M3 -1.5v3M3 10.5v3M9 4.5v3" stroke="#f8f1e0" stroke-width="4.4" stroke-linecap="round"/>
    </pattern>
    </defs>

    """
}

pub fn draw(phrase: Phrase, piece: Piece) -> Text {
  width = piece.threads.size * cell
  height = piece.rows.size * cell + 2 * hem
  var parts: List<Html> = [
    materials,
    plain_weave(piece.threads[0].shaft),
    svg.rect("table", 0, 0, width + 2 * margin, height + 2 * margin),
    svg.rect("fringe", margin, margin - fringe, width, height + 2 * fringe),
    svg.rect("ground", margin, margin, width, height),
  ]
  parts += svg.pattern_yarn(piece.threads, piece.rows, margin, margin + hem, cell, rounding: 2)
  svg.document("{phrase.title}: the cloth", width + 2 * margin, height + 2 * margin, parts)
}
