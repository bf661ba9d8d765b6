// Draws the woven cloth: indigo wool over a ground of unbleached cotton.
import markup
import ./draft { Draft }
import ./loom { Block }
import ./motif { Thread }
import ./phrase { Phrase }
import ./svg

// Sizes are in pixels. A thread is one cell wide, and a pattern row with its tabby is one cell
// high.
const cell = 6
const margin = 8 * cell
const hem = 3 * cell
const fringe = 4 * cell

// The tiles are drawn for cells of 6 pixels.
const materials: Html = """
  <style>
  .table \{ fill: #57463a }
  .ground \{ fill: url(#plain-weave) }
  .fringe \{ fill: url(#bare-warp) }
  .skip \{ fill: url(#wool) }
  </style>
  <defs>
  <pattern id="plain-weave" width="12" height="12" patternUnits="userSpaceOnUse">
  <rect width="12" height="12" fill="#d9ccb0"/>
  <path d="M0 0h12M0 6h12M0 12h12" stroke="#eee4cd" stroke-width="4.4"/>
  <path d="M3 -1.5v3M3 10.5v3M9 4.5v3" stroke="#f8f1e0" stroke-width="4.4" stroke-linecap="round"/>
  </pattern>
  <pattern id="bare-warp" width="6" height="6" patternUnits="userSpaceOnUse">
  <rect x="1.5" width="3" height="6" fill="#eee4cd"/>
  </pattern>
  <linearGradient id="wool" x2="0" y2="1">
  <stop offset="0" stop-color="#1f3560"/>
  <stop offset="0.35" stop-color="#2f4b80"/>
  <stop offset="1" stop-color="#152547"/>
  </linearGradient>
  </defs>

  """

// There are only four different rows, so each is drawn once and then placed. That keeps the file's
// size in step with the width, and not with the area.
pub fn draw(phrase: Phrase, draft: Draft) -> Text {
  width = draft.threads.size * cell
  height = draft.rows.size * cell + 2 * hem
  shapes = Block.all.map(block => row_shape(block, draft.threads))
  var parts: List<Html> = [
    materials,
    "<defs>\n{shapes}</defs>\n",
    svg.rect("table", 0, 0, width + 2 * margin, height + 2 * margin),
    svg.rect("fringe", margin, margin - fringe, width, height + 2 * fringe),
    svg.rect("ground", margin, margin, width, height),
  ]
  for at, row in draft.rows {
    parts.push("<use href='#row-{Int(row)}' x='{margin}' y='{margin + hem + at * cell}'/>\n")
  }

  svg.document("{phrase.text}: the cloth", width + 2 * margin, height + 2 * margin, parts)
}

// The pattern yarn that shows on the face in one row.
fn row_shape(row: Block, threads: [Thread]) -> Html {
  var skips = List<Html>(), x = 0
  for run in threads.chunks_by(thread => row.lifts(thread.shaft)) {
    width = run.size * cell
    if not row.lifts(run[0].shaft) {
      skips.push("<rect class='skip' x='{x}' width='{width}' height='{cell}' rx='2'/>\n")
    }

    x += width
  }

  "<g id='row-{Int(row)}'>\n{skips}</g>\n"
}
