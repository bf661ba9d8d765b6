// What the two pictures share.
import markup
import ./loom { Block }
import ./motif { Thread }

pub fn document(title: Str, width: Int, height: Int, parts: [Html]) -> Text {
  picture: Html = """
    <svg xmlns="http://www.w3.org/2000/svg" width="{width}" height="{height}" viewBox="0 0 {width} {height}">
    <title>{title}</title>
    {parts}</svg>

    """
  picture.xml()
}

pub fn rect(class: Str, x: Int, y: Int, width: Int, height: Int) -> Html {
  "<rect class='{class}' x='{x}' y='{y}' width='{width}' height='{height}'/>\n"
}

// The pattern yarn that shows on the face, with each thread and each row `cell` pixels across.
// There are only four different rows, so each is drawn once and then placed. That keeps a file's
// size in step with the width, and not with the area.
pub fn pattern_yarn(
  threads: [Thread],
  rows: [Block],
  left: Int,
  top: Int,
  cell: Int,
  rounding: Int = 0,
) -> List<Html> {
  shapes = Block.all.map(block => row_shape(block, threads, cell, rounding))
  var parts: List<Html> = ["<defs>\n{shapes}</defs>\n"]
  for at, row in rows {
    parts.push("<use href='#row-{Int(row)}' x='{left}' y='{top + at * cell}'/>\n")
  }

  parts
}

fn row_shape(row: Block, threads: [Thread], cell: Int, rounding: Int) -> Html {
  var skips = List<Html>(), x = 0
  for run in threads.chunks_by(thread => row.lifts(thread.shaft)) {
    width = run.size * cell
    if not row.lifts(run[0].shaft) {
      skips.push("<rect class='yarn' x='{x}' width='{width}' height='{cell}' rx='{rounding}'/>\n")
    }

    x += width
  }

  "<g id='row-{Int(row)}'>\n{skips}</g>\n"
}
