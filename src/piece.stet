// A piece is all that's woven: a field of a draft's pattern, as long as the weaver wants, and any
// border around it.
import ./border { frame, frames }
import ./draft { Draft, are_drawn_in, rows_for, skips_at_most }
import ./loom { Block }
import ./motif { Thread, alternates }
import ./proofs/skips
import ./warp { Layout, is_mirrored }

pub const max_length = 250_000  // The longest piece, in pattern rows.

// How a line of threads or rows is made up from a repeat of `period` of them. It has the last
// `before` of a repeat, then whole repeats, and then the first `after` of one.
pub data Sequence { period: Int, before: Int, repeats: Int, after: Int }

pub type Piece {
  pub readonly border: Size,           // The threads at each side, and the rows at each end.
  pub readonly motif_size: Size,       // The threads that hold the phrase, before it's mirrored.
  pub readonly across: Sequence,       // The field's threads.
  pub readonly along: Sequence,        // The field's rows.
  pub readonly threads: List<Thread>,  // The whole warp, from the left.
  pub readonly rows: List<Block>,      // All the pattern rows.
}
  claim alternates(@threads)

// Both borders, and a field of two rows.
pub fn least_length(border: Size) -> Int { 2 * border + 2 }

pub fn Piece.new(draft: Draft, length: Size, border: Size = 0) -> Piece {
  require length >= least_length(border)

  // This settles every thread, and the length has no part in it.
  claim frames(result.threads, draft.threads, border)
  claim if is_mirrored(draft.threads) { is_mirrored(result.threads) }

  // Whichever rows are woven, no skip is longer than the draft's longest.
  claim every limit: Int, row: Block {
    if draft.keeps_to(limit) { skips_at_most(result.threads, row, limit) }
  }

  claim result.rows.size == length
  claim if length == result.threads.size - 1 { are_drawn_in(result.rows, result.threads) }

  threads = frame(draft.threads, border)
  proof skips.border_lengthens_none(draft, threads, border)

  // Each pair of neighboring threads gives a row, so the rows come from a warp of `length + 1`.
  row_warp = Layout { ..draft.layout, width: length + 1 - 2 * border }
  lengthwise = row_warp.fill(draft.motif())
  prove if row_warp == draft.layout { lengthwise == draft.threads }

  Piece {
    border,
    motif_size: draft.layout.motif_size,
    across: thread_sequence(draft.layout),
    along: row_sequence(row_warp),
    threads,
    rows: rows_for(frame(lengthwise, border)),
  }
}

// The rows between a layout's threads.
fn row_sequence(layout: Layout) -> Sequence {
  Sequence {
    period: layout.period(),
    before: layout.lead(),
    repeats: layout.repeats(),
    after: layout.trail(),
  }
}

// The threads have one more than the rows, which closes the last whole repeat.
fn thread_sequence(layout: Layout) -> Sequence {
  Sequence { ..row_sequence(layout), after: layout.trail() + 1 }
}
