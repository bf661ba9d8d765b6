// A piece is all that's woven: a field of a draft's pattern, as long as the weaver wants, and any
// border around it.
import ./border { frame, frames }
import ./draft { Draft, are_drawn_in, rows_for, skips_at_most }
import ./loom { Block }
import ./motif { Thread, alternates }
import ./skips
import ./warp { Layout, is_mirrored }

pub const max_length = 250_000  // The longest piece, in pattern rows.

pub type Piece {
  pub readonly border: Size,           // The threads at each side, and the rows at each end.
  pub readonly across: Layout,         // Where the repeats fall among the field's threads.
  pub readonly along: Layout,          // Where they fall among its rows.
  pub readonly threads: List<Thread>,  // The whole warp, from the left.
  pub readonly rows: List<Block>,      // All the pattern rows.
}
  claim alternates(@threads)

// Both borders, and a field of two rows.
pub fn least_length(border: Size) -> Int { 2 * border + 2 }

// The rows are those of a warp that has one more thread than the piece has rows.
pub fn Piece.new(draft: Draft, length: Size, border: Size = 0) -> Piece {
  require length >= least_length(border)

  // This settles every thread, and the length has no part in it.
  claim frames(result.threads, draft.threads, border)
  claim if is_mirrored(draft.threads) { is_mirrored(result.threads) }

  // Whichever rows are woven, no skip is longer than the draft's longest.
  claim every limit: Int, row: Block {
    if draft.keeps_to(limit) { skips_at_most(result.threads, row, limit) }
  }

  claim result.rows.size == length
  claim if length == result.threads.size - 1 { are_drawn_in(result.rows, result.threads) }

  threads = frame(draft.threads, border)
  proof skips.border_lengthens_none(draft, threads, border)

  along = Layout { ..draft.layout, width: length + 1 - 2 * border }
  lengthwise = along.fill(draft.motif())
  prove if along == draft.layout { lengthwise == draft.threads }

  rows = rows_for(frame(lengthwise, border))
  Piece { border, across: draft.layout, along, threads, rows }
}
