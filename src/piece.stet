// A piece is all that's woven: a field of a draft's pattern, as long as the weaver wants, and any
// border around it.
import ./border { frame }
import ./draft { Draft, rows_for }
import ./loom { Block }
import ./motif { Thread }
import ./warp { Layout }

pub const max_length = 250_000  // The longest piece, in pattern rows.

pub type Piece {
  pub readonly border: Size,           // The threads at each side, and the rows at each end.
  pub readonly across: Layout,         // Where the repeats fall among the field's threads.
  pub readonly along: Layout,          // Where they fall among its rows.
  pub readonly threads: List<Thread>,  // The whole warp, from the left.
  pub readonly rows: List<Block>,      // All the pattern rows.
}

// Both borders, and a field of two rows.
pub fn least_length(border: Size) -> Int { 2 * border + 2 }

// The rows are those of a warp that has one more thread than the piece has rows.
pub fn Piece.new(draft: Draft, length: Size, border: Size = 0) -> Piece {
  require length >= least_length(border)

  along = Layout { ..draft.layout, width: length + 1 - 2 * border }
  Piece {
    border,
    across: draft.layout,
    along,
    threads: frame(draft.threads, border),
    rows: rows_for(frame(along.fill(draft.motif()), border)),
  }
}
