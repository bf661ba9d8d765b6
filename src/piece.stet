// A piece is all that's woven: a draft's pattern, carried on for as many rows as the weaver wants.
import ./draft { Draft, rows_for }
import ./loom { Block }
import ./motif { Thread }
import ./warp { Layout }

pub const max_length = 250_000  // The longest piece, in pattern rows.

pub type Piece {
  pub readonly across: Layout,         // Where the repeats fall among the threads.
  pub readonly along: Layout,          // Where they fall among the rows.
  pub readonly threads: List<Thread>,  // The whole warp, from the left.
  pub readonly rows: List<Block>,      // All the pattern rows.
}

// The rows are those of a warp that has one more thread than the piece has rows.
pub fn Piece.new(draft: Draft, length: Size) -> Piece {
  along = Layout { ..draft.layout, width: length + 1 }
  Piece {
    across: draft.layout,
    along,
    threads: draft.threads,
    rows: rows_for(along.fill(draft.motif())),
  }
}
