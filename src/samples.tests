// Helpers for other modules' tests.
import ./draft { Draft }
import ./loom { Shaft, Step }
import ./motif
import ./piece { Piece }
import ./warp { Layout }

// A draft of letters on these shafts, with every link a step up. It's `spare` threads wider than
// the motif and its mirror image.
pub fn draft_of(letter_shafts: [Shaft], spare: Size = 0) -> Draft {
  anchors = motif.anchors(letter_shafts)
  threads = motif.link(anchors, List.filled(anchors.size - 1, Step.up))
  Draft(Layout { width: warp.least_width(threads.size) + spare, motif_size: threads.size }, threads)
}

// The piece that a weaver gets by giving only a width.
pub fn square(draft: Draft) -> Piece { Piece(draft, draft.rows.size) }
