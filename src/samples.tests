// Helpers for other modules' tests.
import ./compare { Design, Limits, Trial }
import ./draft { Draft }
import ./loom { Shaft, Step }
import ./motif { Thread }
import ./phrase { Phrase }
import ./piece { Piece }
import ./warp { Layout }

pub fn parsed(typed: Str) -> Phrase { phrase.parse(typed) else panic("the phrase has a letter") }

// A phrase, how each mapping did with it, and the clearest design.
pub data Outcome { phrase: Phrase, trials: List<Trial>, design: Design }

pub fn outcome_of(typed: Str, limits: Limits) -> Outcome {
  words = parsed(typed)
  trials = compare.try_all(words, limits)
  design = compare.clearest(trials) else panic("some mapping keeps to the limits")
  Outcome { phrase: words, trials, design }
}

// The motif for letters on these shafts, with every link a step up.
pub fn motif_of(letter_shafts: [Shaft]) -> List<Thread> {
  anchors = motif.anchors(letter_shafts)
  motif.link(anchors, List.filled(anchors.size - 1, Step.up))
}

// A draft of that motif. It's `spare` threads wider than the motif and its mirror image.
pub fn draft_of(letter_shafts: [Shaft], spare: Size = 0) -> Draft {
  threads = motif_of(letter_shafts)
  Draft(Layout { width: warp.least_width(threads.size) + spare, motif_size: threads.size }, threads)
}

// The piece that a weaver gets by giving only a width.
pub fn square(draft: Draft) -> Piece { Piece(draft, draft.rows.size) }

// Each thread's shaft, as in "1234321".
pub fn digits(threads: [Thread]) -> Text { threads.map(thread => "{thread.shaft}").join("") }
