// Tries every mapping on a phrase, and chooses among them.
import ./clarity { Clarity }
import ./draft { Draft }
import ./links
import ./loom { Shaft, Step }
import ./mapping { Mapping }
import ./motif { Thread, spells }
import ./phrase { Phrase }
import ./proofs/skips
import ./warp { Layout, is_centered, is_mirrored, repeats_every }

// What the weaver asks of the cloth, in threads. The width includes a border on each side.
pub data Limits { width: Int, max_skip: Int, border: Size = 0 }

pub type Verdict =
  | sound(draft: Draft, clarity: Clarity)
  | too_wide(least_width: Int)
  | long_skip(threads: Size)

pub data Trial { mapping: Mapping, verdict: Verdict }

// The chosen mapping, and the draft that it gives.
pub data Design { mapping: Mapping, draft: Draft, clarity: Clarity }

// The draft keeps to the limits, and its first whole repeat is the letters and then their mirror
// image. The rest of the field repeats them, and its edges match.
spec fn is_as_asked(draft: Draft, letter_shafts: [Shaft], limits: Limits) -> Bool {
  start = draft.layout.lead()
  size = draft.layout.motif_size
  draft.threads.size == limits.width - 2 * limits.border
    and spells(draft.threads[start..start + size], letter_shafts)
    and is_mirrored(draft.threads[start..start + 2 * size - 1])
    and repeats_every(draft.threads, 2 * size - 2)
    and is_centered(draft.threads)
    and draft.keeps_to(limits.max_skip)
}

// The draft is one that these anchors could give, by some choice of shafts for their links.
spec fn is_candidate(draft: Draft, anchors: [Thread], width: Int) -> Bool {
  draft.threads.size == width and any steps: List<Step> {
    draft.layout.spreads(motif.linked(anchors, steps), draft.threads)
  }
}

// Some choice of links has a longest skip of this many threads, and no choice does better.
spec fn is_least_skip(skip: Int, anchors: [Thread], width: Int) -> Bool {
  (any draft: Draft {
    is_candidate(draft, anchors, width) and draft.has_longest_skip(skip)
  })
    and every draft: Draft {
      if is_candidate(draft, anchors, width) { not draft.keeps_to(skip - 1) }
    }
}

// A mapping is rejected only if it can't keep to a limit, and the number that comes with the
// rejection is the least that the limit would have to be.
spec fn is_justified(verdict: Verdict, letter_shafts: [Shaft], limits: Limits) -> Bool {
  size = motif.needed_size(letter_shafts)
  needed_width = 2 * size - 1 + 2 * limits.border
  match verdict {
    :sound(draft, _) =>
      is_as_asked(draft, letter_shafts, limits) and draft.layout.motif_size == size
    :too_wide(least_width) => least_width == needed_width and needed_width > limits.width
    :long_skip(skip) => needed_width <= limits.width
      and skip > limits.max_skip
      and is_least_skip(skip, motif.anchors(letter_shafts), limits.width - 2 * limits.border)
  }
}

fn judge(letter_shafts: [Shaft], limits: Limits) -> Verdict {
  require letter_shafts.size > 0
  claim is_justified(result, letter_shafts, limits)
  claim if result is :sound(draft, score) { score == clarity.of(draft.rows) }

  anchors = motif.anchors(letter_shafts)
  motif_size = motif.linked_size(anchors)
  least_width = warp.least_width(motif_size) + 2 * limits.border
  if least_width > limits.width { return :too_wide(least_width) }

  layout = Layout { width: limits.width - 2 * limits.border, motif_size }
  steps = links.choose(anchors, layout, limits.max_skip)
  draft = Draft(layout, motif.link(anchors, steps))
  skip = draft.longest_skip()
  if skip > limits.max_skip {
    proof no_candidate_keeps_to(skip - 1, draft, anchors, steps, limits.max_skip)
    return :long_skip(skip)
  }

  :sound(draft, clarity.of(draft.rows))
}

// If the draft from the chosen steps breaks a limit, so does every other.
proof fn no_candidate_keeps_to(
  limit: Int,
  draft: Draft,
  anchors: [Thread],
  steps: [Step],
  max_skip: Int,
) {
  require motif.crosses_ring(anchors), limit >= max_skip
  require links.skips_least(steps, anchors, draft.layout, max_skip)
  require draft.layout.spreads(motif.linked(anchors, steps), draft.threads),
    not draft.keeps_to(limit)
  claim every rival: Draft {
    if is_candidate(rival, anchors, draft.threads.size) { not rival.keeps_to(limit) }
  }

  skips.motif_decides(draft, motif.linked(anchors, steps), limit)
  prove every rival: Draft, other: List<Step> {
    if rival.threads.size == draft.threads.size
        and rival.layout.spreads(motif.linked(anchors, other), rival.threads) {
      not rival.keeps_to(limit)
    }
  } by {
    skips.motif_decides(rival, motif.linked(anchors, other), limit)
  }
}

pub fn try_all(phrase: Phrase, limits: Limits) -> List<Trial> {
  claim result.map(trial => trial.mapping) == mapping.all
  claim every trial in result {
    is_justified(trial.verdict, trial.mapping.shafts(phrase), limits)
  }

  claim every trial in result {
    if trial.verdict is :sound(draft, score) { score == clarity.of(draft.rows) }
  }

  mapping.all.map(each => Trial { mapping: each, verdict: judge(each.shafts(phrase), limits) })
}

// The trials that the choice is made from. A named mapping has no rivals, so it wins however low
// its score, and no other takes its place if it was rejected.
pub fn contenders(trials: [Trial], named: Mapping?) -> [Trial] {
  claim if named is none {
    result == trials
  } else {
    result.size == 1 and result[0].mapping == named and trials.has(result[0])
  }

  if named is none { return trials }
  at = trials.find_where(trial => trial.mapping == named) else panic("every mapping is tried")
  trials[at..at + 1]
}

// Returns the clearest of the sound trials. A tie goes to the earlier one.
pub fn clearest(trials: [Trial]) -> Design? {
  claim if result is some(design) {
    trials.has(Trial { mapping: design.mapping, verdict: :sound(design.draft, design.clarity) })
  }

  claim every trial in trials {
    if trial.verdict is :sound(_, clarity) { result is some(design) and design.clarity >= clarity }
  }

  claim if result is some(design) {
    any at, trial in trials {
      trial.mapping == design.mapping
        and trial.verdict == :sound(design.draft, design.clarity)
        and every earlier in trials[..at] {
          if earlier.verdict is :sound(_, clarity) { clarity < design.clarity }
        }
    }
  }

  var best: Design? = none
  for trial in trials {
    :sound(draft, clarity) = trial.verdict else continue
    if best is some(design) and design.clarity >= clarity { continue }
    best = Design { mapping: trial.mapping, draft, clarity }
  }

  best
}

// A named mapping gets the draft and score of its own trial, and is refused only if it's rejected.
pub proof fn named_mapping_is_chosen(phrase: Phrase, limits: Limits, trial: Trial) {
  require try_all(phrase, limits).has(trial)
  claim clearest(contenders(try_all(phrase, limits), trial.mapping)) == match trial.verdict {
    :sound(draft, clarity) => Design { mapping: trial.mapping, draft, clarity }
    :too_wide(_) | :long_skip(_) => none
  }
}

pub proof fn naming_the_clearest_changes_nothing(phrase: Phrase, limits: Limits, design: Design) {
  require clearest(try_all(phrase, limits)) == design
  claim clearest(contenders(try_all(phrase, limits), design.mapping)) == design
}
