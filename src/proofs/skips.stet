// Proves that a motif tells how long the cloth's skips will be, before it's mirrored and repeated.
// The search for links relies on that. It also proves that a border lengthens no skip. Nothing here
// runs.
import ../border { frames }
import ../draft { Draft, is_skip, skips_at_most }
import ../loom { Block }
import ../motif { Thread, alternates, crosses_ring }
import ../warp { Layout }

// threads[first..=last] goes back and forth between two shafts, and so is part of one block.
pub spec fn is_zigzag(threads: [Thread], first: Int, last: Int) -> Bool {
  0 <= first < last < threads.size
    and every at in first + 2..=last { threads[at].shaft == threads[at - 2].shaft }
}

// The skip that a zigzag of the motif makes. At either end, it joins its own mirror image.
pub spec fn reach(layout: Layout, first: Int, last: Int) -> Int {
  rows = last - first
  if last == layout.motif_size - 1 { return 2 * rows + 1 }
  if first == 0 { return rows + min(rows, layout.after_first_repeat()) + 1 }
  rows + 1
}

// No zigzag of the motif makes a skip that's over the limit. `motif_decides` proves that this is
// the same as `Draft.keeps_to` for the draft that the motif gives.
pub spec fn reaches_at_most(motif: [Thread], layout: Layout, limit: Int) -> Bool {
  every first: Int, last: Int {
    if is_zigzag(motif, first, last) { reach(layout, first, last) <= limit }
  }
}

pub proof fn motif_decides(draft: Draft, motif: [Thread], limit: Int) {
  require draft.layout.spreads(motif, draft.threads), alternates(motif), crosses_ring(motif)
  claim draft.keeps_to(limit) == reaches_at_most(motif, draft.layout, limit)

  if draft.keeps_to(limit) {
    prove every first: Int, last: Int {
      if is_zigzag(motif, first, last) { reach(draft.layout, first, last) <= limit }
    } by {
      start = place_in_warp(draft.layout, first, last)
      zigzag_is_in_warp(draft.layout, motif, draft.threads, first, last)
      zigzag_is_skip(draft, start, start + reach(draft.layout, first, last) - 1)
    }
  }

  if reaches_at_most(motif, draft.layout, limit) {
    has_two_blocks(motif)
    prove is_zigzag(motif, 0, 1)
    prove every row: Block, from: Int, to: Int {
      if is_skip(draft.threads, row, from, to) and to - from > 1 { to - from <= limit }
    } by {
      // Only two shafts are on each side of the yarn, and the threads alternate between them.
      prove is_zigzag(draft.threads, from, to - 1)
      zigzag_is_in_motif(draft.layout, motif, draft.threads, from, to - 1, limit)
    }
  }
}

pub proof fn border_lengthens_none(draft: Draft, threads: [Thread], border: Int) {
  require frames(threads, draft.threads, border), alternates(threads)
  claim every limit: Int, row: Block {
    if draft.keeps_to(limit) { skips_at_most(threads, row, limit) }
  }

  // Any draft has a skip of two threads.
  zigzag_is_skip(draft, 0, 1)
  prove every limit: Int, row: Block, from: Int, to: Int {
    if draft.keeps_to(limit) and is_skip(threads, row, from, to) and to - from > 2 {
      to - from <= limit
    }
  } by {
    // A longer one turns back on itself at both of its ends.
    prove is_zigzag(threads, from, to - 1)
    prove threads[from].shaft == threads[from + 2].shaft
      and threads[to - 1].shaft == threads[to - 3].shaft

    // A border never turns back, so the whole skip is in the field.
    prove border <= from and to <= border + draft.threads.size
    zigzag_is_skip(draft, from - border, to - 1 - border)
  }
}

proof fn zigzag_is_skip(draft: Draft, first: Int, last: Int) {
  require is_zigzag(draft.threads, first, last)
  claim is_skip(draft.threads, draft.rows[first], first, last + 1)

  two_shafts(draft.threads, first, last)
}

// Where the warp has a skip as long as this zigzag's reach.
spec fn place_in_warp(layout: Layout, first: Int, last: Int) -> Int {
  layout.lead()
    + if first == 0 and last < layout.motif_size - 1 { layout.period() - last } else { first }
}

// Which of the motif's threads is in this column of two repeats.
spec fn folded(layout: Layout, column: Int) -> Int {
  within = if column < layout.period() { column } else { column - layout.period() }
  min(within, layout.period() - within)
}

// Two repeats begin at `start`, though the edges of the warp may cut them short.
spec fn repeats_from(layout: Layout, motif: [Thread], threads: [Thread], start: Int) -> Bool {
  motif.size == layout.motif_size and every at, thread in threads {
    if start <= at < start + 2 * layout.period() { thread == motif[folded(layout, at - start)] }
  }
}

proof fn two_repeats(layout: Layout, motif: [Thread], threads: [Thread], count: Int) {
  require layout.spreads(motif, threads)
  claim repeats_from(layout, motif, threads, layout.lead() + count * layout.period())
}

proof fn zigzag_is_in_warp(
  layout: Layout,
  motif: [Thread],
  threads: [Thread],
  first: Int,
  last: Int,
) {
  require layout.holds_repeat(), layout.spreads(motif, threads), is_zigzag(motif, first, last)

  spec start = place_in_warp(layout, first, last)
  claim is_zigzag(threads, start, start + reach(layout, first, last) - 1)
}

proof fn zigzag_is_in_motif(
  layout: Layout,
  motif: [Thread],
  threads: [Thread],
  first: Int,
  last: Int,
  limit: Int,
) {
  require layout.holds_repeat(), layout.spreads(motif, threads), is_zigzag(threads, first, last)
  require reaches_at_most(motif, layout, limit), not is_zigzag(motif, 0, motif.size - 1)
  claim last - first + 1 <= limit

  period = layout.period()
  turn = motif.size - 1
  count = (first - layout.lead()).floor_div(period)
  start = layout.lead() + count * period
  two_repeats(layout, motif, threads, count)
  (left, right) = (first - start, last - start)

  // So one side of the mirror at the end of this repeat has at most `after_first_repeat` threads.
  prove start >= layout.lead() or start + period <= layout.lead()

  // Cut it at the mirrors. Each piece is a zigzag of the motif, and none is the whole motif, so
  // there are at most two. The longer one reaches at least as far as both together.
  if left < turn { copied(threads, motif, start, left, min(right, turn)) }
  if right > turn {
    reflected(threads, motif, start + period, period - min(right, period), period - max(left, turn))
  }

  if right > period {
    copied(threads, motif, start + period, 0, min(right - period, turn))
  }
}

proof fn copied(threads: [Thread], motif: [Thread], origin: Int, first: Int, last: Int) {
  require 0 <= first < last < motif.size, is_zigzag(threads, origin + first, origin + last)
  require every at in first..=last { motif[at] == threads[origin + at] }
  claim is_zigzag(motif, first, last)
}

proof fn reflected(threads: [Thread], motif: [Thread], origin: Int, first: Int, last: Int) {
  require 0 <= first < last < motif.size, is_zigzag(threads, origin - last, origin - first)
  require every at in first..=last { motif[at] == threads[origin - at] }
  claim is_zigzag(motif, first, last)
}

proof fn has_two_blocks(motif: [Thread]) {
  require alternates(motif), crosses_ring(motif)
  claim not is_zigzag(motif, 0, motif.size - 1)

  if is_zigzag(motif, 0, motif.size - 1) { two_shafts(motif, 0, motif.size - 1) }
}

proof fn two_shafts(threads: [Thread], first: Int, last: Int) {
  require is_zigzag(threads, first, last)
  claim every at in first..=last {
    threads[at].shaft == threads[first].shaft or threads[at].shaft == threads[first + 1].shaft
  }

  decreases last

  if last > first + 1 { two_shafts(threads, first, last - 1) }
}
