// Proves that a route's tally of skips is right for the motif that it threads.
part of links

// The parts of a Route that decide its skips.
spec data Tally { block: Block?, rows: Int, is_first: Bool, skip: Int }

spec fn Route.tally(self) -> Tally {
  Tally { block: @run.block, rows: @run.rows, is_first: @run.is_first(), skip: @merit.skip }
}

spec fn Tally.final_skip(self) -> Int { max(@skip, 2 * @rows + 1) }

spec fn Tally.with_row(self, block: Block, layout: Layout) -> Tally {
  if @block is none or @block == block { return Tally { ..self, block, rows: @rows + 1 } }
  joined = if @is_first { min(@rows, layout.after_first_repeat()) } else { 0 }
  Tally { block, rows: 1, is_first: false, skip: max(@skip, @rows + joined + 1) }
}

spec fn Tally.across_gap(self, from: Thread, to: Thread, step: Step, layout: Layout) -> Tally {
  if loom.alternate(from.shaft, to.shaft) {
    return @with_row(loom.block_of(from.shaft, to.shaft), layout)
  }

  link = step.from(from.shaft)
  @with_row(loom.block_of(from.shaft, link), layout).with_row(loom.block_of(link, to.shaft), layout)
}

// The tally of a finished motif. Its threads alternate, so the step is never used.
spec fn tally_of(threads: [Thread], layout: Layout, max_skip: Int) -> Tally {
  if threads.size < 2 {
    return Tally { block: none, rows: 0, is_first: true, skip: max_skip }
  }

  last = threads.size - 1
  tally_of(threads[..last], layout, max_skip)
    .across_gap(threads[last - 1], threads[last], :up, layout)
}

// The open run is the whole zigzag that ends at this thread.
spec fn Tally.is_open_at(self, threads: [Thread], end: Int) -> Bool {
  start = end - @rows
  is_zigzag(threads, start, end)
    and loom.alternate(threads[end - 1].shaft, threads[end].shaft)
    and @block == loom.block_of(threads[end - 1].shaft, threads[end].shaft)
    and @is_first == (start == 0)
    and (start == 0 or threads[start - 1].shaft != threads[start + 1].shaft)
}

spec fn reaches_at_most_until(threads: [Thread], layout: Layout, limit: Int, end: Int) -> Bool {
  every first: Int, last: Int {
    if last <= end and is_zigzag(threads, first, last) { skips.reach(layout, first, last) <= limit }
  }
}

proof fn tally_so_far(threads: [Thread], layout: Layout, max_skip: Int, limit: Int, end: Int) {
  require alternates(threads), threads.size == layout.motif_size, 1 <= end < threads.size
  require layout.holds_repeat()

  spec tally = tally_of(threads[..end + 1], layout, max_skip)
  claim tally.is_open_at(threads, end)
  claim (tally.skip <= limit)
    == (max_skip <= limit and reaches_at_most_until(threads, layout, limit, end - tally.rows))

  decreases end

  if end > 1 { tally_so_far(threads, layout, max_skip, limit, end - 1) }
}

proof fn tally_is_right(threads: [Thread], layout: Layout, max_skip: Int, limit: Int) {
  require alternates(threads), threads.size == layout.motif_size, max_skip <= limit
  require layout.holds_repeat()
  claim (tally_of(threads, layout, max_skip).final_skip() <= limit)
    == skips.reaches_at_most(threads, layout, limit)

  tally_so_far(threads, layout, max_skip, limit, threads.size - 1)
}
