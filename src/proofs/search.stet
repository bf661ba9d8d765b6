// Proves that the search never drops a route that could have had shorter skips, and that the steps
// it returns are those of the route that won.
part of links

spec data Search { anchors: List<Thread>, layout: Layout, max_skip: Int }

// The tally of the route that takes these steps across the first `gaps` gaps.
spec fn Search.after(self, steps: [Step], gaps: Int) -> Tally {
  if not (0 < gaps < @anchors.size) { return tally_of([], @layout, @max_skip) }
  step = steps.get(gaps - 1) else Step.up
  @after(steps, gaps - 1).across_gap(@anchors[gaps - 1], @anchors[gaps], step, @layout)
}

spec fn Search.final_skip(self, steps: [Step]) -> Int {
  @after(steps, @anchors.size - 1).final_skip()
}

spec fn Tally.is_as_good_as(self, other: Tally) -> Bool {
  @block == other.block
    and @rows <= other.rows
    and @is_first == other.is_first
    and @skip <= other.skip
}

spec fn has_as_good(arrivals: [Arrival], tally: Tally) -> Bool {
  any arrival in arrivals { arrival.route.tally().is_as_good_as(tally) }
}

// Every choice of steps so far has a route that's as good.
spec fn Search.is_covered_by(self, routes: [Route], gaps: Int) -> Bool {
  every steps: List<Step> {
    any route in routes { route.tally().is_as_good_as(@after(steps, gaps)) }
  }
}

spec data Gap { from: Thread, to: Thread, layout: Layout }

// The arrival is what comes of the route and the step that it names.
spec fn Gap.explains(self, arrival: Arrival, routes: [Route]) -> Bool {
  routes.get(arrival.previous) is some(before)
    and arrival.route.tally() == before.tally().across_gap(@from, @to, arrival.step, @layout)
}

spec fn Gap.explains_all(self, best: Map<State, Arrival>, routes: [Route]) -> Bool {
  every state, arrival in best {
    arrival.route.run == state.run and @explains(arrival, routes)
  }
}

// Some arrival is as good as this route would be after this step.
spec fn Gap.continues(self, route: Route, step: Step, arrivals: [Arrival]) -> Bool {
  has_as_good(arrivals, route.tally().across_gap(@from, @to, step, @layout))
}

spec fn Gap.continues_all(self, routes: [Route], arrivals: [Arrival]) -> Bool {
  every route in routes {
    every step: Step { @continues(route, step, arrivals) }
  }
}

spec fn routes_after(start: Route, gaps: [List<Arrival>], count: Int) -> [Route] {
  arrivals = gaps.get(count - 1) else return [start]
  arrivals.map(arrival => arrival.route)
}

// Each gap's arrivals follow on from those of the gap before.
spec fn Search.is_recorded_in(self, start: Route, gaps: [List<Arrival>]) -> Bool {
  gaps.size < @anchors.size and every at, arrivals in gaps {
    gap = Gap { from: @anchors[at], to: @anchors[at + 1], layout: @layout }
    every arrival in arrivals { gap.explains(arrival, routes_after(start, gaps, at)) }
  }
}

// Any route that has this tally after `gaps` gaps, and takes these steps from there, ends as `end`.
spec fn Search.leads_to(self, end: Tally, tally: Tally, steps: [Step], gaps: Int) -> Bool {
  every whole: List<Step> {
    if @after(whole, gaps) == tally
        and every at in gaps..steps.size { whole.get(at) == steps.get(at) } {
      @after(whole, steps.size) == end
    }
  }
}

proof fn route_threads_motif(search: Search, steps: [Step], gaps: Int) {
  require 0 <= gaps < search.anchors.size

  spec threads = motif.linked(search.anchors[..gaps + 1], steps)
  claim threads.last() == search.anchors[gaps]
  claim search.after(steps, gaps) == tally_of(threads, search.layout, search.max_skip)

  decreases gaps

  if gaps > 0 { route_threads_motif(search, steps, gaps - 1) }
}

proof fn final_skip_is_right(search: Search, steps: [Step], limit: Int) {
  require search.anchors.size >= 2, search.max_skip <= limit, search.layout.holds_repeat()
  require search.layout.motif_size == motif.size_with_links(search.anchors)

  spec threads = motif.linked(search.anchors, steps)
  claim (search.final_skip(steps) <= limit) == skips.reaches_at_most(threads, search.layout, limit)

  route_threads_motif(search, steps, search.anchors.size - 1)
  tally_is_right(threads, search.layout, search.max_skip, limit)
}

proof fn least_tally_skips_least(search: Search, steps: [Step]) {
  require search.anchors.size >= 2, search.layout.holds_repeat()
  require search.layout.motif_size == motif.size_with_links(search.anchors)
  require every other: List<Step> { search.final_skip(steps) <= search.final_skip(other) }
  claim skips_least(steps, search.anchors, search.layout, search.max_skip)

  prove every other: List<Step>, limit: Int {
    if limit >= search.max_skip
        and skips.reaches_at_most(motif.linked(search.anchors, other), search.layout, limit) {
      skips.reaches_at_most(motif.linked(search.anchors, steps), search.layout, limit)
    }
  } by {
    final_skip_is_right(search, other, limit)

    // The other tally is within the limit, so this one is too.
    final_skip_is_right(search, steps, limit)
  }
}
