// Chooses a shaft for each added thread. Two would do for each, and the choice decides whether a
// block grows or ends, so it matters as much to the pattern as the mapping does.
//
// The draft that comes of it is measured and scored afresh, so the search can't get a draft
// accepted that skips too far. But a rejection does rest on it: only the claim on `choose` shows
// that no other choice would have had shorter skips. That it finds the clearest is only tested.
import ./clarity { Totals }
import ./loom { Block, Step }
import ./motif { Thread, alternates }
import ./proofs/skips { is_zigzag }
import ./warp { Layout }

part proofs/routes, proofs/search

// The search follows `route_budget / motif_size` routes at a time, or `least_room` if that's more.
// So a short phrase is searched in full, and a long one takes time in step with its length.
const route_budget = 131_072
const least_room = 4

// How good some runs of rows are.
data Merit {
  skip: Int,  // Their longest skip, or the limit if that's more, since any skip within it will do.
  totals: Totals,  // Across the whole field.
}

// Neighboring rows of one block, which begin at row `start` of the motif.
data Run { block: Block?, start: Size, rows: Size } where block is none or rows > 0

fn Run.is_first(self) -> Bool { @start == 0 }

// One way of threading the motif as far as some anchor.
data Route {
  merit: Merit,  // Of the runs that have ended.
  run: Run,      // The one that may still grow.
}

fn Route.start(max_skip: Int) -> Route {
  Route {
    merit: Merit { skip: max_skip, totals: Totals {} },
    run: Run { block: none, start: 0, rows: 0 },
  }
}

// The merit once the open run has ended too. `is_last` says that the motif ends with it.
fn Route.ended(self, layout: Layout, is_last: Bool) -> Merit {
  // A run spans one more thread than it has rows.
  skip = @run.rows + @run.rows_beyond_mirror(layout, is_last) + 1

  var totals = @merit.totals
  @run.add_copies(edit totals, layout, is_last)
  Merit { skip: max(@merit.skip, skip), totals }
}

// A run at either end of the motif touches a mirror, so its skip carries on through this many rows
// of its own image. The last run's image is always whole. The first run's belongs to the next
// repeat, which the edge of the field may cut short.
fn Run.rows_beyond_mirror(self, layout: Layout, is_last: Bool) -> Int {
  if is_last { return @rows }
  if @is_first() { min(@rows, layout.after_first_repeat()) } else { 0 }
}

// The cloth has a run twice in each whole repeat, and may have some of it beyond them on each side.
// At either end of the motif, two copies are joined.
fn Run.add_copies(self, edit totals: Totals, layout: Layout, is_last: Bool) {
  block = @block else panic("a run that ends has rows")
  repeats = layout.repeats()
  left = (layout.lead() - @start).clamp(0, @rows)
  right = (layout.trail() - @start).clamp(0, @rows)
  if @is_first() {
    totals.add_run(block, left + @rows)
    totals.add_run(block, 2 * @rows, times: repeats - 1)
    totals.add_run(block, @rows + right)
    return
  }

  totals.add_run(block, left)
  totals.add_run(block, right)
  if is_last {
    totals.add_run(block, 2 * @rows, times: repeats)
  } else {
    totals.add_run(block, @rows, times: 2 * repeats)
  }
}

// Routes are compared by three costs, and a lower one is always better. In each, a shorter skip
// comes first, and then a clearer pattern.

// The cost of a route through the whole motif, which decides the winner.
fn Route.final_cost(self, layout: Layout) -> (Int, Int) {
  claim result.0 == @tally().final_skip()

  merit = @ended(layout, is_last: true)
  (merit.skip, -merit.totals.score())
}

// The cost of the runs that have ended. It decides between routes that are in the same `State`,
// which have as many rows of each block, so that only their boldness can set their scores apart.
fn Route.settled_cost(self) -> (Int, Int) { (@merit.skip, -@merit.totals.boldness) }

// The cost if the open run ended here. It's a guess at which routes to follow, when there isn't
// room for them all.
fn Route.estimated_cost(self, layout: Layout) -> (Int, F64) {
  merit = @ended(layout, is_last: false)
  (merit.skip, -merit.totals.unrounded_score())
}

// However the two routes go on, this one's longest skip won't be the longer.
fn Route.skips_no_more_than(self, other: Route) -> Bool {
  @run.block == other.run.block
    and @run.is_first() == other.run.is_first()
    and @run.rows <= other.run.rows
    and @merit.skip <= other.merit.skip
}

fn Route.add_row(edit self, block: Block, layout: Layout) {
  if @run.block is some(open) and open != block {
    @merit = @ended(layout, is_last: false)
    @run = Run { block, start: @run.start + @run.rows, rows: 1 }
  } else {
    @run = Run { ..@run, block, rows: @run.rows + 1 }
  }
}

fn Route.across_gap(self, from: Thread, to: Thread, step: Step, layout: Layout) -> Route {
  claim result.tally() == @tally().across_gap(from, to, step, layout)

  var route = self, shaft = from.shaft
  if not loom.alternate(shaft, to.shaft) {
    shaft = step.from(shaft)
    route.add_row(loom.block_of(from.shaft, shaft), layout)
  }

  route.add_row(loom.block_of(shaft, to.shaft), layout)
  route
}

// A route, and how it follows on from the routes to the anchor before.
data Arrival { route: Route, previous: Size, step: Step }

// If any steps keep to a limit of `max_skip` or more, then these do.
pub spec fn skips_least(steps: [Step], anchors: [Thread], layout: Layout, max_skip: Int) -> Bool {
  every other: List<Step>, limit: Int {
    if limit >= max_skip and skips.reaches_at_most(motif.linked(anchors, other), layout, limit) {
      skips.reaches_at_most(motif.linked(anchors, steps), layout, limit)
    }
  }
}

// Returns the steps for `motif.link` that make the clearest cloth within the limit, among the
// routes that there's room to follow. If no steps keep to the limit, they're those that come
// closest.
pub fn choose(anchors: [Thread], layout: Layout, max_skip: Int) -> List<Step> {
  require anchors.size >= 2, layout.holds_repeat()
  proved require layout.motif_size == motif.size_with_links(anchors)
  claim result.size == anchors.size - 1
  claim skips_least(result, anchors, layout, max_skip)

  spec search = Search { anchors, layout, max_skip }
  start = Route.start(max_skip)
  var routes: List<Route> = [start], gaps = List<List<Arrival>>()
  for at in 1..anchors.size {
    invariant gaps.size == at - 1 and routes == routes_after(start, gaps, gaps.size)
    invariant search.is_recorded_in(start, gaps)
    invariant search.is_covered_by(routes, gaps.size)

    arrivals = cross_gap(routes, anchors[at - 1], anchors[at], layout)
    routes = arrivals.map(arrival => arrival.route)
    gaps.push(arrivals)
  }

  var best =
    routes.find_min_by(route => route.final_cost(layout)) else panic("every route can be continued")

  // No route has shorter skips than the winner, and so no choice of steps does.
  spec winner = routes[best].tally()
  prove every route in routes { winner.final_skip() <= route.tally().final_skip() }
  prove every other: List<Step> { winner.final_skip() <= search.final_skip(other) }

  var steps = List.filled(gaps.size, Step.up)
  for at, arrivals in reverse gaps {
    invariant steps.size == gaps.size
    invariant routes_after(start, gaps, at).get(best) is some(route)
      and search.leads_to(winner, route.tally(), steps, at)

    steps[at] = arrivals[best].step
    best = arrivals[best].previous
  }

  prove search.after(steps, gaps.size) == winner
  proof least_tally_skips_least(search, steps)
  steps
}

data State { run: Run, rows_by_block: [Int; 4] }

// Routes that are in the same state have the same future, so only the best of those is kept.
fn cross_gap(routes: [Route], from: Thread, to: Thread, layout: Layout) -> List<Arrival> {
  spec gap = Gap { from, to, layout }
  claim every arrival in result { gap.explains(arrival, routes) }
  claim gap.continues_all(routes, result)

  var best = Map<State, Arrival>()
  for previous, before in routes {
    invariant gap.explains_all(best, routes)
    invariant gap.continues_all(routes[..previous], best.values())

    for tried, step in Step.all {
      invariant gap.explains_all(best, routes)
      invariant gap.continues_all(routes[..previous], best.values())
      invariant every done in Step.all[..tried] { gap.continues(before, done, best.values()) }

      route = before.across_gap(from, to, step, layout)
      state = State { run: route.run, rows_by_block: route.merit.totals.rows_by_block }
      if best.get(state) is some(rival) and rival.route.settled_cost() <= route.settled_cost() {
        continue
      }

      best[state] = Arrival { route, previous, step }
    }
  }

  shortlist(best.values(), layout)
}

// Keeps as many arrivals as there's room for, lowest estimated cost first, and any other that might
// still have shorter skips than all of them.
fn shortlist(arrivals: [Arrival], layout: Layout) -> List<Arrival> {
  claim every arrival in result { arrivals.has(arrival) }
  claim every arrival in arrivals { has_as_good(result, arrival.route.tally()) }

  room = max(route_budget / layout.motif_size, least_room)
  if arrivals.size <= room { return arrivals }

  ranked = arrivals.sorted_by(arrival => arrival.route.estimated_cost(layout))
  var kept = copy ranked[..room]

  // The shortest runs go first, since each of them can stand in for many longer ones.
  others = ranked[room..].sorted_by(arrival => (arrival.route.run.rows, arrival.route.merit.skip))
  for at, other in others {
    invariant every arrival in ranked[..room] { kept.has(arrival) }
    invariant every done in others[..at] { has_as_good(kept, done.route.tally()) }

    if not kept.any(rival => rival.route.skips_no_more_than(other.route)) { kept.push(other) }
  }

  kept
}
