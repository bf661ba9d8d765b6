import ./draft { Draft }
import ./loom { Shaft }
import ./samples { digits }

fn chosen_motif(anchors: [Thread], layout: Layout, max_skip: Int) -> List<Thread> {
  motif.link(anchors, choose(anchors, layout, max_skip))
}

fn chosen_shafts(letter_shafts: [Shaft], max_skip: Int) -> Text {
  anchors = motif.anchors(letter_shafts)
  layout = Layout { width: 999, motif_size: motif.linked_size(anchors) }
  digits(chosen_motif(anchors, layout, max_skip))
}

test "a block grows as far as the limit allows" {
  expect chosen_shafts([3, 4, 1, 2, 1, 1, 2, 3], 6) == "341212123"
  expect chosen_shafts([3, 4, 1, 2, 1, 1, 2, 3], 5) == "341214123"
}

test "two blocks of four threads beat one of six beside one of two" {
  expect chosen_shafts([3, 4, 1, 1, 1, 2, 3], 6) == "341412123"
  expect chosen_shafts([3, 4, 1, 1, 1, 2, 3], 4) == "341412123"
  expect chosen_shafts([3, 4, 1, 1, 1, 2, 3], 3) == "341214123"
}

type FewShafts = List<Shaft> where 1 <= it.size <= 8
type SmallLimit = Int where 1 <= it <= 12
type Spare = Int where 0 <= it <= 40

fn layout_for(anchors: [Thread], spare: Size) -> Layout {
  motif_size = motif.linked_size(anchors)
  Layout { width: warp.least_width(motif_size) + spare, motif_size }
}

fn every_draft(anchors: [Thread], layout: Layout) -> List<Draft> {
  gaps = anchors.size - 1
  List.filled_by(1 << gaps, bits => {
    steps = List.filled_by(gaps, at => Step.all[(bits >> at) & 1])
    Draft(layout, motif.link(anchors, steps))
  })
}

test "a mapping is rejected only if no choice of added threads could save it" (
  letter_shafts: FewShafts,
  max_skip: SmallLimit,
  spare: Spare,
) {
  anchors = motif.anchors(letter_shafts)
  layout = layout_for(anchors, spare)
  found = Draft(layout, chosen_motif(anchors, layout, max_skip)).longest_skip()
  for other in every_draft(anchors, layout) { expect found <= max(other.longest_skip(), max_skip) }
}

fn check_is_clearest(letter_shafts: [Shaft], max_skip: Int, spare: Size) {
  anchors = motif.anchors(letter_shafts)
  layout = layout_for(anchors, spare)
  found = clarity.of(Draft(layout, chosen_motif(anchors, layout, max_skip)).rows)
  for other in every_draft(anchors, layout) {
    if other.longest_skip() <= max_skip { expect clarity.of(other.rows) <= found }
  }
}

type WideSpare = Int where 0 <= it <= 100

test "no other choice of links within the limit weaves a clearer cloth" (
  letter_shafts: FewShafts,
  max_skip: SmallLimit,
  spare: WideSpare,
) {
  check_is_clearest(letter_shafts, max_skip, spare)
}

test "the search finds the clearest cloth for twelve letters that all need links" {
  check_is_clearest([1, 1, 3, 1, 3, 3, 3, 1, 1, 1, 3, 1], each(5, 9), each(0, 67))
}

test "the search measures any route as its cloth would be measured" (
  letter_shafts: FewShafts,
  choices: [Step; 8],
  spare: WideSpare,
) {
  anchors = motif.anchors(letter_shafts)
  layout = layout_for(anchors, spare)
  steps = choices[..anchors.size - 1]
  var route = Route.start(0)
  for at, step in steps {
    route = route.across_gap(anchors[at], anchors[at + 1], step, layout)
  }

  woven = Draft(layout, motif.link(anchors, steps))
  expect route.final_cost(layout) == (woven.longest_skip(), -clarity.of(woven.rows))
}

// The search's time and memory are the number of gaps times the routes that it follows across each.
test "a long phrase keeps the search to a few routes, however it repeats and whatever the limit" (
  refrain: FewShafts,
  max_skip: Size,
) {
  anchors = motif.anchors(List.filled_by(100, at => refrain[at % refrain.size]))
  layout = Layout { width: 100_001, motif_size: 20_000 }  // The anchors are just its beginning.
  var routes: List<Route> = [Route.start(max_skip)]
  for at in 1..anchors.size {
    routes = cross_gap(routes, anchors[at - 1], anchors[at], layout).map(arrival => arrival.route)
    expect 1 <= routes.size <= 32
  }
}
