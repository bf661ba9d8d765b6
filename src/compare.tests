import ./samples { digits, draft_of, outcome_of }

test "a skip may reach the limit, but not pass it" {
  expect judge([3, 2, 1, 2, 1], Limits { width: 41, max_skip: 7 }) is :sound(_, _)
  expect judge([3, 2, 1, 2, 1], Limits { width: 41, max_skip: 6 }) == :long_skip(7)
}

test "the width has to hold the letters, the added threads and their mirror image" {
  expect judge([1, 3, 4], Limits { width: 7, max_skip: 9 }) is :sound(_, _)
  expect judge([1, 3, 4], Limits { width: each(0, 6), max_skip: 9 }) == :too_wide(7)
}

fn trials_of(verdicts: [Verdict]) -> List<Trial> {
  List.filled_by(verdicts.size, at => Trial { mapping: mapping.all[at], verdict: verdicts[at] })
}

test "the clearest mapping wins, and a tie goes to the earlier one" {
  draft = draft_of([1, 3])
  trials = trials_of([:long_skip(20), :sound(draft, 5), :sound(draft, 9), :sound(draft, 9)])
  expect clearest(trials)?.mapping == mapping.all[2]
}

test "a sound mapping beats a rejected one, however unclear it is" {
  expect clearest(trials_of([:too_wide(99), :sound(draft_of([1, 3]), 0)]))?.clarity == 0
  expect clearest(trials_of([:too_wide(99), :long_skip(20)])) is none
}

test "a name gets the threading that uses its blocks most evenly" {
  design = outcome_of("Charles Baker", Limits { width: 241, max_skip: 9 }).design
  expect (design.mapping.name(), design.clarity) == ("common 1243", 803)

  threads = design.draft.repeat_threads()[..design.draft.layout.motif_size]
  expect digits(threads) == "323414143432121"
  expect design.draft.longest_skip() == 7
}

test "a looser skip limit doesn't give a less clear cloth" {
  name = each("Charles Baker", "Margaret Atwater")
  scores = [5, 6, 7, 8, 9].map(
    max_skip => outcome_of(name, Limits { width: 241, max_skip }).design.clarity
  )
  expect scores == scores.sorted()
}

// README.md gives this among its limits. With room for every route, the search finds 871, for
// threes 1243.
test "a phrase that's too long to search in full still comes close to its best" {
  typed = "The quick brown fox jumps over the lazy dog, and runs home to the old coverlet"
  expect outcome_of(typed, Limits { width: 401, max_skip: 9 }).design.clarity == 870
}
