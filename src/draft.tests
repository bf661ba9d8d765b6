import ./loom { Shaft }
import ./samples { draft_of }

test "a block gets one row fewer than it has threads" {
  expect draft_of([1, 2, 1, 2, 3, 4, 1]).rows == [:a, :a, :a, :b, :c, :d, :d, :c, :b, :a, :a, :a]
}

test "a skip carries on through a mirror" { expect draft_of([3, 2, 1, 2, 1]).longest_skip() == 7 }

test "a skip carries on into the next repeat, if there is one" {
  expect draft_of([1, 2, 1, 2, 3]).longest_skip() == 4
  expect draft_of([1, 2, 1, 2, 3], spare: 4).longest_skip() == 6
  expect draft_of([1, 2, 1, 2, 3], spare: 8).longest_skip() == 7
}

test "the longest skip is the longest that can be found by writing out every row" (
  first: Shaft,
  rest: List<Shaft>,
  spare: u8,
) {
  draft = draft_of([first] + rest, spare)
  rows = draft.rows.map(
    row => draft.threads.map(thread => if row.lifts(thread.shaft) { "|" } else { "-" }).join("")
  )
  cloth = rows.join("\n")
  longest = draft.longest_skip()
  expect ["-", "|"].any(side => cloth.contains(side.repeat(longest)))
  expect not ["-", "|"].any(side => cloth.contains(side.repeat(longest + 1)))
}
