import ./samples { draft_of, square }

test "one repeat is closed by its first thread, which needs no row" {
  expect directions(square(draft_of([1, 2, 3, 4])))[1..3]
    == ["Thread columns 1-6, then 1: 7 threads.", "Weave rows 1-6: 6 rows."]
}

test "the edges are parts of a repeat" {
  expect directions(square(draft_of([1, 2, 3, 4], spare: 11)))[1..3] == [
    "Thread columns 5-6, then 1-6 (2 times), then 1-4: 18 threads.",
    "Weave rows 5-6, then 1-6 (2 times), then 1-3: 17 rows.",
  ]
}

test "a piece that's too short for a repeat has the end of one, and then the start" {
  (length, rows) = each((2, "6, then 1"), (3, "6, then 1-2"), (5, "5-6, then 1-3"), (6, "1-6"))
  expect directions(Piece(draft_of([1, 2, 3, 4]), length))[2] == "Weave rows {rows}: {length} rows."
}

// The command takes no border under four threads, but the wording doesn't rely on that.
test "a border's line gives its first time around the ring, or as much of that as it has" {
  (border, shafts, rows) =
    each((2, "3 4", "C D"), (4, "1 2 3 4", "A B C D"), (5, "4 1 2 3", "D A B C"))
  lines = directions(Piece(draft_of([1, 2, 3, 4]), 6 + 2 * border, border))
  expect lines[1] == "Thread a border on shafts {shafts}, in turn: {border} added threads."
  expect lines[4] == "Weave a border of rows {rows}, in turn: {border} rows."
}
