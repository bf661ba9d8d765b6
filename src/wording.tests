import ./samples { draft_of, square }

test "one repeat is closed by its first thread, which needs no row" {
  expect directions(square(draft_of([1, 2, 3, 4])))[1..3]
    == ["Thread columns 1-6, then 1: 7 threads.", "Weave rows 1-6: 6 rows."]
}

test "the edges are parts of a repeat" {
  expect directions(square(draft_of([1, 2, 3, 4], spare: 11)))[1..3] == [
    "Thread columns 5-6, then 1-6 (2 times), then 1-4: 18 threads.",
    "Weave rows 5-6, then 1-6 (2 times), then 1-3: 17 rows.",
  ]
}

test "a piece that's too short for a repeat has the end of one, and then the start" {
  (length, rows) = each((2, "6, then 1"), (3, "6, then 1-2"), (5, "5-6, then 1-3"), (6, "1-6"))
  expect directions(Piece(draft_of([1, 2, 3, 4]), length))[2] == "Weave rows {rows}: {length} rows."
}
