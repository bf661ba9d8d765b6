import ./samples { draft_of }

fn for_twill(width: Size, length: Size, sett: Sett) -> Estimate {
  of(Piece(draft_of([1, 2, 3, 4], spare: width - 7), length), sett)
}

test "a size goes to the nearest tenth, and a half goes up" {
  (count, sett, tenths) = each((121, 20, 61), (23, 20, 12), (7, 3, 23), (9, 200, 0), (10, 200, 1))
  estimate = for_twill(count, count, sett)
  expect estimate.width_tenths == tenths and estimate.length_tenths == tenths
}

// As floats, 1.1 times 50 is a little over 55.
test "a warp thread is rounded up, unless it's exactly whole" {
  expect [1199, 1200, 1201].map(length => for_twill(36, length, 24).thread_inches) == [91, 91, 92]
}

test "the whole warp is rounded up to yards, unless it's exactly whole" {
  expect [36, 37].map(width => for_twill(width, 1200, 24).warp_yards) == [91, 94]
}

test "the weft is rounded up to yards as a whole, and not row by row" {
  expect [359, 360, 361].map(length => for_twill(50, length, 50).weft_yards) == [11, 11, 12]
}

test "the borders' threads have heddles too" {
  // The threading is 41234 1234321 43214.
  expect of(Piece(draft_of([1, 2, 3, 4]), 12, border: 5), 10).heddles == [4, 4, 4, 5]
}
