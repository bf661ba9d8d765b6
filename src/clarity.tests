fn runs(blocks: [Block], rows_each: Size) -> List<Block> {
  blocks.flat_map(block => List.filled(rows_each, block))
}

test "wider blocks are clearer, up to four threads" {
  expect [1, 2, 3, 4, 9].map(rows => of(runs(Block.all, rows))) == [0, 500, 1000, 1000, 1000]
}

test "a pattern loses heavily by leaving blocks out" {
  expect of(runs([:a, :b, :c], 4)) == 563
  expect of(runs([:a, :b], 4)) == 250
}

test "a block that hardly appears hardly counts" {
  expect of(runs([:a, :b], 100) + runs([:c, :d], 4)) == 292
}

type RunSize = Int where 1 <= it <= 6
type Runs = List<(Block, RunSize)> where 1 <= it.size <= 20

// This goes a row at a time and in whole numbers, so it shares nothing with `of`.
test "the score is the share of bold rows times the square of the variety" (pattern: Runs) {
  rows = pattern.flat_map(((block, size)) => List.filled(size, block))
  var marks = 0, like_pairs = 0
  for at, row in rows {
    above = at - 1 - (rows[..at].find_last_where(other => other != row) else -1)
    below = (rows[at..].find_where(other => other != row) else (rows.size - at)) - 1
    marks += min(above + below, 2)
    like_pairs += rows.count(other => other == row)
  }

  // For n rows, the share is marks / 2n, and the variety is n² / (4 × like_pairs).
  numerator = 1000 * marks * rows.size.pow(3)
  denominator = 32 * like_pairs.pow(2)
  expect 2 * (of(rows) * denominator - numerator).abs() <= denominator
}
