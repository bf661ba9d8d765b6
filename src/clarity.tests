fn runs(blocks: [Block], rows_each: Size) -> List<Block> {
  blocks.flat_map(block => List.filled(rows_each, block))
}

test "wider blocks are clearer, up to four threads" {
  expect [1, 2, 3, 4, 9].map(rows => of(runs(Block.all, rows))) == [0, 500, 1000, 1000, 1000]
}

test "a pattern loses heavily by leaving blocks out" {
  expect of(runs([:a, :b, :c], 4)) == 563
  expect of(runs([:a, :b], 4)) == 250
}

test "a block that hardly appears hardly counts" {
  expect of(runs([:a, :b], 100) + runs([:c, :d], 4)) == 292
}
