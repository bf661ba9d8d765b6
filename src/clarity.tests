fn runs(blocks: [Block], rows_each: Size) -> List<Block> {
  blocks.flat_map(block => List.filled(rows_each, block))
}

test "wider blocks are clearer, up to five threads" {
  expect [1, 2, 3, 4, 9].map(rows => of(runs(Block.all, rows))) == [0, 333, 667, 1000, 1000]
}

test "a pattern loses a quarter for each block that it leaves out" {
  expect of(runs([:a, :b, :c], 4)) == 750
  expect of(runs([:a, :b], 4)) == 500
}

test "a block that hardly appears hardly counts" {
  expect of(runs([:a, :b], 100) + runs([:c, :d], 4)) == 540
}
