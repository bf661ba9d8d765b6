// Scores how clearly a pattern reads. Narrow blocks blur into speckle, and a pattern that leans on
// one or two blocks is only stripes or checks, so a clear one has to be both bold and varied.
import ./loom { Block }

pub type Clarity = Int where 0 <= it <= 1000  // In tenths of a percent.

const full_boldness = 2

// What a run of rows of one block is worth. It's one thread wider than it has rows, so blocks of
// two threads earn nothing, and those of four or more earn full marks for each row.
fn boldness(rows: Size) -> Int { rows * min(rows - 1, full_boldness) }

// All that the score needs to know about some runs of rows.
pub data Totals { boldness: Int = 0, rows_by_block: [Int; 4] = [0; 4] }

pub fn Totals.add_run(edit self, block: Block, rows: Size, times: Int = 1) {
  @boldness += times * boldness(rows)
  @rows_by_block[Int(block)] += times * rows
}

pub fn Totals.unrounded_score(self) -> F64 {
  total = F64(@rows_by_block.sum())
  bold_share = F64(@boldness) / total / F64(full_boldness)

  // This is 4 if all the blocks are used equally, 2 if just two are, and so on.
  blocks_in_use = 1.0 / @rows_by_block.sum(rows => (F64(rows) / total).powi(2))

  // Variety is squared, or bold checks in two blocks would beat finer figures in four.
  1000.0 * bold_share * (blocks_in_use / 4.0).powi(2)
}

pub fn Totals.score(self) -> Clarity {
  @unrounded_score().round().to_int(0, 1000) else panic("both shares are between 0 and 1")
}

pub fn of(rows: [Block]) -> Clarity {
  require rows.size > 0

  var totals = Totals {}
  for run in rows.chunks_by(row => row) { totals.add_run(run[0], run.size) }
  totals.score()
}
