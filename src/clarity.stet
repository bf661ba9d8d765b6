// Scores how clearly a pattern reads. Narrow blocks blur into speckle, and a pattern that leans on
// one or two blocks is only stripes or checks, so a clear one has to be both bold and varied.
import ./loom { Block }

pub type Clarity = Int where 0 <= it <= 1000  // In tenths of a percent.

const full_boldness = 2

// What a run of rows of one block is worth. It's one thread wider than it has rows, so blocks of
// two threads earn nothing, and those of four or more earn full marks for each row.
pub fn boldness(rows: Size) -> Int { rows * min(rows - 1, full_boldness) }

pub fn of(rows: [Block]) -> Clarity {
  require rows.size > 0

  total = F64(rows.size)
  bold_share =
    F64(rows.chunks_by(row => row).sum(run => boldness(run.size))) / total / F64(full_boldness)

  // This is 4 if all the blocks are used equally, 2 if just two are, and so on.
  blocks_in_use =
    1.0 / Block.all.sum(block => (F64(rows.count(row => row == block)) / total).powi(2))

  // Variety is squared, or bold checks in two blocks would beat finer figures in four.
  score = 1000.0 * bold_share * (blocks_in_use / 4.0).powi(2)
  score.round().to_int(0, 1000) else panic("both shares are between 0 and 1")
}
