// Works out a piece's size, and the heddles and yarn that it takes. It's all in whole numbers,
// since 1.1 as a float would push an amount that's exactly whole up to the next inch or yard.
import ./loom
import ./piece { Piece }

const max_sett = 200

pub type Sett = Int where 1 <= it <= max_sett  // Threads per inch, and pattern rows per inch too.

const yarn_tenths_per_inch = 11  // Yarn bends as it's woven, so an inch of cloth takes 1.1 of it.
const waste_inches = 36          // On each warp thread, for hems and loom waste.
const inches_per_yard = 36

pub data Estimate {
  width_tenths: Int,  // The size on the loom, in tenths of an inch.
  length_tenths: Int,
  heddles: List<Size>,  // For each shaft, from 1 to 4.
  threads: Size,
  thread_inches: Int,
  warp_yards: Int,
  weft_yards: Int,  // Of pattern yarn, and as much again of tabby.
}

// The amount is enough for numerator / denominator, and one less wouldn't be.
spec fn is_rounded_up(amount: Int, numerator: Int, denominator: Int) -> Bool {
  (amount - 1) * denominator < numerator <= amount * denominator
}

// count / sett is at most half a tenth below this many tenths, or less than that above.
spec fn is_nearest_tenth(tenths: Int, count: Int, sett: Int) -> Bool {
  (2 * tenths - 1) * sett <= 20 * count < (2 * tenths + 1) * sett
}

pub fn of(piece: Piece, sett: Sett) -> Estimate {
  spec width = piece.threads.size
  spec length = piece.rows.size
  claim is_nearest_tenth(result.width_tenths, width, sett)
  claim is_nearest_tenth(result.length_tenths, length, sett)
  claim result.heddles.size == 4 and every at, count in result.heddles {
    count == piece.threads.count(thread => thread.shaft == at + 1)
  }

  claim is_rounded_up(result.thread_inches - 36, 11 * length, 10 * sett)
  claim is_rounded_up(result.warp_yards, width * result.thread_inches, 36)
  claim is_rounded_up(result.weft_yards, 11 * length * width, 10 * sett * 36)

  // No thread is left without a heddle, and no heddle is left over.
  claim result.threads == width and result.heddles.sum() == width

  (threads, rows) = (piece.threads.size, piece.rows.size)
  thread_inches = yarn_inches(rows, sett) + waste_inches
  Estimate {
    width_tenths: nearest_tenths(threads, sett),
    length_tenths: nearest_tenths(rows, sett),
    heddles: loom.shafts.map(shaft => piece.threads.count(thread => thread.shaft == shaft)),
    threads,
    thread_inches,
    warp_yards: yards(threads * thread_inches),
    weft_yards: yards(yarn_inches(rows * threads, sett)),
  }
}

// The size of this many threads or rows, with halves going up.
fn nearest_tenths(count: Size, sett: Sett) -> Int { (20 * count + sett) / (2 * sett) }

// The yarn that it takes to cross this many threads or rows, rounded up.
fn yarn_inches(crossings: Size, sett: Sett) -> Int {
  (crossings * yarn_tenths_per_inch).ceil_div(10 * sett)
}

fn yards(inches: Int) -> Int { inches.ceil_div(inches_per_yard) }
