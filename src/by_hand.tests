// Plans a piece as a weaver would by hand, a thread at a time. It calls none of the program's code.

// The labels of the rows that a repeat and a border give on a warp of `length + 1` threads.
pub fn rows(repeat: [Int], length: Int, border: Int) -> List<Text> {
  warp = bordered(centered(repeat, length + 1 - 2 * border), border)
  List.filled_by(length, at => row_between(warp[at], warp[at + 1]))
}

// Each new thread is on the neighboring shaft that the warp hasn't just come from.
pub fn bordered(field: [Int], border: Int) -> List<Int> {
  var warp = copy field
  for _ in 0..2 {
    for _ in 0..border { warp.push([3, 4, 1, 2][warp[warp.size - 2] - 1]) }
    warp.reverse()
  }

  warp
}

// Threads the whole repeats, and then adds to the right and to the left in turn.
fn centered(repeat: [Int], width: Int) -> List<Int> {
  var warp = List<Int>(), step = 0
  while warp.size + repeat.size < width { warp.extend(repeat) }
  warp.push(repeat[0])
  while warp.size < width {
    step += 1
    warp.push(repeat[step])
    if warp.size < width { warp.insert(0, repeat[repeat.size - step]) }
  }

  warp
}

fn row_between(left: Int, right: Int) -> Text {
  match 10 * left + right {
    12 | 21 => "A"
    23 | 32 => "B"
    34 | 43 => "C"
    41 | 14 => "D"
    else => panic("neighbors alternate")
  }
}

// The lines for a piece with this warp. Each amount is found by counting up until it's enough.
pub fn supplies(warp: [Int], length: Int, sett: Int) -> Text {
  var heddles = [0; 4]
  for shaft in warp { heddles[shaft - 1] += 1 }
  thread = least(inches => 10 * inches * sett >= 11 * length) + 36
  warp_yards = least(yards => 36 * yards >= warp.size * thread)
  weft_yards = least(yards => 10 * 36 * yards * sett >= length * 11 * warp.size)
  """
    Size on the loom: {size(warp.size, sett)} by {size(length, sett)} in.
    Heddles on shafts 1 to 4: {heddles[0]}, {heddles[1]}, {heddles[2]}, {heddles[3]}.
    Warp: {warp.size} threads of {thread} in, {warp_yards} yd.
    Pattern yarn and tabby: {weft_yards} yd of each.
    """
}

// The first tenth of an inch that falls short by less than half a tenth.
fn size(count: Int, sett: Int) -> Text {
  (F64(least(tenths => (2 * tenths + 1) * sett > 20 * count)) / 10.0).to_fixed(1)
}

fn least(is_enough: fn(Int) -> Bool) -> Int {
  var amount = 0
  while not is_enough(amount) { amount += 1 }
  amount
}
