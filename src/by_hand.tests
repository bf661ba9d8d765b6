// Plans a piece as a weaver would by hand, a thread at a time. It calls none of the program's code.

// The labels of the rows that a repeat and a border give on a warp of `length + 1` threads.
pub fn rows(repeat: [Int], length: Int, border: Int) -> List<Text> {
  warp = bordered(centered(repeat, length + 1 - 2 * border), border)
  List.filled_by(length, at => row_between(warp[at], warp[at + 1]))
}

// Each new thread is on the neighboring shaft that the warp hasn't just come from.
pub fn bordered(field: [Int], border: Int) -> List<Int> {
  var warp = copy field
  for _ in 0..2 {
    for _ in 0..border { warp.push([3, 4, 1, 2][warp[warp.size - 2] - 1]) }
    warp.reverse()
  }

  warp
}

// Threads the whole repeats, and then adds to the right and to the left in turn.
fn centered(repeat: [Int], width: Int) -> List<Int> {
  var warp = List<Int>(), step = 0
  while warp.size + repeat.size < width { warp.extend(repeat) }
  warp.push(repeat[0])
  while warp.size < width {
    step += 1
    warp.push(repeat[step])
    if warp.size < width { warp.insert(0, repeat[repeat.size - step]) }
  }

  warp
}

fn row_between(left: Int, right: Int) -> Text {
  match 10 * left + right {
    12 | 21 => "A"
    23 | 32 => "B"
    34 | 43 => "C"
    41 | 14 => "D"
    else => panic("neighbors alternate")
  }
}
