// Plans a piece as a weaver would by hand, a thread at a time. It calls none of the program's code.

// The labels of the rows that a repeat gives on a warp of `length + 1` threads.
pub fn rows(repeat: [Int], length: Int) -> List<Text> {
  warp = centered(repeat, length + 1)
  List.filled_by(length, at => row_between(warp[at], warp[at + 1]))
}

// Threads the whole repeats, and then adds to the right and to the left in turn.
fn centered(repeat: [Int], width: Int) -> List<Int> {
  var warp = List<Int>(), step = 0
  while warp.size + repeat.size < width { warp.extend(repeat) }
  warp.push(repeat[0])
  while warp.size < width {
    step += 1
    warp.push(repeat[step])
    if warp.size < width { warp.insert(0, repeat[repeat.size - step]) }
  }

  warp
}

fn row_between(left: Int, right: Int) -> Text {
  match 10 * left + right {
    12 | 21 => "A"
    23 | 32 => "B"
    34 | 43 => "C"
    41 | 14 => "D"
    else => panic("neighbors alternate")
  }
}
