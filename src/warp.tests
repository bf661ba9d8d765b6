import ./loom { Shaft }
import ./samples { digits, motif_of }

fn twill(width: Size) -> Text {
  digits(Layout { width, motif_size: 4 }.fill(motif_of([1, 2, 3, 4])))
}

test "a mirror and a repeat each turn on a single thread" {
  expect twill(7) == "1234321"
  expect twill(13) == "1234321234321"
}

test "spare width is shared between the edges, with an odd thread going to the right" {
  expect twill(8) == "12343212"
  expect twill(11) == "32123432123"
  expect twill(12) == "321234321234"
}

test "an odd width reads the same from either edge" (first: Shaft, rest: List<Shaft>, spare: u8) {
  threads = motif_of([first] + rest)
  width = least_width(threads.size) + 2 * Int(spare)
  filled = Layout { width, motif_size: threads.size }.fill(threads)
  expect filled == filled.reversed()
}
