import ./loom { Shaft }
import ./samples { digits }

fn framed(shafts: [Shaft], size: Size) -> List<Thread> {
  frame(List.filled_by(shafts.size, at => Thread { shaft: shafts[at], letter: at }), size)
}

test "each border goes on around the ring the way that its edge was heading" {
  expect digits(framed([1, 2, 1], 5)) == "41234" + "121" + "43214"
  expect digits(framed([3, 2, 1, 2], 4)) == "3214" + "3212" + "3412"
}

test "a border's threads count as added" {
  expect framed([1, 2], 4).map(thread => thread.letter)
    == [none, none, none, none, 0, 1, none, none, none, none]
}
