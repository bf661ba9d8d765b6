// Frames a field of pattern in twill.
import ./loom { Step }
import ./motif { Thread, alternates }
import ./warp { is_mirrored }

// The threads are the field, with `size` added ones on each side. No border thread goes back to the
// shaft of the thread that's two further in, so if they alternate, they keep going around the ring.
pub spec fn frames(threads: [Thread], field: [Thread], size: Int) -> Bool {
  size >= 0
    and field.size >= 2
    and threads.size == field.size + 2 * size
    and every at, thread in threads {
      if at < size {
        thread.letter is none and thread.shaft != threads[at + 2].shaft
      } else if at >= size + field.size {
        thread.letter is none and thread.shaft != threads[at - 2].shaft
      } else {
        thread == field[at - size]
      }
    }
}

// The field, with a border of `size` added threads on each side.
pub fn frame(field: [Thread], size: Size) -> List<Thread> {
  require field.size >= 2
  proved require alternates(field)
  claim frames(result, field, size)
  claim alternates(result)
  claim if is_mirrored(field) { is_mirrored(result) }

  last = field.size - 1
  List.filled_by(field.size + 2 * size, at => {
    column = at - size
    if column < 0 {
      beyond(field[0], field[1], -column)
    } else if column > last {
      beyond(field[last], field[last - 1], column - last)
    } else {
      field[column]
    }
  })
}

// The thread that's this far outside the field's edge. The twill carries on around the ring the way
// that the field was heading, since turning back would widen the field's last block.
fn beyond(edge: Thread, inside: Thread, distance: Size) -> Thread {
  steps = if Step.up.from(inside.shaft) == edge.shaft { distance } else { -distance }
  Thread { shaft: (edge.shaft - 1 + steps).floor_mod(4) + 1, letter: none }
}
