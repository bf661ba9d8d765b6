// Frames a field of pattern in twill.
import ./loom { Step }
import ./motif { Thread }

// The field, with a border of `size` added threads on each side.
pub fn frame(field: [Thread], size: Size) -> List<Thread> {
  require field.size >= 2

  last = field.size - 1
  List.filled_by(field.size + 2 * size, at => {
    column = at - size
    if column < 0 {
      beyond(field[0], field[1], -column)
    } else if column > last {
      beyond(field[last], field[last - 1], column - last)
    } else {
      field[column]
    }
  })
}

// The thread that's this far outside the field's edge. The twill carries on around the ring the way
// that the field was heading, since turning back would widen the field's last block.
fn beyond(edge: Thread, inside: Thread, distance: Size) -> Thread {
  steps = if Step.up.from(inside.shaft) == edge.shaft { distance } else { -distance }
  Thread { shaft: (edge.shaft - 1 + steps).floor_mod(4) + 1, letter: none }
}
