// The parts of a four-shaft loom.

pub type Shaft = Int where 1 <= it <= 4

// Whether one shaft is odd and the other even. Neighboring threads have to be, or the ground
// wouldn't be plain weave.
pub fn alternate(a: Shaft, b: Shaft) -> Bool { a % 2 != b % 2 }

// The shafts form a ring, so one step up from shaft 4 is shaft 1.
pub type Step = up | down

pub fn Step.from(self, shaft: Shaft) -> Shaft {
  match self {
    :up => shaft % 4 + 1
    :down => (shaft + 2) % 4 + 1
  }
}

// The shaft that's two steps away.
pub fn opposite(shaft: Shaft) -> Shaft { (shaft + 1) % 4 + 1 }
