// The parts of a four-shaft loom.

pub type Shaft = Int where 1 <= it <= 4

pub const shafts: List<Shaft> = [1, 2, 3, 4]

// Whether one shaft is odd and the other even. Neighboring threads have to be, or the ground
// wouldn't be plain weave.
pub fn alternate(a: Shaft, b: Shaft) -> Bool { a % 2 != b % 2 }

// The shafts form a ring, so one step up from shaft 4 is shaft 1.
pub type Step = up | down

pub fn Step.from(self, shaft: Shaft) -> Shaft {
  match self {
    :up => shaft % 4 + 1
    :down => (shaft + 2) % 4 + 1
  }
}

// The two steps lead to every shaft that a neighboring thread could be on, and to no other.
claim every shaft: Shaft, next: Shaft {
  alternate(shaft, next) == (next == Step.up.from(shaft) or next == Step.down.from(shaft))
}

// The shaft that's two steps away.
pub fn opposite(shaft: Shaft) -> Shaft { (shaft + 1) % 4 + 1 }

// A block is a pair of neighboring shafts. A pattern row of that block leaves them down and lifts
// the other two, so its yarn shows on the face over the block's threads.
pub table Block | first: Shaft | second: Shaft {
  a             | 1            | 2
  b             | 2            | 3
  c             | 3            | 4
  d             | 4            | 1
}

pub fn Block.lifts(self, shaft: Shaft) -> Bool { shaft != @first and shaft != @second }

// The block that two neighboring threads make.
pub fn block_of(left: Shaft, right: Shaft) -> Block {
  require alternate(left, right)
  claim every shaft in 1..=4 { result.lifts(shaft) == (shaft != left and shaft != right) }

  match (min(left, right), max(left, right)) {
    (1, 2) => :a
    (2, 3) => :b
    (3, 4) => :c
    else => :d
  }
}

pub fn Block.label(self) -> Text { @name.upper_ascii() }
