// A motif is the phrase threaded once, before it's mirrored and repeated. It's made of anchors,
// whose shafts the mapping fixes, and of links, which are added between anchors that don't
// alternate.
import ./loom { Shaft, Step }

pub data Thread {
  shaft: Shaft,
  letter: Size?,  // Which of the phrase's letters this is, or none for an added thread.
}

pub spec fn alternates(threads: [Thread]) -> Bool {
  every at in 1..threads.size { threads[at - 1].shaft % 2 != threads[at].shaft % 2 }
}

pub spec fn without_added(threads: [Thread]) -> [Thread] {
  threads.filter(thread => thread.letter is not none)
}

// The threads that aren't marked as added are the letters: each once, in order and on its shaft.
pub spec fn spells(threads: [Thread], letter_shafts: [Shaft]) -> Bool {
  letters = without_added(threads)
  letters.size == letter_shafts.size
    and every at, thread in letters { thread.letter == at and thread.shaft == letter_shafts[at] }
}

// Two of the threads are across the ring from each other, so no one block holds them all.
pub spec fn crosses_ring(threads: [Thread]) -> Bool {
  any low in threads {
    any high in threads { high.shaft == low.shaft + 2 }
  }
}

// How many pairs of neighbors are both odd or both even.
spec fn clashes(shafts: [Shaft]) -> Int {
  if shafts.size < 2 { return 0 }
  last = shafts.size - 1
  clashes(shafts[..last]) + if shafts[last - 1] % 2 == shafts[last] % 2 { 1 } else { 0 }
}

// The threads that a motif needs: its letters, one for each clash between them, and two to turn on
// unless some letters are across the ring from each other.
pub spec fn needed_size(letter_shafts: [Shaft]) -> Int {
  can_turn = any low in letter_shafts {
    any high in letter_shafts { high == low + 2 }
  }

  letter_shafts.size + clashes(letter_shafts) + if can_turn { 0 } else { 2 }
}

pub spec fn size_with_links(anchors: [Thread]) -> Int {
  anchors.size + clashes(anchors.map(anchor => anchor.shaft))
}

// The motif whose links take these steps. Steps that are left over are ignored.
pub spec fn linked(anchors: [Thread], steps: [Step]) -> [Thread] {
  claim alternates(result) and result.last() == anchors.last()
  claim result.size == size_with_links(anchors)
  claim every anchor in anchors { result.has(anchor) }

  if anchors.size < 2 { return anchors }
  gap = anchors.size - 2
  (from, to) = (anchors[gap], anchors[gap + 1])
  before = linked(anchors[..gap + 1], steps)
  if from.shaft % 2 != to.shaft % 2 { return before + [to] }
  step = steps.get(gap) else Step.up
  before + [Thread { shaft: step.from(from.shaft), letter: none }] + [to]
}

// Returns a thread for each letter. Letters that keep to two neighboring shafts might never tie the
// pattern yarn down, so they get one more thread, across the ring, for the mirror to turn on.
pub fn anchors(letter_shafts: [Shaft]) -> List<Thread> {
  require letter_shafts.size > 0
  claim spells(result, letter_shafts)
  claim result.size >= 2 and crosses_ring(result)
  claim size_with_links(result) == needed_size(letter_shafts)
  claim every at, anchor in result { (anchor.letter is none) == (at == letter_shafts.size) }

  var threads =
    List.filled_by(letter_shafts.size, at => Thread { shaft: letter_shafts[at], letter: at })
  if not has_opposites(letter_shafts) {
    last = letter_shafts[letter_shafts.size - 1]
    threads.push(Thread { shaft: loom.opposite(last), letter: none })
  }

  threads
}

fn has_opposites(shafts: [Shaft]) -> Bool {
  (shafts.has(1) and shafts.has(3)) or (shafts.has(2) and shafts.has(4))
}

// How many threads the motif will have, whichever steps its links take.
pub fn linked_size(anchors: [Thread]) -> Size {
  require anchors.size > 0

  link(anchors, List.filled(anchors.size - 1, Step.up)).size
}

// Joins the anchors into a motif. Either neighbor of an anchor's shaft will do for the link after
// it, so `steps` has a choice for each gap between anchors. Gaps that need no link ignore theirs.
pub fn link(anchors: [Thread], steps: [Step]) -> List<Thread> {
  require steps.size == anchors.size - 1
  claim result == linked(anchors, steps)
  claim alternates(result)
  claim without_added(result) == without_added(anchors)
  claim result.size == size_with_links(anchors)

  var threads = List<Thread>()
  for at, anchor in anchors {
    if threads.last() is some(previous) and not loom.alternate(previous.shaft, anchor.shaft) {
      threads.push(Thread { shaft: steps[at - 1].from(previous.shaft), letter: none })
    }

    threads.push(anchor)
  }

  threads
}
