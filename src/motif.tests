// Writes each thread's shaft, with a plus before an added one.
fn written(threads: [Thread]) -> Text {
  threads
    .map(thread => if thread.letter is none { "+{thread.shaft}" } else { "{thread.shaft}" })
    .join(" ")
}

test "letters that alternate need no added thread" {
  expect written(link(anchors([1, 2, 3, 4]), [:up, :down, :up])) == "1 2 3 4"
}

test "a link goes between two odd shafts or two even ones, on the side that's asked for" {
  expect written(link(anchors([1, 1, 3, 4, 2]), [:up, :up, :up, :up])) == "1 +2 1 +2 3 4 +1 2"
  expect written(link(anchors([1, 1, 3, 4, 2]), [:down, :up, :up, :down])) == "1 +4 1 +2 3 4 +3 2"
}

test "letters on one shaft or two neighboring ones get a thread to turn on" {
  expect written(link(anchors([1]), [:up])) == "1 +2 +3"
  expect written(link(anchors([4, 1, 4]), [:up, :up, :down])) == "4 1 4 +3 +2"
}
