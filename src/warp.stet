// Mirrors a motif and repeats it across the width.
import ./motif { Thread, alternates }

pub const max_width = 250_000  // The widest cloth, in threads.

// Where the repeats fall. As many whole ones as fit are centered, and the pattern carries on from
// them to each edge. If none fits, the start of one is centered.
pub data Layout { width: Int, motif_size: Size } where motif_size >= 2 and width >= 1

// The width of a motif and its mirror image, which share the thread that they turn on.
pub fn least_width(motif_size: Size) -> Int { 2 * motif_size - 1 }

// The threads in one repeat. Neither end of the motif is doubled, since the two copies would be
// side by side on one shaft.
pub fn Layout.period(self) -> Int { 2 * @motif_size - 2 }

// The whole repeats. They leave room for the thread that closes the last one.
pub fn Layout.repeats(self) -> Int { (@width - 1) / @period() }

// Whether there's room for the whole motif and its mirror image.
pub fn Layout.holds_repeat(self) -> Bool { @width >= least_width(@motif_size) }

// The threads before the first whole repeat.
pub fn Layout.lead(self) -> Int { (@width - 1) % @period() / 2 }

// The threads beyond the one that closes the last whole repeat.
pub fn Layout.trail(self) -> Int { (@width - 1) % @period() - @lead() }

// The threads beyond the one that closes the first whole repeat. There are at least `lead` of them.
pub fn Layout.after_first_repeat(self) -> Int {
  claim if @holds_repeat() { result >= @lead() >= 0 }

  @width - @lead() - @period() - 1
}

// Which of the motif's threads goes at this position in the warp.
fn Layout.source(self, at: Int) -> Int {
  column = (at - @lead()).floor_mod(@period())
  min(column, @period() - column)
}

pub spec fn is_mirrored(threads: [Thread]) -> Bool {
  every at, thread in threads { thread == threads[threads.size - 1 - at] }
}

pub spec fn repeats_every(threads: [Thread], period: Int) -> Bool {
  period > 0 and every at in period..threads.size { threads[at] == threads[at - period] }
}

// An odd width reads the same from either edge, and so does an even one without its last thread.
pub spec fn is_centered(threads: [Thread]) -> Bool {
  size = if threads.size % 2 == 1 { threads.size } else { threads.size - 1 }
  every at in 0..size { threads[at] == threads[size - 1 - at] }
}

// The threads are this motif, mirrored and repeated across the width.
pub spec fn Layout.spreads(self, motif: [Thread], threads: [Thread]) -> Bool {
  motif.size == @motif_size
    and threads.size == @width
    and every at, thread in threads { thread == motif[@source(at)] }
}

pub fn Layout.fill(self, motif: [Thread]) -> List<Thread> {
  require motif.size == @motif_size
  claim @spreads(motif, result)
  claim if alternates(motif) { alternates(result) }

  // The whole motif is there, and then its mirror image, and the rest repeats them.
  claim if @holds_repeat() {
    every at, thread in motif {
      result[@lead() + at] == thread and result[@lead() + @period() - at] == thread
    }
  }

  claim repeats_every(result, @period())
  claim is_centered(result)

  prove every at in 0..=@last_mirrored() { @source(at) == @source(@last_mirrored() - at) } by {
    edges_match(self, at)
  }

  prove every at in @period()..@width { @source(at) == @source(at - @period()) }

  List.filled_by(@width, at => motif[@source(at)])
}

spec fn Layout.last_mirrored(self) -> Int {
  if @width % 2 == 1 { @width - 1 } else { @width - 2 }
}

// Counting in from either edge, the first whole repeat is the same distance away.
proof fn edges_match(layout: Layout, at: Int) {
  require 0 <= at <= layout.last_mirrored()
  claim layout.source(at) == layout.source(layout.last_mirrored() - at)

  counted_backward(at - layout.lead(), layout.repeats(), layout.period())
}

proof fn counted_backward(offset: Int, repeats: Int, period: Int) {
  require period > 0

  spec column = offset.floor_mod(period)
  claim (repeats * period - offset).floor_mod(period)
    == if column == 0 { 0 } else { period - column }
}
