// A draft is a square of the pattern: its threading, and the order of its rows. Mappings are judged
// by their drafts, and the piece is planned from the one that's chosen.
import ./loom { Block }
import ./motif { Thread, alternates }
import ./warp { Layout }

pub type Draft {
  pub readonly layout: Layout,
  pub readonly threads: List<Thread>,  // The field's warp, from the left.
  pub readonly rows: List<Block>,      // The pattern rows. A row of plain weave follows each.
}
  claim alternates(@threads)
  claim @layout.holds_repeat()
    and @layout.spreads(@threads[@layout.lead()..][..@layout.motif_size], @threads)
  claim @threads.size == @layout.width and @rows.size == @threads.size - 1
  claim are_drawn_in(@rows, @threads)

// Row n shows its yarn over threads n and n + 1, so a diagonal runs from corner to corner. It
// lifts both of the other shafts.
pub spec fn are_drawn_in(rows: [Block], threads: [Thread]) -> Bool {
  rows.size == threads.size - 1 and every at, row in rows {
    every shaft in 1..=4 {
      row.lifts(shaft) == (shaft != threads[at].shaft and shaft != threads[at + 1].shaft)
    }
  }
}

pub fn Draft.new(layout: Layout, motif: [Thread]) -> Draft {
  require motif.size == layout.motif_size, layout.holds_repeat()
  proved require alternates(motif)
  claim result.layout == layout and result.threads == layout.fill(motif)

  threads = layout.fill(motif)
  rows = rows_for(threads)
  Draft { layout, threads, rows }
}

// The rows are "as drawn in": each pair of neighboring threads gives one row of its block.
pub fn rows_for(threads: [Thread]) -> List<Block> {
  require threads.size > 0
  proved require alternates(threads)
  claim are_drawn_in(result, threads)

  List.filled_by(threads.size - 1, at => loom.block_of(threads[at].shaft, threads[at + 1].shaft))
}

pub fn Draft.motif(self) -> [Thread] { @threads[@layout.lead()..][..@layout.motif_size] }

// The first whole repeat. Its threads are the columns of a written draft.
pub fn Draft.repeat_threads(self) -> [Thread] { @threads[@layout.lead()..][..@layout.period()] }
pub fn Draft.repeat_rows(self) -> [Block] { @rows[@layout.lead()..][..@layout.period()] }

// In this row, the yarn stays on one side of the cloth across all of threads[from..to].
pub spec fn is_skip(threads: [Thread], row: Block, from: Int, to: Int) -> Bool {
  0 <= from <= to <= threads.size and every at in from + 1..to {
    row.lifts(threads[at].shaft) == row.lifts(threads[at - 1].shaft)
  }
}

pub spec fn skips_at_most(threads: [Thread], row: Block, limit: Int) -> Bool {
  every from: Int, to: Int {
    if is_skip(threads, row, from, to) { to - from <= limit }
  }
}

spec fn has_skip(threads: [Thread], row: Block, size: Int) -> Bool {
  any from in 0..=threads.size { is_skip(threads, row, from, from + size) }
}

pub spec fn Draft.keeps_to(self, limit: Int) -> Bool {
  every row in @rows { skips_at_most(@threads, row, limit) }
}

// Some row that's woven skips this many threads, and none skips more.
pub spec fn Draft.has_longest_skip(self, size: Int) -> Bool {
  (any row in @rows { has_skip(@threads, row, size) }) and @keeps_to(size)
}

// The most threads that the pattern yarn passes without being tied down, on the face or the back.
pub fn Draft.longest_skip(self) -> Size {
  claim @has_longest_skip(result)

  var longest: Size = 0
  for row in Block.all {
    if @rows.has(row) { longest = max(longest, longest_skip_in(row, @threads)) }
  }

  longest
}

fn longest_skip_in(row: Block, threads: [Thread]) -> Size {
  claim has_skip(threads, row, result) and skips_at_most(threads, row, result)

  var longest: Size = 0, start = 0
  for at, thread in threads {
    // The yarn changed sides at `start`, so the skip in progress can't reach back past it.
    invariant start == 0
      or (0 < start < at and row.lifts(threads[start].shaft) != row.lifts(threads[start - 1].shaft))

    // No skip among the threads so far is longer than `longest`.
    invariant every from: Int, to: Int {
      if to <= at and is_skip(threads, row, from, to) { to - from <= longest }
    }

    // The skip in progress is really there, and so is one of `longest` threads.
    invariant is_skip(threads, row, start, at) and has_skip(threads, row, longest)

    if at > 0 and row.lifts(thread.shaft) != row.lifts(threads[at - 1].shaft) { start = at }
    longest = max(longest, at + 1 - start)
  }

  longest
}
