// The text that the command prints.
import unicode
import ./compare { Design, Trial, Verdict }
import ./estimate { Estimate }
import ./loom { Block }
import ./mapping { Mapping }
import ./phrase { Phrase }
import ./piece { Piece }
import ./warp { max_width }
import ./wording

const columns_per_line = 18

// A line for each mapping, saying how it did.
pub fn comparison(trials: [Trial], chosen: Mapping?) -> Text {
  var text = ""
  for trial in trials {
    mark = if chosen == trial.mapping { "  <- chosen" } else { "" }
    text.add("{trial.mapping.name().pad_end(15)}{describe(trial.verdict)}{mark}\n")
  }

  text
}

fn describe(verdict: Verdict) -> Text {
  match verdict {
    :sound(draft, clarity) =>
      "clarity {clarity / 10}.{clarity % 10}%, longest skip {draft.longest_skip()}"
    :too_wide(least_width) => "rejected: needs a width of {least_width}"
    :long_skip(threads) => "rejected: skips {threads} threads"
  }
}

// What the weaver could change when all of these trials were rejected.
pub fn advice(trials: [Trial]) -> Text {
  match remedy(trials) {
    :allow_skip(skip) => "Try --max-skip {skip}, or reword the phrase"
    :widen(width) => "The phrase and its mirror image need a --width of at least {width}"
    :shorten => "The widest cloth is {max_width} threads, so shorten the phrase"
  }
}

type Remedy = allow_skip(Size) | widen(Int) | shorten

fn remedy(trials: [Trial]) -> Remedy {
  require trials.all(trial => trial.verdict is not :sound(_, _))

  // The weaver is never sent to a width that the command would refuse as too wide.
  claim if result is :widen(width) { width <= 250_000 }

  // The phrase has to be shortened just when no mapping would fit the widest cloth.
  claim (result is :shorten)
    == trials.all(trial => trial.verdict is :too_wide(width) and width > 250_000)

  skips = trials.filter_map(trial => if trial.verdict is :long_skip(skip) { skip } else { none })
  if skips.min() is some(skip) { return :allow_skip(skip) }

  widths = trials.filter_map(trial => if trial.verdict is :too_wide(width) { width } else { none })
  least_width = widths.min() else panic("some mapping was rejected")
  if least_width <= max_width { :widen(least_width) } else { :shorten }
}

// The chosen draft, with all that's needed to weave it.
pub fn instructions(phrase: Phrase, design: Design, piece: Piece, estimate: Estimate?) -> Text {
  key = wording.key(design.mapping, phrase).join("\n")
  tables = repeat_tables(phrase, design).join("\n")
  directions = wording.directions(piece) + [tie_up()] + wording.supplies(estimate)
  "{key}\n\n{tables}\n{directions.join("\n")}\n"
}

fn tie_up() -> Text {
  lifts = Block.all.map(block => {
    lifted = loom.shafts.filter(shaft => block.lifts(shaft))
    "{block.label()} lifts {lifted[0]} and {lifted[1]}"
  })

  "Row {lifts.join(", ")}."
}

// One repeat, in as many tables as it takes to fit a terminal.
fn repeat_tables(phrase: Phrase, design: Design) -> List<Text> {
  threads = design.draft.repeat_threads()
  rows = design.draft.repeat_rows()
  var tables = List<Text>()
  for from in 0..threads.size by columns_per_line {
    to = min(from + columns_per_line, threads.size)
    lines: List<List<Text>> = [
      headed("Column", List.filled_by(to - from, at => "{from + at + 1}")),
      headed("Letter", threads[from..to].map(thread => wording.label(thread, phrase))),
      headed("Shaft", threads[from..to].map(thread => "{thread.shaft}")),
      headed("Row", rows[from..to].map(row => row.label())),
    ]
    tables.push(wording.left_to_right(unicode.format_table(lines, [])))
  }

  tables
}

fn headed(heading: Text, cells: List<Text>) -> List<Text> { [heading] + cells }
