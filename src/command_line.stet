// coverlet PHRASE --width THREADS [--border THREADS] [--length ROWS] [--sett THREADS]
//   [--max-skip THREADS] [--mapping NAME] [--out FOLDER]
import cli
import format
import system
import ./estimate { Sett }
import ./mapping { Mapping }
import ./piece { least_length, max_length }
import ./warp { max_width }

pub type Threads = Int where it >= 1
pub type Width = Int where 1 <= it <= max_width
pub type Border = Int where 4 <= it <= 1000

// The phrase, exactly as it was typed.
pub data Typed { text: Text }

pub Typed is Shown {
  fn text(self) -> Text { @text }
}

// An argument has escapes for the bytes that aren't UTF-8, and for a few private-use characters.
// The titles need those characters back. Such a byte may stand for a letter, which would be left
// out of the cloth, so it's refused.
pub Typed is FromText {
  fn read(argument: Str) -> Typed? {
    Typed { text: try system.raw_name_bytes(argument).into_text() }
  }
}

// Hides a phrase in an overshot weave.
pub data Options {
  phrase: Typed,    // the name or words to hide
  width: Width,     // how many warp threads wide the cloth is
  border: Border?,  // how many of those make a twill border on each side
  // how many pattern rows, borders included (2 to 250000, and at least twice the border plus 2)
  // (one less than the width by default)
  length: Int?,
  sett: Sett?,            // threads and pattern rows per inch, to get the size, heddles and yarn
  max_skip: Threads = 9,  // the most threads that the pattern yarn may skip
  // weave this mapping in place of the clearest, unless it's rejected
  // (exactly as the list prints it, and in quotes, such as "zigzag 1234")
  mapping: Mapping?,
  out: cli.File?,  // where to save the pictures (coverlet by default)
}

Options is cli.Cli {
  phrase as "PHRASE",
  width as "-w --width THREADS",
  border as "--border THREADS",
  length as "--length ROWS",
  sett as "--sett THREADS",
  max_skip as "-s --max-skip THREADS",
  mapping as "--mapping NAME",
  out as "-o --out FOLDER"
}

pub fn Options.border_size(self) -> Size { @border else 0 }

// What's wrong with a command line.
pub type Mistake =
  | out_of_range(option: LogLine, range: Range)
  | unknown_mapping
  | unreadable_phrase
  | other(cli.Error)

pub fn read() -> Options {
  options = cli.read<Options>("coverlet") catch e { fail mistake_behind(e) }
  allowed = lengths(options.border_size())
  if options.length is some(length) and not allowed.has(length) {
    fail Mistake.out_of_range("--length", allowed)
  }

  options
}

// Picks out the errors that have words of our own. By itself, cli doesn't give the range for a
// number that's too large for an Int, or the mappings' names.
fn mistake_behind(take error: cli.Error) -> Mistake {
  match ("{error.name}", error.reason) {
    ("--width", :invalid) => :out_of_range(error.name, range_of<Width>())
    ("--border", :invalid) => :out_of_range(error.name, range_of<Border>())
    ("--sett", :invalid) => :out_of_range(error.name, range_of<Sett>())
    // No Int can hold this length, so cli has stopped without handing over the border.
    ("--length", :invalid) => :out_of_range(error.name, lengths(border: 0))
    ("--mapping", _) => :unknown_mapping
    ("PHRASE", :invalid) => :unreadable_phrase
    else => :other(error)
  }
}

pub data Range { least: Int, most: Int }

fn Range.has(self, number: Int) -> Bool { @least <= number <= @most }

// The range in a type's `where`, which is also the one that --help shows.
fn range_of<T: cli.Cli>() -> Range {
  :checked(_, some(rule)) = format.layout<T, cli.Format>.shape(:rules) else panic("T has a `where`")
  (some(least), some(most)) = (rule.range?.low, rule.range?.high) else panic("it gives both ends")
  Range { least, most }
}

// This range depends on the border, and so does its error. In the field's type, cli would test it
// and word the error without the border.
fn lengths(border: Size) -> Range { Range { least: least_length(border), most: max_length } }
