// coverlet PHRASE --width THREADS [--border THREADS] [--length ROWS] [--sett THREADS]
//   [--max-skip THREADS] [--mapping NAME] [--out FOLDER]
import cli
import io
import printf
import system
import ./cloth_picture
import ./compare { Limits }
import ./draft_picture
import ./estimate { Sett, max_sett }
import ./mapping { Mapping }
import ./phrase
import ./piece { Piece, least_length, max_length }
import ./report
import ./saving
import ./warp { max_width }

const min_border = 4
const max_border = 1000

type Threads = Int where it >= 1
type Width = Int where 1 <= it <= max_width
type Border = Int where min_border <= it <= max_border

// A byte that can't be read may stand for a letter, which would be left out of the cloth.
type Readable = Text where system.raw_name_bytes(it).utf8() is not none, "isn't UTF-8"

// Hides a phrase in an overshot weave.
data Options {
  phrase: Readable,  // the name or words to hide
  width: Width,      // how many warp threads wide the cloth is
  border: Border?,   // how many of those make a twill border on each side
  // how many pattern rows, borders included (2 to 250000, and at least twice the border plus 2)
  // (one less than the width by default)
  length: Int?,
  sett: Sett?,            // threads and pattern rows per inch, to get the size, heddles and yarn
  max_skip: Threads = 9,  // the most threads that the pattern yarn may skip
  // weave this mapping in place of the clearest, unless it's rejected
  // (exactly as the list prints it, and in quotes, such as "zigzag 1234")
  mapping: Mapping?,
  out: cli.File?,  // where to save the pictures (coverlet by default)
}

Options is cli.Cli {
  phrase as "PHRASE",
  width as "-w --width THREADS",
  border as "--border THREADS",
  length as "--length ROWS",
  sett as "--sett THREADS",
  max_skip as "-s --max-skip THREADS",
  mapping as "--mapping NAME",
  out as "-o --out FOLDER"
}

fn Options.border_size(self) -> Size { @border else 0 }

// The length's range isn't in its type, since the error has to give the least for this border.
fn read_options() -> Options {
  options = cli.read<Options>("coverlet")
  least = least_length(options.border_size())
  if options.length is some(length) and not (least <= length <= max_length) {
    fail cli.invalid("coverlet", "--length must be {least} to {max_length}")
  }

  options
}

type Failure = no_letters | rejected(advice: Text)

fn run(options: Options) {
  // The weaver never gets a draft that skips too far, or that has a key other than the named one.
  claim before draft_picture.draw(_, drawn, _, _) {
    drawn.draft.keeps_to(options.max_skip)
      and (options.mapping is none or drawn.mapping == options.mapping)
  }

  // An argument escapes a few private-use characters as their bytes, and the titles need them back.
  typed = system.raw_name_bytes(options.phrase).into_text() else panic("it's Readable")
  words = phrase.parse(typed) else fail Failure.no_letters
  limits = Limits {
    width: options.width,
    max_skip: options.max_skip,
    border: options.border_size(),
  }

  trials = compare.try_all(words, limits)
  contenders = compare.contenders(trials, options.mapping)
  chosen = compare.clearest(contenders)
  comparison = report.comparison(trials, chosen?.mapping)
  design = chosen else {
    io.write_stdout(comparison)
    fail Failure.rejected(report.advice(contenders))
  }

  piece = Piece(design.draft, options.length else (limits.width - 1), limits.border)
  needs = options.sett.map(sett => estimate.of(piece, sett))
  folder: Path = if options.out is some(named) { named.path() } else { "coverlet" }
  saving.save(
    folder,
    draft_picture.draw(words, design, piece, needs),
    cloth_picture.draw(words, piece),
  )
  io.write_stdout("{comparison}\n{report.instructions(words, design, piece, needs)}")
  shown_folder = printf.replace_control_chars("{folder}")
  io.write_stdout("\nSaved draft.svg and cloth.svg in {shown_folder}\n")
}

fn report_error(exit_code: u8, message: Str) -> u8 {
  io.report(exit_code, "coverlet: {system.unquoted_line(message)}")
}

// By itself, cli doesn't give the range for a number that's too large for an Int, or the
// mappings' names.
fn report_usage(error: cli.Error) -> u8 {
  if error.reason is :invalid and range_of("{error.name}") is some((least, most)) {
    return cli.report(cli.invalid("coverlet", "{error.name} must be {least} to {most}"))
  }

  if "{error.name}" == "--mapping" {
    names = system.unquoted_line(mapping.all.map(each => "\"{each}\"").join(", "))
    return cli.report(cli.invalid("coverlet", "--mapping must be one of {names}"))
  }

  cli.report(error)
}

table range_of(option: Str) -> (Int, Int)? {
  "--width"  => (1, max_width)
  "--border" => (min_border, max_border)
  "--length" => (2, max_length)
  "--sett"   => (1, max_sett)
  else       => none
}

fn main() -> u8 {
  options = read_options() catch e { return report_usage(e) }
  run(options) catch e {
    return match e {
      Failure(:rejected(advice)) => {
        subject = options.mapping?.name() else "every mapping"
        report_error(1, "{subject} was rejected. {advice}.")
      }
      Failure(:no_letters) => report_error(2, "the phrase has no letters or digits")
      io.Error(error) => report_error(3, "{error}")
    }
  }

  0
}
