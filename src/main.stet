// Runs the steps from a phrase to its directions and pictures.
import io
import printf
import ./cloth_picture
import ./command_line { Options }
import ./compare { Limits }
import ./draft_picture
import ./errors { Refusal }
import ./estimate
import ./phrase
import ./piece { Piece }
import ./report
import ./saving

fn main() -> u8 {
  options = command_line.read() catch mistake { return errors.report_mistake(mistake) }
  run(options) catch e {
    return match e {
      Refusal(refusal) => errors.report_refusal(refusal)
      io.Error(error) => errors.report_lost_output(error)
    }
  }

  0
}

fn run(options: Options) {
  // The weaver never gets a draft that skips too far, or that has a key other than the named one.
  claim before draft_picture.draw(_, drawn, _, _) {
    drawn.draft.keeps_to(options.max_skip)
      and (options.mapping is none or drawn.mapping == options.mapping)
  }

  words = phrase.parse(options.phrase.text) else fail Refusal.no_letters
  limits = Limits {
    width: options.width,
    max_skip: options.max_skip,
    border: options.border_size(),
  }

  trials = compare.try_all(words, limits)
  contenders = compare.contenders(trials, options.mapping)
  chosen = compare.clearest(contenders)
  comparison = report.comparison(trials, chosen?.mapping)
  design = chosen else {
    io.write_stdout(comparison)
    fail Refusal.rejected(options.mapping, report.advice(contenders))
  }

  piece = Piece(design.draft, options.length else (limits.width - 1), limits.border)
  needs = options.sett.map(sett => estimate.of(piece, sett))
  folder: Path = if options.out is some(named) { named.path() } else { "coverlet" }
  saving.save(
    folder,
    draft_picture.draw(words, design, piece, needs),
    cloth_picture.draw(words, piece),
  )
  io.write_stdout("{comparison}\n{report.instructions(words, design, piece, needs)}")
  shown_folder = printf.replace_control_chars("{folder}")
  io.write_stdout("\nSaved draft.svg and cloth.svg in {shown_folder}\n")
}
