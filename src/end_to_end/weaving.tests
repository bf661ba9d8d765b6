// A simulated weaver follows the printed directions, and has to get sound cloth.
import shlex
import server/scenarios { read_file, run_command }
import ../main { name_on, naming, with_tool }
import ../mapping { Mapping }
import ../phrase
import ../weaver

pub data Spelling {
  typed: Text,
  written: Text,  // The letters that the draft should show.
  plain: Text,    // For each of those, the letter from A to Z that it goes with.
}

pub fn capitals(name: Str) -> Spelling { Spelling { typed: name, written: name, plain: name } }

// Runs the command, weaves what it printed, and holds the result to the spec.
pub fn check_by_weaving(name: Spelling, width: Int, max_skip: Int, named: Mapping? = none) {
  options = "-w {width} -s {max_skip} {naming(named)} -o woven"
  result = run_command("{options} -- {shlex.quote(name.typed)}")
  expect result.exit_code == 0

  warp = weaver.thread_loom(result.stdout)
  expect warp.shafts.size == width
  for at in 1..width { expect (warp.shafts[at - 1] + warp.shafts[at]) % 2 == 1 }

  check_letters(name, result.stdout)

  mirrored = warp.shafts.first_items(if width % 2 == 0 { width - 1 } else { width })
  expect mirrored == mirrored.reversed()

  cloth = weaver.weave(result.stdout)
  for side in ["-", "|"] {
    expect not cloth.any(row => row.contains(side.repeat(max_skip + 1)))
  }

  expect cloth.size == width - 1
  for at, row in cloth { expect row[at..at + 2] == "--" }
  check_comparison(result.stdout, cloth, named)
  check_ground_and_picture(result.stdout, cloth)
}

fn check_letters(name: Spelling, report: Str) {
  labels = weaver.cells(report, "Letter")
  letters = labels[..weaver.phrase_end(report)].filter(label => label != "+")
  expect letters == name.written.char_list().map(char => "{char}")

  warp = weaver.thread_loom(report)
  expect warp.labels.filter(label => label != "+").join("").contains(name.written)
  for at, label in warp.labels {
    if label == "+" { continue }
    letter = letters.find(label) else panic("every other thread is a letter of the phrase")
    expect weaver.key(report, warp.shafts[at]).has(name.plain[letter])
  }
}

// The chosen line is the named one, or else the first with the highest score. It gives the cloth's
// longest skip.
fn check_comparison(report: Str, cloth: [Text], named: Mapping?) {
  lines = report.lines().filter(line => line.contains(" clarity "))
  scores =
    lines.filter_map(line => (try line.cut_text("clarity ").1).cut('%').0.replace(".", "").to_int())
  expect scores.size == lines.size

  best = scores.find_where(score => score == scores.max()) else panic("some mapping is sound")
  name = named?.name() else name_on(lines[best])
  chosen = lines.first_where(line => name_on(line) == name) else panic("that mapping is sound")
  skip = weaver.longest_skip(cloth)
  expect chosen.ends_with("longest skip {skip}  <- chosen")
  expect report.count("<- chosen") == 1
}

pub fn check_ground_and_picture(report: Str, cloth: [Text]) {
  // The ground is plain weave: no tabby row passes two threads, and no thread two tabby rows.
  tabby = weaver.weave_tabby(report)
  for at, row in tabby {
    expect not row.contains("--") and not row.contains("||")
    expect at == 0 or row != tabby[at - 1]
  }

  picture = read_file("woven/cloth.svg") else panic("it was saved")
  expect weaver.look_at(picture) == cloth
  expect weaver.look_at_tabby(picture) == tabby
  weaver.check_is_in_view(picture)
}

// The number that follows these words in the command's advice, if it gives any.
pub fn advised(arguments: Str, words: Str) -> Int? {
  result = run_command(arguments)
  rest = try result.stderr.cut_text(words).1
  rest.cut(',').0.cut('.').0.to_int()
}

test "the tabby matches the picture, whether the first thread's shaft is odd or even"
    with scenarios {
  (width, first_shaft) = each((21, 1), (19, 4))
  with_tool(() => {
    expect weaver.thread_loom(run_command("ADA -w {width}").stdout).shafts[0] == first_shaft
    check_by_weaving(capitals("ADA"), width, 9)
  })
}

test "awkward names make sound cloth" with scenarios {
  name = each("A", "AA", "AB", "ZZZZZZZZZZZZ", "HANNAH", "ABCDEFGHIJKLMNOPQRSTUVWXYZ")
  width = each(120, 121)
  with_tool(() => check_by_weaving(capitals(name), width, 5))
}

test "names as people type them can be traced in the cloth" with scenarios {
  (typed, written, plain) = each(
    ("Mary-Ann O'Hay, 1848", "MARYANNOHAY1848", "MARYANNOHAYBIEI"),
    ("  Zoe\u{308}\t& José\n", "ZOËJOSÉ", "ZOEJOSE"),
    ("-Jo + <Al>", "JOAL", "JOAL"),
    ("Søren Weiß", "SØRENWEIß", "SVRENWEIC"),
    ("2009", "2009", "CAAJ"),
  )
  width = each(80, 81)
  with_tool(() => check_by_weaving(Spelling { typed, written, plain }, width, 7))
}

table Oddity   | typed: Str | written: Str | plain: Str {
  acute        | "é"        | "É"          | "E"
  loose_tilde  | "n\u{303}" | "Ñ"          | "N"
  two_accents  | "Ậ"        | "Ậ"          | "A"
  sharp_s      | "ß"        | "ß"          | "C"
  cyrillic     | "я"        | "Я"          | "S"
  chinese      | "花"       | "花"         | "I"
  arabic_three | "٣"        | "٣"          | "D"
  chinese_zero | "〇"       | "〇"         | "K"
  ethiopic_ten | "፲"        | "፲"          | "Z"
  half         | "½"        | ""           | ""
  space        | " "        | ""           | ""
  line_break   | "\n"       | ""           | ""
  plus         | "+"        | ""           | ""
  markup       | "<&'"      | ""           | ""
  heart        | "♥"        | ""           | ""
}

type Digit = Int where 0 <= it <= 9
type Keystroke = small(phrase.Place) | digit(Digit) | odd(Oddity)
type Keystrokes = List<Keystroke> where it.size <= 12

fn spelling_of(keystroke: Keystroke) -> Spelling {
  match keystroke {
    :small(place) => Spelling {
      ..capitals("{Char('A' + u8(place))}"),
      typed: "{Char('a' + u8(place))}",
    }
    :digit(digit) => Spelling {
      typed: "{digit}",
      written: "{digit}",
      plain: "{Char('A' + u8(digit))}",
    }
    :odd(oddity) => Spelling { typed: oddity.typed, written: oddity.written, plain: oddity.plain }
  }
}

test "any mix of letters, digits, accents and punctuation can be traced in the cloth" (
  keystrokes: Keystrokes,
) with scenarios {
  parts = keystrokes.map(keystroke => spelling_of(keystroke))
  name = Spelling {
    typed: parts.map(part => part.typed).join(""),
    written: parts.map(part => part.written).join(""),
    plain: parts.map(part => part.plain).join(""),
  }

  arguments = "-w 61 -- {shlex.quote(name.typed)}"
  with_tool(() => {
    if name.written.is_empty() {
      expect run_command(arguments).exit_code == 2
    } else {
      check_by_weaving(name, 61, advised(arguments, "--max-skip ") else 9)
    }
  })
}

pub type Name = List<phrase.Place> where 1 <= it.size <= 16
pub type SmallWidth = Int where 1 <= it <= 120
pub type Limit = Int where 1 <= it <= 14

pub fn name_from(places: [phrase.Place]) -> Text {
  places.map(place => "{Char('A' + u8(place))}").join("")
}

test "a weaver who takes the command's advice gets sound cloth that matches the picture" (
  places: Name,
  first_width: SmallWidth,
  first_limit: Limit,
) with scenarios {
  name = name_from(places)
  with_tool(() => {
    width = advised("{name} -w {first_width} -s {first_limit}", "at least ") else first_width
    max_skip = advised("{name} -w {width} -s {first_limit}", "--max-skip ") else first_limit
    check_by_weaving(capitals(name), width, max_skip)
  })
}
