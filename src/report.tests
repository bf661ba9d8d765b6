import ./samples { outcome_of, square }

fn printed(typed: Str) -> Text {
  outcome = outcome_of(typed, compare.Limits { width: 41, max_skip: 41 })
  instructions(outcome.phrase, outcome.design, square(outcome.design.draft), none)
}

// Without these left-to-right marks, a browser or a terminal may show the whole line backward.
test "a Hebrew name's letters stay above their own shafts" {
  expect printed("שרה").contains("Letter  ש\u{200e}")
  expect printed("שרה").contains(each("ר\u{200e}", "ה\u{200e}"))
}

const right_to_left_scripts: List<Text> = [
  "Hebrew", "Arabic", "Syriac", "Thaana", "Nko", "Mandaic", "Hanifi_Rohingya", "Adlam",
  "Phoenician", "Mende_Kikakui",
]

fn letters_and_numerals(script: Str) -> List<Char> {
  ranges = unicode.property_ranges(script) else panic("that's a script")
  var chars = List<Char>()
  for range in ranges.chunks(2) {
    for code in range[0]..=range[1] {
      char = Char.of(u32(code)) else panic("a script has only characters")
      if unicode.category(char).label[0] is 'L' | 'N' { chars.push(char) }
    }
  }

  chars
}

// Spaces and + take their direction from the letters around them. So a label keeps its place as
// long as it ends by running from left to right.
test "no letter or numeral that's read from right to left can move to another column" {
  for char in letters_and_numerals(each(right_to_left_scripts)) {
    labels = printed("{char} {char}").words().filter(word => not word.is_ascii())
    expect labels.size >= 2
    for label in labels { expect label.ends_with("\u{200e}") }
  }
}

test "other letters get no direction marks" {
  expect not printed("Zoë Юля 花 18").contains("\u{200e}")
}

test "a width is advised if any mapping fits the widest cloth, and otherwise a shorter phrase" {
  (verdict, expected) = each(
    (Verdict.too_wide(250000), "The phrase and its mirror image need a --width of at least 250000"),
    (Verdict.too_wide(250001), "The widest cloth is 250000 threads, so shorten the phrase"),
    (Verdict.long_skip(12), "Try --max-skip 12, or reword the phrase"),
  )
  trials = [
    Trial { mapping: mapping.all[0], verdict: :too_wide(280001) },
    Trial { mapping: mapping.all[1], verdict },
  ]
  expect advice(trials) == expected
}
