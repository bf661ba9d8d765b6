import ./phrase

fn printed(typed: Str) -> Text {
  words = phrase.parse(typed) else panic("it has letters")
  trials = compare.try_all(words, compare.Limits { width: 41, max_skip: 41 })
  instructions(words, compare.clearest(trials) else panic("it fits"))
}

// Without these left-to-right marks, a browser or a terminal may show the whole line backward.
test "a Hebrew name's letters stay above their own shafts" {
  expect printed("שרה").contains("Letter  ש\u{200e}")
  expect printed("שרה").contains(each("ר\u{200e}", "ה\u{200e}"))
}
