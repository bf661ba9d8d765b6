import ./samples { parsed }

fn labeled(typed: Str) -> Text { parsed(typed).letters.map(letter => letter.label).join(" ") }
fn places(typed: Str) -> List<Place> { parsed(typed).letters.map(letter => letter.place) }

test "spaces and punctuation get no thread, and case makes no difference" {
  expect labeled("Ada O'Hay-Z.") == "A D A O H A Y Z"
  expect places("Ada O'Hay-Z.") == [0, 3, 0, 14, 7, 0, 24, 25]
}

test "an accented letter goes with its plain one, however it was typed" {
  expect labeled(each("Zoë", "Zoe\u{308}")) == "Z O Ë"
  expect places(each("Zoë", "Zoe\u{308}")) == places("ZOE")
}

test "digits and other alphabets are woven too" {
  expect places("1809") == [1, 8, 0, 9]
  expect labeled("Weiß, Юля, 花") == "W E I ß Ю Л Я 花"
  expect places("абв") == [13, 14, 15]
}

test "only a letter or numeral that stands for A to Z or 0 to 9 is respelled" {
  expect labeled("ﬃ Ⅷ Ａ𝓐 ² ǆ ﬁ\u{301}") == "F F I V I I I A A 2 D Ž F Í"
  expect labeled("™ Ⓐ ½ ⑴ \u{2bc} ß Ø \u{2bb} ŀ 𝛀") == "ß Ø \u{2bb} Ŀ 𝛀"
}

test "labels that differ only invisibly are one letter" {
  (typed, others) = each(
    ("Auf\u{200c}lage ℹ\u{fe0f}", ""),
    ("یی\u{200c}ر", "ی ر"),
    ("İ i\u{307}", "İ"),
    ("q q\u{301}", "Q\u{301}"),
  )
  expect parsed(typed).beyond_a_to_z().map(letter => letter.label).join(" ") == others
}

test "a phrase needs a letter" { expect parse(each("", "  ", "?! ♥", "\u{308}")) is none }

test "the title is on one line, with no control characters" {
  expect parsed(" Ann\n\t&\u{1b}Jo\u{ffff}").title == "Ann & Jo"
}

test "the title keeps every character in Unicode, but for controls and spaces" {
  set_time_limit(120s)
  direction = unicode.property_ranges("Bidi_Control") else panic("that's a property")
  for code in 0..=0x10ffff {
    char = Char.of(u32(code)) else continue
    category = unicode.category(char)
    if category is :unassigned { continue }

    shown = if direction.chunks(2).any(range => range[0] <= code <= range[1]) {
      ""
    } else if category is :control or is_in(char, "Z") {
      " "
    } else {
      "{char}"
    }

    expect (char, parsed("e{char}z").title) == (char, "e{shown}z")
  }
}

test "a direction mark keeps an accent off the letter before it" {
  expect labeled("e\u{200e}\u{301}") == "E"
}

// The Thai ำ is a letter that Unicode joins to whatever is before it.
test "a space or an apostrophe that's joined to a letter is labeled in its plain form" {
  expect labeled("\u{2bc}ำ") == "'ำ"
  expect labeled("\t ำ") == "ำ"
  expect labeled("?{each("\u{a0}", "\t", "\u{200e}")}ำ") == " ำ"
}

test "no letter from A to Z is lost, whatever is around it" (before: Text, after: Text) {
  expect labeled("{before} q {after}").contains("Q")
}

test "a capital ẞ goes with ß" { expect places("WEIẞ") == places("Weiß") }

test "case makes no difference to any letter in Unicode" {
  for code in 0..=0x10ffff {
    char = Char.of(u32(code)) else continue
    for other in [unicode.lower_char(char), unicode.upper_char(char)] {
      if other != char and unicode.is_letter(char) {
        expect (char, places("{char}")) == (char, places("{other}"))
      }
    }
  }
}

const fillers: List<Char> = ['\u{640}', '\u{115f}', '\u{1160}', '\u{3164}', '\u{ffa0}']

// Many of these join a neighbor, as an accent, a part of a Korean syllable or a conjunct does.
const joining: List<Char> =
  "eＡ〇م가क्ष \u{301}\u{64e}\u{1100}\u{1161}\u{11a8}\u{200d}\u{200e}\u{600}".char_list()

test "filler changes no thread, wherever it is" (picks: List<(u8, u8?)>) {
  var plain = "", filled = ""
  for (pick, filler) in picks {
    if filler is some(at) { filled.push_char(fillers[Int(at) % fillers.size]) }
    char = joining[Int(pick) % joining.size]
    plain.push_char(char)
    filled.push_char(char)
  }

  expect parse(filled)?.letters == parse(plain)?.letters
}

test "filler changes no thread, even between two characters that would join" {
  for first in joining {
    for second in joining {
      for filler in fillers {
        typed = "{filler}{first}{filler}{second}{filler}"
        expect (typed, parse(typed)?.letters) == (typed, parse("{first}{second}")?.letters)
      }
    }
  }
}

test "no character that's invisible gets a thread" {
  for code in 0..=0x10ffff {
    char = Char.of(u32(code)) else continue
    if unicode.is_default_ignorable(char) { expect (char, parse("{char}")) == (char, none) }
  }
}

fn is_in(char: Char, categories: Str) -> Bool { categories.has(unicode.category(char).label[0]) }

test "every character in Unicode gets the threads that it reads as" {
  set_time_limit(120s)
  alphabet = "ABCDEFGHIJKLMNOPQRSTUVWXYZ0123456789"
  for code in 0..=0x10ffff {
    char = Char.of(u32(code)) else continue
    if unicode.category(char) is :unassigned | :private_use { continue }

    typed = "{char}"
    form = unicode.nfkc(typed)
    bare = unicode.nfd(form).upper_ascii().char_list().filter(part => not is_in(part, "M"))
    found = bare.filter_map(part => alphabet.char_list().find(part))
    if fillers.has(char) or char == 'ʼ' {
      expect (char, parse(typed)) == (char, none)
    } else if is_in(char, "LN") and 0 < found.size == bare.size {
      labels = form.char_list().map(part => "{unicode.upper_char(part)}").join(" ")
      expect (char, labeled(typed), places(typed)) == (char, labels, found.map(at => at % 26))
    } else if is_in(char, "L") or unicode.is_digit(char) {
      label = unicode.nfc(typed).char_list().map(part => "{unicode.upper_char(part)}").join("")
      expect (char, labeled(typed)) == (char, label)
    } else if is_in(char, "N") and not form.char_list().any(part => is_in(part, "PS")) {
      own = Letter { label: typed, place: (code - 65) % 26 }
      expect (char, parse(typed)?.letters) == (char, [own])
      expect parsed("a{char}{char}z").beyond_a_to_z() == [own]
      expect labeled("a{char}{char}z") == "A {char} {char} Z"
    } else {
      expect (char, parse(typed)) == (char, none)
    }
  }
}
