// Finds the letters in what the weaver typed, and makes a title of it.
import unicode

// A position in the alphabet, from 0 for A to 25 for Z.
pub type Place = Int where 0 <= it < 26

pub data Letter {
  label: Text,  // As it's written on the draft.
  place: Place,
}

pub data Phrase {
  title: Text,  // As typed, but on one line, and safe to show in a terminal or a picture.
  letters: List<Letter>,
} where letters.size > 0

// Returns none if there's no letter or numeral to weave.
pub fn parse(typed: Str) -> Phrase? {
  letters = letters_in(typed)
  if letters.is_empty() { return none }
  Phrase { title: title_of(typed), letters }
}

// A direction control is invisible, so it leaves no gap.
fn title_of(typed: Str) -> Text {
  visible = without(typed, char => is_direction_control(char))
  single_spaced(visible, counts_as_space: char => is_unprintable(char))
}

fn letters_in(typed: Str) -> List<Letter> {
  // Filler goes first, so that it can't come between a letter and its accent.
  unfilled = without(typed, char => is_filler(char))

  // A letter and its accent become one character, however they were typed.
  composed = unicode.nfc(unfilled)

  // Here a direction control does leave a gap, which keeps an accent off the letter before it.
  spaced = single_spaced(
    composed,
    counts_as_space: char => is_unprintable(char) or is_direction_control(char),
  )

  // Unicode calls the apostrophe ʼ a letter, but it gets no thread.
  punctuated = spaced.replace("\u{2bc}", "'")

  // An accent that couldn't join Ａ or ﬁ can join A or i, so this is composed again.
  plain = unicode.nfc(respelled(punctuated))

  unicode.graphemes(plain).filter_map(grapheme => to_letter(grapheme))
}

// The numerals, and the letters other than A to Z. Each is there once, in order of first use.
pub fn Phrase.beyond_a_to_z(self) -> List<Letter> {
  var seen = Set.of(List.filled_by(26, place => "{Char('A' + u8(place))}"))
  var others = List<Letter>()
  for letter in @letters {
    look = as_seen(letter.label)
    if seen.has(look) { continue }
    seen.add(look)
    others.push(letter)
  }

  others
}

// An invisible joiner, or an accent that's encoded another way, doesn't make a different letter.
fn as_seen(label: Str) -> Text {
  unicode.nfc(without(label, char => unicode.is_default_ignorable(char)))
}

// Unicode calls these letters, but they're the Arabic stretching stroke and the Korean blanks.
fn is_filler(char: Char) -> Bool {
  char is '\u{640}' | '\u{115f}' | '\u{1160}' | '\u{3164}' | '\u{ffa0}'
}

fn is_direction_control(char: Char) -> Bool {
  char is '\u{61c}' | '\u{200e}' | '\u{200f}' | '\u{202a}'..='\u{202e}' | '\u{2066}'..='\u{2069}'
}

// A control character, or one of the two that XML bans. `Char.is_unsafe_to_print` won't do, since
// it also covers some private-use characters, which a title keeps.
fn is_unprintable(char: Char) -> Bool {
  char is '\u{0}'..='\u{1f}' | '\u{7f}'..='\u{9f}' | '\u{fffe}' | '\u{ffff}'
}

fn without(text: Str, is_unwanted: fn(Char) -> Bool) -> Text {
  var kept = ""
  for char in text.chars {
    if not is_unwanted(char) { kept.push_char(char) }
  }

  kept
}

// Turns each run of spaces, of any kind, into one plain space, and drops those at either end.
fn single_spaced(text: Str, counts_as_space: fn(Char) -> Bool) -> Text {
  var spaced = ""
  for char in text.chars {
    spaced.push_char(if counts_as_space(char) { ' ' } else { char })
  }

  unicode.words(spaced).join(" ")
}

fn respelled(text: Str) -> Text {
  var plain = ""
  for char in text.chars {
    if plain_form(char) is some(form) { plain.add(form) } else { plain.push_char(char) }
  }

  plain
}

// What a character such as ﬃ, Ⅷ or Ａ stands for, or none if it's to stay as it is.
fn plain_form(char: Char) -> Text? {
  if not is_letter_or_numeral(char) { return none }

  form = unicode.nfkd("{char}")
  unaccented = form.char_list().filter(part => unicode.category(part) != :nonspacing_mark)
  is_plain = unaccented.all(part => part is 'A'..='Z' | 'a'..='z' | '0'..='9')
  if is_plain and not unaccented.is_empty() { form } else { none }
}

// Anything that Unicode calls a letter, or a number that doesn't have punctuation or a symbol in
// it, as ½ and ⑴ do.
fn is_letter_or_numeral(char: Char) -> Bool {
  if unicode.is_letter(char) { return true }
  if unicode.category(char) is not :decimal_number | :letter_number | :other_number { return false }
  not unicode.nfkd("{char}").char_list().any(part => unicode.is_punctuation_or_symbol(part))
}

fn to_letter(grapheme: Str) -> Letter? {
  base = try grapheme.char_list().first_where(char => is_letter_or_numeral(char))

  // This goes a character at a time, so that ß stays one letter.
  var label = ""
  for char in grapheme.chars { label.push_char(unicode.upper_char(char)) }
  Letter { label, place: place_of(base) }
}

// Digits go with A to J. Other letters and numerals carry on around the alphabet in Unicode's
// order.
fn place_of(char: Char) -> Place {
  if unicode.digit_value(char) is some(digit) { return digit }
  unaccented = unicode.nfd("{char}").char_list()[0]

  // A letter such as ß isn't given its capital by upper_char, so both cases go by the small one.
  capital = unicode.upper_char(unicode.lower_char(unaccented))
  (Int(capital) - Int('A')).floor_mod(26)
}
