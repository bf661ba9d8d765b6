// The ways of giving each letter a shaft.
import ./loom { Shaft }
import ./phrase { Phrase, Place }

// A grouping splits the alphabet into four groups. `groups` has each letter's, from A to Z.
// The last one deals the letters out in order of how common they are in English.
pub table Grouping | groups: Str {
  cycle            | "12341234123412341234123412"
  pairs            | "11223344112233441122334411"
  threes           | "11122233344411122233344411"
  quarters         | "11111112222222333333344444"
  zigzag           | "12343212343212343212343212"
  common           | "34421414132322431132113422"
}

// An order gives each group its shaft. Any other order is one of these with the ring of shafts
// turned or flipped, and would weave the same cloth.
pub table Order | shafts: Str {
  straight      | "1234"
  broken        | "1243"
  crossed       | "1324"
}

pub data Mapping { grouping: Grouping, order: Order }

pub const all: List<Mapping> =
  Grouping.all.flat_map(grouping => Order.all.map(order => Mapping { grouping, order }))

pub fn Mapping.name(self) -> Text { "{@grouping.name} {@order.shafts}" }

// The mapping that has exactly this name.
pub fn from_name(name: Str) -> Mapping? { all.first_where(each => each.name() == name) }

pub Mapping is Shown {
  fn text(self) -> Text { @name() }
}

pub Mapping is FromText {
  fn read(text: Str) -> Mapping? { from_name(text) }
}

pub fn Mapping.shaft(self, place: Place) -> Shaft {
  group = @grouping.groups[place] - '1'
  @order.shafts[group] - '0'
}

pub fn Mapping.shafts(self, phrase: Phrase) -> List<Shaft> {
  claim result.size == phrase.letters.size
  claim every at, letter in phrase.letters { result[at] == @shaft(letter.place) }

  phrase.letters.map(letter => @shaft(letter.place))
}

// The letters from A to Z that go on this shaft.
pub fn Mapping.letters_on(self, shaft: Shaft) -> Text {
  var letters = ""
  for place in 0..26 {
    if @shaft(place) == shaft { letters.push('A' + u8(place)) }
  }

  letters
}
