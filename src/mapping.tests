import ./samples { parsed }

fn key(grouping: Grouping, order: Order = :straight) -> Text {
  List.filled_by(4, at => Mapping { grouping, order }.letters_on(at + 1)).join(" ")
}

test "each grouping splits the alphabet as its name says" {
  expect key(:cycle) == "AEIMQUY BFJNRVZ CGKOSW DHLPTX"
  expect key(:pairs) == "ABIJQRYZ CDKLST EFMNUV GHOPWX"
  expect key(:threes) == "ABCMNOYZ DEFPQR GHISTU JKLVWX"
  expect key(:quarters) == "ABCDEFG HIJKLMN OPQRSTU VWXYZ"
  expect key(:zigzag) == "AGMSY BFHLNRTXZ CEIKOQUW DJPV"
}

test "the commonest letters are dealt evenly among the shafts" {
  by_frequency = parsed("ETAOIN SHRDLCUMWFGYPBVKJXQZ")
  shafts = Mapping { grouping: :common, order: :straight }.shafts(by_frequency)
  for at, shaft in shafts { expect shaft == at % 4 + 1 }
}

test "an order moves whole groups to other shafts" {
  expect key(:quarters, :broken) == "ABCDEFG HIJKLMN VWXYZ OPQRSTU"
  expect key(:quarters, :crossed) == "ABCDEFG OPQRSTU HIJKLMN VWXYZ"
}

test "there are eighteen different mappings" {
  expect Set.of(all.map(mapping => key(mapping.grouping, mapping.order))).size == 18
}

test "each mapping is found by its name" {
  mapping = each(all)
  expect from_name(mapping.name()) == mapping
}

test "a name has to be exact" {
  expect from_name("zigzag 1243") == Mapping { grouping: :zigzag, order: :broken }
  expect from_name(each("", "zigzag", "Zigzag 1243", "zigzag 1243 ", "zigzag 1342")) is none
}
