fn rows_for(given: [Text]) -> List<Text> {
  piece = Piece { text: "a" }
  Label.of(piece, Map.of_pairs([(piece, copy given)])).meaning_rows
}

expect rows_for(["he", "she"]) == ["he; she"]

test "a word doesn't get the meaning of a part with the same letters" {
  meanings: Meanings = Map.of_pairs([(Piece { text: "a", joins_on: true }, ["I"])])
  expect Label.of(Piece { text: "a" }, meanings).meaning_rows.is_empty()
}

test "a meaning wraps at its spaces from its 21st character" {
  letter = each("W", "i", "ᙱ", "e\u{301}")
  expect rows_for(["{letter.repeat(18)} a"]) == ["{letter.repeat(18)} a"]
  expect rows_for(["{letter.repeat(19)} a"]) == [letter.repeat(19), "a"]
  expect rows_for(["{letter.repeat(30)}\u{a0}a"]).size == 1
}

expect rows_for(["eat, or am eating right at this moment", "dine"])
  == ["eat, or am eating", "right at this", "moment; dine"]
