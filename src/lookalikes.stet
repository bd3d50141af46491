// Spellings that a teacher can't tell apart, though their characters differ.
part of lesson

// What's left once invisible characters are dropped, each run of spaces is one plain space, spaces
// at the ends are dropped and the rest is composed.
spec fn appearance_of(spelling: [u8]) -> [u8] {
  words = chars_in(spelling)
    .filter(char => not unicode.is_default_ignorable(char))
    .split_where(char => char.is_space())
    .filter(word => word.size > 0)
  unicode.nfc_spec(words.map(word => word.flat_map(char => "{char}".bytes)).join(" "))
}

spec fn look_alike(one: [u8], other: [u8]) -> Bool {
  one != other and appearance_of(one) == appearance_of(other)
}

spec fn Lesson.has_no_lookalikes(self) -> Bool {
  every sentence, _ in @translations {
    every other, _ in @translations {
      not look_alike(spelling_of(sentence), spelling_of(other)) and every piece in sentence {
        every other_piece in other { not look_alike(piece.text, other_piece.text) }
      }
    }
  }
}
