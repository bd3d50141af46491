// Spellings that a teacher can't tell apart, though their characters differ.
part of lesson

// What's left once invisible characters are dropped, each run of spaces is one plain space, spaces
// at the ends are dropped and the rest is composed.
spec fn appearance_of(spelling: [u8]) -> [u8] {
  words = chars_in(spelling)
    .filter(char => not unicode.is_default_ignorable(char))
    .split_where(char => char.is_space())
    .filter(word => word.size > 0)
  unicode.nfc_spec(words.map(word => word.flat_map(char => "{char}".bytes)).join(" "))
}

spec fn look_alike(one: [u8], other: [u8]) -> Bool {
  one != other and appearance_of(one) == appearance_of(other)
}

// Reports whether a piece is in any sentence, or is given a meaning.
spec fn Lesson.has_piece(self, piece: Piece) -> Bool {
  @meanings.has(piece) or any sentence, _ in @translations { sentence.has(piece) }
}

// No two sentences look alike, and nor do any two pieces.
spec fn Lesson.has_no_lookalikes(self) -> Bool {
  (every sentence, _ in @translations {
    every other, _ in @translations { not look_alike(spelling_of(sentence), spelling_of(other)) }
  })
    and every piece: Piece {
      every other: Piece {
        if @has_piece(piece) and @has_piece(other) { not look_alike(piece.text, other.text) }
      }
    }
}

fn text_from(chars: [Char]) -> Text {
  claim result == chars.flat_map(char => "{char}".bytes)

  var text = ""
  for char in chars { text.push_char(char) }
  text
}

fn appearance(spelling: Str) -> Text {
  claim result == appearance_of(spelling)

  chars = spelling.char_list()
  prove chars == chars_in(spelling)
  shown = chars.filter(char => not unicode.is_default_ignorable(char))
  words = shown.split_where(char => char.is_space()).filter(word => word.size > 0)
  unicode.nfc(words.map(word => text_from(word)).join(" "))
}

data FirstSpelling { text: Text, line: Int }

type Spellings { by_appearance: Map<Text, FirstSpelling> = Map() }
  claim every look, first in @by_appearance { look == appearance_of(first.text) }

spec fn Spellings.has_first(self, spelling: [u8]) -> Bool {
  any _, first in @by_appearance { first.text == spelling }
}

proof fn first_spellings_look_different(spellings: Spellings) {
  claim every one: List<u8> {
    every other: List<u8> {
      if spellings.has_first(one) and spellings.has_first(other) { not look_alike(one, other) }
    }
  }
}

// Returns the first spelling that looks like this one, which is this one if it's new.
fn Spellings.record(edit self, text: Str, line: Int) -> FirstSpelling {
  @by_appearance.get_or_insert(appearance(text), FirstSpelling { text, line })
}

// Returns the problem with the earliest piece that only looks like its first spelling, if any does.
fn Spellings.record_pieces(edit self, pieces: [Piece], line: Int) -> Problem? {
  claim every _, first in (old self).by_appearance { @has_first(first.text) }
  claim if result is none {
    every piece in pieces { @has_first(piece.text) }
  }

  var problem: Problem? = none
  for piece in pieces {
    first = @record(piece.text, line)
    if first.text != piece.text and problem is none { problem = :lookalike(piece.text, first.line) }
  }

  problem
}
