// A word or a word part. If `joins_on` is set, no space comes between it and the piece before it.
pub data Piece { text: Text, joins_on: Bool = false }

pub Piece is Ordered

pub type Sentence = List<Piece>

// The pieces' letters in order, with a space before each new word.
pub spec fn spelling_of(sentence: [Piece]) -> [u8] {
  first = sentence.first() else return []
  first.text.bytes + sentence[1..].flat_map(piece => if piece.joins_on {
    piece.text.bytes
  } else {
    [' '] + piece.text.bytes
  })
}

// Returns the sentence as it's normally written.
pub fn spell(sentence: [Piece]) -> Text {
  claim result == spelling_of(sentence)

  var spelling = ""
  for at, piece in sentence {
    if at > 0 and not piece.joins_on { spelling.add(" ") }
    spelling.add(piece.text)
  }

  spelling
}

expect spell([Piece { text: "I" }, Piece { text: "walk" }, Piece { text: "ed", joins_on: true }])
  == "I walked"
