// A word or a word part. If `joins_on` is set, no space comes between it and the piece before it.
pub data Piece { text: Text, joins_on: Bool = false }

pub Piece is Ordered

pub type Sentence = List<Piece>

// Returns the sentence as it's normally written.
pub fn spell(sentence: [Piece]) -> Text {
  var spelling = ""
  for at, piece in sentence {
    if at > 0 and not piece.joins_on { spelling.add(" ") }
    spelling.add(piece.text)
  }

  spelling
}

expect spell([Piece { text: "I" }, Piece { text: "walk" }, Piece { text: "ed", joins_on: true }])
  == "I walked"
