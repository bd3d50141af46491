// What a box shows for one piece: the piece, and under it any meanings that the teacher gave.
import unicode
import ./lesson { Meanings }
import ./measure
import ./sentence { Piece }

pub const piece_size = 28
pub const piece_height = 46
pub const meaning_size = 20
pub const meaning_row_height = 28
const meaning_row_characters = 20

pub data Label { piece: Piece, meaning_rows: List<Text> }

// Reports whether the rows, read in turn, are all of this piece's meanings and nothing else.
pub spec fn Label.is_true_to(self, meanings: Meanings) -> Bool {
  match meanings.get(@piece) {
    some(given) => @meaning_rows.join(" ") == given.join("; ")
    none => @meaning_rows.size == 0
  }
}

pub fn Label.of(piece: Piece, meanings: Meanings) -> Label {
  claim result.piece == piece and result.is_true_to(meanings)

  given = meanings.get(piece) else return Label { piece, meaning_rows: [] }
  meaning_rows = measure.wrap_where(
    given.join("; "),
    (row, _) => unicode.grapheme_count(row) <= meaning_row_characters,
  )
  Label { piece, meaning_rows }
}

pub fn Label.width(self) -> Int {
  var widest = measure.width(@piece.text, piece_size)
  for row in @meaning_rows { widest = max(widest, measure.width(row, meaning_size)) }
  widest
}

pub fn Label.height(self) -> Int { piece_height + @meaning_rows.size * meaning_row_height }
