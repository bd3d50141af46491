// Sentences for the other tests to use.
import ./lesson { Lesson, Meanings }
import ./sentence { Piece, Sentence, spell }

// Reads sentences that are divided by commas, such as "I walk|ed, you walk|ed".
pub fn written(text: Str) -> List<Sentence> {
  file = text.split(',').map(line => "{line} = translation").join("\n")
  (lesson.parse(file) catch _ { panic("the sample has a mistake") }).translations.keys()
}

// With so few pieces, generated sentences often share beginnings and endings.
pub table Part | text: Str | joins_on: Bool {
  ni           | "ᓂ"       | false
  ri           | "ᕆ"       | false
  marks        | "<&"      | false
  junga        | "ᔪᖓ"      | true
}

// The pieces of one generated sentence.
pub data Recipe { first: Part, second: Part?, third: Part?, fourth: Part? }

// Returns a different sentence for each different recipe. There's always at least one.
pub fn sentences_from(first: Recipe, others: [Recipe]) -> List<Sentence> {
  var sentences = List<Sentence>()
  for recipe in [first] + others {
    var sentence: Sentence = [Piece { text: recipe.first.text }]
    for slot in [recipe.second, recipe.third, recipe.fourth] {
      if slot is some(part) {
        sentence.push(Piece { text: part.text, joins_on: part.joins_on })
      }
    }

    sentences.push_unique(sentence)
  }

  sentences
}

pub fn lesson_of(sentences: [Sentence]) -> Lesson {
  var translations = Map<Sentence, List<Text>>()
  for sentence in sentences {
    translations[sentence] = ["translation of {spell(sentence)}"]
  }

  Lesson { title: none, translations }
}

// Few enough rows that generated sentences often need several cards.
pub type FewRows = Int where 1 <= it <= 5

// How many rows of meaning each Part has, as a word and as a part that joins on.
pub type MeaningRows = [RowCount; 8]
pub type RowCount = Int where 0 <= it <= 4

pub fn meanings_of(row_counts: MeaningRows) -> Meanings {
  var meanings: Meanings = Map()
  for at, count in row_counts {
    piece = Piece { text: Part.all[at / 2].text, joins_on: at % 2 == 1 }
    if count > 0 {
      meanings[piece] = List.filled_by(count, row => "meaning {at}.{row} <&")
    }
  }

  meanings
}
