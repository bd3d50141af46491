// Chooses the sentences that a card shows with their translations.
import ./deck { Card }
import ./lesson { Lesson }
import ./sentence { Piece, Sentence }

pub data Example { sentence: Sentence, translations: List<Text> }

// Each example in turn has the most pieces that no earlier one has shown, so that a few of them
// explain most of a card. A new piece counts each time that it occurs in a sentence.
fn choose(sentences: [Sentence], count: Size) -> List<Sentence> {
  claim every example in result { sentences.has(example) }
  claim every sentence: Sentence { result.count_of(sentence) <= sentences.count_of(sentence) }
  claim result.size == min(count, sentences.size)

  var left = copy sentences, chosen = List<Sentence>(), shown = Set<Piece>()
  while chosen.size < count {
    invariant is_permutation(chosen + left, sentences)

    best = left.find_min_by(sentence => -sentence.count(piece => not shown.has(piece))) else break
    shown.extend(left[best])
    chosen.push(left.remove(best))
  }

  chosen
}

// Reports whether there are as many examples as were asked for, or as the card has, and each is a
// different sentence that can be read on it, with all of that sentence's own translations.
pub spec fn suit(examples: [Example], card: Card, lesson: Lesson, count: Int) -> Bool {
  examples.size == min(count, card.sentence_count())
    and examples.all_distinct(example => example.sentence)
    and every example in examples {
      card.diagram.paths(example.sentence) == 1
        and lesson.translations.get(example.sentence) == example.translations
    }
}

pub fn for_card(card: Card, lesson: Lesson, count: Size) -> List<Example> {
  proved require card.is_from(lesson)
  claim suit(result, card, lesson, count)

  choose(card.frame.sentences(), count)
    .map(sentence => Example { sentence, translations: lesson.translations[sentence] })
}
