// Chooses the sentences that a card shows with their translations.
import ./sentence { Piece, Sentence }

// Each example shows as many new pieces as it can, so that a few of them explain most of a card.
pub fn choose(sentences: [Sentence], count: Size) -> List<Sentence> {
  claim every example in result { sentences.has(example) }
  claim result.size == min(count, sentences.size)

  var left = copy sentences, chosen = List<Sentence>(), shown = Set<Piece>()
  while chosen.size < count {
    best = left.find_min_by(sentence => -sentence.count(piece => not shown.has(piece))) else break
    shown.extend(left[best])
    chosen.push(left.remove(best))
  }

  chosen
}
