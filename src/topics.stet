// Which topic each sentence is in. A sentence that's above the first `Topic:` line has none.
import ./sentence { Sentence }

pub type Topics {
  // In the order of their first `Topic:` lines. A topic needn't have any sentences.
  pub readonly names: Set<Text> = Set(),
  by_sentence: Map<Sentence, Text> = Map(),
}
  claim every _, name in @by_sentence { @names.has(name) }

pub fn Topics.new() -> Topics { Topics {} }

pub fn Topics.name_for(self, sentence: Sentence) -> Text? { @by_sentence.get(sentence) }

pub fn Topics.add(edit self, name: Str) { @names.add(name) }

pub fn Topics.assign(edit self, sentence: Sentence, name: Str) {
  @names.add(name)
  @by_sentence[sentence] = name
}

// Sentences that have no topic come first, and then each topic in turn.
pub fn Topics.rank_of(self, sentence: Sentence) -> Size {
  claim never panics
  claim result <= @names.size
  claim @name_for(sentence) == if result == 0 { none } else { @names.keys()[result - 1] }

  name = @by_sentence.get(sentence) else return 0
  1 + (@names.position(name) else panic("a sentence's topic isn't listed"))
}

// Returns the sentences of each rank, in the order given. A group may be empty.
pub fn Topics.group(self, sentences: [Sentence]) -> List<List<Sentence>> {
  claim every rank, group in result {
    every sentence in group { @rank_of(sentence) == rank }
  }

  claim every sentence: Sentence {
    result.sum(group => group.count_of(sentence)) == sentences.count_of(sentence)
  }

  var groups = List.filled(@names.size + 1, List<Sentence>())
  for at, next in sentences {
    invariant groups.size == @names.size + 1
    invariant every rank, group in groups {
      every sentence in group { @rank_of(sentence) == rank }
    }

    invariant every sentence: Sentence {
      groups.sum(group => group.count_of(sentence)) == sentences[..at].count_of(sentence)
    }

    groups[@rank_of(next)].push(next)
  }

  groups
}
