// What reading one line does to a lesson, from which the claims on `parse` follow.
part of lesson

spec fn Reader.has_only_read_above(self, line_number: Int) -> Bool {
  every _, first in @sentences.by_appearance { first.line < line_number }
}

// No sentence is lost, or moves to another topic.
spec fn moves_no_sentence(earlier: Lesson, later: Lesson) -> Bool {
  every sentence, _ in earlier.translations {
    later.translations.has(sentence)
      and later.topics.name_for(sentence) == earlier.topics.name_for(sentence)
  }
}

// The later lesson has the earlier one's sentences and translations, any that the line gives, and
// no others.
spec fn gains_sentence_of(line: [u8], earlier: Lesson, later: Lesson) -> Bool {
  every sentence: Sentence {
    every translation: Text {
      later.gives(sentence, translation)
        == (earlier.gives(sentence, translation) or states(line, sentence, translation))
    }
  }
}

// The same goes for meanings.
spec fn gains_meaning_of(line: [u8], earlier: Lesson, later: Lesson) -> Bool {
  every piece: Piece {
    every meaning: Text {
      later.explains(piece, meaning)
        == (earlier.explains(piece, meaning) or defines(line, piece, meaning))
    }
  }
}

// The topics keep their order, and a new one that the line names comes last.
spec fn gains_topic_of(line: [u8], earlier: Lesson, later: Lesson) -> Bool {
  known = earlier.topics.names.keys()
  later.topics.names.keys()
    == if topic_in(line) is some(name) and not known.has(name) { known + [name] } else { known }
}

// Any sentence that the line gives is in this topic.
spec fn Lesson.has_sentence_under(self, line: [u8], topic: Text?) -> Bool {
  every sentence: Sentence {
    every translation: Text {
      if states(line, sentence, translation) { @topics.name_for(sentence) == topic }
    }
  }
}

proof fn states_one_thing(line: [u8], sentence: Sentence, translation: Text) {
  require states(line, sentence, translation)
  claim every other: Sentence {
    every text: Text {
      states(line, other, text) == (other == sentence and text == translation)
    }
  }
}

proof fn defines_one_thing(line: [u8], piece: Piece, meaning: Text) {
  require defines(line, piece, meaning)
  claim every other: Piece {
    every text: Text {
      defines(line, other, text) == (other == piece and text == meaning)
    }
  }
}
