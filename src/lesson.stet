// Reads a teacher's file, which has a line such as `ᓂᕆ|ᔪᖓ = I am eating` for each sentence, and
// may have one such as `Meaning: |ᔪᖓ = I` for any piece, or `Topic: Verbs` above any sentences.
part format, line, lookalikes, proofs/lesson

import unicode
import ./mistakes { LessonError, LineEnd, Mistake, Problem }
import ./sentence { Piece, Sentence, spell, spelling_of }
import ./topics { Topics }

pub data Lesson {
  title: Text?,
  // The approved sentences, in the teacher's order. Each has one translation or more.
  translations: Map<Sentence, List<Text>>,
  meanings: Meanings = Map(),
  topics: Topics = Topics(),
}

// Each piece's different meanings, in the teacher's order. A piece needn't be in any sentence.
pub type Meanings = Map<Piece, List<Text>>

pub spec fn Lesson.gives(self, sentence: Sentence, translation: Text) -> Bool {
  @translations.get(sentence) is some(all) and all.has(translation)
}

pub spec fn Lesson.explains(self, piece: Piece, meaning: Text) -> Bool {
  @meanings.get(piece) is some(all) and all.has(meaning)
}

// A sentence has a translation, and can't be counted twice by being divided in two ways.
pub spec fn Lesson.is_sound(self) -> Bool {
  every sentence, translations in @translations {
    translations.size > 0 and every other, _ in @translations {
      other == sentence or spelling_of(other) != spelling_of(sentence)
    }
  }
}

// Returns the sentences' pieces that have no meaning, in order of first use.
pub fn Lesson.unexplained_pieces(self) -> List<Piece> {
  var pieces = Set<Piece>()
  for sentence, _ in @translations {
    for piece in sentence {
      if not @meanings.has(piece) { pieces.add(piece) }
    }
  }

  pieces.keys()
}

// The lesson so far, and what the next line has to be checked against.
type Reader {
  lesson: Lesson,
  topic: Text? = none,  // from the latest `Topic:` line
  pieces: Spellings = Spellings {},
  sentences: Spellings = Spellings {},
}
  claim @lesson.is_sound()
  claim every sentence, _ in @lesson.translations {
    @sentences.has_first(spelling_of(sentence))
      and every piece in sentence { @pieces.has_first(piece.text) }
  }
  claim every piece, _ in @lesson.meanings { @pieces.has_first(piece.text) }
  claim every sentence: Sentence {
    @lesson.translations.has(sentence) or @lesson.topics.name_for(sentence) is none
  }
  claim if @topic is some(name) { @lesson.topics.names.has(name) }

fn Reader.set_title(edit self, take title: Text) {
  if @lesson.title is not none { fail Problem.second_title }
  @lesson.title = title
}

fn Reader.begin_topic(edit self, take name: Text) {
  @lesson.topics.add(name)
  @topic = name
}

fn Reader.add_meaning(edit self, take piece: Piece, take meaning: Text, line_number: Int) {
  if @pieces.record_pieces([piece], line_number) is some(problem) { fail problem }
  @lesson.meanings.get_or_insert(piece, []).push_unique(meaning)
}

fn Reader.add_sentence(
  edit self,
  take sentence: Sentence,
  take translation: Text,
  line_number: Int,
) {
  proved require @has_only_read_above(line_number)
  claim @has_only_read_above(line_number + 1)
  claim moves_no_sentence(old @lesson, @lesson)

  // A line with a look-alike piece isn't its sentence's first spelling, so pieces come first.
  if @pieces.record_pieces(sentence, line_number) is some(problem) { fail problem }
  spelling = spell(sentence)
  first = @sentences.record(spelling, line_number)
  if first.text != spelling { fail Problem.lookalike(spelling, first.line) }
  if first.line != line_number {
    if not @lesson.translations.has(sentence) { fail Problem.divided_differently(first.line) }
    if @lesson.topics.name_for(sentence) != @topic { fail Problem.in_another_topic(first.line) }
  }

  if @topic is some(name) { @lesson.topics.assign(sentence, name) }
  @lesson.translations.get_or_insert(sentence, []).push_unique(translation)
}

fn Reader.add(edit self, line: [u8], line_number: Int) {
  proved require @has_only_read_above(line_number)
  claim @has_only_read_above(line_number + 1)
  claim moves_no_sentence(old @lesson, @lesson)
  claim if succeeds {
    reads_as_it_looks(line) and @topic == (topic_in(line) else old @topic)
  }

  claim if succeeds { gains_sentence_of(line, old @lesson, @lesson) }
  claim if succeeds { gains_meaning_of(line, old @lesson, @lesson) }
  claim if succeeds { gains_topic_of(line, old @lesson, @lesson) }
  claim if succeeds { @lesson.has_sentence_under(line, old @topic) }

  match parse_line(line) {
    :note => {}
    :title(title) => @set_title(title)
    :topic(name) => @begin_topic(name)
    :meaning(piece, meaning) => {
      proof defines_one_thing(line, piece, meaning)
      @add_meaning(piece, meaning, line_number)
    }
    :approved(sentence, translation) => {
      proof states_one_thing(line, sentence, translation)
      @add_sentence(sentence, translation, line_number)
    }
  }
}

// Fails with all of the file's mistakes, so that the teacher can mend them in one go.
pub fn parse(file: [u8]) -> Lesson {
  // The lesson has each sentence and translation that a line of the file gives, and no others.
  claim if succeeds {
    every sentence: Sentence {
      every translation: Text {
        result.gives(sentence, translation)
          == any line in lines_in(file) { states(line, sentence, translation) }
      }
    }
  }

  // The same goes for each piece's meanings.
  claim if succeeds {
    every piece: Piece {
      every meaning: Text {
        result.explains(piece, meaning)
          == any line in lines_in(file) { defines(line, piece, meaning) }
      }
    }
  }

  claim if succeeds {
    every line in lines_in(file) { reads_as_it_looks(line) }
  }

  claim if succeeds { result.keeps_topics_of(lines_in(file)) }
  claim if succeeds { result.topics.names.keys() == topics_in(lines_in(file)) }
  claim if succeeds { result.is_sound() and result.translations.size > 0 }
  claim if succeeds { result.has_no_lookalikes() }

  var reader = Reader { lesson: Lesson { title: none, translations: Map() } }
  var mistakes = List<Mistake>()
  lines = file.split('\n').list()
  for at, bytes in lines {
    invariant if mistakes.is_empty() {
      every sentence: Sentence {
        every translation: Text {
          reader.lesson.gives(sentence, translation)
            == any line in lines[..at] { states(line, sentence, translation) }
        }
      }
    }

    invariant if mistakes.is_empty() {
      every piece: Piece {
        every meaning: Text {
          reader.lesson.explains(piece, meaning)
            == any line in lines[..at] { defines(line, piece, meaning) }
        }
      }
    }

    invariant if mistakes.is_empty() {
      every line in lines[..at] { reads_as_it_looks(line) }
    }

    invariant if mistakes.is_empty() {
      reader.topic == topic_below(lines[..at])
        and reader.lesson.topics.names.keys() == topics_in(lines[..at])
        and reader.lesson.keeps_topics_of(lines[..at])
    }

    reader.add(bytes, at + 1) catch problem { mistakes.push(Mistake { line: at + 1, problem }) }
  }

  if not mistakes.is_empty() { fail LessonError.mistakes(mistakes) }
  if reader.lesson.translations.is_empty() { fail LessonError.no_sentences }
  proof first_spellings_look_different(reader.pieces)
  proof first_spellings_look_different(reader.sentences)
  reader.lesson
}
