// Reads a teacher's file, which has a line such as `ᓂᕆ|ᔪᖓ = I am eating` for each sentence, and
// may have one such as `Meaning: |ᔪᖓ = I` for any piece, or `Topic: Verbs` above any sentences.
part format, lookalikes

import unicode
import ./mistakes { LessonError, LineEnd, Mistake, Problem }
import ./sentence { Piece, Sentence, spell, spelling_of }
import ./topics { Topics }

pub data Lesson {
  title: Text?,
  // The approved sentences, in the teacher's order. Each has one translation or more.
  translations: Map<Sentence, List<Text>>,
  meanings: Meanings = Map(),
  topics: Topics = Topics(),
}

// Each piece's different meanings, in the teacher's order. A piece needn't be in any sentence.
pub type Meanings = Map<Piece, List<Text>>

pub spec fn Lesson.gives(self, sentence: Sentence, translation: Text) -> Bool {
  @translations.get(sentence) is some(all) and all.has(translation)
}

pub spec fn Lesson.explains(self, piece: Piece, meaning: Text) -> Bool {
  @meanings.get(piece) is some(all) and all.has(meaning)
}

// A sentence has a translation, and can't be counted twice by being divided in two ways.
pub spec fn Lesson.is_sound(self) -> Bool {
  every sentence, translations in @translations {
    translations.size > 0 and every other, _ in @translations {
      other == sentence or spelling_of(other) != spelling_of(sentence)
    }
  }
}

// Returns the sentences' pieces that have no meaning, in order of first use.
pub fn Lesson.unexplained_pieces(self) -> List<Piece> {
  var pieces = Set<Piece>()
  for sentence, _ in @translations {
    for piece in sentence {
      if not @meanings.has(piece) { pieces.add(piece) }
    }
  }

  pieces.keys()
}

// One character of a line. An escaped one is just spelling, and never divides anything.
data Symbol { char: Char, is_escaped: Bool }

fn Symbol.is_mark(self, mark: Char) -> Bool { @char == mark and not @is_escaped }

fn Symbol.is_separator(self) -> Bool { @is_mark('=') or @is_mark('\t') }

fn Symbol.is_gap(self) -> Bool { @is_mark(' ') or @is_mark('\t') }

fn symbols_of(chars: [Char]) -> List<Symbol> {
  claim if succeeds { result == symbols_in(chars) }

  var symbols = List<Symbol>(), is_escaped = false
  for at, char in chars {
    invariant if is_escaped { at > 0 and chars[at - 1] == '\\' }
    invariant symbols + symbols_in(chars[at - Int(is_escaped)..]) == symbols_in(chars)

    if is_escaped and char is not '|' | '=' | '#' | ':' | '\\' | ' ' { fail Problem.bad_escape }
    if char == '\\' and not is_escaped {
      is_escaped = true
    } else {
      symbols.push(Symbol { char, is_escaped })
      is_escaped = false
    }
  }

  if is_escaped { fail Problem.bad_escape }
  symbols
}

fn text_of(symbols: [Symbol]) -> Text {
  claim result == letters_in(symbols)

  var text = ""
  for symbol in symbols { text.push_char(symbol.char) }
  text
}

// Pasted text often has no-break or zero-width spaces, which the teacher can't see.
fn is_invisible(char: Char) -> Bool { char.is_space() or unicode.is_default_ignorable(char) }

fn is_blank(symbols: [Symbol]) -> Bool { symbols.all(symbol => is_invisible(symbol.char)) }

fn parse_word(word: [Symbol]) -> List<Piece> {
  claim if succeeds { result.map(piece => as_typed(piece)) == parts_in(word) }

  if word.is_empty() { return [] }
  var pieces = List<Piece>()
  parts = word.split_where(symbol => symbol.is_mark('|'))
  for at, part in parts {
    invariant pieces.size == at and every done, piece in pieces {
      piece.text == letters_in(parts[done]) and piece.joins_on == (done > 0)
    }

    if is_blank(part) { fail Problem.empty_piece }
    pieces.push(Piece { text: text_of(part), joins_on: at > 0 })
  }

  pieces
}

fn parse_sentence(symbols: [Symbol]) -> Sentence {
  claim if succeeds { result.map(piece => as_typed(piece)) == pieces_in(symbols) }

  var pieces = List<Piece>()
  words = symbols.split_where(symbol => symbol.is_mark(' '))
  for at, word in words {
    invariant pieces.map(piece => as_typed(piece)) == words[..at].flat_map(done => parts_in(done))

    pieces.append(parse_word(word))
  }

  pieces
}

// Reads a piece that stands alone, which has a bar first if it joins on.
fn parse_piece(symbols: [Symbol]) -> Piece {
  claim if succeeds { names(symbols, result) }

  words = symbols.split_where(symbol => symbol.is_mark(' ')).filter(word => word.size > 0)
  [word] = words else fail Problem.not_one_piece
  joins_on = word[0].is_mark('|')
  letters = word[Int(joins_on)..]
  if letters.any(symbol => symbol.is_mark('|')) { fail Problem.not_one_piece }
  if is_blank(letters) { fail Problem.empty_piece }
  Piece { text: text_of(letters), joins_on }
}

// Writes a piece as a `Meaning:` line needs it.
pub fn write_piece(piece: Piece) -> Text {
  var typed: Text = if piece.joins_on { "|" } else { "" }
  for char in piece.text.chars {
    if char is '|' | '=' | '\\' | ' ' { typed.push('\\') }
    typed.push_char(char)
  }

  typed
}

type Line =
  | note
  | title(Text)
  | topic(Text)
  | meaning(Piece, Text)
  | approved(Sentence, translation: Text)

// An = without a backslash isn't printed, so it has to be plain that it only divides the line.
fn check_equals(symbols: [Symbol]) {
  claim if succeeds { loses_no_equals(symbols) }

  sides = symbols.split_where(symbol => symbol.is_mark('='))
  if sides.size == 1 { return }
  [left, right] = sides else fail Problem.extra_separator
  if is_blank(left) or is_blank(right) { fail Problem.stray_equals }

  // If a tab divides the line too, an = that touches a cell's text could be part of that text.
  cells = symbols.split_where(symbol => symbol.is_mark('\t')).count(cell => not is_blank(cell))
  is_spaced = left[left.size - 1].is_gap() and right[0].is_gap()
  if cells > 1 and not is_spaced { fail Problem.unspaced_equals }
}

// Returns the two halves of a sentence's or a meaning's line, or fewer if any is missing.
fn parse_halves(symbols: [Symbol]) -> List<[Symbol]> {
  claim if succeeds { result == columns_of(symbols) and loses_no_equals(symbols) }

  halves = symbols.split_where(symbol => symbol.is_separator()).filter(field => not is_blank(field))
  if halves.size > 2 { fail Problem.extra_separator }
  check_equals(symbols)
  halves
}

// Reads what follows `Meaning:`.
fn parse_meaning(symbols: [Symbol]) -> Line {
  claim if succeeds { loses_no_equals(symbols) }
  claim if succeeds {
    columns = columns_of(symbols)
    result is :meaning(piece, meaning)
      and columns.size == 2
      and names(columns[0], piece)
      and meaning == letters_in(columns[1]).trim()
  }

  [piece, meaning] = parse_halves(symbols) else fail Problem.incomplete_meaning
  :meaning(parse_piece(piece), text_of(meaning).trim())
}

// XML can't hold most of these at all, so a card would have to change them.
fn is_control(char: Char) -> Bool {
  char is '\u{0}'..='\u{8}' | '\u{a}'..='\u{1f}' | '\u{7f}'..='\u{9f}' | '\u{fffe}' | '\u{ffff}'
}

fn line_end_of(char: Char) -> LineEnd? { LineEnd.all.first_where(end => end.char == char) }

fn parse_line(typed: [u8]) -> Line {
  claim if succeeds { reads_as_it_looks(typed) }
  claim if succeeds and result is :approved(pieces, translation) {
    states(typed, pieces, translation)
  }

  claim if succeeds and result is not :approved(_, _) { columns_in(typed).size != 2 }

  claim if succeeds and result is :meaning(piece, meaning) { defines(typed, piece, meaning) }
  claim if succeeds and result is not :meaning(_, _) { meaning_columns_in(typed).size != 2 }

  claim if succeeds {
    if result is :topic(name) { topic_in(typed) == name } else { topic_in(typed) is none }
  }

  bytes = typed.strip_suffix("\r") else typed
  text = bytes.utf8() else fail Problem.not_utf8

  // Any line may begin with a byte-order mark, since its file may have been joined to another.
  line = text.trim_prefix("\u{feff}").trim_chars(spaces)
  chars = line.char_list()
  prove chars == chars_in(line)
  for char in chars {
    if is_control(char) { fail Problem.control_character(char) }
    if line_end_of(char) is some(end) { fail Problem.hidden_line_end(end) }
  }

  start = chars.find_where(char => not is_invisible(char)) else return :note
  prove chars.find_where(char => can_be_seen(char)) == start
  if chars[start..] is ['#'] | ['#', ' ', ..] { return :note }
  if chars[start] == '#' { fail Problem.unclear_note }
  if chars[start..]
      is ['M' | 'm', 'E' | 'e', 'A' | 'a', 'N' | 'n', 'I' | 'i', 'N' | 'n', 'G' | 'g', ':', ..] {
    prove meaning_columns_in(typed) == columns_of(symbols_in(chars[start + "Meaning:".size..]))
    return parse_meaning(symbols_of(chars[start + "Meaning:".size..]))
  }

  symbols = symbols_of(chars)
  fields = symbols.split_where(symbol => symbol.is_separator())
  if chars[start..] is ['T' | 't', 'I' | 'i', 'T' | 't', 'L' | 'l', 'E' | 'e', ':', ..] {
    if fields.size > 1 { fail Problem.unclear_title }
    return :title(text_of(symbols[start + "Title:".size..]).trim())
  }

  if chars[start..] is ['T' | 't', 'O' | 'o', 'P' | 'p', 'I' | 'i', 'C' | 'c', ':', ..] {
    if fields.size > 1 { fail Problem.unclear_topic }
    name = symbols_of(chars[start + "Topic:".size..])
    if is_blank(name) { fail Problem.blank_topic }
    return :topic(text_of(name).trim())
  }

  if line.cut(':') is (word, some(_))
      and appearance(word).lower_ascii() is "title" | "topic" | "meaning" {
    fail Problem.unclear_keyword(word.char_list()[start..].filter(is_invisible))
  }

  prove columns_in(typed) == columns_of(symbols)
  [pieces, translation] = parse_halves(symbols) else fail Problem.no_translation
  :approved(parse_sentence(pieces), text_of(translation).trim())
}

const spaces = ascii_set(" \t")

type Reader {
  lesson: Lesson,
  topic: Text? = none,  // from the latest `Topic:` line
  pieces: Spellings = Spellings {},
  sentences: Spellings = Spellings {},
}
  claim @lesson.is_sound()
  claim every sentence, _ in @lesson.translations {
    @sentences.has_first(spelling_of(sentence))
      and every piece in sentence { @pieces.has_first(piece.text) }
  }
  claim every piece, _ in @lesson.meanings { @pieces.has_first(piece.text) }
  claim every sentence: Sentence {
    @lesson.translations.has(sentence) or @lesson.topics.name_for(sentence) is none
  }
  claim if @topic is some(name) { @lesson.topics.names.has(name) }

proof fn states_one_thing(line: [u8], sentence: Sentence, translation: Text) {
  require states(line, sentence, translation)
  claim every other: Sentence {
    every text: Text {
      states(line, other, text) == (other == sentence and text == translation)
    }
  }
}

proof fn defines_one_thing(line: [u8], piece: Piece, meaning: Text) {
  require defines(line, piece, meaning)
  claim every other: Piece {
    every text: Text {
      defines(line, other, text) == (other == piece and text == meaning)
    }
  }
}

fn Reader.add(edit self, bytes: [u8], line_number: Int) {
  proved require every _, first in @sentences.by_appearance { first.line < line_number }
  claim every _, first in @sentences.by_appearance { first.line <= line_number }
  claim if succeeds { reads_as_it_looks(bytes) }
  claim if succeeds {
    every sentence: Sentence {
      every translation: Text {
        @lesson.gives(sentence, translation)
          == ((old @lesson).gives(sentence, translation) or states(bytes, sentence, translation))
      }
    }
  }

  claim if succeeds {
    every piece: Piece {
      every meaning: Text {
        @lesson.explains(piece, meaning)
          == ((old @lesson).explains(piece, meaning) or defines(bytes, piece, meaning))
      }
    }
  }

  claim if succeeds { @topic == (topic_in(bytes) else old @topic) }
  claim if succeeds {
    earlier = (old @lesson).topics.names.keys()
    @lesson.topics.names.keys()
      == if topic_in(bytes) is some(name) and not earlier.has(name) {
        earlier + [name]
      } else {
        earlier
      }
  }

  // A sentence never moves to another topic.
  claim every sentence, _ in (old @lesson).translations {
    @lesson.translations.has(sentence)
      and @lesson.topics.name_for(sentence) == (old @lesson).topics.name_for(sentence)
  }

  claim if succeeds {
    every sentence: Sentence {
      every translation: Text {
        if states(bytes, sentence, translation) { @lesson.topics.name_for(sentence) == old @topic }
      }
    }
  }

  match parse_line(bytes) {
    :note => {}
    :title(title) => {
      if @lesson.title is not none { fail Problem.second_title }
      @lesson.title = title
    }
    :topic(name) => {
      @lesson.topics.add(name)
      @topic = name
    }
    :meaning(piece, meaning) => {
      proof defines_one_thing(bytes, piece, meaning)
      if @pieces.record_pieces([piece], line_number) is some(problem) { fail problem }
      @lesson.meanings.get_or_insert(piece, []).push_unique(meaning)
    }
    :approved(pieces, translation) => {
      proof states_one_thing(bytes, pieces, translation)

      // A line with a look-alike piece isn't its sentence's first spelling, so pieces come first.
      if @pieces.record_pieces(pieces, line_number) is some(problem) { fail problem }
      spelling = spell(pieces)
      first = @sentences.record(spelling, line_number)
      if first.text != spelling { fail Problem.lookalike(spelling, first.line) }
      if first.line != line_number {
        if not @lesson.translations.has(pieces) { fail Problem.divided_differently(first.line) }
        if @lesson.topics.name_for(pieces) != @topic { fail Problem.in_another_topic(first.line) }
      }

      if @topic is some(name) { @lesson.topics.assign(pieces, name) }
      @lesson.translations.get_or_insert(pieces, []).push_unique(translation)
    }
  }
}

// Fails with all of the file's mistakes, so that the teacher can mend them in one go.
pub fn parse(file: [u8]) -> Lesson {
  // The lesson has each sentence and translation that a line of the file gives, and no others.
  claim if succeeds {
    every sentence: Sentence {
      every translation: Text {
        result.gives(sentence, translation)
          == any line in lines_in(file) { states(line, sentence, translation) }
      }
    }
  }

  // The same goes for each piece's meanings.
  claim if succeeds {
    every piece: Piece {
      every meaning: Text {
        result.explains(piece, meaning)
          == any line in lines_in(file) { defines(line, piece, meaning) }
      }
    }
  }

  claim if succeeds {
    every line in lines_in(file) { reads_as_it_looks(line) }
  }

  claim if succeeds { result.keeps_topics_of(lines_in(file)) }
  claim if succeeds { result.topics.names.keys() == topics_in(lines_in(file)) }
  claim if succeeds { result.is_sound() and result.translations.size > 0 }
  claim if succeeds { result.has_no_lookalikes() }

  var reader = Reader { lesson: Lesson { title: none, translations: Map() } }
  var mistakes = List<Mistake>()
  lines = file.split('\n').list()
  for at, bytes in lines {
    invariant if mistakes.is_empty() {
      every sentence: Sentence {
        every translation: Text {
          reader.lesson.gives(sentence, translation)
            == any line in lines[..at] { states(line, sentence, translation) }
        }
      }
    }

    invariant if mistakes.is_empty() {
      every piece: Piece {
        every meaning: Text {
          reader.lesson.explains(piece, meaning)
            == any line in lines[..at] { defines(line, piece, meaning) }
        }
      }
    }

    invariant if mistakes.is_empty() {
      every line in lines[..at] { reads_as_it_looks(line) }
    }

    invariant if mistakes.is_empty() {
      reader.topic == topic_below(lines[..at])
        and reader.lesson.topics.names.keys() == topics_in(lines[..at])
        and reader.lesson.keeps_topics_of(lines[..at])
    }

    reader.add(bytes, at + 1) catch problem { mistakes.push(Mistake { line: at + 1, problem }) }
  }

  if not mistakes.is_empty() { fail LessonError.mistakes(mistakes) }
  if reader.lesson.translations.is_empty() { fail LessonError.no_sentences }
  proof first_spellings_look_different(reader.pieces)
  proof first_spellings_look_different(reader.sentences)
  reader.lesson
}
