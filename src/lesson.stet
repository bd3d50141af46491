// Reads a teacher's file, which has a line such as `ᓂᕆ|ᔪᖓ = I am eating` for each sentence.
import unicode
import ./sentence { Piece, Sentence, spell }

pub data Lesson {
  title: Text?,
  // The approved sentences, in the teacher's order. Each has one translation or more.
  translations: Map<Sentence, List<Text>>,
}

pub type Problem =
  | not_utf8
  | control_character(Char)
  | bad_escape
  | unclear_note
  | no_translation
  | extra_separator
  | empty_piece
  | second_title
  | divided_differently(first_line: Int)

pub data Mistake { line: Int, problem: Problem }

pub type LessonError = no_sentences | mistakes(List<Mistake>)

pub fn Problem.message(self) -> Text {
  match self {
    :not_utf8 => "this isn't UTF-8 text, so save the file as UTF-8"
    :control_character(c) => "a card can't show the character U+{Int(c).hex(4).upper_ascii()}"
    :bad_escape => `a \ has to be followed by one of | = # \ or a space`
    :unclear_note =>
      `put a space after the # to make a note, or write \# to begin a sentence with it`
    :no_translation => "expected a sentence, then = or a tab, and then its translation"
    :extra_separator => `more than one = or tab divides this line (write \= for an equals sign)`
    :empty_piece => "a piece is blank, or a | doesn't have a word part on both sides"
    :second_title => "there's already a title"
    :divided_differently(first_line) => "line {first_line} divides this sentence differently"
  }
}

// One character of a line. An escaped one is just spelling, and never divides anything.
data Symbol { char: Char, is_escaped: Bool }

fn Symbol.is_mark(self, mark: Char) -> Bool { @char == mark and not @is_escaped }

fn symbols_of(line: Str) -> List<Symbol> {
  var symbols = List<Symbol>(), is_escaped = false
  for char in line.chars {
    if is_escaped and char is not '|' | '=' | '#' | '\\' | ' ' { fail Problem.bad_escape }
    if char == '\\' and not is_escaped {
      is_escaped = true
    } else {
      symbols.push(Symbol { char, is_escaped })
      is_escaped = false
    }
  }

  if is_escaped { fail Problem.bad_escape }
  symbols
}

fn text_of(symbols: [Symbol]) -> Text {
  var text = ""
  for symbol in symbols { text.push_char(symbol.char) }
  text
}

fn is_blank(symbols: [Symbol]) -> Bool { unicode.trim(text_of(symbols)).is_empty() }

fn parse_sentence(symbols: [Symbol]) -> Sentence {
  var pieces = List<Piece>()
  for word in symbols.split_where(symbol => symbol.is_mark(' ')) {
    if word.is_empty() { continue }
    for at, part in word.split_where(symbol => symbol.is_mark('|')) {
      if is_blank(part) { fail Problem.empty_piece }
      pieces.push(Piece { text: text_of(part), joins_on: at > 0 })
    }
  }

  pieces
}

type Line = note | title(Text) | approved(Sentence, translation: Text)

// XML can't hold most of these at all, so a card would have to change them.
fn is_control(char: Char) -> Bool {
  char is '\u{0}'..='\u{8}' | '\u{a}'..='\u{1f}' | '\u{7f}'..='\u{9f}' | '\u{fffe}' | '\u{ffff}'
}

fn parse_line(bytes: [u8]) -> Line {
  line = (bytes.utf8() else fail Problem.not_utf8).trim_chars(spaces)
  for char in line.chars {
    if is_control(char) { fail Problem.control_character(char) }
  }

  if unicode.trim(line).is_empty() or line == "#" or line.starts_with("# ") { return :note }
  if line.starts_with("#") { fail Problem.unclear_note }

  symbols = symbols_of(line)
  fields = symbols.split_where(symbol => symbol.is_mark('=') or symbol.is_mark('\t'))
  if fields.size == 1 and text_of(symbols).strip_prefix("Title:") is some(title) {
    return :title(title.trim())
  }

  match fields.filter(field => not is_blank(field)) {
    [pieces, translation] => :approved(parse_sentence(pieces), text_of(translation).trim())
    [] | [_] => fail Problem.no_translation
    else => fail Problem.extra_separator
  }
}

const spaces = ascii_set(" \t")

type Reader { lesson: Lesson, line_of_spelling: Map<Text, Int> }

fn Reader.add(edit self, bytes: [u8], line_number: Int) {
  match parse_line(bytes) {
    :note => {}
    :title(title) => {
      if @lesson.title is not none { fail Problem.second_title }
      @lesson.title = title
    }
    :approved(pieces, translation) => {
      first_line = @line_of_spelling.get_or_insert(spell(pieces), line_number)
      if first_line != line_number and not @lesson.translations.has(pieces) {
        fail Problem.divided_differently(first_line)
      }

      @lesson.translations.get_or_insert(pieces, []).push_unique(translation)
    }
  }
}

// Fails with all of the file's mistakes, so that the teacher can mend them in one go.
pub fn parse(file: [u8]) -> Lesson {
  var reader = Reader {
    lesson: Lesson { title: none, translations: Map() },
    line_of_spelling: Map(),
  }

  var mistakes = List<Mistake>(), line = 0
  for bytes in (file.strip_prefix("\u{feff}") else file).split('\n') {
    line += 1
    reader.add(bytes.strip_suffix("\r") else bytes, line) catch problem {
      mistakes.push(Mistake { line, problem })
    }
  }

  if not mistakes.is_empty() { fail LessonError.mistakes(mistakes) }
  if reader.lesson.translations.is_empty() { fail LessonError.no_sentences }
  reader.lesson
}
