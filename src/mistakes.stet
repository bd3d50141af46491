// What can be wrong with a teacher's file, and the words in which the teacher is told.

// An editor may show a separator as a new line, and a byte-order mark is where a joined file began.
pub table LineEnd     | char: Char | description: Str {
  line_separator      | '\u{2028}' | "line separator"
  paragraph_separator | '\u{2029}' | "paragraph separator"
  byte_order_mark     | '\u{feff}' | "byte-order mark"
}

pub type Problem =
  | not_utf8
  | control_character(Char)
  | hidden_line_end(LineEnd)
  | bad_escape
  | unclear_note
  | unclear_keyword(strays: List<Char>)
  | unclear_title
  | unclear_topic
  | blank_topic
  | no_translation
  | extra_separator
  | stray_equals
  | unspaced_equals
  | empty_piece
  | incomplete_meaning
  | not_one_piece
  | second_title
  | divided_differently(first_line: Int)
  | in_another_topic(first_line: Int)
  | lookalike(spelling: Text, first_line: Int)

pub data Mistake { line: Int, problem: Problem }

pub type LessonError = no_sentences | mistakes(List<Mistake>)

fn code_of(char: Char) -> Text { "U+{Int(char).hex(4).upper_ascii()}" }

// Names a character that can't be seen.
fn name_of(char: Char) -> Text {
  if char == '\t' { return "the tab" }
  if char.is_space() { "the space" } else { "the invisible character {code_of(char)}" }
}

pub fn Problem.message(self) -> Text {
  match self {
    :not_utf8 => "this isn't UTF-8 text, so save the file as UTF-8"
    :control_character(c) => "a card can't show the character {code_of(c)}"
    :hidden_line_end(end) => "this line has a hidden {end.description} ({code_of(end.char)}), so begin a new line there instead"
    :bad_escape => `a \ has to be followed by one of | = # : \ or a space`
    :unclear_note =>
      `put a space after the # to make a note, or write \# to begin a sentence with it`
    :unclear_keyword(strays) => {
      what = Set.of(strays.map(name_of)).keys().join(" and ")
      "take out {what} before the colon, or write \\: to begin a sentence with that word"
    }
    :unclear_title =>
      `take the = or tab out of this title, or write Title\: to begin a sentence with that word`
    :unclear_topic =>
      `take the = or tab out of this topic, or write Topic\: to begin a sentence with that word`
    :blank_topic => "expected a name after Topic:"
    :no_translation => "expected a sentence, then = or a tab, and then its translation"
    :extra_separator => `more than one = or tab divides this line (write \= for an equals sign)`
    :stray_equals => `an = has to stand between a sentence and its translation, or a piece and its meaning (write \= for an equals sign)`
    :unspaced_equals =>
      `write \= for an equals sign, or put a space on each side of an = that only divides this line`
    :empty_piece => "a piece is blank, or a | doesn't have a word part on both sides"
    :incomplete_meaning => "expected a piece after Meaning:, then = or a tab, and then its meaning"
    :not_one_piece =>
      `a meaning is for one word or |part (write Meaning\: to begin a sentence with that word)`
    :second_title => "there's already a title"
    :divided_differently(first_line) => "line {first_line} divides this sentence differently"
    :in_another_topic(first_line) =>
      "this sentence is also on line {first_line}, outside this topic, and can only be on one card"
    :lookalike(spelling, first_line) => "\"{spelling}\" looks the same on line {first_line} but is typed differently, so copy it from there"
  }
}
