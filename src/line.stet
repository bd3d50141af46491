// Reads one line of a teacher's file, without regard to the others.
part of lesson

// One character of a line. An escaped one is just spelling, and never divides anything.
data Symbol { char: Char, is_escaped: Bool }

fn Symbol.is_mark(self, mark: Char) -> Bool { @char == mark and not @is_escaped }

fn Symbol.is_separator(self) -> Bool { @is_mark('=') or @is_mark('\t') }

fn Symbol.is_gap(self) -> Bool { @is_mark(' ') or @is_mark('\t') }

fn symbols_of(chars: [Char]) -> List<Symbol> {
  claim if succeeds { result == symbols_in(chars) }

  var symbols = List<Symbol>(), is_escaped = false
  for at, char in chars {
    invariant if is_escaped { at > 0 and chars[at - 1] == '\\' }
    invariant symbols + symbols_in(chars[at - Int(is_escaped)..]) == symbols_in(chars)

    if is_escaped and char is not '|' | '=' | '#' | ':' | '\\' | ' ' { fail Problem.bad_escape }
    if char == '\\' and not is_escaped {
      is_escaped = true
    } else {
      symbols.push(Symbol { char, is_escaped })
      is_escaped = false
    }
  }

  if is_escaped { fail Problem.bad_escape }
  symbols
}

fn text_of(symbols: [Symbol]) -> Text {
  claim result == letters_in(symbols)

  var text = ""
  for symbol in symbols { text.push_char(symbol.char) }
  text
}

// Pasted text often has no-break or zero-width spaces, which the teacher can't see.
fn is_invisible(char: Char) -> Bool { char.is_space() or unicode.is_default_ignorable(char) }

fn is_blank(symbols: [Symbol]) -> Bool { symbols.all(symbol => is_invisible(symbol.char)) }

fn parse_word(word: [Symbol]) -> List<Piece> {
  claim if succeeds { result.map(piece => as_typed(piece)) == parts_in(word) }

  if word.is_empty() { return [] }
  var pieces = List<Piece>()
  parts = word.split_where(symbol => symbol.is_mark('|'))
  for at, part in parts {
    invariant pieces.size == at and every done, piece in pieces {
      piece.text == letters_in(parts[done]) and piece.joins_on == (done > 0)
    }

    if is_blank(part) { fail Problem.empty_piece }
    pieces.push(Piece { text: text_of(part), joins_on: at > 0 })
  }

  pieces
}

fn parse_sentence(symbols: [Symbol]) -> Sentence {
  claim if succeeds { result.map(piece => as_typed(piece)) == pieces_in(symbols) }

  var pieces = List<Piece>()
  words = symbols.split_where(symbol => symbol.is_mark(' '))
  for at, word in words {
    invariant pieces.map(piece => as_typed(piece)) == words[..at].flat_map(done => parts_in(done))

    pieces.append(parse_word(word))
  }

  pieces
}

// Reads a piece that stands alone, which has a bar first if it joins on.
fn parse_piece(symbols: [Symbol]) -> Piece {
  claim if succeeds { names(symbols, result) }

  words = symbols.split_where(symbol => symbol.is_mark(' ')).filter(word => word.size > 0)
  [word] = words else fail Problem.not_one_piece
  joins_on = word[0].is_mark('|')
  letters = word[Int(joins_on)..]
  if letters.any(symbol => symbol.is_mark('|')) { fail Problem.not_one_piece }
  if is_blank(letters) { fail Problem.empty_piece }
  Piece { text: text_of(letters), joins_on }
}

// Writes a piece as a `Meaning:` line needs it.
pub fn write_piece(piece: Piece) -> Text {
  var typed: Text = if piece.joins_on { "|" } else { "" }
  for char in piece.text.chars {
    if char is '|' | '=' | '\\' | ' ' { typed.push('\\') }
    typed.push_char(char)
  }

  typed
}

type Line =
  | note
  | title(Text)
  | topic(Text)
  | meaning(Piece, Text)
  | approved(Sentence, translation: Text)

// An = without a backslash isn't printed, so it has to be plain that it only divides the line.
fn check_equals(symbols: [Symbol]) {
  claim if succeeds { loses_no_equals(symbols) }

  sides = symbols.split_where(symbol => symbol.is_mark('='))
  if sides.size == 1 { return }
  [left, right] = sides else fail Problem.extra_separator
  if is_blank(left) or is_blank(right) { fail Problem.stray_equals }

  // If a tab divides the line too, an = that touches a cell's text could be part of that text.
  cells = symbols.split_where(symbol => symbol.is_mark('\t')).count(cell => not is_blank(cell))
  is_spaced = left[left.size - 1].is_gap() and right[0].is_gap()
  if cells > 1 and not is_spaced { fail Problem.unspaced_equals }
}

// Returns the two halves of a sentence's or a meaning's line, or fewer if any is missing.
fn parse_halves(symbols: [Symbol]) -> List<[Symbol]> {
  claim if succeeds { result == columns_of(symbols) and loses_no_equals(symbols) }

  halves = symbols.split_where(symbol => symbol.is_separator()).filter(field => not is_blank(field))
  if halves.size > 2 { fail Problem.extra_separator }
  check_equals(symbols)
  halves
}

// Reads what follows `Meaning:`.
fn parse_meaning(symbols: [Symbol]) -> Line {
  claim if succeeds { loses_no_equals(symbols) }
  claim if succeeds {
    columns = columns_of(symbols)
    result is :meaning(piece, meaning)
      and columns.size == 2
      and names(columns[0], piece)
      and meaning == letters_in(columns[1]).trim()
  }

  [piece, meaning] = parse_halves(symbols) else fail Problem.incomplete_meaning
  :meaning(parse_piece(piece), text_of(meaning).trim())
}

// Reads a title or a topic's name, which begins at `start`. A line with = or a tab anywhere in it
// could be meant as a sentence, and so fails as `unclear`.
fn parse_name(chars: [Char], start: Size, take unclear: Problem) -> List<Symbol> {
  claim if succeeds { result == symbols_in(chars[start..]) }

  if symbols_of(chars).any(symbol => symbol.is_separator()) { fail unclear }
  symbols_of(chars[start..])
}

// Reads a line that begins with a keyword. `start` is just after its colon.
fn parse_after(keyword: Keyword, chars: [Char], start: Size) -> Line {
  match keyword {
    :title => :title(text_of(parse_name(chars, start, :unclear_title)).trim())
    :topic => {
      name = parse_name(chars, start, :unclear_topic)
      if is_blank(name) { fail Problem.blank_topic }
      :topic(text_of(name).trim())
    }
    :meaning => parse_meaning(symbols_of(chars[start..]))
  }
}

fn parse_approved(symbols: [Symbol]) -> Line {
  [pieces, translation] = parse_halves(symbols) else fail Problem.no_translation
  :approved(parse_sentence(pieces), text_of(translation).trim())
}

// A line may begin with one of these, in any mix of capitals, and then a colon.
type Keyword = title | topic | meaning

fn Keyword.begins(self, chars: [Char]) -> Bool {
  chars.get(@name.size) == ':'
    and every at, letter in @name.bytes { chars[at].lower_ascii() == Char(letter) }
}

fn keyword_in(chars: [Char]) -> Keyword? {
  claim (result == :title) == is_title(chars)
  claim (result == :topic) == is_topic(chars)
  claim (result == :meaning) == is_meaning(chars)

  Keyword.all.first_where(keyword => keyword.begins(chars))
}

// Refuses a sentence's line that would have a keyword but for what can't be seen after its indent.
fn check_for_near_miss(text: Str, indent: Size) {
  (word, some(_)) = text.cut(':') else return
  if Keyword.from_name(appearance(word).lower_ascii()) is none { return }
  fail Problem.unclear_keyword(word.char_list()[indent..].filter(is_invisible))
}

// XML can't hold most of these at all, so a card would have to change them.
fn is_control(char: Char) -> Bool {
  char is '\u{0}'..='\u{8}' | '\u{a}'..='\u{1f}' | '\u{7f}'..='\u{9f}' | '\u{fffe}' | '\u{ffff}'
}

fn line_end_of(char: Char) -> LineEnd? { LineEnd.all.first_where(end => end.char == char) }

// Returns a line's characters, or fails at the first that no line may have.
fn checked_chars(text: Str) -> List<Char> {
  claim if succeeds { result == chars_in(text) }

  chars = text.char_list()
  for char in chars {
    if is_control(char) { fail Problem.control_character(char) }
    if line_end_of(char) is some(end) { fail Problem.hidden_line_end(end) }
  }

  chars
}

const spaces = ascii_set(" \t")

// Any line may begin with a byte-order mark, since its file may have been joined to another.
fn decode(line: [u8]) -> Str {
  claim if succeeds { text_on(line) == result }

  text = (line.strip_suffix("\r") else line).utf8() else fail Problem.not_utf8
  text.trim_prefix("\u{feff}").trim_chars(spaces)
}

fn parse_line(line: [u8]) -> Line {
  claim if succeeds { reads_as_it_looks(line) }
  claim if succeeds {
    if result is :approved(sentence, translation) {
      states(line, sentence, translation)
    } else {
      columns_in(line).size != 2
    }
  }

  claim if succeeds {
    if result is :meaning(piece, meaning) {
      defines(line, piece, meaning)
    } else {
      meaning_columns_in(line).size != 2
    }
  }

  claim if succeeds {
    if result is :topic(name) { topic_in(line) == name } else { topic_in(line) is none }
  }

  text = decode(line)
  chars = checked_chars(text)
  prove is_one_line(line)
  indent = chars.find_where(char => not is_invisible(char)) else return :note
  prove chars.find_where(char => can_be_seen(char)) == indent
  if chars[indent..] is ['#'] | ['#', ' ', ..] { return :note }
  if chars[indent] == '#' { fail Problem.unclear_note }
  if keyword_in(chars[indent..]) is some(keyword) {
    return parse_after(keyword, chars, indent + keyword.name.size + ":".size)
  }

  symbols = symbols_of(chars)
  check_for_near_miss(text, indent)
  prove not shows_keyword(line)
  prove columns_in(line) == columns_of(symbols)
  parse_approved(symbols)
}
