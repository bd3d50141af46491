// Reads one line of a teacher's file, without regard to the others.
part of lesson

// One character of a line. An escaped one is just spelling, and never divides anything.
data Symbol { char: Char, is_escaped: Bool }

fn Symbol.is_mark(self, mark: Char) -> Bool { @char == mark and not @is_escaped }

fn Symbol.is_separator(self) -> Bool { @is_mark('=') or @is_mark('\t') }

fn Symbol.is_gap(self) -> Bool { @is_mark(' ') or @is_mark('\t') }

fn symbols_of(chars: [Char]) -> List<Symbol> {
  claim if succeeds { result == symbols_in(chars) }

  var symbols = List<Symbol>(), is_escaped = false
  for at, char in chars {
    invariant if is_escaped { at > 0 and chars[at - 1] == '\\' }
    invariant symbols + symbols_in(chars[at - Int(is_escaped)..]) == symbols_in(chars)

    if is_escaped and char is not '|' | '=' | '#' | ':' | '\\' | ' ' { fail Problem.bad_escape }
    if char == '\\' and not is_escaped {
      is_escaped = true
    } else {
      symbols.push(Symbol { char, is_escaped })
      is_escaped = false
    }
  }

  if is_escaped { fail Problem.bad_escape }
  symbols
}

fn text_of(symbols: [Symbol]) -> Text {
  claim result == letters_in(symbols)

  var text = ""
  for symbol in symbols { text.push_char(symbol.char) }
  text
}

// Pasted text often has no-break or zero-width spaces, which the teacher can't see.
fn is_invisible(char: Char) -> Bool { char.is_space() or unicode.is_default_ignorable(char) }

fn is_blank(symbols: [Symbol]) -> Bool { symbols.all(symbol => is_invisible(symbol.char)) }

fn parse_word(word: [Symbol]) -> List<Piece> {
  claim if succeeds { result.map(piece => as_typed(piece)) == parts_in(word) }

  if word.is_empty() { return [] }
  var pieces = List<Piece>()
  parts = word.split_where(symbol => symbol.is_mark('|'))
  for at, part in parts {
    invariant pieces.size == at and every done, piece in pieces {
      piece.text == letters_in(parts[done]) and piece.joins_on == (done > 0)
    }

    if is_blank(part) { fail Problem.empty_piece }
    pieces.push(Piece { text: text_of(part), joins_on: at > 0 })
  }

  pieces
}

fn parse_sentence(symbols: [Symbol]) -> Sentence {
  claim if succeeds { result.map(piece => as_typed(piece)) == pieces_in(symbols) }

  var pieces = List<Piece>()
  words = symbols.split_where(symbol => symbol.is_mark(' '))
  for at, word in words {
    invariant pieces.map(piece => as_typed(piece)) == words[..at].flat_map(done => parts_in(done))

    pieces.append(parse_word(word))
  }

  pieces
}

// Reads a piece that stands alone, which has a bar first if it joins on.
fn parse_piece(symbols: [Symbol]) -> Piece {
  claim if succeeds { names(symbols, result) }

  words = symbols.split_where(symbol => symbol.is_mark(' ')).filter(word => word.size > 0)
  [word] = words else fail Problem.not_one_piece
  joins_on = word[0].is_mark('|')
  letters = word[Int(joins_on)..]
  if letters.any(symbol => symbol.is_mark('|')) { fail Problem.not_one_piece }
  if is_blank(letters) { fail Problem.empty_piece }
  Piece { text: text_of(letters), joins_on }
}

// Writes a piece as a `Meaning:` line needs it.
pub fn write_piece(piece: Piece) -> Text {
  var typed: Text = if piece.joins_on { "|" } else { "" }
  for char in piece.text.chars {
    if char is '|' | '=' | '\\' | ' ' { typed.push('\\') }
    typed.push_char(char)
  }

  typed
}

type Line =
  | note
  | title(Text)
  | topic(Text)
  | meaning(Piece, Text)
  | approved(Sentence, translation: Text)

// An = without a backslash isn't printed, so it has to be plain that it only divides the line.
fn check_equals(symbols: [Symbol]) {
  claim if succeeds { loses_no_equals(symbols) }

  sides = symbols.split_where(symbol => symbol.is_mark('='))
  if sides.size == 1 { return }
  [left, right] = sides else fail Problem.extra_separator
  if is_blank(left) or is_blank(right) { fail Problem.stray_equals }

  // If a tab divides the line too, an = that touches a cell's text could be part of that text.
  cells = symbols.split_where(symbol => symbol.is_mark('\t')).count(cell => not is_blank(cell))
  is_spaced = left[left.size - 1].is_gap() and right[0].is_gap()
  if cells > 1 and not is_spaced { fail Problem.unspaced_equals }
}

// Returns the two halves of a sentence's or a meaning's line, or fewer if any is missing.
fn parse_halves(symbols: [Symbol]) -> List<[Symbol]> {
  claim if succeeds { result == columns_of(symbols) and loses_no_equals(symbols) }

  halves = symbols.split_where(symbol => symbol.is_separator()).filter(field => not is_blank(field))
  if halves.size > 2 { fail Problem.extra_separator }
  check_equals(symbols)
  halves
}

// Reads what follows `Meaning:`.
fn parse_meaning(symbols: [Symbol]) -> Line {
  claim if succeeds { loses_no_equals(symbols) }
  claim if succeeds {
    columns = columns_of(symbols)
    result is :meaning(piece, meaning)
      and columns.size == 2
      and names(columns[0], piece)
      and meaning == letters_in(columns[1]).trim()
  }

  [piece, meaning] = parse_halves(symbols) else fail Problem.incomplete_meaning
  :meaning(parse_piece(piece), text_of(meaning).trim())
}

// XML can't hold most of these at all, so a card would have to change them.
fn is_control(char: Char) -> Bool {
  char is '\u{0}'..='\u{8}' | '\u{a}'..='\u{1f}' | '\u{7f}'..='\u{9f}' | '\u{fffe}' | '\u{ffff}'
}

fn line_end_of(char: Char) -> LineEnd? { LineEnd.all.first_where(end => end.char == char) }

fn parse_line(typed: [u8]) -> Line {
  claim if succeeds { reads_as_it_looks(typed) }
  claim if succeeds and result is :approved(pieces, translation) {
    states(typed, pieces, translation)
  }

  claim if succeeds and result is not :approved(_, _) { columns_in(typed).size != 2 }

  claim if succeeds and result is :meaning(piece, meaning) { defines(typed, piece, meaning) }
  claim if succeeds and result is not :meaning(_, _) { meaning_columns_in(typed).size != 2 }

  claim if succeeds {
    if result is :topic(name) { topic_in(typed) == name } else { topic_in(typed) is none }
  }

  bytes = typed.strip_suffix("\r") else typed
  text = bytes.utf8() else fail Problem.not_utf8

  // Any line may begin with a byte-order mark, since its file may have been joined to another.
  line = text.trim_prefix("\u{feff}").trim_chars(spaces)
  chars = line.char_list()
  prove chars == chars_in(line)
  for char in chars {
    if is_control(char) { fail Problem.control_character(char) }
    if line_end_of(char) is some(end) { fail Problem.hidden_line_end(end) }
  }

  start = chars.find_where(char => not is_invisible(char)) else return :note
  prove chars.find_where(char => can_be_seen(char)) == start
  if chars[start..] is ['#'] | ['#', ' ', ..] { return :note }
  if chars[start] == '#' { fail Problem.unclear_note }
  if chars[start..]
      is ['M' | 'm', 'E' | 'e', 'A' | 'a', 'N' | 'n', 'I' | 'i', 'N' | 'n', 'G' | 'g', ':', ..] {
    prove meaning_columns_in(typed) == columns_of(symbols_in(chars[start + "Meaning:".size..]))
    return parse_meaning(symbols_of(chars[start + "Meaning:".size..]))
  }

  symbols = symbols_of(chars)
  fields = symbols.split_where(symbol => symbol.is_separator())
  if chars[start..] is ['T' | 't', 'I' | 'i', 'T' | 't', 'L' | 'l', 'E' | 'e', ':', ..] {
    if fields.size > 1 { fail Problem.unclear_title }
    return :title(text_of(symbols[start + "Title:".size..]).trim())
  }

  if chars[start..] is ['T' | 't', 'O' | 'o', 'P' | 'p', 'I' | 'i', 'C' | 'c', ':', ..] {
    if fields.size > 1 { fail Problem.unclear_topic }
    name = symbols_of(chars[start + "Topic:".size..])
    if is_blank(name) { fail Problem.blank_topic }
    return :topic(text_of(name).trim())
  }

  if line.cut(':') is (word, some(_))
      and appearance(word).lower_ascii() is "title" | "topic" | "meaning" {
    fail Problem.unclear_keyword(word.char_list()[start..].filter(is_invisible))
  }

  prove columns_in(typed) == columns_of(symbols)
  [pieces, translation] = parse_halves(symbols) else fail Problem.no_translation
  :approved(parse_sentence(pieces), text_of(translation).trim())
}

const spaces = ascii_set(" \t")
