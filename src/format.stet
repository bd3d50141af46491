// What a teacher's file says, for the claims on `parse`. It doesn't say which lines are accepted.
// Nothing here may call the code that it checks, or one slip would change both.
//
// A `line` is always just as it stands in the file, and only `text_on` decodes it.
part of lesson

spec fn lines_in(file: [u8]) -> [List<u8>] { file.parts('\n') }

// Gives a line without any CR at its end, byte-order mark at its start, or spaces and tabs around
// it. It's none if the line isn't UTF-8.
spec fn text_on(line: [u8]) -> [u8]? {
  decoded = (line.strip_suffix("\r") else line).utf8() else return none
  decoded.trim_prefix("\u{feff}").trim_chars(line_padding)
}

const line_padding = ascii_set(" \t")

spec fn chars_on(line: [u8]) -> [Char] {
  text = text_on(line) else return []
  chars_in(text)
}

// Gives a line from the first character that can be seen, which is how its kind is known.
spec fn unindented(line: [u8]) -> [Char] {
  chars = chars_on(line)
  start = chars.find_where(char => can_be_seen(char)) else return []
  chars[start..]
}

// Reports whether a line gives this sentence, letter for letter, with this translation.
spec fn states(line: [u8], sentence: [Piece], translation: [u8]) -> Bool {
  columns = columns_in(line)
  columns.size == 2
    and sentence.map(piece => as_typed(piece)) == pieces_in(columns[0])
    and translation == letters_in(columns[1]).trim()
}

// Reports whether a line gives this meaning for this piece, both letter for letter.
spec fn defines(line: [u8], piece: Piece, meaning: [u8]) -> Bool {
  columns = meaning_columns_in(line)
  columns.size == 2 and names(columns[0], piece) and meaning == letters_in(columns[1]).trim()
}

// Gives the name on a `Topic:` line, letter for letter, and none for any other line.
spec fn topic_in(line: [u8]) -> [u8]? {
  chars = unindented(line)
  if not is_topic(chars) { return none }
  letters_in(symbols_in(chars["Topic:".size..])).trim()
}

// Gives the topic of a sentence that's written below these lines.
spec fn topic_below(lines: [List<u8>]) -> [u8]? {
  last = lines.last() else return none
  topic_in(last) else topic_below(lines[..lines.size - 1])
}

// Gives each topic's name once, in the order of their first lines.
spec fn topics_in(lines: [List<u8>]) -> [List<u8>] {
  last = lines.last() else return []
  earlier = topics_in(lines[..lines.size - 1])
  if topic_in(last) is some(name) and not earlier.has(name) { earlier + [name] } else { earlier }
}

// Reports whether each sentence that these lines give is in the topic that it's written under.
spec fn Lesson.keeps_topics_of(self, lines: [List<u8>]) -> Bool {
  every at, line in lines {
    every sentence: Sentence {
      every translation: Text {
        if states(line, sentence, translation) {
          @translations.has(sentence) and @topics.name_for(sentence) == topic_below(lines[..at])
        }
      }
    }
  }
}

// Reports whether all that a teacher can see before a line's first colon is one of the keywords.
spec fn shows_keyword(line: [u8]) -> Bool {
  text = text_on(line) else return false
  (word, rest) = text.cut(':')
  seen = appearance_of(word).lower_ascii()
  rest is not none and (seen == "title" or seen == "topic" or seen == "meaning")
}

// Reports whether no editor would break a line in two, and no other file begins inside it. These
// are all of Unicode's mandatory line breaks, and the byte-order mark.
spec fn is_one_line(line: [u8]) -> Bool {
  text_on(line) is not none and every char in chars_on(line) {
    char is not '\u{a}'..='\u{d}' | '\u{85}' | '\u{2028}' | '\u{2029}' | '\u{feff}'
  }
}

// An = without a backslash isn't printed, so there's at most one, with something on each side.
spec fn loses_no_equals(symbols: [Symbol]) -> Bool {
  sides = symbols.split_where(symbol => not symbol.is_escaped and symbol.char == '=')
  sides.size == 1
    or (sides.size == 2 and every side in sides { side.any(symbol => can_be_seen(symbol.char)) })
}

spec fn keeps_equals_signs(line: [u8]) -> Bool {
  chars = unindented(line)
  if is_meaning(chars) {
    loses_no_equals(symbols_in(chars["Meaning:".size..]))
  } else {
    columns_in(line).size == 0 or loses_no_equals(symbols_in(chars_on(line)))
  }
}

// Reports whether a line is read as the teacher would expect from how it looks.
spec fn reads_as_it_looks(line: [u8]) -> Bool {
  is_one_line(line)
    and keeps_equals_signs(line)
    and (columns_in(line).size == 0 or not shows_keyword(line))
}

// A column names a piece if it has one word, whose only bar, if it joins on, comes first.
spec fn names(column: [Symbol], piece: Piece) -> Bool {
  words = column
    .split_where(symbol => not symbol.is_escaped and symbol.char == ' ')
    .filter(word => word.size > 0)
  if words.size != 1 or words[0].size == 0 { return false }
  bar = Symbol { char: '|', is_escaped: false }
  letters = words[0][Int(piece.joins_on)..]
  piece.joins_on == (words[0][0] == bar)
    and not letters.has(bar)
    and piece.text == letters_in(letters)
}

spec fn meaning_columns_in(line: [u8]) -> [List<Symbol>] {
  chars = unindented(line)
  if not is_meaning(chars) { return [] }
  columns_of(symbols_in(chars["Meaning:".size..]))
}

// A blank line, a note, a title, a topic and a meaning have no columns, whatever else is in them.
spec fn columns_in(line: [u8]) -> [List<Symbol>] {
  chars = unindented(line)
  if chars is [] | ['#', ..] or is_title(chars) or is_topic(chars) or is_meaning(chars) {
    return []
  }

  columns_of(symbols_in(chars_on(line)))
}

spec fn columns_of(symbols: [Symbol]) -> [List<Symbol>] {
  symbols
    .split_where(symbol => not symbol.is_escaped and symbol.char is '=' | '\t')
    .filter(column => column.any(symbol => can_be_seen(symbol.char)))
}

spec fn is_title(chars: [Char]) -> Bool {
  chars is ['T' | 't', 'I' | 'i', 'T' | 't', 'L' | 'l', 'E' | 'e', ':', ..]
}

spec fn is_topic(chars: [Char]) -> Bool {
  chars is ['T' | 't', 'O' | 'o', 'P' | 'p', 'I' | 'i', 'C' | 'c', ':', ..]
}

spec fn is_meaning(chars: [Char]) -> Bool {
  chars is ['M' | 'm', 'E' | 'e', 'A' | 'a', 'N' | 'n', 'I' | 'i', 'N' | 'n', 'G' | 'g', ':', ..]
}

spec fn can_be_seen(char: Char) -> Bool {
  not char.is_space() and not unicode.is_default_ignorable(char)
}

spec fn chars_in(text: [u8]) -> [Char] {
  utf8_chars(text).map(code => Char.of(u32.wrap(code)) else '?')
}

// A backslash stands for nothing itself, and escapes the character after it.
spec fn symbols_in(chars: [Char]) -> [Symbol] {
  decreases chars.size

  if chars.size == 0 { return [] }
  if chars[0] == '\\' and chars.size > 1 {
    [Symbol { char: chars[1], is_escaped: true }] + symbols_in(chars[2..])
  } else {
    [Symbol { char: chars[0], is_escaped: false }] + symbols_in(chars[1..])
  }
}

spec fn letters_in(symbols: [Symbol]) -> [u8] { symbols.flat_map(symbol => "{symbol.char}".bytes) }

spec data TypedPiece { letters: List<u8>, joins_on: Bool }

spec fn as_typed(piece: Piece) -> TypedPiece {
  TypedPiece { letters: piece.text.bytes, joins_on: piece.joins_on }
}

spec fn pieces_in(symbols: [Symbol]) -> [TypedPiece] {
  symbols
    .split_where(symbol => not symbol.is_escaped and symbol.char == ' ')
    .flat_map(word => parts_in(word))
}

// Each part of a word but the first joins on.
spec fn parts_in(word: [Symbol]) -> [TypedPiece] {
  if word.size == 0 { return [] }
  parts = word.split_where(symbol => not symbol.is_escaped and symbol.char == '|')
  [TypedPiece { letters: letters_in(parts[0]), joins_on: false }]
    + parts[1..].map(part => TypedPiece { letters: letters_in(part), joins_on: true })
}
