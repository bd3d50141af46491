fn word(text: Str) -> Piece { Piece { text } }

fn ending(text: Str) -> Piece { Piece { text, joins_on: true } }

fn problem_in(file: [u8]) -> Problem? {
  _ = parse(file) catch e {
    :mistakes(mistakes) = e else return none
    return mistakes[0].problem
  }

  none
}

fn is_never_allowed(char: Char) -> Bool {
  is_control(char) or char is '\u{2028}' | '\u{2029}' | '\u{feff}'
}

test "spaces divide words, and bars divide word parts" {
  lesson = parse("Title: ᐆᒪᔪᑦ\n\n# A note\n ᑐᒃᑐ|ᒥᒃ  ᑕᑯ|ᔪᖓ = I see  a caribou. \n")
  pieces: Sentence = [word("ᑐᒃᑐ"), ending("ᒥᒃ"), word("ᑕᑯ"), ending("ᔪᖓ")]
  expect lesson.title == "ᐆᒪᔪᑦ"
  expect lesson.translations.keys() == [pieces]
  expect lesson.translations.get(pieces) == ["I see  a caribou."]
}

test "a file from Windows or a spreadsheet reads the same" {
  plain = parse("a b = one\nc = two")
  expect parse("\u{feff}a b\tone\r\nc\t=\ttwo\t\r\n") == plain
}

test "files that were joined read as one, though each began with a byte-order mark" {
  second = each("# ᔪᖓ = I\nc = two", "a b = one", "Title: t")
  expect parse("\u{feff}a b = one\n\u{feff}{second}") == parse("a b = one\n{second}")
}

test "a hidden line end is refused anywhere in any line, but for a byte-order mark that's first" {
  (char, end) = each(
    ('\u{2028}', LineEnd.line_separator),
    ('\u{2029}', LineEnd.paragraph_separator),
    ('\u{feff}', LineEnd.byte_order_mark),
  )
  line = each("", " ", "# a", "Title: a", "Topic: a", "Meaning: a = b", `a|b \= = c\=`)
  for at in 0..=line.size {
    marked = "{line[..at]}{char}{line[at..]}"
    expect parse("x = y\n\u{feff}{marked}\r\nz") fails LessonError.mistakes([
      Mistake { line: 2, problem: :hidden_line_end(end) },
      Mistake { line: 3, problem: :no_translation },
    ])

    if at == 0 and char == '\u{feff}' {
      expect parse("x = y\n{marked}") == parse("x = y\n{line}")
    } else {
      expect problem_in(marked) == :hidden_line_end(end)
    }
  }
}

test "a note or a title may be indented with no-break spaces" {
  line = each("# ᔪᖓ = I", "Title: t")
  expect parse("\u{a0}\u{a0}{line}\na = b") == parse("{line}\na = b")
}

test "a zero-width space isn't a piece or a translation" {
  expect problem_in("a \u{200b} b = x") == :empty_piece
  expect problem_in("a = \u{200b}") == :stray_equals
  expect problem_in("a\t\u{200b}") == :no_translation
}

test "whatever can't be seen is blank, and doesn't hide a note or a title" {
  for code in 0..0x110000 {
    char = Char.of(u32(code)) else continue
    if is_never_allowed(char) or not (char.is_space() or unicode.is_default_ignorable(char)) {
      continue
    }

    expect parse("a = b\n{char}\n{char}# c = d\n{char}Title: t") == parse("a = b\nTitle: t")
    expect problem_in("a|{char}|b = x") is not none
    expect problem_in("a = {char}") == :stray_equals
    expect problem_in("a\t{char}") == :no_translation
  }
}

test "a repeated sentence counts once, and keeps each different translation" {
  expect parse("a = one\na = two\na = one").translations.values() == [["one", "two"]]
}

test "different capitals, accents and letters stay apart" {
  expect parse("é = x\ne = x\nè = x\nÉ = x\nᐄ = x\nᐃ\u{307} = x").translations.size == 6
  expect parse("a = x\n\u{430} = x\nfi = x\n\u{fb01} = x\nf\u{a0}i = x").translations.size == 5
}

test "a piece can't look like another, whether they're words or parts" {
  spellings = each(
    ["é", "e\u{301}"],
    ["é", "e\u{200d}\u{301}"],
    ["q\u{323}\u{307}", "q\u{307}\u{323}"],
    ["K", "\u{212a}"],
    ["ab", "a\u{ad}b"],
    ["a", "\u{2003}a\u{a0}"],
    ["a\u{a0}b", "a\u{202f}\u{200b}\u{3000}b"],
  )
  at = each(0, 1)
  (first, other) = (spellings[at], spellings[1 - at])
  expect problem_in("\n{first} x = 1\ny{each(" ", "|")}{other} = 2") == :lookalike(other, 2)
  expect problem_in("{first} {other} = 1") == :lookalike(other, 1)
}

test "a sentence can't look like another, however they're divided" {
  expect problem_in("a b = 1\na\\ \\ b = 2") == :lookalike("a  b", 1)
  expect problem_in("a b = 1\na\u{a0}b|\u{301} = 2") is none
  expect problem_in("café = 1\ncafe|\u{301} = 2") == :lookalike("cafe\u{301}", 1)
}

test "titles, notes and translations aren't compared" {
  lesson = parse("Title: e\u{301}\n# e\u{301}\né = e\u{301}\né = é")
  expect lesson.title == "e\u{301}" and lesson.translations.values() == [["e\u{301}", "é"]]
}

test "the first spelling stands, even on a refused line, and each line with another is listed" {
  file = "é = 1\ne\u{301} à = 2\ne\u{301} à = 3\né x = 4\na\u{300} = 5\noops"
  expect parse(file) fails LessonError.mistakes([
    Mistake { line: 2, problem: :lookalike("e\u{301}", 1) },
    Mistake { line: 3, problem: :lookalike("e\u{301}", 1) },
    Mistake { line: 5, problem: :lookalike("a\u{300}", 2) },
    Mistake { line: 6, problem: :no_translation },
  ])
}

test "a line with a look-alike piece isn't its sentence's first spelling" {
  file = "é = 1\nun e\u{301} = 2\n{each("un é", "un\\ é")} = 3"
  expect parse(file) fails LessonError.mistakes([
    Mistake { line: 2, problem: :lookalike("e\u{301}", 1) },
  ])
}

test "a backslash makes a mark part of the spelling" {
  lesson = parse(`\#1 a\|b polar\ bear \= \\ = x \= y|z`)
  expect lesson.translations.keys()
    == [[word("#1"), word("a|b"), word("polar bear"), word("="), word(`\`)]]
  expect lesson.translations.values() == [["x = y|z"]]
}

test "a backslash settles whether a line is a title or a sentence" {
  expect parse("Title: 1 + 1 \\= 2\na = b").title == "1 + 1 = 2"
  expect parse(`Title\: x = y`).translations.keys() == [[word("Title:"), word("x")]]
}

test "a title follows the same rules in every mix of capitals" {
  keyword =
    [each("T", "t"), each("I", "i"), each("T", "t"), each("L", "l"), each("E", "e")].join("")
  expect parse("\u{a0}{keyword}: Title: ᐆᒪᔪᑦ\na = b").title == "Title: ᐆᒪᔪᑦ"
  expect problem_in("{keyword}: a = b") == :unclear_title
  expect problem_in("{keyword}:\ta") == :unclear_title
  expect problem_in("Title: a\n{keyword}: b") == :second_title
  expect parse("{keyword}\\: x = y").translations.keys() == [[word("{keyword}:"), word("x")]]
  expect parse("{keyword} = y").translations.keys() == [[word(keyword)]]
}

test "whatever can't be seen, a line that looks like a keyword's is refused" {
  keyword = each("Title", "tOPIC", "MEANING")
  for code in 0..0x110000 {
    char = Char.of(u32(code)) else continue
    if not (char.is_space() or unicode.is_default_ignorable(char)) or char == '\n' { continue }
    first_place = if char.is_space() { keyword.size } else { 1 }
    for at in first_place..=keyword.size {
      expect problem_in("{keyword[..at]}{char}{keyword[at..]}: a = b") is not none
    }

    expect problem_in("\u{a0}\u{200b}{keyword} {char} :\tb") is not none
  }
}

test "a line that only resembles a keyword's is a sentence" {
  start = each(`Meaning \:`, `Meaning\ :`, "Mean ing:", "Topics :", "Topic x:", "Le Title :")
  expect parse("{start} x = y").translations.values() == [["y"]]
  expect parse("Topic\tAnimals: wild").translations.keys() == [[word("Topic")]]
}

fn topics_of_sentences(file: Str) -> List<Text?> {
  lesson = parse(file)
  lesson.translations.keys().map(sentence => lesson.topics.name_for(sentence))
}

test "a sentence is in the topic of the nearest such line above it, if there is one" {
  file = "a = 1\nTopic: Sea\nTopic: Land\nb = 2\nTitle: t\nMeaning: b = x\nc = 3\nTopic: Sea\nd = 4"
  expect topics_of_sentences(file) == [none, "Land", "Land", "Sea"]
  expect parse(file).topics.names.keys() == ["Sea", "Land"]
}

test "only a name that's typed exactly as an earlier one continues its topic" {
  names: List<Text> = ["é a", "É a", "e\u{301} a", "é  a", "é a\u{200b}"]
  file = names.map(name => "Topic: {name}\n").join("")
  expect parse("{file}topic:  é a \nb = c").topics.names.keys() == names
}

test "a topic is known and read as a title is" {
  keyword =
    [each("T", "t"), each("O", "o"), each("P", "p"), each("I", "i"), each("C", "c")].join("")
  indent = each("", "\u{feff}", " \t\u{a0}\u{200b}")
  expect topics_of_sentences("{indent}{keyword}: Topic: 1  \\= a|b \t\r\na = b")
    == ["Topic: 1  = a|b"]
  expect problem_in("{indent}{keyword}:{each(" a = b", "\ta", " a =")}") == :unclear_topic
  expect parse("{keyword}\\: x = y").translations.keys() == [[word("{keyword}:"), word("x")]]
  expect parse("{keyword} = y").translations.keys() == [[word(keyword)]]
}

test "a topic's name can't be blank, or have what a title can't" {
  expect problem_in("Topic:{each("", "  ", "\t", "\u{a0}\u{200b}", "\\ \u{a0}")}") == :blank_topic
  expect problem_in(`Topic: \x`) == :bad_escape
  expect problem_in("Topic: \u{1b}") == :control_character('\u{1b}')
}

test "any name reads back exactly as it was typed, and is never a sentence" (name: Text) {
  chars = name.char_list()
  if chars.all(is_invisible) or chars.any(c => c == '\t' or is_never_allowed(c)) { return }

  typed = name.replace(`\`, `\\`).replace("=", `\=`)
  expect topics_of_sentences("Topic: {typed}\na = b") == [name.trim()]
}

test "a sentence can't be in two topics, or both in one and above them all" {
  file = "{each("", "Topic: A")}\na b = 1\nTopic: B\na  b = {each(1, 2)}\nc = 3\nTopic: C\na b = 1"
  expect parse(file) fails LessonError.mistakes([
    Mistake { line: 4, problem: :in_another_topic(2) },
    Mistake { line: 7, problem: :in_another_topic(2) },
  ])
}

test "a sentence may be repeated where its topic continues" {
  file = "Topic: A\na = one\nTopic: B\nb = x\nTopic: A\na = two"
  expect topics_of_sentences(file) == ["A", "B"]
  expect parse(file).translations.values() == [["one", "two"], ["x"]]
}

test "spellings are compared across topics" {
  expect problem_in("Topic: A\né = 1\nTopic: B\nun e\u{301} = 2") == :lookalike("e\u{301}", 2)
  expect problem_in("Topic: A\na|b = 1\nTopic: B\nab = 2") == :divided_differently(2)
}

test "a meaning is for a word or for a part, wherever it is in the file" {
  lesson = parse("Meaning: ᔪᖓ = a word\nᓂᕆ|ᔪᖓ = I eat\nMeaning:  |ᔪᖓ  =  I,  me \n")
  expect lesson.meanings.into_list() == [(word("ᔪᖓ"), ["a word"]), (ending("ᔪᖓ"), ["I,  me"])]
  expect lesson.translations == parse("ᓂᕆ|ᔪᖓ = I eat").translations
}

test "a piece keeps its different meanings in order, though they may look alike" {
  file = ["she", "é", "she", "e\u{301}"].map(meaning => "Meaning: a = {meaning}\n").join("")
  expect parse("{file}a = x").meanings.values() == [["she", "é", "e\u{301}"]]
}

test "a meaning is known as a title is, and divided as a sentence is" {
  line = each(
    "MEANING: a\tb",
    "meaning:a=b",
    "mEaNiNg:\ta\t=\tb\t\r",
    "\u{feff}Meaning: a = b",
    " \u{a0}\u{200b}Meaning: a = b",
  )
  expect parse("c = d\n{line}") == parse("c = d\nMeaning: a = b")
}

test "a backslash works in a meaning's line, and can make it a sentence's" {
  expect parse(`Meaning: \|a\ b\= = 1 \= 1|2` + "\nc = d").meanings.into_list()
    == [(word("|a b="), ["1 = 1|2"])]
  lesson = parse("Meaning\\: x = y\nMeaning = z")
  expect lesson.translations.keys() == [[word("Meaning:"), word("x")], [word("Meaning")]]
  expect lesson.meanings.is_empty()
}

test "a meaning's line is refused unless it has one piece and one meaning" {
  expect problem_in("Meaning: {each("a b", "a|b", "|a|b", "a|", "||a", "| a", "a \u{a0}")} = x")
    == :not_one_piece
  expect problem_in("Meaning: {each("|", "|\u{200b}")} = x") == :empty_piece
  expect problem_in("Meaning:{each("", " a", " a\t\u{200b}")}") == :incomplete_meaning
  expect problem_in("Meaning:{each(" a =", " = x", " a = \u{200b}")}") == :stray_equals
  expect problem_in("Meaning: a = b\tc") == :extra_separator
  expect problem_in(`Meaning: a = \x`) == :bad_escape
  expect problem_in("Meaning: a = \u{1b}") == :control_character('\u{1b}')
}

test "a meaning's piece can't look like another piece, even if no sentence has it" {
  first = each("un é = x", "Meaning: é = x", "Meaning: |é = x")
  other = each("le e\u{301} = y", "Meaning: e\u{301} = y", "Meaning: |e\u{301} = y")
  expect problem_in("{first}\n{other}\na = b") == :lookalike("e\u{301}", 1)
}

test "a meaning's piece isn't compared with whole sentences" {
  expect problem_in(each("a|b = x\nMeaning: ab = y", "Meaning: a\u{a0}b = y\na b = x")) is none
}

// Returns each run of equals signs, spaces and tabs, up to a size.
fn runs_of_marks(most: Int) -> List<Text> {
  if most == 0 { return [""] }
  runs_of_marks(most - 1).flat_map(rest => ["={rest}", " {rest}", "\t{rest}"]) + [""]
}

test "only one = may go unprinted, between the halves, and spaced if a tab is there too" {
  keyword = each("", "Meaning:")
  plain = parse("x = y\n{keyword}a = b")
  ends = runs_of_marks(2)
  for gap in runs_of_marks(4) {
    is_spaced = gap.replace("\t", " ").contains(" = ")
    divides = if gap.has('\t') { not gap.has('=') or is_spaced } else { gap.has('=') }
    for lead in ends {
      for trail in ends {
        line = "{keyword}{lead}a{gap}b{trail}"
        if divides and gap.count("=") <= 1 and not "{lead}{trail}".has('=') {
          expect parse("x = y\n{line}") == plain
        } else {
          expect problem_in(line)?.message().contains(`\=`) == line.has('=')
        }
      }
    }
  }
}

test "beside a tab, only a plain space or a tab sets an = apart" {
  other = each("\u{a0}", "\u{200b}", `\ `)
  expect problem_in(each("a{other}=\tb", "a\t={other}b", "a\t\u{200b}\t={other}\tb"))
    == :unspaced_equals
}

test "a line that could be misread is refused" {
  expect problem_in("a") == :no_translation
  expect problem_in(each("a =", "= a", "=")) == :stray_equals
  expect problem_in("1 + 1 = 2 = sum") == :extra_separator
  expect problem_in("ᓂᕆᔪᖓ\tnirijunga\tI am eating") == :extra_separator
  expect problem_in(each("a | b = x", "|a = x", "a| = x", "a||b = x", "a \u{a0} b = x"))
    == :empty_piece
  expect problem_in(each(`a\b = x`, `a = x\`)) == :bad_escape
  expect problem_in("#a = x") == :unclear_note
  expect problem_in(each("Title: a = b", "Title:\ta", "Title: a =")) == :unclear_title
  expect problem_in("a\rb = x") == :control_character('\r')
  expect problem_in("a = x\u{ffff}") == :control_character('\u{ffff}')
  expect problem_in([0xff, 0xfe, 'a', 0]) == :not_utf8
  expect problem_in("Title: a\nTitle: b") == :second_title
  expect problem_in("\na|b = x\nab = y") == :divided_differently(2)
}

test "every mistake is reported, with its line" {
  expect parse("a\nb = x\nc| = y") fails LessonError.mistakes([
    Mistake { line: 1, problem: :no_translation },
    Mistake { line: 3, problem: :empty_piece },
  ])
}

expect parse("Title: Nothing yet\n") fails LessonError.no_sentences
expect parse("Meaning: a = b\n") fails LessonError.no_sentences

test "any piece reads back exactly as it was typed" (text: Text) {
  chars = text.char_list()
  if chars.all(is_invisible) or chars.any(c => c == '\t' or is_never_allowed(c)) { return }

  var typed = text.replace(`\`, `\\`)
  for mark in ["|", "=", "#", ":", " "] { typed = typed.replace(mark, `\` + mark) }

  expect parse("{typed}|{typed} = x").translations.keys() == [[word(text), ending(text)]]
}

test "any piece can be given a meaning by copying how it's written" (piece: Piece) {
  chars = piece.text.char_list()
  if chars.all(is_invisible) or chars.any(c => c == '\t' or is_never_allowed(c)) { return }

  typed = write_piece(piece)
  meanings = parse("Meaning: {typed} = x\nunrelated = y").meanings
  expect meanings.keys() == [piece]
}

test "a damaged file is read or refused, without a panic" (position: u8, new_byte: u8?) {
  var file = copy "Title: t\n# note\nMeaning: |ᔪᖓ = I\nTopic: u\nᓂᕆ|ᔪᖓ a\\ b = x\r\nc\ty\n".bytes
  at = Int(position) % file.size
  if new_byte is some(byte) { file[at] = byte } else { file.truncate(at) }
  _ = problem_in(file)
}
