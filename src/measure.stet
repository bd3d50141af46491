// Estimates how wide text will be. The viewer picks the font, so these err on the wide side.
import unicode

// In hundredths of the font's size. Syllabics differ by a factor of four, so they go by series.
table char_width(char: Char) -> Int {
  ' ' or '!' or '\'' or '(' or ')' or ',' or '-' or '.' or ':' or ';' or 'I' => 40
  'f' or 'i' or 'j' or 'l' or 'r' or 't' => 42
  'm' or 'w' or 'M' or 'W' or '%' or '@' => 100
  '©' or '®' or '¼'..='¾' or 'Æ' or 'æ' or '÷' or 'Ħ' or 'Œ' or 'œ' or 'Ŵ' => 110
  'a'..='z' or '0'..='9' or '?' or 'à'..='å' or 'ç'..='ÿ' or '’' => 65
  '!'..='~' or '\u{a0}'..='\u{17f}'      => 85
  'ᑉ' or 'ᑦ' or 'ᒃ' or 'ᒡ' or 'ᒻ' or 'ᓐ' or 'ᔅ' or 'ᓪ' or 'ᔾ' or 'ᕝ' or 'ᕐ' or 'ᖦ' => 60
  'ᑫ'..='ᑳ' or 'ᒉ'..='ᒑ' or 'ᒣ'..='ᒫ' or 'ᓭ'..='ᓵ' or 'ᔦ'..='ᔮ' => 70
  'ᐁ'..='ᐋ' or 'ᐯ'..='ᐹ' or 'ᑌ'..='ᑖ' or 'ᕓ'..='ᕚ' or 'ᕼ' or 'ᖕ' => 80
  'ᓀ'..='ᓈ' or 'ᓓ'..='ᓛ' or 'ᕂ'..='ᕌ' or 'ᖠ'..='ᖥ' or 'ᖅ' => 92
  'ᖎ'..='ᖔ' or 'ᙰ'                       => 132
  'ᙱ'..='ᙶ'                              => 165
  'Ǆ' or 'ǅ' or 'Ǳ' or 'ǲ' or '\u{1680}'..='\u{169f}' or '\u{a640}'..='\u{a7ff}' => 145
  // Symbols, ligatures and emoji
  '‰' or '\u{20a0}'..='\u{2bff}' or '\u{fb00}'..='\u{feff}' or '\u{10000}'..='\u{1ffff}' => 160
  '‱'                                    => 175
  _                                      => 115
}

pub fn width(text: Str, font_size: Int) -> Int {
  hundredths =
    text.char_list().sum(char => if unicode.char_width(char) == 0 { 0 } else { char_width(char) })
  (hundredths * font_size).ceil_div(100)
}

// Breaks text at spaces into rows that fit, unless a single word is too wide. Unlike
// unicode/wrapping, this leaves a run of spaces as it was typed. `fits` is given a row, and whether
// it's the first.
pub fn wrap_where(text: Str, fits: fn(Str, Bool) -> Bool) -> List<Text> {
  claim result.join(" ") == text

  var rows = List<Text>()
  words = text.split(' ').list()
  for at, word in words {
    invariant (rows.size == 0) == (at == 0) and rows.join(" ") == words[..at].join(" ")

    is_first = rows.size == 1
    if edit rows.last() is some(row) and fits("{row} {word}", is_first) {
      row.add(" {word}")
    } else {
      rows.push(word)
    }
  }

  proof parts_rejoin(text, text.parts(' '), " ")
  rows
}

// Leaves room to indent each row but the first.
pub fn wrap(text: Str, font_size: Int, max_width: Int, indent: Int = 0) -> List<Text> {
  wrap_where(text, (row, is_first) => {
    width(row, font_size) <= if is_first { max_width } else { max_width - indent }
  })
}

expect width("ᙱ", 100) > 2 * width("ᑦ", 100)
expect width("e\u{301}", 20) == width("e", 20)
expect wrap("aa bb  cc dddddddd", 10, 45) == ["aa bb ", "cc", "dddddddd"]
expect wrap("aa bb cc dd", 10, 30, indent: 1) == ["aa bb", "cc", "dd"]

test "wrapping loses nothing" (text: Text, max_width: u8) {
  expect wrap(text, 10, max_width).join(" ") == text
}
