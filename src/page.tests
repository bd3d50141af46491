import ./markup_reading { between }
import ./samples { Recipe, sentences_from, lesson_of }
import ./sentence { Piece }

fn card_for(file: Str, example_count: Size = 3) -> Text {
  approved = lesson.parse(file) catch _ { panic("the sample has a mistake") }
  render(approved, deck.deal(approved, 10), 0, example_count).svg
}

// A row of text on a card, and its `x`, which for an example or a translation is its indent.
data Row { x: F64, text: Text }

fn rows_of(svg: Str, class: Str) -> List<Row> {
  between(svg, "<text class='{class}'", "</text>").map(element => {
    (tag, some(text)) = element.cut('>') else panic("a tag isn't closed")
    x = between(tag, " x='", "'").first() else "0"
    Row { x: x.to_float() else panic("x isn't a number"), text }
  })
}

fn texts(svg: Str, class: Str) -> List<Text> { rows_of(svg, class).map(row => row.text) }

test "a card has its title, its number of sentences and translated examples" {
  svg = card_for(
    "Title: ᐅᓪᓗᒥ\nᓂᕆ|ᔪᖓ = I eat\nᓂᕆ|ᔪᖅ = he eats\nᐊᓂ|ᔪᖅ = he leaves\nᐊᓂ|ᔪᖅ = she leaves",
    2,
  )
  expect texts(svg, "title") == ["ᐅᓪᓗᒥ"]
  expect texts(svg, "card_number") == ["Card 1 of 1"]
  expect texts(svg, "count") == ["3 sentences"]
  expect texts(svg, "example") == ["ᓂᕆᔪᖓ", "ᐊᓂᔪᖅ"]
  expect texts(svg, "translation") == ["I eat", "he leaves", "she leaves"]
}

test "a card shows its topic's name as it was typed, if it has one" {
  svg = card_for("Title: Autumn\nTopic: ᐆᒪᔪᑦ  <e\u{301}> & \\=\na = b")
  expect texts(svg, "title") == ["Autumn"]
  expect texts(svg, "topic") == ["ᐆᒪᔪᑦ  &lt;e\u{301}&gt; &amp; ="]
  expect card_for("a = b\nTopic: Next term") == card_for("a = b")
}

test "a long name is wrapped, and kept whole" {
  name = "one  two three ".repeat(10).trim()
  rows = texts(card_for("Topic: {name}\na = b"), "topic")
  expect rows.size > 1 and rows.join(" ") == name
}

test "a topic's examples are those that it would get by itself" {
  own = "a x = 1\na y = 2\nb x = 3\nb y = 4\n"
  svg = card_for("Topic: A\nTopic: B\nb y z = 5\nc = 6\nTopic: A\n{own}", 2)
  expect texts(svg, "example") == texts(card_for(own, 2), "example")
}

test "a meaning is shown wherever its piece is, and one for another piece never is" {
  svg = card_for("Meaning: a = <one>\nMeaning: |a = two\nMeaning: c = three\na b a = x")
  expect texts(svg, "meaning") == ["&lt;one&gt;", "&lt;one&gt;"]
}

test "meanings don't change a card's examples" {
  file = "a x = 1\na y = 2\nb x = 3\nb y = 4\n"
  explained = card_for("{file}Meaning: {each("a", "b", "x", "y")} = z", 2)
  expect texts(explained, "example") == texts(card_for(file, 2), "example")
}

test "a meaning that no sentence uses changes nothing on the card" {
  expect card_for("Meaning: c = {"three ".repeat(50)}\na b = x") == card_for("a b = x")
}

test "the legend explains word parts only if there are some" {
  expect card_for("a|b = x").contains("Join on")
  expect not card_for("a b = x").contains("Join on")
}

test "markup in the teacher's text is shown as text" {
  svg = card_for("Title: <b>\n<script> = R&D")
  expect texts(svg, "title") == ["&lt;b&gt;"] and texts(svg, "translation") == ["R&amp;D"]
  expect not svg.contains("<script>")
}

test "a long translation is wrapped, and kept whole" {
  translation = "one  two three ".repeat(20).trim()
  svg = card_for("a = {translation}")
  rows = texts(svg, "translation")
  expect rows.size > 1 and rows.join(" ") == translation
}

test "each card of a set shows its own number, count and examples" (
  first: Recipe,
  others: List<Recipe>,
) {
  approved = lesson_of(sentences_from(first, others.first_items(8)))
  cards = deck.deal(approved, 2)
  for at, card in cards {
    svg = render(approved, cards, at, 2).svg
    readable = card.frame.sentences().map(sentence => spell(sentence))
    expect texts(svg, "card_number") == ["Card {at + 1} of {cards.size}"]
    expect texts(svg, "count")[0].cut(' ').0 == "{readable.size}"

    shown = texts(svg, "example")
    expect shown.size == min(2, readable.size) and Set.of(shown).size == shown.size
    expect shown.all(example => readable.has(example.replace("&lt;&amp;", "<&")))
    expect texts(svg, "translation") == shown.map(example => "translation of {example}")
  }
}

fn number_after(svg: Str, marker: Str) -> F64 {
  rest = svg.cut_text(marker).1 else panic("the marker is missing")
  rest.cut(' ').0.cut(')').0.to_float() else panic("no number follows the marker")
}

// A card is 720 points wide on paper. All but the frame is drawn in the card's own pixels.
fn points_per_pixel(svg: Str) -> F64 { 720.0 / number_after(svg, "viewBox='0 0 ") }

test "a wide frame doesn't shrink the rest of its card" {
  wide = card_for("{"caribou ".repeat(20)}= x")
  expect points_per_pixel(wide) == points_per_pixel(card_for("caribou = x"))
}

type Extent = Int where 0 <= it <= 40

// Makes a card with any size of frame and of title. It has no examples, which would grow with it.
fn card_of_size(columns: Extent, rows: Extent, words: Extent) -> Text {
  tail = List.filled(columns, Piece { text: "ᑐᒃᑐᒥᒃ" })
  sentences = List.filled_by(rows + 1, at => [Piece { text: "{at}" }] + tail)
  var approved = lesson_of(sentences)
  approved.title = "ᐆᒪᔪᑦ ".repeat(words)
  render(approved, deck.deal(approved, 50), 0, 0).svg
}

test "widening a frame never shrinks anything else" (
  columns: Extent,
  other_columns: Extent,
  rows: Extent,
  words: Extent,
) {
  narrow = card_of_size(min(columns, other_columns), rows, words)
  wide = card_of_size(max(columns, other_columns), rows, words)
  expect points_per_pixel(wide) >= points_per_pixel(narrow)
}

test "a tall frame that's shrunk for its width leaves the rest of its card at full size" {
  expect points_per_pixel(card_of_size(40, 30, 1)) == points_per_pixel(card_of_size(0, 0, 1))
}

test "a long word of many parts doesn't squeeze its translation, or shrink the card" {
  translation = "I will have to go to the airport with my grandmother again tomorrow"
  svg = card_for("{"ᖃᖓᑕ|".repeat(14)}ᑐᖓ = {translation}")
  expect texts(svg, "translation").size == 3
  expect points_per_pixel(svg) == points_per_pixel(card_for("a = x"))
}

test "a frame is never shrunk to nothing" {
  expect number_after(card_for("{"caribou ".repeat(600)}= x", 0), "scale(") > 0.0
}

test "a wrapped example doesn't look like two" {
  french = "prépare tranquillement la bannique pendant que nous dormons"
  english = "calmly makes the bannock while we are sleeping"
  svg = card_for("""
    Ma grand-mère {french} = My grandmother {english}
    Mon grand-père {french} = My grandfather {english}
    """)
  expect rows_of(svg, each("example", "translation")).count(row => row.x == 0.0) == 2
  expect svg.count("class='rule'") == 1
}

// Reads rows as a learner would: each begins something new, unless it's indented by a letter or
// more.
fn as_read(svg: Str, class: Str) -> List<Text> {
  var found = List<Text>()
  for row in rows_of(svg, class) {
    if row.x >= 24.0 and edit found.last() is some(begun) {
      begun.add(" {row.text}")
    } else {
      found.push(row.text)
    }
  }

  found
}

type Phrase = List<Extent> where it.size <= 8

// Gives words of up to the card's width, after one that makes the phrase differ from the others.
fn words_of(first: Str, phrase: Phrase) -> Text {
  first + phrase.map(size => " {"w".repeat(size + 1)}").join("")
}

test "the examples read as just what was given, and are ruled off if any row continues one" (
  phrases: [(Phrase, Phrase, Phrase?); 3],
  count: Extent,
) {
  var file = "", sentences = List<Text>(), translations = List<Text>()
  for at, (sentence, translation, another) in phrases[..count % 3 + 1] {
    spelling = words_of("s{at}", sentence)
    sentences.push(spelling)
    var given: List<Text> = [words_of("t{at}", translation)]
    if another is some(phrase) { given.push(words_of("u{at}", phrase)) }
    for text in given { file.add("{spelling} = {text}\n") }
    translations.append(given)
  }

  approved = lesson.parse(file)
  cards = deck.deal(approved, 10)
  expect cards.size == 1
  svg = render(approved, cards, 0, 3).svg
  expect as_read(svg, "example").sorted() == sentences.sorted()
  expect as_read(svg, "translation").sorted() == translations.sorted()

  row_count = texts(svg, "example").size + texts(svg, "translation").size
  is_wrapped = row_count > sentences.size + translations.size
  between_rules = svg.split_text("class='rule'").map(part => as_read(part, "example").size)
  expect between_rules == if is_wrapped { List.filled(sentences.size, 1) } else { [sentences.size] }
}
