import ./markup_reading { between }
import ./samples { Recipe, FewRows, sentences_from, lesson_of, written }

fn key_for(file: Str, rows: Int = 10) -> Text {
  approved = lesson.parse(file) catch _ { panic("the sample has a mistake") }
  render(approved, deck.deal(approved, rows))
}

test "each card has a section, with its title, number and count" {
  key = key_for("Title: ᐅᓪᓗᒥ\na x = 1\nb x = 2\nc x = 3", rows: 2)
  expect between(key, "<h1>", "</h1>") == ["ᐅᓪᓗᒥ", "ᐅᓪᓗᒥ"]
  expect between(key, "<h2>", "</h2>") == ["Card 1 of 2 · 2 sentences", "Card 2 of 2 · 1 sentence"]
  expect between(key_for("a = 1"), "<h1>", "</h1>") == ["Build a sentence"]
}

test "a section has its card's topic under the title, as it was typed" {
  key = key_for("a = 1\nTopic: <b>  &\nb = 2\nc = 3\nTopic: ᐆᒪᔪᑦ\nd = 4", rows: 1)
  expect between(key, "</h1>", "\n").map(heading => between(heading, "'>", "</h2>").join(""))
    == ["", "&lt;b&gt;  &amp;", "&lt;b&gt;  &amp;", "ᐆᒪᔪᑦ"]
  expect not key_for("a = 1\nTopic: Next term").contains("topic")
}

test "a sentence is spelled out beside all of its translations, and markup is shown as text" {
  key = key_for("Title: <i>\n<b>|c d = R&D\n<b>|c d = two  spaces")
  expect between(key, "<tr>", "</tr>")
    == ["<td>&lt;b&gt;c d</td><td><p>R&amp;D</p><p>two  spaces</p></td>"]
  expect not key.contains("<i>")
}

// The key has the cards' fonts, which can't be interpolated into a style.
expect style.text().contains(page.fonts)

test "groups come in the file's order, and a sentence before any that extend it" {
  expect grouped(written("z b c, a y, z a, z b, a|y, a b, z, a y z"))
    == written("z, z b, z b c, z a, a y, a y z, a|y, a b")
}

// A plain model of the order in which a learner looks sentences up, as README.md gives it. These
// sentences share their first `depth` pieces.
fn in_lookup_order(sentences: [Sentence], depth: Size) -> List<Sentence> {
  var ordered = sentences.filter(sentence => sentence.size == depth)
  for _, group in sentences.filter(each => each.size > depth).group_by(each => each[depth]) {
    ordered.append(in_lookup_order(group, depth + 1))
  }

  ordered
}

test "each card's sentences are listed in the order of a plain model" (
  first: Recipe,
  others: List<Recipe>,
  rows: FewRows,
) {
  sentences = sentences_from(first, others)
  approved = lesson_of(sentences)
  for card in deck.deal(approved, rows) {
    on_card = sentences.filter(sentence => card.frame.sentences().has(sentence))
    expect entries_for(card, approved).map(entry => entry.sentence) == in_lookup_order(on_card, 0)
  }
}
