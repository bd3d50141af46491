import ./samples { Recipe, FewRows, sentences_from, lesson_of, written }
import ./sentence { spell }

fn dealt(text: Str, rows: Rows = 10) -> List<Text> {
  deal(lesson_of(written(text)), rows)
    .map(card => card.frame.sentences().map(each => spell(each)).join(", "))
}

test "a collection that isn't tangled stays on one card" {
  expect dealt("a x, a y, b y, b z") == ["a x, a y, b y, b z"]
}

test "a tangle is split, and the parts that go together are joined again" {
  expect dealt("a x, a y, b y, b z, c z, c x") == ["a x, a y, b y, b z", "c z, c x"]
}

test "a tangle is found after a shared beginning" {
  expect dealt("I|m a x, I|m a y, I|m b y, I|m b z, I|m c z, I|m c x").size == 2
}

test "a tall box is shared out evenly" {
  expect dealt("see a, see b, see c, see d, see e", rows: 4)
    == ["see a, see b, see c", "see d, see e"]
}

test "a part joins the card that it has most in common with" {
  expect dealt("a x, b x, c y, d y, e z y", rows: 3) == ["a x, b x", "c y, d y, e z y"]
}

test "a row of boxes with no branches stays on one card" {
  text = each("a", "a b c d", "a x, a|y, b x, b|y", "a x p, a|y p, a x|q, a|y|q")
  expect dealt(text, rows: each(2, Int.max_value())).size == 1
}

test "with one row, each sentence gets a card unless it begins another" {
  expect dealt("a x, a|y, b x, b x z", rows: 1) == ["a x", "ay", "b x, b x z"]
}

test "long sentences are split as usual, with or without short ones" {
  start = "a b c d e f g h i j"
  long = "{start} x, {start} y, {start} z"
  expect dealt(long, rows: 2) == ["{start} x, {start} y", "{start} z"]
  expect dealt("{long}, {start}", rows: 2) == [start, "{start} x, {start} y", "{start} z"]
}

test "every sentence is dealt once, on a card that fits" (
  first: Recipe,
  others: List<Recipe>,
  rows: FewRows,
) {
  sentences = sentences_from(first, others)
  cards = deal(lesson_of(sentences), rows)
  expect cards.flat_map(card => card.frame.sentences()).sorted() == sentences.sorted()
  for card in cards {
    expect card.sentence_count() > 0
    expect card.diagram.columns.all(column => column.sum(node => node.pieces().size) <= rows)
  }
}

type Week = first | second | third

test "each topic in turn gets the cards that its sentences would get by themselves" (
  first: Recipe,
  others: List<(Recipe, Week?)>,
  rows: FewRows,
) {
  // The topics are begun in another order than their sentences or their names would give.
  order: List<Text?> = [none, "third", "first", "second"]
  sentences = sentences_from(first, others.map(other => other.0))
  var approved = lesson_of(sentences), written_under = Map<Sentence, Text>()
  for (recipe, week) in others {
    if week is some(topic) { written_under[sentences_from(recipe, [])[0]] = topic.name }
  }

  for name in order.filter_map(topic => topic) { approved.topics.add(name) }
  for sentence, name in written_under { approved.topics.assign(sentence, name) }

  var expected = List<(Text?, List<WordBox>, List<Sentence>)>()
  for topic in order {
    own = sentences.filter(sentence => written_under.get(sentence) == topic)
    if own.is_empty() { continue }
    for card in deal(lesson_of(own), rows) {
      expected.push((topic, card.frame.boxes, card.frame.sentences()))
    }
  }

  expect deal(approved, rows)
      .map(card => (card.topic(approved.topics), card.frame.boxes, copy card.frame.sentences()))
    == expected
}
