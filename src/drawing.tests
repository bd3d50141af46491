// These tests read a picture as a learner does, by following its lines from the start to a stop.
import ./deck
import ./samples { Draft, drafted, lesson_of, written }
import ./sentence { spell }

// Returns each stretch of text that comes between the two markers.
fn between(text: Str, before: Str, after: Str) -> List<Str> {
  text.split_text(before).list()[1..].map(rest => rest.cut_text(after).0)
}

fn numbers_in(text: Str) -> List<Int> { text.words().filter_map(word => word.to_int()) }

fn attribute(element: Str, name: Str) -> Int {
  numbers_in(between(element, " {name}='", "'")[0])[0]
}

fn signs(svg: Str, kind: Str) -> List<Point> {
  between(svg, "class='{kind}' transform='translate(", ")").map(text => {
    numbers = numbers_in(text)
    Point { x: numbers[0], y: numbers[1] }
  })
}

fn unescaped(text: Str) -> Text { text.replace("&lt;", "<").replace("&amp;", "&") }

fn read_from(svg: Str, at: Point, so_far: Str, edit found: List<Text>) {
  if signs(svg, "stop").has(at) { found.push(so_far.trim_prefix(" ")) }
  for path in between(svg, "class='line' d='M {at.x} {at.y} ", "'") {
    numbers = numbers_in(path)
    read_from(svg, Point { x: numbers[6], y: numbers[5] }, so_far, edit found)
  }

  for box in between(svg, "<g class='box'>", "</g>") {
    middle = attribute(box, "y") + attribute(box, "height") / 2
    if attribute(box, "x") != at.x or middle != at.y { continue }
    space = if box.contains("class='knob'") { "" } else { " " }
    exit = Point { ..at, x: at.x + attribute(box, "width") }
    for element in between(box, "<text", "</text>") {
      piece = unescaped(element.cut('>').1 else panic("a tag isn't closed"))
      read_from(svg, exit, "{so_far}{space}{piece}", edit found)
    }
  }
}

fn readable_on(cards: [deck.Card]) -> List<Text> {
  var found = List<Text>()
  for card in cards {
    svg = draw(placement.place(card.diagram), Point { x: 0, y: 0 }).xml()
    for start in signs(svg, "start") { read_from(svg, start, "", edit found) }
  }

  found.sorted()
}

test "a picture shows word parts, optional words and early stops" {
  cards = deck.deal(lesson_of(written("I walk, I walk|ed, I also walk, I also walk|ed")), 10)
  expect readable_on(cards) == ["I also walk", "I also walked", "I walk", "I walked"]
}

test "the pictures spell exactly the approved sentences" (first: Draft, others: List<Draft>) {
  sentences = drafted(first, others)
  expect readable_on(deck.deal(lesson_of(sentences), 10))
    == sentences.map(each => spell(each)).sorted()
}
