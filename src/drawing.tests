// These tests read a picture as a learner does, by following its lines from the start to a stop.
import ./deck
import ./lesson { Meanings }
import ./markup_reading { between }
import ./samples { Recipe, MeaningRows, sentences_from, lesson_of, meanings_of, written }
import ./sentence { Piece, Sentence, spell }

fn numbers_in(text: Str) -> List<Int> { text.words().filter_map(word => word.to_int()) }

fn attribute(element: Str, name: Str) -> Int {
  numbers_in(between(element, " {name}='", "'")[0])[0]
}

fn signs(svg: Str, kind: Str) -> List<Point> {
  between(svg, "class='{kind}' transform='translate(", ")").map(text => {
    numbers = numbers_in(text)
    Point { x: numbers[0], y: numbers[1] }
  })
}

fn unescaped(text: Str) -> Text { text.replace("&lt;", "<").replace("&amp;", "&") }

fn read_from(svg: Str, at: Point, so_far: Str, edit found: List<Text>) {
  if signs(svg, "stop").has(at) { found.push(so_far.trim_prefix(" ")) }
  for path in between(svg, "class='line' d='M {at.x} {at.y} ", "'") {
    numbers = numbers_in(path)
    read_from(svg, Point { x: numbers[6], y: numbers[5] }, so_far, edit found)
  }

  for box in between(svg, "<g class='box'>", "</g>") {
    middle = attribute(box, "y") + attribute(box, "height") / 2
    if attribute(box, "x") != at.x or middle != at.y { continue }
    space = if box.contains("class='knob'") { "" } else { " " }
    exit = Point { ..at, x: at.x + attribute(box, "width") }
    for element in between(box, "<text x=", "</text>") {
      piece = unescaped(element.cut('>').1 else panic("a tag isn't closed"))
      read_from(svg, exit, "{so_far}{space}{piece}", edit found)
    }
  }
}

fn picture_of(card: deck.Card, meanings: Meanings) -> Text {
  draw(placement.place(card.diagram, meanings), Point { x: 0, y: 0 }).xml()
}

fn readable_on(cards: [deck.Card], meanings: Meanings = Map()) -> List<Text> {
  var found = List<Text>()
  for card in cards {
    svg = picture_of(card, meanings)
    for start in signs(svg, "start") { read_from(svg, start, "", edit found) }
  }

  found.sorted()
}

test "a picture shows word parts, optional words and early stops" {
  cards = deck.deal(lesson_of(written("I walk, I walk|ed, I also walk, I also walk|ed")), 10)
  expect readable_on(cards) == ["I also walk", "I also walked", "I walk", "I walked"]
}

test "the pictures spell exactly the approved sentences" (
  first: Recipe,
  others: List<Recipe>,
  rows: MeaningRows,
) {
  sentences = sentences_from(first, others)
  expect readable_on(deck.deal(lesson_of(sentences), 10), each(Map(), meanings_of(rows)))
    == sentences.map(each => spell(each)).sorted()
}

test "each piece is followed by just its own meanings" (
  first: Recipe,
  others: List<Recipe>,
  rows: MeaningRows,
) {
  meanings = meanings_of(rows)
  for card in deck.deal(lesson_of(sentences_from(first, others)), 10) {
    for box in between(picture_of(card, meanings), "<g class='box'>", "</g>") {
      for shown in between(box, "<text x=", "<path") {
        texts = between(shown, "'>", "</text>").map(text => unescaped(text))
        given = meanings.get(Piece { text: texts[0], joins_on: box.contains("class='knob'") })
        expect texts[1..].join(" ") == (given else []).join("; ")
      }
    }
  }
}

data Dot { x: F64, y: F64 }

// The bend of a drawn line, as a row of dots that are joined by straight strokes.
data Bend { from: Point, to: Point, dots: List<Dot> }

fn bend_of(path: Str) -> Bend {
  numbers = numbers_in(path)
  dots = List.filled_by(17, step => {
    t = F64(step) / 16.0
    weights = [(1.0 - t).powi(3), 3.0 * t * (1.0 - t).powi(2), 3.0 * t * t * (1.0 - t), t.powi(3)]
    var dot = Dot { x: 0.0, y: 0.0 }
    for at, weight in weights {
      dot.x += weight * F64(numbers[2 * at])
      dot.y += weight * F64(numbers[2 * at + 1])
    }

    dot
  })

  Bend {
    from: Point { x: numbers[0], y: numbers[1] },
    to: Point { x: numbers[8], y: numbers[7] },
    dots,
  }
}

fn Dot.distance_to_stroke(self, from: Dot, to: Dot) -> F64 {
  (dx, dy) = (to.x - from.x, to.y - from.y)
  along = (((@x - from.x) * dx + (@y - from.y) * dy) / (dx * dx + dy * dy)).clamp(0.0, 1.0)
  (from.x + along * dx - @x).hypot(from.y + along * dy - @y)
}

fn Bend.distance_to(self, other: Bend) -> F64 {
  var least = F64.infinity()
  for dot in @dots {
    for at in 1..other.dots.size {
      least = min(least, dot.distance_to_stroke(other.dots[at - 1], other.dots[at]))
    }
  }

  least
}

// Returns the least blank paper between two lines that share neither end, in widths of a line.
fn least_clearance(card: deck.Card, meanings: Meanings = Map()) -> F64 {
  svg = picture_of(card, meanings)
  width = between(svg, "stroke-width='", "'")[0].to_float() else panic("the lines have no width")
  var least = F64.infinity()
  for _, bends in between(svg, "class='line' d='", "'").map(bend_of).group_by(bend => bend.from.x) {
    stacked = bends.sorted_by(bend => (bend.from.y, bend.to.y))
    for at, upper in stacked {
      lower = stacked[at..].first_where(bend => bend.from != upper.from and bend.to != upper.to)
      if lower is some(bend) { least = min(least, upper.distance_to(bend) / width - 1.0) }
    }
  }

  least
}

// Returns sentences that all part after the given beginning, and so make a tall column.
fn fan(beginning: Sentence, count: Size) -> List<Sentence> {
  List.filled_by(count, at => beginning + [Piece { text: "w{at}" }, Piece { text: "x{at}" }])
}

test "lines that climb past a tall column don't run together" {
  sentences = written("o o p, p, q e, a w q e") + fan(written("a")[0], 40)
  [card] = deck.deal(lesson_of(sentences), 50) else panic("the sample fits on one card")
  expect least_clearance(card) > 0.0
}

type FanSize = Int where 0 <= it <= 60

test "separate lines have at least a line's width of paper between them" (
  first: Recipe,
  others: List<Recipe>,
  fan_size: FanSize,
  rows: MeaningRows,
) {
  sentences = sentences_from(first, others)
  for card in deck.deal(lesson_of(sentences + fan(sentences[0], fan_size)), 100) {
    expect least_clearance(card) >= 1.0
    expect least_clearance(card, meanings_of(rows)) >= 1.0
  }
}
