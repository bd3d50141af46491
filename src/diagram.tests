import ./samples { sentences_from, written }

fn Node.sketch(self) -> Text {
  match @shape {
    :junction => "+"
    :box(pieces) => pieces.map(piece => piece.text).join("/")
    :stop => "."
    :wire => "-"
  }
}

fn sketch(text: Str, rows: Rows = 10) -> List<Text>? {
  diagram = try arrange(Frame.of(written(text)), rows)
  diagram.columns.map(column => column.map(node => node.sketch()).join(" "))
}

test "a line goes around an optional word" {
  expect sketch("a dog, a big dog") == ["+", "a", "+", "- big", "- +", "dog", "."]
}

test "a sentence can stop where another goes on" {
  expect sketch("I see, I see you") == ["+", "I", "+", "see", "+", ". you", "."]
}

test "boxes are moved to avoid a crossing" {
  expect sketch("a x, b y, c x, c z") == ["+", "a c b", "+ + +", "x z y", ". . ."]
}

test "a ring of shared endings can't be untangled" {
  expect sketch("a x, a y, b y, b z, c z, c x") is none
}

test "a column holds no more than the given number of pieces" {
  expect sketch("a x, b x, c y", rows: 3) is not none
  expect sketch("a x, b x, c y", rows: 2) is none
}

fn spelled_from(diagram: Diagram, column: Size, place: Size) -> List<Sentence> {
  node = diagram.columns[column][place]
  rests = node.next.flat_map(next => spelled_from(diagram, column + 1, next))
  match node.shape {
    :stop => [[]]
    :junction | :wire => rests
    :box(pieces) => pieces.flat_map(piece => rests.map(rest => [piece] + rest))
  }
}

test "a diagram has the same paths as its frame" (
  first: samples.Recipe,
  others: List<samples.Recipe>,
) {
  sentences = sentences_from(first, others)
  if arrange(Frame.of(sentences), 100) is some(diagram) {
    expect spelled_from(diagram, 0, 0).sorted() == sentences.sorted()
  }
}
