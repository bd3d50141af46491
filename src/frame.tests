import ./samples { Recipe, sentences_from, written }

fn boxes_of(text: Str) -> List<Text> {
  Frame.of(written(text)).boxes.map(box => box.pieces.map(piece => piece.text).join("/"))
}

test "interchangeable pieces are stacked in the teacher's order" {
  expect boxes_of("we see it, we hear it, I see it, I hear it") == ["we/I", "see/hear", "it"]
}

test "one missing sentence keeps pieces apart" {
  expect boxes_of("I eat, I sleep, rocks sleep") == ["I", "rocks", "eat", "sleep"]
}

test "an ending is shared by paths of different lengths" {
  expect boxes_of("a dog, a cat, a big dog, a big cat") == ["a", "dog/cat", "big"]
}

test "a word and a word part never share a box" {
  expect boxes_of("walk on, walk|ed, walk|s") == ["walk", "on", "ed/s"]
}

fn paths_from(frame: Frame, junction: Size) -> List<Sentence> {
  var paths = List<Sentence>()
  if frame.can_stop_at(junction) { paths.push([]) }
  for box in frame.boxes.filter(box => box.from.has(junction)) {
    for piece in box.pieces {
      for rest in paths_from(frame, box.to) { paths.push([piece] + rest) }
    }
  }

  paths
}

test "each sentence has just one path" (first: Recipe, others: List<Recipe>) {
  sentences = sentences_from(first, others)
  expect paths_from(Frame.of(sentences), 0).sorted() == sentences.sorted()
}

test "no two boxes could be stacked" (first: Recipe, others: List<Recipe>) {
  boxes = Frame.of(sentences_from(first, others)).boxes
  roles = boxes.map(box => (box.from.sorted(), box.to, box.pieces[0].joins_on))
  expect Set.of(roles).size == boxes.size
  expect boxes.all(box => box.pieces.all(piece => piece.joins_on == box.pieces[0].joins_on))
}
