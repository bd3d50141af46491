import ./samples { Recipe, sentences_from, written }

fn links_of(text: Str) -> List<Text> {
  merge(written(text)).links.map(link => "{link.from} {link.piece.text} {link.to}")
}

test "a shared beginning and a shared ending each appear once" {
  expect links_of("I see you, I hear you") == ["0 I 1", "1 see 2", "1 hear 2", "2 you 3"]
}

test "beginnings meet again whatever order their continuations came in" {
  expect links_of("a x, a y, b y, b x") == ["0 a 1", "0 b 1", "1 x 2", "1 y 2"]
}

test "beginnings stay apart if only one of them is a whole sentence" {
  expect links_of("a, a x, b x") == ["0 a 1", "0 b 2", "1 x 3", "2 x 3"]
}

test "no two junctions could be merged" (first: Recipe, others: List<Recipe>) {
  junctions = merge(sentences_from(first, others)).junctions
  for at, junction in junctions {
    for earlier in junctions[..at] {
      expect Set.of(junction.continuations) != Set.of(earlier.continuations)
    }
  }
}
