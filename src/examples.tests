import ./samples { written }

test "examples show different pieces" {
  grid = written("I see, I hear, you see, you hear")
  expect choose(grid, 3) == written("I see, you hear, I hear")
}

test "a new piece counts each time that it occurs" {
  expect choose(written("je dors, nous nous levons"), 1) == written("nous nous levons")
  expect choose(written("nous nous levons, je me lève"), 1) == written("nous nous levons")
}

test "no example is repeated to make up the number" {
  expect choose(written("a, b"), 3) == written("a, b")
  expect choose(written("a, b"), 0).is_empty()
}
