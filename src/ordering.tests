import random

test "an order that has no crossing is kept" {
  expect untangle([[[0], [0, 1]], [[], []]]) == [[0, 1], [0, 1]]
}

test "two lines that cross are swapped" {
  expect untangle([[[1], [0]], [[], []]]) == [[0, 1], [1, 0]]
}

test "two nodes that both lead to two others have no order" {
  expect untangle([[[0, 1], [0, 1]], [[], []]]) is none
}

fn crosses(lines: Lines, places: [Size], next_places: [Size]) -> Bool {
  for a, a_ends in lines {
    for b, b_ends in lines {
      swapped = a_ends.any(x => b_ends.any(y => next_places[x] > next_places[y]))
      if places[a] < places[b] and swapped { return true }
    }
  }

  false
}

fn all_orders(size: Size) -> List<List<Size>> {
  if size == 0 { return [[]] }
  all_orders(size - 1)
    .flat_map(order => List.filled_by(size, at => order[..at] + [size - 1] + order[at..]))
}

fn has_an_order(columns: [Lines]) -> Bool {
  var possible = all_orders(columns[0].size)
  for at in 1..columns.size {
    possible = all_orders(columns[at].size)
      .filter(next => possible.any(order => not crosses(columns[at - 1], order, next)))
  }

  not possible.is_empty()
}

// As in a frame, every node can be reached from a single start.
fn random_columns(edit rng: random.Rng) -> List<Lines> {
  var columns: List<Lines> = [[[]]]
  for at in 0..5 {
    size = 2 + rng.below(3)
    edit before = columns[at]
    for place in 0..size { before[rng.below(before.size)].push(place) }
    for _ in 0..rng.below(3) { before[rng.below(before.size)].push_unique(rng.below(size)) }
    columns.push(List.filled(size, List<Size>()))
  }

  columns
}

test "in small cases, an order is found whenever trying them all finds one" {
  var rng = random.new(1), possible = 0, found = 0
  for _ in 0..2000 {
    columns = random_columns(edit rng)
    if has_an_order(columns) { possible += 1 }
    places = untangle(columns) else continue
    found += 1
    for at in 1..columns.size {
      expect Set.of(places[at]).size == columns[at].size
      expect not crosses(columns[at - 1], places[at - 1], places[at])
    }
  }

  expect possible > 500 and found == possible
}
