// Orders the nodes of each column so that the lines between columns don't cross.
//
// Two lines that share no node keep clear only if they're in the same order at both ends. So
// putting one node above another settles other pairs, and this follows up each such choice.

// For each node of a column, the places in a neighboring column that it has lines to.
pub type Lines = List<List<Size>>

// Returns the same lines as they're seen from the other column, which has `node_count` nodes.
pub fn turned_around(lines: Lines, node_count: Size) -> Lines {
  var sources = List.filled(node_count, List<Size>())
  for place, targets in lines {
    for target in targets { sources[target].push(place) }
  }

  sources
}

data Pair { column: Size, upper: Size, lower: Size }

type Order { forward: [Lines], backward: List<Lines>, is_above: List<List<List<Bool>>> }

fn Order.new(forward: [Lines]) -> Order {
  backward = List.filled_by(forward.size, at => {
    turned_around(if at == 0 { [] } else { forward[at - 1] }, forward[at].size)
  })

  is_above = forward.map(lines => List.filled(lines.size, List.filled(lines.size, false)))
  Order { forward, backward, is_above }
}

fn add_far_ends(edit pairs: List<Pair>, pair: Pair, lines: Lines, far_column: Int) {
  for upper in lines[pair.upper] {
    for lower in lines[pair.lower] {
      if upper != lower { pairs.push(Pair { column: far_column, upper, lower }) }
    }
  }
}

// Puts one node above another, with all that follows. Returns false on a contradiction.
fn Order.settle(edit self, choice: Pair) -> Bool {
  var waiting: List<Pair> = [choice]
  while waiting.pop() is some(pair) {
    edit is_above = @is_above[pair.column]
    if is_above[pair.lower][pair.upper] { return false }
    if is_above[pair.upper][pair.lower] { continue }
    is_above[pair.upper][pair.lower] = true

    for other in 0..is_above.size {
      if is_above[other][pair.upper] { waiting.push(Pair { ..pair, upper: other }) }
      if is_above[pair.lower][other] { waiting.push(Pair { ..pair, lower: other }) }
    }

    add_far_ends(edit waiting, pair, @forward[pair.column], pair.column + 1)
    add_far_ends(edit waiting, pair, @backward[pair.column], pair.column - 1)
  }

  true
}

// Returns a new place for each node. Where it's free to choose, it keeps the order that it's given.
// It never takes a choice back, so it can miss an order, which only costs an extra card.
pub fn untangle(columns: [Lines]) -> List<List<Size>>? {
  var order = Order(columns)
  for column, lines in columns {
    for lower in 0..lines.size {
      for upper in reverse 0..lower {
        if order.is_above[column][lower][upper] { continue }
        if not order.settle(Pair { column, upper, lower }) { return none }
      }
    }
  }

  order.is_above.map(rows => List.filled_by(rows.size, place => rows.count(row => row[place])))
}
