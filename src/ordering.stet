// Orders the nodes of each column so that the lines between columns don't cross.
//
// Two lines that share no node keep clear only if they're in the same order at both ends. So
// putting one node above another settles other pairs, and this follows up each such choice.
part proofs/ordering

// For each node of a column, the places in a neighboring column that it has lines to.
pub type Lines = List<List<Size>>

// Reports whether every line ends at a node of the next column.
pub spec fn are_joined_up(columns: [Lines]) -> Bool {
  every at, lines in columns {
    every targets in lines {
      every target in targets { at + 1 < columns.size and target < columns[at + 1].size }
    }
  }
}

// Reports whether each of a column's nodes has a place in it, and no two have the same one.
pub spec fn is_shuffle(places: [Size]) -> Bool {
  every a, place in places {
    place < places.size and every b in 0..a { places[b] != place }
  }
}

// Reports whether lines would keep their order at both ends, if the nodes had these places.
pub spec fn keep_clear(lines: Lines, places: [Size], next_places: [Size]) -> Bool {
  places.size == lines.size and every upper in 0..lines.size {
    every lower in 0..lines.size {
      if places[upper] < places[lower] {
        every a in lines[upper] {
          every b in lines[lower] {
            a < next_places.size and b < next_places.size and next_places[a] <= next_places[b]
          }
        }
      }
    }
  }
}

pub spec fn is_untangled_by(columns: [Lines], places: [List<Size>]) -> Bool {
  places.size == columns.size and every at, lines in columns {
    places[at].size == lines.size
      and is_shuffle(places[at])
      and (at + 1 == columns.size or keep_clear(lines, places[at], places[at + 1]))
  }
}

// Reports whether no lines cross as the nodes stand.
pub spec fn are_in_order(columns: [Lines]) -> Bool {
  every lines in columns {
    every lower in 0..lines.size {
      every upper in 0..lower {
        every a in lines[upper] {
          every b in lines[lower] { a <= b }
        }
      }
    }
  }
}

// Returns the same lines as they're seen from the other column, which has `node_count` nodes.
pub fn turned_around(lines: Lines, node_count: Size) -> Lines {
  claim result.size == node_count
  claim every target, sources in result {
    every source in sources { source < lines.size and lines[source].has(target) }
  }

  var sources = List.filled(node_count, List<Size>())
  for place, targets in lines {
    for target in targets { sources[target].push(place) }
  }

  sources
}

data Pair { column: Size, upper: Size, lower: Size }

type Order { forward: [Lines], backward: List<Lines>, is_above: List<List<List<Bool>>> }
  claim are_joined_up(@forward)
  claim @backward.size == @forward.size and @is_above.size == @forward.size
  claim every at, lines in @backward {
    lines.size == @forward[at].size and every node, sources in lines {
      every source in sources {
        at > 0 and source < @forward[at - 1].size and @forward[at - 1][source].has(node)
      }
    }
  }
  claim every at, rows in @is_above {
    rows.size == @forward[at].size and every row in rows { row.size == rows.size }
  }

fn Order.new(forward: [Lines]) -> Order {
  proved require are_joined_up(forward)
  claim result.forward == forward
  claim every pair: Pair { not holds(result.is_above, pair) }

  backward = List.filled_by(forward.size, at => {
    turned_around(if at == 0 { [] } else { forward[at - 1] }, forward[at].size)
  })

  is_above = forward.map(lines => List.filled(lines.size, List.filled(lines.size, false)))
  Order { forward, backward, is_above }
}

fn add_far_ends(edit pairs: List<Pair>, pair: Pair, lines: Lines, far_column: Int) {
  require pair.upper < lines.size, pair.lower < lines.size
  claim every far: Pair {
    pairs.has(far)
      == ((old pairs).has(far)
        or (far.column == far_column
          and far.upper != far.lower
          and lines[pair.upper].has(far.upper)
          and lines[pair.lower].has(far.lower)))
  }

  for upper in lines[pair.upper] {
    for lower in lines[pair.lower] {
      if upper != lower { pairs.push(Pair { column: far_column, upper, lower }) }
    }
  }
}

// What's above the upper node is above the lower one too, and likewise for what's below.
fn add_neighbors(edit pairs: List<Pair>, pair: Pair, is_above: [List<Bool>]) {
  proved require pair.upper < is_above.size and pair.lower < is_above.size
  proved require every row in is_above { row.size == is_above.size }
  claim every next: Pair {
    pairs.has(next)
      == ((old pairs).has(next)
        or (next.column == pair.column
          and ((next.lower == pair.lower
              and next.upper < is_above.size
              and is_above[next.upper][pair.upper])
            or (next.upper == pair.upper
              and next.lower < is_above.size
              and is_above[pair.lower][next.lower]))))
  }

  for other in 0..is_above.size {
    if is_above[other][pair.upper] { pairs.push(Pair { ..pair, upper: other }) }
    if is_above[pair.lower][other] { pairs.push(Pair { ..pair, lower: other }) }
  }
}

// Puts one node above another, and adds the pairs that this settles to `waiting`.
fn Order.put_above(edit self, pair: Pair, edit waiting: List<Pair>) {
  proved require is_pair_of(@forward, pair) and every each in waiting { is_pair_of(@forward, each) }
  proved require not holds(@is_above, Pair { ..pair, upper: pair.lower, lower: pair.upper })
  proved require is_followed_up(@forward, @is_above, waiting + [pair])
  claim @forward == old @forward
  claim every each: Pair {
    holds(@is_above, each) == (holds(old @is_above, each) or each == pair)
  }

  claim every each in waiting { is_pair_of(@forward, each) }
  claim every each in old waiting { waiting.has(each) }
  claim never_both_ways(@is_above)
  claim if is_unchanged(@forward, old @is_above, old waiting + [pair]) {
    is_unchanged(@forward, @is_above, waiting)
  }

  claim if not holds(old @is_above, pair) {
    left_to_settle(@is_above) < left_to_settle(old @is_above)
  }

  claim is_transitive(@is_above, waiting)
  claim follows_lines(@forward, @is_above, waiting)

  @is_above[pair.column][pair.upper][pair.lower] = true

  spec keeps_order = is_unchanged(@forward, old @is_above, old waiting + [pair])
  add_neighbors(edit waiting, pair, @is_above[pair.column])
  prove every each in waiting {
    if keeps_order { each.upper < each.lower }
  } by {
    prove holds(@is_above, Pair { ..each, lower: pair.upper })
      or holds(@is_above, Pair { ..each, upper: pair.lower })
      or (old waiting).has(each)
  }

  add_far_ends(edit waiting, pair, @forward[pair.column], pair.column + 1)
  add_far_ends(edit waiting, pair, @backward[pair.column], pair.column - 1)
}

// Puts one node above another, with all that follows. Returns false on a contradiction.
fn Order.settle(edit self, choice: Pair) -> Bool {
  proved require is_pair_of(@forward, choice) and is_followed_up(@forward, @is_above, [])
  claim @forward == old @forward
  claim every pair: Pair {
    if holds(old @is_above, pair) { holds(@is_above, pair) }
  }

  claim if result {
    holds(@is_above, choice) and is_followed_up(@forward, @is_above, [])
  }

  claim if is_unchanged(@forward, old @is_above, [choice]) {
    result and is_unchanged(@forward, @is_above, [])
  }

  var waiting: List<Pair> = [choice]
  while waiting.pop() is some(pair) {
    invariant every each in waiting { is_pair_of(@forward, each) }
    invariant holds(@is_above, choice) or waiting.has(choice)
    invariant is_followed_up(@forward, @is_above, waiting)
    invariant if is_unchanged(@forward, old @is_above, [choice]) {
      is_unchanged(@forward, @is_above, waiting)
    }

    decreases (left_to_settle(@is_above), waiting.size)

    if @is_above[pair.column][pair.lower][pair.upper] { return false }
    if not @is_above[pair.column][pair.upper][pair.lower] { @put_above(pair, edit waiting) }
  }

  true
}

// Once every pair is settled, a node's place is the number of nodes above it.
fn Order.places(self) -> List<List<Size>> {
  proved require is_followed_up(@forward, @is_above, [])
  proved require is_decided_up_to(@forward, @is_above, @forward.size, 0)
  claim is_untangled_by(@forward, result)

  places: List<List<Size>> =
    @is_above.map(rows => List.filled_by(rows.size, place => rows.count(row => row[place])))
  proof counts_give_the_order(self, places)
  places
}

// Returns a new place for each node. Where it's free to choose, it keeps the order that it's given.
// It never takes a choice back, so it can miss an order, which only costs an extra card.
pub fn untangle(columns: [Lines]) -> List<List<Size>>? {
  proved require are_joined_up(columns)
  claim never panics
  claim terminates
  claim if are_in_order(columns) { result is not none }
  claim if result is some(places) { is_untangled_by(columns, places) }

  var order = Order(columns)
  for column, lines in columns {
    for lower in 0..lines.size {
      for upper in reverse 0..lower {
        invariant order.forward == columns and is_going_well(columns, order.is_above)
        invariant is_decided_up_to(columns, order.is_above, column, lower)
        invariant every other in upper..lower {
          is_decided(order.is_above, Pair { column, upper: other, lower })
        }

        if order.is_above[column][lower][upper] { continue }
        if not order.settle(Pair { column, upper, lower }) { return none }
      }
    }
  }

  order.places()
}
