// Why an order that's been followed up to the end has no crossing.
part of ordering

spec fn is_pair_of(columns: [Lines], pair: Pair) -> Bool {
  pair.column < columns.size
    and pair.upper < columns[pair.column].size
    and pair.lower < columns[pair.column].size
    and pair.upper != pair.lower
}

spec fn holds(is_above: [List<List<Bool>>], pair: Pair) -> Bool {
  pair.column < is_above.size
    and pair.upper < is_above[pair.column].size
    and pair.lower < is_above[pair.column][pair.upper].size
    and is_above[pair.column][pair.upper][pair.lower]
}

// Reports whether the choices so far agree, and all that follows from them is settled or waiting.
spec fn is_followed_up(columns: [Lines], is_above: [List<List<Bool>>], waiting: [Pair]) -> Bool {
  never_both_ways(is_above)
    and is_transitive(is_above, waiting)
    and follows_lines(columns, is_above, waiting)
}

spec fn never_both_ways(is_above: [List<List<Bool>>]) -> Bool {
  every pair: Pair {
    not (holds(is_above, pair)
      and holds(is_above, Pair { ..pair, upper: pair.lower, lower: pair.upper }))
  }
}

spec fn is_transitive(is_above: [List<List<Bool>>], waiting: [Pair]) -> Bool {
  every top: Pair {
    every bottom: Pair {
      if holds(is_above, top)
          and holds(is_above, bottom)
          and top.column == bottom.column
          and top.lower == bottom.upper {
        holds(is_above, Pair { ..top, lower: bottom.lower })
          or waiting.has(Pair { ..top, lower: bottom.lower })
      }
    }
  }
}

spec fn follows_lines(columns: [Lines], is_above: [List<List<Bool>>], waiting: [Pair]) -> Bool {
  every near: Pair {
    every far: Pair {
      if holds(is_above, near) and leads_to(columns, near, far) {
        holds(is_above, far) or waiting.has(far)
      }
    }
  }
}

spec fn leads_to(columns: [Lines], near: Pair, far: Pair) -> Bool {
  is_pair_of(columns, near)
    and far.column == near.column + 1
    and far.upper != far.lower
    and columns[near.column][near.upper].has(far.upper)
    and columns[near.column][near.lower].has(far.lower)
}

// Reports whether the given order has no crossing, and nothing settled or waiting goes against it.
spec fn is_unchanged(columns: [Lines], is_above: [List<List<Bool>>], waiting: [Pair]) -> Bool {
  are_in_order(columns) and every pair: Pair {
    if holds(is_above, pair) or waiting.has(pair) { pair.upper < pair.lower }
  }
}

spec fn is_going_well(columns: [Lines], is_above: [List<List<Bool>>]) -> Bool {
  is_followed_up(columns, is_above, [])
    and (is_unchanged(columns, is_above, []) or not are_in_order(columns))
}

spec fn left_to_settle(is_above: [List<List<Bool>>]) -> Int {
  claim result >= 0

  is_above.sum(rows => rows.sum(row => row.count(is_set => not is_set)))
}

spec fn is_decided(is_above: [List<List<Bool>>], pair: Pair) -> Bool {
  holds(is_above, pair) or holds(is_above, Pair { ..pair, upper: pair.lower, lower: pair.upper })
}

// Covers the columns before `column`, and its first `count` nodes.
spec fn is_decided_up_to(
  columns: [Lines],
  is_above: [List<List<Bool>>],
  column: Int,
  count: Int,
) -> Bool {
  every pair: Pair {
    if is_pair_of(columns, pair)
        and (pair.column < column
          or (pair.column == column and pair.upper < count and pair.lower < count)) {
      is_decided(is_above, pair)
    }
  }
}

proof fn counts_give_the_order(order: Order, places: [List<Size>]) {
  require is_followed_up(order.forward, order.is_above, [])
  require is_decided_up_to(order.forward, order.is_above, order.forward.size, 0)
  require places.size == order.is_above.size and every at, rows in order.is_above {
    places[at].size == rows.size
      and every node, place in places[at] { place == rows.count(row => row[node]) }
  }

  claim is_untangled_by(order.forward, places)

  prove every pair: Pair {
    if is_pair_of(order.forward, pair) {
      holds(order.is_above, pair)
        == (places[pair.column][pair.upper] < places[pair.column][pair.lower])
    }
  } by {
    // One of the two nodes is above the other, and that one has the lower count.
    prove is_decided(order.is_above, pair)
    fewer_above(order, pair)
  }

  prove every column in 0..places.size {
    every upper in 0..places[column].size { places[column][upper] < places[column].size }
  } by {
    prove not holds(order.is_above, Pair { column, upper, lower: upper })
  }

  prove every column in 0..places.size { is_shuffle(places[column]) } by {
    prove every lower in 0..places[column].size {
      every upper in 0..lower { places[column][upper] != places[column][lower] }
    } by {
      prove is_decided(order.is_above, Pair { column, upper, lower })
    }
  }

  prove every column in 0..places.size - 1 {
    keep_clear(order.forward[column], places[column], places[column + 1])
  } by {
    prove every upper in 0..places[column].size {
      every lower in 0..places[column].size {
        every a in order.forward[column][upper] {
          every b in order.forward[column][lower] {
            if places[column][upper] < places[column][lower] and a != b {
              places[column + 1][a] < places[column + 1][b]
            }
          }
        }
      }
    } by {
      prove leads_to(
        order.forward,
        Pair { column, upper, lower },
        Pair { column: column + 1, upper: a, lower: b },
      )
      prove holds(order.is_above, Pair { column, upper, lower })
      prove holds(order.is_above, Pair { column: column + 1, upper: a, lower: b })
    }
  }
}

// Whatever is above the upper node is above the lower one too, and so is the upper node itself.
proof fn fewer_above(order: Order, pair: Pair) {
  require is_followed_up(order.forward, order.is_above, []), is_pair_of(order.forward, pair)
  claim if holds(order.is_above, pair) {
    order.is_above[pair.column].count(row => row[pair.upper])
      < order.is_above[pair.column].count(row => row[pair.lower])
  }

  if holds(order.is_above, pair) {
    rows = order.is_above[pair.column]
    prove every at, row in rows {
      if row[pair.upper] { row[pair.lower] }
    } by {
      prove holds(order.is_above, Pair { ..pair, upper: at, lower: pair.upper })
    }

    prove not holds(order.is_above, Pair { ..pair, lower: pair.upper })
  }
}
