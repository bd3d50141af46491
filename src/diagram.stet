// Arranges a frame from left to right, so that no two lines cross.
import ./frame { Frame }
import ./ordering
import ./sentence { Piece }

// A wire carries a line past a column where it has nothing to visit.
pub type Shape = junction | box(List<Piece>) | stop | wire

// `next` holds the places in the following column that this node has lines to.
pub data Node { shape: Shape, next: List<Size> = [] }

// A column's nodes go from top to bottom. Columns of junctions and of boxes take turns.
pub type Column = List<Node>

// The most pieces that one column may hold.
pub type Rows = Int where it >= 1

pub type Diagram { pub readonly columns: List<Column> }
  claim every column in @columns { has_no_crossing(column) }

// No line from a node ends below a line from a lower node.
pub spec fn has_no_crossing(column: [Node]) -> Bool {
  every lower in 0..column.size {
    every upper in 0..lower {
      every a in column[upper].next {
        every b in column[lower].next { a <= b }
      }
    }
  }
}

pub fn Node.pieces(self) -> [Piece] {
  if @shape is :box(pieces) { pieces } else { [] }
}

data Spot { column: Size, place: Size }

// Reports whether every line ends at a node of the next column.
spec fn are_joined_up(columns: [Column]) -> Bool {
  every at, column in columns {
    every node in column {
      every next in node.next { at + 1 < columns.size and next < columns[at + 1].size }
    }
  }
}

type Draft { columns: List<Column> = [] }
  claim are_joined_up(@columns)

spec fn Draft.has(self, spot: Spot) -> Bool {
  spot.column < @columns.size and spot.place < @columns[spot.column].size
}

fn Draft.add(edit self, column: Size, take shape: Shape) -> Spot {
  claim result.column == column and @has(result)
  claim every spot: Spot {
    if (old self).has(spot) { @has(spot) }
  }

  @columns.grow_to(column + 1, [])
  @columns[column].push(Node { shape })
  Spot { column, place: @columns[column].size - 1 }
}

fn Draft.connect(edit self, from: Spot, to: Spot) {
  require from.column < to.column
  require to.column < @columns.size and to.place < @columns[to.column].size

  var at = from
  while at != to {
    step = if at.column + 1 == to.column { to } else { @add(at.column + 1, :wire) }
    @columns[at.column][at.place].next.push(step.place)
    at = step
  }
}

// Returns the column of each junction, which is as far to the left as it can be.
fn junction_columns(frame: Frame) -> List<Size> {
  // The longest continuation gets shorter with every box, so this puts each box after all of the
  // boxes that lead to it.
  longest = frame.junctions.map(junction => {
    junction.continuations.map(rest => rest.size).max() else panic("a junction leads nowhere")
  })

  in_reading_order = frame.boxes.sorted_by(box => longest[box.to]).reversed()

  var columns: List<Size> = List.filled(frame.junctions.size, 0)
  for box in in_reading_order {
    for from in box.from { columns[box.to] = max(columns[box.to], columns[from] + 2) }
  }

  columns
}

fn Draft.of(frame: Frame) -> Draft {
  var draft = Draft {}
  columns = junction_columns(frame)

  // The junction where every sentence is over has no node. Each box that leads to it gets a stop of
  // its own, which saves drawing long lines to a single one.
  var junctions = List<Spot?>()
  for at, junction in frame.junctions {
    goes_on = junction.continuations.any(rest => not rest.is_empty())
    junctions.push(if goes_on { draft.add(columns[at], :junction) } else { none })
  }

  for at, spot in junctions {
    if spot is some(junction) and frame.can_stop_at(at) {
      draft.connect(junction, draft.add(junction.column + 1, :stop))
    }
  }

  for box in frame.boxes {
    sources = box.from.map(from => junctions[from] else panic("a box follows the end"))
    column = 1 + (sources.map(source => source.column).max() else panic("nothing leads to a box"))
    spot = draft.add(column, :box(box.pieces))
    for source in sources { draft.connect(source, spot) }
    draft.connect(spot, junctions[box.to] else draft.add(column + 1, :stop))
  }

  draft
}

spec fn is_moved(node: Node, moved: Node, next_places: [Size]) -> Bool {
  moved.shape == node.shape and moved.next.size == node.next.size and every at, next in node.next {
    next < next_places.size and moved.next[at] == next_places[next]
  }
}

// Moves each node of a column to its new place.
fn reordered(column: [Node], places: [Size], next_places: [Size]) -> Column {
  proved require places.size == column.size and ordering.is_shuffle(places)
  claim result.size == column.size
  claim every place, node in column { is_moved(node, result[places[place]], next_places) }

  var moved = copy column
  for place, node in column {
    invariant moved.size == column.size
    invariant every done in 0..place { is_moved(column[done], moved[places[done]], next_places) }

    moved[places[place]] = Node { ..node, next: node.next.map(next => next_places[next]) }
  }

  moved
}

proof fn every_place_is_taken(places: [Size]) {
  require ordering.is_shuffle(places)
  claim every place in 0..places.size { places.has(place) }

  pigeonhole_in_range(places, place => place, 0, places.size)
}

proof fn keeps_clear(column: [Node], moved: [Node], places: [Size], next_places: [Size]) {
  require places.size == column.size, moved.size == column.size, ordering.is_shuffle(places)
  require ordering.keep_clear(column.map(node => node.next), places, next_places)
  require every place, node in column { is_moved(node, moved[places[place]], next_places) }
  claim has_no_crossing(moved)

  every_place_is_taken(places)
  prove every lower in 0..moved.size {
    every upper in 0..lower {
      every a in moved[upper].next {
        every b in moved[lower].next { a <= b }
      }
    }
  } by {
    if places.find(upper) is some(from_upper) and places.find(lower) is some(from_lower) {
      prove is_moved(column[from_upper], moved[upper], next_places)
      prove is_moved(column[from_lower], moved[lower], next_places)
    }
  }
}

// Returns none if the frame is too tall or too tangled for one card.
pub fn arrange(frame: Frame, rows: Rows) -> Diagram? {
  draft = Draft.of(frame).columns
  if draft.any(column => column.sum(node => node.pieces().size) > rows) { return none }

  places = try ordering.untangle(draft.map(column => column.map(node => node.next)))
  var columns = List<Column>()
  for at, column in draft {
    invariant every done in columns { has_no_crossing(done) }

    next_places = places.get(at + 1) else []
    moved = reordered(column, places[at], next_places)
    proof keeps_clear(column, moved, places[at], next_places)
    columns.push(moved)
  }

  Diagram { columns }
}
