// Arranges a frame from left to right, so that no two lines cross.
import ./frame { Frame }
import ./ordering
import ./sentence { Piece }

// A wire carries a line past a column where it has nothing to visit.
pub type Shape = junction | box(List<Piece>) | stop | wire

// `next` holds the places in the following column that this node has lines to.
pub data Node { shape: Shape, next: List<Size> = [] }

// A column's nodes go from top to bottom. Columns of junctions and of boxes take turns.
pub type Column = List<Node>

// The most pieces that one column may hold.
pub type Rows = Int where it >= 1

pub type Diagram { pub readonly columns: List<Column> }
  claim every column in @columns { has_no_crossing(column) }

// No line from a node ends below a line from a lower node.
pub spec fn has_no_crossing(column: [Node]) -> Bool {
  every lower in 0..column.size {
    every upper in 0..lower {
      every a in column[upper].next {
        every b in column[lower].next { a <= b }
      }
    }
  }
}

fn is_untangled(column: [Node]) -> Bool {
  claim result == has_no_crossing(column)

  for at, lower in column {
    for upper in column[..at] {
      if upper.next.any(a => lower.next.any(b => a > b)) { return false }
    }
  }

  true
}

pub fn Node.pieces(self) -> [Piece] {
  if @shape is :box(pieces) { pieces } else { [] }
}

data Spot { column: Size, place: Size }

type Draft { columns: List<Column> = [] }

fn Draft.add(edit self, column: Size, take shape: Shape) -> Spot {
  @columns.grow_to(column + 1, [])
  @columns[column].push(Node { shape })
  Spot { column, place: @columns[column].size - 1 }
}

fn Draft.connect(edit self, from: Spot, to: Spot) {
  require from.column < to.column

  var at = from
  while at != to {
    step = if at.column + 1 == to.column { to } else { @add(at.column + 1, :wire) }
    @columns[at.column][at.place].next.push(step.place)
    at = step
  }
}

// Returns the column of each junction, which is as far to the left as it can be.
fn junction_columns(frame: Frame) -> List<Size> {
  // The longest continuation gets shorter with every box, so this puts each box after all of the
  // boxes that lead to it.
  longest = frame.junctions.map(junction => {
    junction.continuations.map(rest => rest.size).max() else panic("a junction leads nowhere")
  })

  in_reading_order = frame.boxes.sorted_by(box => longest[box.to]).reversed()

  var columns: List<Size> = List.filled(frame.junctions.size, 0)
  for box in in_reading_order {
    for from in box.from { columns[box.to] = max(columns[box.to], columns[from] + 2) }
  }

  columns
}

fn Draft.of(frame: Frame) -> Draft {
  var draft = Draft {}
  columns = junction_columns(frame)

  // The junction where every sentence is over has no node. Each box that leads to it gets a stop of
  // its own, which saves drawing long lines to a single one.
  var junctions = List<Spot?>()
  for at, junction in frame.junctions {
    goes_on = junction.continuations.any(rest => not rest.is_empty())
    junctions.push(if goes_on { draft.add(columns[at], :junction) } else { none })
  }

  for at, spot in junctions {
    if spot is some(junction) and frame.can_stop_at(at) {
      draft.connect(junction, draft.add(junction.column + 1, :stop))
    }
  }

  for box in frame.boxes {
    sources = box.from.map(from => junctions[from] else panic("a box follows the end"))
    column = 1 + (sources.map(source => source.column).max() else panic("nothing leads to a box"))
    spot = draft.add(column, :box(box.pieces))
    for source in sources { draft.connect(source, spot) }
    draft.connect(spot, junctions[box.to] else draft.add(column + 1, :stop))
  }

  draft
}

// Moves each node to its new place in its column.
fn reordered(columns: [Column], places: [List<Size>]) -> List<Column> {
  var moved = copy columns
  for at, column in columns {
    for place, node in column {
      moved[at][places[at][place]] = Node {
        ..node,
        next: node.next.map(next => places[at + 1][next]),
      }
    }
  }

  moved
}

// Returns none if the frame is too tall or too tangled for one card.
pub fn arrange(frame: Frame, rows: Rows) -> Diagram? {
  draft = Draft.of(frame).columns
  if draft.any(column => column.sum(node => node.pieces().size) > rows) { return none }

  places = try ordering.untangle(draft.map(column => column.map(node => node.next)))
  columns = reordered(draft, places)
  if not columns.all(is_untangled) { panic("the lines were ordered wrongly") }
  Diagram { columns }
}
