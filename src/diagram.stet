// Arranges a frame from left to right, so that no two lines cross.
part draft, proofs/diagram, proofs/row

import ./frame {
  Frame, WordBox, boxes_lead_onward, goes_through_one_box, has_no_repeat, pieces_after,
}
import ./ordering
import ./sentence { Piece, Sentence }

// A wire carries a line past a column where it has nothing to visit.
pub type Shape = junction | box(List<Piece>) | stop | wire

// The part of the frame that a node draws, or that a wire is on its way to.
pub type Goal = junction(Size) | box(WordBox) | stop

// `next` holds the places in the following column that this node has lines to.
pub data Node { shape: Shape, next: List<Size> = [], goal: ProofOnly<Goal> }

// A column's nodes go from top to bottom. Columns of junctions and of boxes take turns.
pub type Column = List<Node>

// The most pieces that one column may hold.
pub type Rows = Int where it >= 1

pub type Diagram { pub readonly columns: List<Column> }
  claim every column in @columns { has_no_crossing(column) }
  claim @columns.size > 0 and @columns[0].size == 1

// Counts the ways to read exactly `rest`, from a node to a stop, taking one piece from each box.
pub spec fn paths_from(columns: [Column], column: Int, place: Int, rest: [Piece]) -> Int {
  decreases (columns.size - column, 0)

  if not (0 <= column < columns.size and 0 <= place < columns[column].size) { return 0 }
  node = columns[column][place]
  match node.shape {
    :stop => Int(rest.size == 0)
    :junction | :wire => paths_from_any(columns, column + 1, node.next, rest)
    :box(pieces) => {
      if rest.size == 0 { return 0 }
      pieces.count_of(rest[0]) * paths_from_any(columns, column + 1, node.next, rest[1..])
    }
  }
}

pub spec fn paths_from_any(columns: [Column], column: Int, places: [Size], rest: [Piece]) -> Int {
  decreases (columns.size - column, places.size)

  if places.size == 0 or column >= columns.size { return 0 }
  paths_from(columns, column, places[0], rest) + paths_from_any(columns, column, places[1..], rest)
}

// Counts the paths that spell a sentence, from the start to a stop.
pub spec fn Diagram.paths(self, sentence: [Piece]) -> Int { paths_from(@columns, 0, 0, sentence) }

pub spec fn Diagram.fits_in(self, rows: Int) -> Bool {
  every column in @columns { pieces_in(column) <= rows }
}

pub spec fn pieces_in(column: [Node]) -> Int {
  column.sum(node => if node.shape is :box(pieces) { pieces.size } else { 0 })
}

// No line from a node ends below a line from a lower node.
pub spec fn has_no_crossing(column: [Node]) -> Bool {
  every lower in 0..column.size {
    every upper in 0..lower {
      every a in column[upper].next {
        every b in column[lower].next { a <= b }
      }
    }
  }
}

pub fn Node.pieces(self) -> [Piece] {
  if @shape is :box(pieces) { pieces } else { [] }
}

// Moves each node of a column to its new place.
fn reordered(column: [Node], places: [Size], next_places: [Size]) -> Column {
  proved require places.size == column.size and ordering.is_shuffle(places)
  proved require every node in column {
    every next in node.next { next < next_places.size }
  }

  claim is_column_moved(column, result, places, next_places)

  var moved = copy column
  for place, node in column {
    moved[places[place]] = Node { ..node, next: node.next.map(next => next_places[next]) }
  }

  moved
}

// Returns none if the frame is too tall or too tangled for one card.
pub fn arrange(frame: Frame, rows: Rows) -> Diagram? {
  claim terminates
  claim never panics except [prelude.Slice.sum]

  // Each of the frame's sentences has exactly one path, and nothing else has any.
  claim if result is some(diagram) {
    every sentence: Sentence {
      diagram.paths(sentence) == Int(frame.sentences().has(sentence))
    }
  }

  claim if result is some(diagram) { diagram.fits_in(rows) }

  // Splitting relies on this, since such a frame can't be split any further.
  claim if frame.is_one_row()
      and every junction: Size { pieces_after(frame.boxes, junction) <= rows } {
    result is not none
  }

  draft = draft_columns(frame)
  prove every column in draft { column.sum(node => node.pieces().size) == pieces_in(column) }
  prove if frame.is_one_row() {
    ordering.are_in_order(draft.map(column => column.map(node => node.next)))
  }

  if draft.any(column => column.sum(node => node.pieces().size) > rows) { return none }

  places = try ordering.untangle(draft.map(column => column.map(node => node.next)))
  var columns = List<Column>()
  for at, column in draft {
    invariant columns.size == at
    invariant every done in columns { has_no_crossing(done) and pieces_in(done) <= rows }
    invariant every done in 0..at {
      is_column_moved(draft[done], columns[done], places[done], places_after(places, done))
    }

    next_places = places.get(at + 1) else []
    moved = reordered(column, places[at], next_places)
    proof keeps_clear(column, moved, places[at], next_places)
    proof moving_keeps_pieces(column, moved, places[at], next_places)
    columns.push(moved)
  }

  prove every sentence: Sentence {
    paths_from(columns, 0, 0, sentence) == paths_from(draft, 0, 0, sentence)
  } by {
    moving_keeps_paths(draft, columns, places, 0, 0, sentence)
  }

  Diagram { columns }
}
