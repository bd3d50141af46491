// Why a frame with no branches always fits on a card.
part of diagram

// Reports whether no lines cross, and each junction has a column to itself.
spec fn is_straight(columns: [Column]) -> Bool {
  every column in columns {
    has_no_crossing(column)
      and every node in column { node.shape is not :junction or column.size == 1 }
  }
}

// Reports whether a node can go at the foot of a column, with no junction there and no crossing.
spec fn stays_straight(columns: [Column], column: Int, node: Node) -> Bool {
  (every other in column_after(columns, column - 1) { other.shape is not :junction })
    and every next in node.next { next == column_after(columns, column).size - 1 }
}

spec fn pieces_at(columns: [Column], at: Int) -> Int {
  if 0 <= at < columns.size { pieces_in(columns[at]) } else { 0 }
}

spec fn has_same_pieces(before: [Column], after: [Column]) -> Bool {
  every at: Int { pieces_at(after, at) == pieces_at(before, at) }
}

spec fn gains_pieces(before: [Column], after: [Column], column: Int, count: Int) -> Bool {
  every at: Int {
    pieces_at(after, at) == pieces_at(before, at) + if at == column { count } else { 0 }
  }
}

// Reports whether each odd column has the boxes after one junction, and the others have none.
spec fn has_row_pieces(columns: [Column], boxes: [WordBox]) -> Bool {
  every at: Int {
    pieces_at(columns, at) == if at > 0 and at % 2 == 1 { pieces_after(boxes, at / 2) } else { 0 }
  }
}

proof fn row_spreads_out(frame: Frame, columns: [Size], count: Size) {
  decreases count
  require frame.is_one_row(), count <= columns.size, columns.size == frame.junctions.size
  require every box in frame.boxes { is_given_room(box, columns) }
  claim every at in 0..count { columns[at] >= 2 * at }

  if count > 1 { row_spreads_out(frame, columns, count - 1) }
}
