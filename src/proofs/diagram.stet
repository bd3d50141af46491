// Why a diagram has the same paths as its frame, and keeps them when its nodes are moved.
part of diagram

// Reports whether every line ends at a node of the next column.
spec fn are_joined_up(columns: [Column]) -> Bool {
  every at, column in columns {
    every node in column {
      every next in node.next { at + 1 < columns.size and next < columns[at + 1].size }
    }
  }
}

spec fn column_after(columns: [Column], column: Int) -> [Node] {
  if 0 <= column + 1 < columns.size { columns[column + 1] } else { [] }
}

spec fn has_one_start(columns: [Column]) -> Bool { columns.size > 0 and columns[0].size == 1 }

// Reports whether there's a column for a box between the junctions before it and the one after it.
spec fn is_given_room(box: WordBox, columns: [Size]) -> Bool {
  box.to < columns.size
    and every from in box.from { from < columns.size and columns[from] + 2 <= columns[box.to] }
}

spec fn is_layered(frame: Frame, columns: [Size]) -> Bool {
  columns.size == frame.junctions.size
    and (every at, column in columns { (column == 0) == (at == 0) and column <= 1 << 50 })
    and (not frame.is_one_row() or every at, column in columns { column == 2 * at })
    and every box in frame.boxes { is_given_room(box, columns) }
}

proof fn is_reached(frame: Frame, columns: [Size], junction: Int) {
  require 0 < junction < frame.junctions.size,
    every box in frame.boxes { is_given_room(box, columns) }
  claim junction < columns.size and columns[junction] > 0
}

proof fn boxes_follow_junctions(frame: Frame, box: WordBox) {
  require frame.boxes.has(box)
  claim every from in box.from { not is_the_end(frame, from) }

  boxes_lead_onward(frame)
}

spec fn Draft.is_ready(self) -> Bool { @junctions.size == @frame.junctions.size }

spec fn has_spot(columns: [Column], spot: Spot) -> Bool {
  spot.column < columns.size and spot.place < columns[spot.column].size
}

spec fn goal_at(columns: [Column], spot: Spot) -> Goal? {
  if has_spot(columns, spot) { some(columns[spot.column][spot.place].goal) } else { none }
}

spec fn is_junction_at(columns: [Column], spot: Spot, junction: Int) -> Bool {
  has_spot(columns, spot)
    and columns[spot.column][spot.place].shape is :junction
    and columns[spot.column][spot.place].goal is :junction(at)
    and at == junction
}

spec fn is_the_end(frame: Frame, junction: Int) -> Bool {
  0 < junction < frame.junctions.size
    and every rest in frame.junctions[junction].continuations { rest.size == 0 }
}

spec fn is_pushed(before: [Column], after: [Column], spot: Spot, node: Node) -> Bool {
  after.size == max(before.size, spot.column + 1)
    and after[spot.column].size == spot.place + 1
    and every at, column in after {
      column
        == (if at < before.size { before[at] } else { [] })
          + if at == spot.column { [node] } else { [] }
    }
}

// Reports whether each node is still there with the same goal, and none has joined the start.
spec fn only_grows(before: [Column], after: [Column]) -> Bool {
  (has_one_start(after) or not has_one_start(before)) and every spot: Spot {
    if has_spot(before, spot) { goal_at(after, spot) == goal_at(before, spot) }
  }
}

spec fn leads_to(node: Node, next_column: [Node], goals: [Goal]) -> Bool {
  node.next.size == goals.size and every at, next in node.next {
    next < next_column.size and next_column[next].goal == goals[at]
  }
}

// Reports whether a node has the shape and the lines that its goal calls for.
spec fn is_joined_right(
  frame: Frame,
  exits: [List<Goal>],
  node: Node,
  next_column: [Node],
) -> Bool {
  match node.shape {
    :wire => leads_to(node, next_column, [node.goal])
    :junction =>
      node.goal is :junction(at) and at < exits.size and leads_to(node, next_column, exits[at])
    :box(pieces) => node.goal is :box(box)
      and pieces == box.pieces
      and has_no_repeat(pieces)
      and leads_to(node, next_column, [Goal.junction(box.to)])
    :stop => node.next.size == 0
      and (node.goal is :stop or (node.goal is :junction(at) and is_the_end(frame, at)))
  }
}

spec fn early_stop(frame: Frame, junction: Int) -> [Goal] {
  if 0 <= junction < frame.junctions.size
      and not is_the_end(frame, junction)
      and frame.junctions[junction].continuations.has([]) {
    [Goal.stop]
  } else {
    []
  }
}

spec fn exits_of(frame: Frame, junction: Size, boxes: [WordBox]) -> [Goal] {
  decreases boxes.size

  box = boxes.last() else return early_stop(frame, junction)
  exits_of(frame, junction, boxes[..boxes.size - 1])
    + if box.from.has(junction) { [Goal.box(box)] } else { [] }
}

// Reports whether the frame lets a learner read `rest` from a goal on.
spec fn allows(frame: Frame, goal: Goal, rest: [Piece]) -> Bool {
  match goal {
    :junction(at) => at < frame.junctions.size and frame.junctions[at].continuations.has(rest)
    :box(box) => frame.reads_through(box, rest)
    :stop => rest.size == 0
  }
}

proof fn count_exits(frame: Frame, junction: Size, boxes: [WordBox], rest: [Piece]) {
  decreases boxes.size
  claim exits_of(frame, junction, boxes).sum(goal => Int(allows(frame, goal, rest)))
    == Int(rest.size == 0 and early_stop(frame, junction).size > 0)
      + boxes.count(box => box.from.has(junction) and frame.reads_through(box, rest))

  if boxes.size > 0 { count_exits(frame, junction, boxes[..boxes.size - 1], rest) }
}

proof fn counts_once(pieces: [Piece], piece: Piece) {
  require has_no_repeat(pieces)
  claim pieces.count_of(piece) == Int(pieces.has(piece))
}

proof fn is_joined_up(draft: Draft) { claim are_joined_up(draft.columns) }

// From any node of a finished draft, there's one path for each ending that its goal allows.
proof fn paths_reach_the_goal(draft: Draft, column: Size, place: Size, rest: [Piece]) {
  decreases draft.columns.size - column
  require column < draft.columns.size and place < draft.columns[column].size
  require every junction, exits in draft.exits {
    exits == exits_of(draft.frame, junction, draft.frame.boxes)
  }

  claim paths_from(draft.columns, column, place, rest)
    == Int(allows(draft.frame, draft.columns[column][place].goal, rest))

  node = draft.columns[column][place]
  prove is_joined_right(draft.frame, draft.exits, node, column_after(draft.columns, column))
  match node.shape {
    :stop => {}
    :wire => paths_reach_the_goal(draft, column + 1, node.next[0], rest)
    :box(pieces) => if rest.size > 0 {
      paths_reach_the_goal(draft, column + 1, node.next[0], rest[1..])
      counts_once(pieces, rest[0])
    }
    :junction => if node.goal is :junction(junction) {
      prove every at, next in node.next {
        paths_from(draft.columns, column + 1, next, rest)
          == Int(allows(draft.frame, draft.exits[junction][at], rest))
      } by {
        paths_reach_the_goal(draft, column + 1, next, rest)
      }

      adds_up(
        draft.columns,
        column + 1,
        node.next,
        rest,
        draft.exits[junction],
        goal => Int(allows(draft.frame, goal, rest)),
      )
      count_exits(draft.frame, junction, draft.frame.boxes, rest)
      goes_through_one_box(draft.frame, junction, rest)
    }
  }
}

spec fn is_moved(node: Node, moved: Node, next_places: [Size]) -> Bool {
  moved.shape == node.shape and moved.next.size == node.next.size and every at, next in node.next {
    next < next_places.size and moved.next[at] == next_places[next]
  }
}

spec fn places_after(places: [List<Size>], column: Int) -> [Size] {
  if 0 <= column + 1 < places.size { places[column + 1] } else { [] }
}

spec fn is_column_moved(
  column: [Node],
  moved: [Node],
  places: [Size],
  next_places: [Size],
) -> Bool {
  moved.size == column.size and places.size == column.size and every place, node in column {
    places[place] < moved.size and is_moved(node, moved[places[place]], next_places)
  }
}

proof fn moving_keeps_paths(
  draft: [Column],
  moved: [Column],
  places: [List<Size>],
  column: Size,
  place: Size,
  rest: [Piece],
) {
  decreases draft.size - column
  require moved.size == draft.size,
    places.size == draft.size,
    column < draft.size and place < draft[column].size
  require every at in 0..draft.size {
    is_column_moved(draft[at], moved[at], places[at], places_after(places, at))
  }

  claim paths_from(moved, column, places[column][place], rest)
    == paths_from(draft, column, place, rest)

  node = draft[column][place]
  after = moved[column][places[column][place]]
  onward = if node.shape is :box(_) and rest.size > 0 { rest[1..] } else { rest }
  prove every at, next in node.next {
    paths_from(moved, column + 1, after.next[at], onward)
      == paths_from(draft, column + 1, next, onward)
  } by {
    moving_keeps_paths(draft, moved, places, column + 1, next, onward)
  }
}

proof fn adds_up<T: Exact>(
  columns: [Column],
  column: Int,
  places: [Size],
  rest: [Piece],
  items: [T],
  paths: fn(T) -> Int,
) {
  decreases places.size
  require places.size == items.size
  require every at, place in places { paths_from(columns, column, place, rest) == paths(items[at]) }
  claim paths_from_any(columns, column, places, rest) == items.sum(paths)

  if places.size > 0 {
    adds_up(columns, column, places[1..], rest, items[1..], paths)
  }
}

proof fn every_place_is_taken(places: [Size]) {
  require ordering.is_shuffle(places)
  claim every place in 0..places.size { places.has(place) }

  pigeonhole_in_range(places, place => place, 0, places.size)
}

proof fn moving_keeps_pieces(column: [Node], moved: [Node], places: [Size], next_places: [Size]) {
  require is_column_moved(column, moved, places, next_places), ordering.is_shuffle(places)
  claim pieces_in(moved) == pieces_in(column)

  shuffled_sum(column, moved, places, node => if node.shape is :box(pieces) {
    pieces.size
  } else {
    0
  })
}

proof fn shuffled_sum(column: [Node], moved: [Node], places: [Size], f: fn(Node) -> Int) {
  decreases column.size
  require moved.size == column.size, places.size == column.size, ordering.is_shuffle(places)
  require every at, node in column { f(node) == f(moved[places[at]]) }
  claim moved.sum(f) == column.sum(f)

  if places.last() is some(last) {
    closed_up =
      places[..places.size - 1].map(place => if place > last { Size(place - 1) } else { place })
    shuffled_sum(column[..column.size - 1], moved.without(last), closed_up, f)
  }
}

proof fn keeps_clear(column: [Node], moved: [Node], places: [Size], next_places: [Size]) {
  require places.size == column.size, moved.size == column.size, ordering.is_shuffle(places)
  require ordering.keep_clear(column.map(node => node.next), places, next_places)
  require every place, node in column { is_moved(node, moved[places[place]], next_places) }
  claim has_no_crossing(moved)

  every_place_is_taken(places)
}
