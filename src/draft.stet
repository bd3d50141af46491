// Puts a frame's junctions and boxes in columns and joins them up, before they're put in order.
part of diagram

data Spot { column: Size, place: Size }

// Each node is complete when it's added, apart from a junction. `exits` lists what each of those
// has lines to so far. What's claimed about one row and about pieces is for proofs/row.stet.
type Draft {
  frame: read Frame,
  junction_columns: List<Size>,
  columns: List<Column> = [],
  junctions: List<Spot?> = [],
  exits: ProofOnly<List<List<Goal>>> = proof_only([]),
}
  claim is_layered(@frame, @junction_columns)
  claim @exits.size == @junctions.size and @junctions.size <= @frame.junctions.size
  claim every at, spot in @junctions {
    if spot is some(junction) {
      is_junction_at(@columns, junction, at)
        and junction.column == @junction_columns[at]
        and not is_the_end(@frame, at)
    } else {
      is_the_end(@frame, at)
    }
  }
  claim every column, nodes in @columns {
    every place, node in nodes {
      is_joined_right(@frame, @exits, node, column_after(@columns, column))
        and if node.shape is :junction {
          node.goal is :junction(at) and @junctions[at] == Spot { column, place }
        }
    }
  }
  claim if @frame.is_one_row() { is_straight(@columns) }
  claim if @frame.is_one_row() and @junctions.size < @frame.junctions.size {
    @columns.size <= 2 * @junctions.size
  }

fn Draft.add_junction(edit self) {
  proved require @junctions.size < @frame.junctions.size
  proved require @junctions.size > 0 or @columns.size == 0
  claim has_same_pieces(old @columns, @columns)
  claim @junctions.size == old @junctions.size + 1 and @exits == old @exits + [[]]
  claim if old @junctions.size == 0 or has_one_start(old @columns) { has_one_start(@columns) }

  // The junction where every sentence is over has no node. Each box that leads to it gets a stop of
  // its own, which saves drawing long lines to a single one.
  at = @junctions.size
  goes_on = at == 0 or @frame.junctions[at].continuations.any(rest => not rest.is_empty())
  node = Node { shape: :junction, goal: proof_only(:junction(at)) }
  @junctions.push(
    if goes_on { push_node(edit @columns, @junction_columns[at], node) } else { none }
  )
  @exits = proof_only(@exits + [[]])
}

fn push_node(edit columns: List<Column>, column: Size, take node: Node) -> Spot {
  claim result.column == column and is_pushed(old columns, columns, result, old node)
  claim gains_pieces(old columns, columns, column, pieces_in([old node]))

  columns.grow_to(column + 1, [])
  columns[column].push(node)
  Spot { column, place: columns[column].size - 1 }
}

fn Draft.add(edit self, column: Size, take node: Node) -> Spot {
  proved require @is_ready() and column > 0 and node.shape is not :junction
  proved require is_joined_right(@frame, @exits, node, column_after(@columns, column))
  proved require if @frame.is_one_row() { stays_straight(@columns, column, node) }
  claim result.column == column and goal_at(@columns, result) == (old node).goal
  claim is_pushed(old @columns, @columns, result, old node) and only_grows(old @columns, @columns)
  claim gains_pieces(old @columns, @columns, column, pieces_in([old node]))

  push_node(edit @columns, column, node)
}

// Returns a node of the given column that leads to `to`, after adding wires to bridge the gap.
fn Draft.route(edit self, column: Size, to: Spot) -> Spot {
  require column <= to.column
  proved require @is_ready() and column > 0 and goal_at(@columns, to) is not none
  proved require if @frame.is_one_row() { column == to.column }
  claim if column == to.column { result == to and identical(@columns, old @columns) }
  claim has_same_pieces(old @columns, @columns)
  claim result.column == column and goal_at(@columns, result) == goal_at(old @columns, to)
  claim only_grows(old @columns, @columns)

  var at = to
  while at.column > column {
    invariant if column == to.column { at == to and identical(@columns, old @columns) }

    at = @add(at.column - 1, Node {
      shape: :wire,
      next: [at.place],
      goal: @columns[at.column][at.place].goal,
    })
  }

  at
}

fn Draft.connect(edit self, junction: Size, to: Spot) {
  proved require junction < @junctions.size
    and @junctions[junction] is some(spot)
    and spot.column < to.column
  proved require @is_ready() and goal_at(@columns, to) is not none
  proved require if @frame.is_one_row() { to.column == 2 * junction + 1 }
  claim has_same_pieces(old @columns, @columns)
  claim goal_at(old @columns, to) is some(goal)
    and @exits == (old @exits).with_item_at(junction, (old @exits)[junction] + [goal])
  claim only_grows(old @columns, @columns)

  from = @junctions[junction] else panic("a box follows the end")
  next = @route(from.column + 1, to)
  @exits = proof_only(
    @exits.with_item_at(junction, @exits[junction] + [@columns[next.column][next.place].goal])
  )
  @columns[from.column][from.place].next.push(next.place)
}

// Adds a stop after a junction, if a sentence can end there while others go on.
fn Draft.add_early_stop(edit self, junction: Size) {
  proved require @is_ready() and junction < @junctions.size
  claim has_same_pieces(old @columns, @columns)
  claim @exits
    == (old @exits).with_item_at(junction, (old @exits)[junction] + early_stop(@frame, junction))
  claim only_grows(old @columns, @columns)

  if @junctions[junction] is some(spot) and @frame.can_stop_at(junction) {
    @connect(junction, @add(spot.column + 1, Node { shape: :stop, goal: proof_only(:stop) }))
  }
}

fn Draft.add_box(edit self, box: WordBox) {
  proved require @is_ready() and @frame.boxes.has(box)
  claim if @frame.is_one_row() {
    gains_pieces(old @columns, @columns, 2 * box.to - 1, box.pieces.size)
  }

  claim @exits.size == old @exits.size
  claim every at, exits in @exits {
    exits == (old @exits)[at] + if box.from.has(at) { [Goal.box(box)] } else { [] }
  }

  claim only_grows(old @columns, @columns)

  proof boxes_follow_junctions(@frame, box)
  column = last_source(box, @junction_columns) + 1
  onward = match @junctions[box.to] {
    some(junction) => @route(column + 1, junction)
    none => @add(column + 1, Node { shape: :stop, goal: proof_only(:junction(box.to)) })
  }

  spot = @add(column, Node {
    shape: :box(box.pieces),
    next: [onward.place],
    goal: proof_only(:box(box)),
  })

  spec with_box = @columns
  for done, from in box.from {
    invariant has_same_pieces(with_box, @columns)
    invariant only_grows(old @columns, @columns) and goal_at(@columns, spot) == Goal.box(box)
    invariant @exits.size == old @exits.size
    invariant every at, exits in @exits {
      exits == (old @exits)[at] + if box.from[..done].has(at) { [Goal.box(box)] } else { [] }
    }

    @connect(from, spot)
  }
}

// Returns the column of each junction, which is as far to the left as it can be.
fn junction_columns(frame: Frame) -> List<Size> {
  claim is_layered(frame, result)

  // The longest continuation gets shorter with every box, so this puts each box after all of the
  // boxes that lead to it.
  longest = frame.junctions.map(junction => {
    junction.continuations.map(rest => rest.size).max() else panic("a junction leads nowhere")
  })

  proof boxes_lead_onward(frame)
  prove every at, size in longest { size == frame.longest_from(at) }
  in_reading_order = frame.boxes.sorted_by(box => longest[box.to]).reversed()

  var columns: List<Size> = List.filled(frame.junctions.size, 0)
  for at, box in in_reading_order {
    invariant columns.size == frame.junctions.size and columns[0] == 0
    invariant every column in columns { column <= 2 * at }
    invariant if frame.is_one_row() {
      every junction, column in columns { column <= 2 * junction }
    }

    invariant every done in in_reading_order[..at] { is_given_room(done, columns) }

    prove frame.boxes.has(box)
    prove every done in in_reading_order[..at] {
      longest[done.to] >= longest[box.to] and not done.from.has(box.to)
    }

    columns[box.to] = max(columns[box.to], last_source(box, columns) + 2)
  }

  prove every box in frame.boxes { in_reading_order.has(box) }
  prove every at in 1..columns.size { columns[at] > 0 } by { is_reached(frame, columns, at) }
  prove if frame.is_one_row() {
    every at, column in columns { column >= 2 * at }
  } by {
    row_spreads_out(frame, columns, columns.size)
  }

  columns
}

// Returns the rightmost column of the junctions that lead to a box.
fn last_source(box: WordBox, junction_columns: [Size]) -> Size {
  claim every from in box.from {
    from < junction_columns.size and junction_columns[from] <= result
  }

  claim any from in box.from { junction_columns[from] == result }

  box.from.map(from => junction_columns[from]).max() else panic("nothing leads to a box")
}

fn draft_columns(frame: Frame) -> List<Column> {
  claim are_joined_up(result) and has_one_start(result)
  claim never panics
  claim if frame.is_one_row() { is_straight(result) and has_row_pieces(result, frame.boxes) }
  claim every sentence: Sentence {
    paths_from(result, 0, 0, sentence) == Int(frame.sentences().has(sentence))
  }

  var draft = Draft { frame, junction_columns: junction_columns(frame) }
  for at in 0..frame.junctions.size {
    invariant draft.junctions.size == at and every exits in draft.exits { exits.size == 0 }
    invariant if at == 0 { draft.columns.size == 0 } else { has_one_start(draft.columns) }
    invariant has_row_pieces(draft.columns, [])

    draft.add_junction()
  }

  for at in 0..frame.junctions.size {
    invariant has_one_start(draft.columns)
    invariant every junction, exits in draft.exits {
      exits == if junction < at { early_stop(frame, junction) } else { [] }
    }

    draft.add_early_stop(at)
  }

  for at, box in frame.boxes {
    invariant has_one_start(draft.columns)

    // A junction has a line to its stop, if any, and one to each box so far that follows it.
    invariant every junction, exits in draft.exits {
      exits == exits_of(frame, junction, frame.boxes[..at])
    }

    invariant if frame.is_one_row() { has_row_pieces(draft.columns, frame.boxes[..at]) }

    draft.add_box(box)
  }

  prove every sentence: Sentence {
    paths_from(draft.columns, 0, 0, sentence) == Int(frame.sentences().has(sentence))
  } by {
    paths_reach_the_goal(draft, 0, 0, sentence)
  }

  proof is_joined_up(draft)
  draft.columns
}
