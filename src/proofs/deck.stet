// Why dividing a frame always finds a branch, unless the frame would have fitted on a card.
part of deck

spec fn is_short_row(merged: Frame, rows: Int) -> Bool {
  merged.is_one_row() and every junction: Size { pieces_after(merged.boxes, junction) <= rows }
}

spec fn is_grouped(boxes: [WordBox], junction: Size, groups: Map<Size, List<Piece>>) -> Bool {
  groups.values().sum(pieces => pieces.size) == pieces_after(boxes, junction)
    and (every box in boxes {
      if box.from.has(junction) {
        groups.get(box.to) is some(pieces) and every piece in box.pieces { pieces.has(piece) }
      }
    })
    and every to, pieces in groups {
      pieces.size > 0 and has_no_repeat(pieces) and every piece in pieces {
        any box in boxes {
          box.from.has(junction) and box.pieces.has(piece) and box.to == to
        }
      }
    }
}

proof fn has_new_pieces(merged: Frame, at: Size, junction: Size, groups: Map<Size, List<Piece>>) {
  require at < merged.boxes.size and merged.boxes[at].from.has(junction)
  require is_grouped(merged.boxes[..at], junction, groups)
  claim every _, pieces in groups { has_no_repeat(pieces + merged.boxes[at].pieces) }

  prove every _, pieces in groups {
    every piece in pieces { not merged.boxes[at].pieces.has(piece) }
  }
}

proof fn groups_are_apart(merged: Frame, junction: Size, groups: Map<Size, List<Piece>>) {
  require is_grouped(merged.boxes, junction, groups)
  claim every to, pieces in groups {
    every other, others in groups {
      other == to or every piece in pieces { not others.has(piece) }
    }
  }
}

// The first piece is in the first share, and the last is in another if there are too many for one.
spec fn is_shared_out(pieces: [Piece], to: Size, rows: Int, branches: Map<Piece, Branch>) -> Bool {
  every at, piece in pieces {
    branches.get(piece) is some(branch)
      and branch.to == to
      and (at > 0 or branch.share == 0)
      and (at < pieces.size - 1 or pieces.size <= rows or branch.share > 0)
  }
}

spec fn are_all_alike(branches: Map<Piece, Branch>) -> Bool {
  every _, one in branches {
    every _, other in branches { one == other }
  }
}

spec fn are_branches_from(
  merged: Frame,
  junction: Size,
  rows: Int,
  branches: Map<Piece, Branch>,
) -> Bool {
  (every piece, branch in branches { merged.has_step(junction, piece, branch.to) })
    and (every box in merged.boxes {
      if box.from.has(junction) {
        every piece in box.pieces { branches.get(piece)?.to == box.to }
      }
    })
    and if are_all_alike(branches) { pieces_after(merged.boxes, junction) <= rows }
}

proof fn shares_are_branches(
  merged: Frame,
  junction: Size,
  rows: Rows,
  groups: Map<Size, List<Piece>>,
  branches: Map<Piece, Branch>,
) {
  require is_grouped(merged.boxes, junction, groups)
  require every piece, branch in branches {
    groups.get(branch.to) is some(group) and group.has(piece)
  }

  require every to, group in groups { is_shared_out(group, to, rows, branches) }
  claim are_branches_from(merged, junction, rows, branches)

  if are_all_alike(branches) {
    prove every to, group in groups { branches.get(group[0]) == Branch { to, share: 0 } }
    prove every _, group in groups { group.size <= rows } by {
      prove branches.has(group[group.size - 1])
    }

    prove groups.size <= 1 by {
      if groups.size > 1 { prove groups.keys()[0] != groups.keys()[1] }
    }
  }
}

spec fn branch_of(sentence: [Piece], depth: Size, branches: Map<Piece, Branch>) -> Branch? {
  if depth < sentence.size { branches.get(sentence[depth]) } else { none }
}

spec fn go_one_way(sentences: [Sentence], depth: Size, branches: Map<Piece, Branch>) -> Bool {
  every one in sentences {
    every other in sentences {
      branch_of(one, depth, branches) == branch_of(other, depth, branches)
    }
  }
}

// Reports whether each junction before `last` leads only to the next, through few enough pieces.
spec fn is_row_up_to(merged: Frame, rows: Int, last: Size) -> Bool {
  last < merged.junctions.size
    and (every box in merged.boxes {
      every from in box.from { from >= last or box.to == from + 1 }
    })
    and every junction in 0..last {
      pieces_after(merged.boxes, junction) <= rows
        and merged.longest_from(junction) > merged.longest_from(last)
    }
}

// Reports whether the nth junction's continuations are the sentences without their first n pieces.
spec fn all_pass_through(merged: Frame, junction: Size) -> Bool {
  junction < merged.junctions.size
    and (every sentence in merged.sentences() {
      junction <= sentence.size
        and merged.junctions[junction].continuations.has(sentence[junction..])
    })
    and every rest in merged.junctions[junction].continuations {
      any sentence in merged.sentences() {
        junction <= sentence.size and sentence[junction..] == rest
      }
    }
}

// The branches from a junction are just those that the sentences take.
proof fn has_every_branch(merged: Frame, junction: Size, rows: Rows, branches: Map<Piece, Branch>) {
  require all_pass_through(merged, junction), are_branches_from(merged, junction, rows, branches)
  claim every sentence in merged.sentences() {
    sentence.size <= junction or branches.has(sentence[junction])
  }

  claim every piece, _ in branches {
    any sentence in merged.sentences() { junction < sentence.size and sentence[junction] == piece }
  }

  prove every piece, branch in branches {
    any sentence in merged.sentences() { junction < sentence.size and sentence[junction] == piece }
  } by {
    prove is_true_link(merged.junctions, junction, piece, branch.to)
    rest = merged.junctions[branch.to].continuations[0]
    prove merged.junctions[junction].continuations.has([piece] + rest)
  }
}

proof fn row_goes_on(merged: Frame, junction: Size, rows: Rows, branches: Map<Piece, Branch>) {
  require not is_short_row(merged, rows),
    is_row_up_to(merged, rows, junction),
    all_pass_through(merged, junction)
  require are_branches_from(merged, junction, rows, branches),
    go_one_way(merged.sentences(), junction, branches)
  claim is_row_up_to(merged, rows, junction + 1)
  claim all_pass_through(merged, junction + 1)

  has_every_branch(merged, junction, rows, branches)
  frame.boxes_lead_onward(merged)
  prove are_all_alike(branches)
  has_a_next_junction(merged, junction, rows)
  if merged.boxes.first_where(box => box.to == junction + 1 and box.from.has(junction))
      is some(next) {
    prove branches.get(next.pieces[0])?.to == junction + 1
    prove every _, branch in branches { branch.to == junction + 1 }
    prove every box in merged.boxes {
      if box.from.has(junction) { box.to == junction + 1 }
    } by {
      prove branches.has(box.pieces[0])
    }

    prove every sentence in merged.sentences() {
      junction < sentence.size and branches.has(sentence[junction])
    }

    prove every sentence in merged.sentences() {
      is_true_link(merged.junctions, junction, sentence[junction], junction + 1)
    }

    all_take_a_step(merged, junction)
  }
}

proof fn has_a_next_junction(merged: Frame, junction: Size, rows: Rows) {
  require not is_short_row(merged, rows), is_row_up_to(merged, rows, junction)
  claim any box in merged.boxes { box.to == junction + 1 and box.from.has(junction) }

  frame.boxes_lead_onward(merged)

  // If this were the last junction, the whole frame would be a short row.
  if junction + 1 < merged.junctions.size {
    prove merged.junctions[junction + 1].continuations.size > 0
  }
}

proof fn all_take_a_step(merged: Frame, junction: Size) {
  require all_pass_through(merged, junction)
  require every sentence in merged.sentences() {
    junction < sentence.size
      and is_true_link(merged.junctions, junction, sentence[junction], junction + 1)
  }

  claim all_pass_through(merged, junction + 1)

  piece = merged.sentences()[0][junction]

  prove every rest in merged.junctions[junction + 1].continuations {
    any sentence in merged.sentences() {
      junction + 1 <= sentence.size and sentence[junction + 1..] == rest
    }
  } by {
    prove merged.junctions[junction].continuations.has([piece] + rest)
  }
}
