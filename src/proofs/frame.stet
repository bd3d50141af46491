// Facts about frames that the proofs here and in other modules build on.
part of frame

// What can be read from a junction is exactly its continuations.
pub proof fn reads_continuations(frame: Frame, junction: Size, rest: [Piece]) {
  decreases rest.size
  require junction < frame.junctions.size
  claim frame.reads_from(junction, rest) == frame.junctions[junction].continuations.has(rest)

  if rest.size > 0 {
    prove every box in frame.boxes {
      if box.to < frame.junctions.size {
        frame.reads_from(box.to, rest[1..]) == frame.junctions[box.to].continuations.has(rest[1..])
      }
    } by {
      reads_continuations(frame, box.to, rest[1..])
    }
  }
}

// Reports whether `rest` can be read by taking its first piece from this box.
pub spec fn Frame.reads_through(self, box: WordBox, rest: [Piece]) -> Bool {
  rest.size > 0
    and box.pieces.has(rest[0])
    and box.to < @junctions.size
    and @junctions[box.to].continuations.has(rest[1..])
}

// Each continuation of a junction begins in exactly one of the boxes after it, and nothing else
// does.
pub proof fn goes_through_one_box(frame: Frame, junction: Size, rest: [Piece]) {
  require junction < frame.junctions.size
  claim frame.boxes.count(box => box.from.has(junction) and frame.reads_through(box, rest))
    == Int(rest.size > 0 and frame.junctions[junction].continuations.has(rest))

  if rest.size > 0 {
    prove every box in frame.boxes {
      if box.from.has(junction) and box.pieces.has(rest[0]) {
        frame.reads_through(box, rest) == frame.junctions[junction].continuations.has(rest)
      }
    } by {
      continues_after_piece(frame, junction, rest[0], box.to, rest[1..])
    }
  }
}

pub spec fn Frame.has_step(self, from: Size, piece: Piece, to: Size) -> Bool {
  any box in @boxes {
    box.from.has(from) and box.pieces.has(piece) and box.to == to
  }
}

// Reports whether the frame has no branches, so that every path visits each junction in turn.
pub spec fn Frame.is_one_row(self) -> Bool {
  every box in @boxes {
    every from in box.from { box.to == from + 1 }
  }
}

pub spec fn pieces_after(boxes: [WordBox], junction: Int) -> Int {
  boxes.sum(box => if box.from.any(from => from == junction) { box.pieces.size } else { 0 })
}

// The most pieces that a learner can still read from a junction.
pub spec fn Frame.longest_from(self, junction: Int) -> Int {
  if 0 <= junction < @junctions.size { longest(@junctions[junction].continuations) } else { 0 }
}

spec fn longest(rests: [Sentence]) -> Int {
  claim result >= 0 and every rest in rests { rest.size <= result }
  claim rests.size == 0 or any rest in rests { rest.size == result }

  last = rests.last() else return 0
  max(longest(rests[..rests.size - 1]), last.size)
}

// Each box brings the end nearer, so no path goes round in a circle.
pub proof fn boxes_lead_onward(frame: Frame) {
  claim every box in frame.boxes {
    box.to < frame.junctions.size and every from in box.from {
      from < frame.junctions.size and frame.longest_from(box.to) < frame.longest_from(from)
    }
  }

  prove every box in frame.boxes {
    every from in box.from { frame.longest_from(box.to) < frame.longest_from(from) }
  } by {
    rests = frame.junctions[box.to].continuations
    if rests.first_where(rest => rest.size == longest(rests)) is some(rest) {
      continues_after_piece(frame, from, box.pieces[0], box.to, rest)
    }
  }
}

spec fn role_of(box: WordBox) -> Role {
  Role { from: box.from, to: box.to, joins_on: box.pieces.size > 0 and box.pieces[0].joins_on }
}

proof fn continues_after_piece(frame: Frame, from: Size, piece: Piece, to: Size, rest: [Piece]) {
  require is_true_link(frame.junctions, from, piece, to)
  claim frame.junctions[from].continuations.has([piece] + rest)
    == frame.junctions[to].continuations.has(rest)
}

proof fn continues_after(frame: Frame, from: Size, pieces: [Piece], to: Size, rest: [Piece]) {
  decreases pieces.size
  require from < frame.junctions.size, to < frame.junctions.size, frame.leads(from, pieces, to)
  claim frame.junctions[from].continuations.has(pieces + rest)
    == frame.junctions[to].continuations.has(rest)

  if pieces.size > 0
      and frame.boxes.first_where(
        box => box.from.has(from)
          and box.pieces.has(pieces[0])
          and frame.leads(box.to, pieces[1..], to)
      ) is some(box) {
    continues_after_piece(frame, from, pieces[0], box.to, pieces[1..] + rest)
    continues_after(frame, box.to, pieces[1..], to, rest)
  }
}
