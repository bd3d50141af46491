// Stacks interchangeable pieces in boxes, and says what a learner can read from them.
part proofs/frame

import ./junctions { Junction, Link, is_true_link, is_unambiguous }
import ./sentence { Piece, Sentence }

// A learner comes from any of the junctions in `from`, picks one piece and goes on to `to`.
pub data WordBox { from: List<Size>, pieces: List<Piece>, to: Size }

pub type Frame { pub readonly junctions: List<Junction>, pub readonly boxes: List<WordBox> }
  claim @junctions.size > 0 and @junctions[0].continuations.size > 0
  claim every box in @boxes {
    every from in box.from {
      every piece in box.pieces { is_true_link(@junctions, from, piece, box.to) }
    }
  }
  claim every at, junction in @junctions {
    every rest in junction.continuations {
      rest.size == 0 or any box in @boxes { box.from.has(at) and box.pieces.has(rest[0]) }
    }
  }
  // Nothing leads back to the start, and each other junction lies on the way to a sentence.
  claim every box in @boxes { box.to > 0 }
  claim every at in 1..@junctions.size {
    @junctions[at].continuations.size > 0 and any box in @boxes {
      box.to == at and any from in box.from { from < at }
    }
  }
  // From any junction, there's at most one way to read a given piece.
  claim every box in @boxes { is_tidy(box) }
  claim have_no_overlap(@boxes)

pub spec fn has_no_repeat<T: Exact>(items: [T]) -> Bool { items.all_distinct(item => item) }

// A card draws one knob for the whole box, so its pieces have to agree on `joins_on`.
pub spec fn is_tidy(box: WordBox) -> Bool {
  box.from.size > 0
    and box.pieces.size > 0
    and has_no_repeat(box.from)
    and has_no_repeat(box.pieces)
    and every piece in box.pieces { piece.joins_on == box.pieces[0].joins_on }
}

spec fn overlap(one: WordBox, other: WordBox) -> Bool {
  (any from in one.from { other.from.has(from) })
    and any piece in one.pieces { other.pieces.has(piece) }
}

spec fn have_no_overlap(boxes: [WordBox]) -> Bool {
  every at, box in boxes {
    every earlier in boxes[..at] { not overlap(earlier, box) }
  }
}

pub fn Frame.sentences(self) -> [Sentence] { @junctions[0].continuations }

pub fn Frame.can_stop_at(self, junction: Size) -> Bool {
  @junctions[junction].continuations.any(rest => rest.is_empty())
}

// Reports whether a learner at a junction can read `rest`, a box at a time, and then stop.
pub spec fn Frame.reads_from(self, junction: Size, rest: [Piece]) -> Bool {
  decreases rest.size

  if rest.size == 0 { return junction < @junctions.size and @can_stop_at(junction) }
  any box in @boxes {
    box.from.has(junction) and box.pieces.has(rest[0]) and @reads_from(box.to, rest[1..])
  }
}

pub spec fn Frame.reads(self, sentence: [Piece]) -> Bool { @reads_from(0, sentence) }

// Returns the junctions that each piece comes from, for each junction that it leads to.
fn sources_of(links: [Link]) -> Map<(Piece, Size), List<Size>> {
  proved require is_unambiguous(links)
  claim every _, sources in result { sources.size > 0 and has_no_repeat(sources) }
  claim every key, sources in result {
    every from in sources { links.has(Link { from, piece: key.0, to: key.1 }) }
  }

  claim every link in links {
    result.get((link.piece, link.to)) is some(sources) and sources.has(link.from)
  }

  var sources = Map<(Piece, Size), List<Size>>()
  for at, link in links {
    invariant every _, listed in sources { listed.size > 0 and has_no_repeat(listed) }
    invariant every key, listed in sources {
      every from in listed { links[..at].has(Link { from, piece: key.0, to: key.1 }) }
    }

    sources.get_or_insert((link.piece, link.to), []).push(link.from)
  }

  sources
}

// Pieces are interchangeable if all of this is the same. It includes `joins_on` because a card
// shows that by the shape of the whole box.
data Role { from: List<Size>, to: Size, joins_on: Bool }

fn pieces_by_role(sources: Map<(Piece, Size), List<Size>>) -> Map<Role, List<Piece>> {
  claim every _, pieces in result { pieces.size > 0 and has_no_repeat(pieces) }
  claim every role, pieces in result {
    every piece in pieces {
      sources.get((piece, role.to)) == role.from and piece.joins_on == role.joins_on
    }
  }

  claim every key, from in sources {
    result.get(Role { from, to: key.1, joins_on: key.0.joins_on }) is some(pieces)
      and pieces.has(key.0)
  }

  var stacks = Map<Role, List<Piece>>()
  for (piece, to), from in sources {
    invariant every _, pieces in stacks { pieces.size > 0 and has_no_repeat(pieces) }
    invariant every role, pieces in stacks {
      every stacked in pieces { not _rest.has((stacked, role.to)) }
    }

    stacks.get_or_insert(Role { from, to, joins_on: piece.joins_on }, []).push(piece)
  }

  stacks
}

fn stack(links: [Link]) -> List<WordBox> {
  proved require is_unambiguous(links)
  claim every box in result { is_tidy(box) }
  claim have_no_overlap(result)
  claim every box in result {
    every from in box.from {
      every piece in box.pieces { links.has(Link { from, piece, to: box.to }) }
    }
  }

  claim every link in links {
    any box in result {
      box.from.has(link.from) and box.pieces.has(link.piece) and box.to == link.to
    }
  }

  stacks = pieces_by_role(sources_of(links))
  var boxes = List<WordBox>()
  for role, pieces in stacks {
    invariant boxes.all_distinct(box => role_of(box))

    boxes.push(WordBox { from: role.from, pieces, to: role.to })
  }

  prove every one in boxes {
    every other in boxes {
      every from in one.from {
        every piece in one.pieces {
          if other.from.has(from) and other.pieces.has(piece) { role_of(one) == role_of(other) }
        }
      }
    }
  }

  boxes
}

pub fn Frame.of(sentences: [Sentence]) -> Frame {
  require sentences.size > 0
  claim never panics
  claim terminates
  claim result.sentences() == sentences

  network = junctions.merge(sentences)
  Frame { boxes: stack(network.links), junctions: network.junctions }
}

// A frame's paths spell exactly its sentences.
pub proof fn reads_its_sentences(frame: Frame, sentence: [Piece]) {
  claim frame.reads(sentence) == frame.sentences().has(sentence)

  reads_continuations(frame, 0, sentence)
}

// Reports whether a learner can get from one junction to another by reading `pieces`.
pub spec fn Frame.leads(self, from: Size, pieces: [Piece], to: Size) -> Bool {
  decreases pieces.size

  if pieces.size == 0 { return from == to }
  any box in @boxes {
    box.from.has(from) and box.pieces.has(pieces[0]) and @leads(box.to, pieces[1..], to)
  }
}

// However a learner got to a box, an ending that suits one of its pieces suits them all.
pub proof fn pieces_in_a_box_are_interchangeable(
  frame: Frame,
  box: WordBox,
  beginning: [Piece],
  one: Piece,
  other: Piece,
  ending: [Piece],
) {
  require frame.boxes.has(box), box.pieces.has(one), box.pieces.has(other)
  require any junction in box.from { frame.leads(0, beginning, junction) }
  claim frame.sentences().has(beginning + [one] + ending)
    == frame.sentences().has(beginning + [other] + ending)

  if box.from.first_where(junction => frame.leads(0, beginning, junction)) is some(junction) {
    // Each sentence is approved just when `ending` continues from the junction after the box.
    continues_after(frame, 0, beginning, junction, [one] + ending)
    continues_after(frame, 0, beginning, junction, [other] + ending)
    continues_after_piece(frame, junction, one, box.to, ending)
    continues_after_piece(frame, junction, other, box.to, ending)
  }
}
