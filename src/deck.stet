// Splits a collection of sentences into frames that each fit on a card, untangled.
part proofs/deck

import ./diagram { Diagram, Rows }
import ./frame { Frame, WordBox, has_no_repeat, pieces_after }
import ./junctions { is_true_link }
import ./lesson { Lesson }
import ./sentence { Piece, Sentence }
import ./topics { Topics }

pub type Card { pub readonly frame: Frame, pub readonly diagram: Diagram }
  claim every sentence: Sentence {
    @diagram.paths(sentence) == Int(@frame.sentences().has(sentence))
  }

// Returns none if the sentences are too many or too tangled for one card.
fn Card.of(sentences: [Sentence], rows: Rows) -> Card? {
  require sentences.size > 0
  claim if result is some(card) {
    card.frame.sentences() == sentences and card.diagram.fits_in(rows)
  }

  merged = Frame.of(sentences)
  Card { diagram: try diagram.arrange(merged, rows), frame: merged }
}

// The number that's printed on the card.
pub fn Card.sentence_count(self) -> Int { @frame.sentences().size }

// All of a card's sentences are in the same topic, so any of them will tell which.
pub fn Card.topic(self, topics: Topics) -> Text? { topics.name_for(@frame.sentences()[0]) }

// Reports whether a card has only the lesson's sentences, and none of them twice.
pub spec fn Card.is_from(self, lesson: Lesson) -> Bool {
  every sentence: Sentence {
    @frame.sentences().count_of(sentence) <= Int(lesson.translations.has(sentence))
  }
}

fn Card.piece_count(self) -> Int { @frame.boxes.sum(box => box.pieces.size) }

// Pieces that lead to the same junction are one branch, or several even shares if they're too many
// for a column.
data Branch { to: Size, share: Int }

// Groups the pieces that can come after a junction by where they lead.
fn pieces_by_target(merged: Frame, junction: Size) -> Map<Size, List<Piece>> {
  claim is_grouped(merged.boxes, junction, result)

  var groups = Map<Size, List<Piece>>()
  for at, box in merged.boxes {
    invariant is_grouped(merged.boxes[..at], junction, groups)

    if box.from.has(junction) {
      proof has_new_pieces(merged, at, junction, groups)
      groups.get_or_insert(box.to, []).extend(box.pieces)
    }
  }

  groups
}

// Divides `count` pieces evenly into the fewest shares that fit, and says which one a piece is in.
fn share_of(at: Size, count: Size, rows: Rows) -> Int {
  require at < count
  claim never panics
  claim if at == 0 { result == 0 }
  claim if at == count - 1 and count > rows { result > 0 }

  Int(i128(at) * count.ceil_div(rows) / count)
}

fn branches_from(merged: Frame, junction: Size, rows: Rows) -> Map<Piece, Branch> {
  claim are_branches_from(merged, junction, rows, result)

  var branches = Map<Piece, Branch>()
  groups = pieces_by_target(merged, junction)
  proof groups_are_apart(merged, junction, groups)
  for to, pieces in groups {
    invariant every piece, branch in branches {
      groups.get(branch.to) is some(group) and group.has(piece)
    }

    invariant every target, group in groups {
      _rest.has(target) or is_shared_out(group, target, rows, branches)
    }

    spec before = branches
    for at, piece in pieces {
      invariant every other: Piece {
        pieces.has(other) or branches.get(other) == before.get(other)
      }

      invariant every added, branch in branches {
        before.get(added) == branch or (branch.to == to and pieces.has(added))
      }

      invariant every done in 0..at {
        branches.get(pieces[done]) == Branch { to, share: share_of(done, pieces.size, rows) }
      }

      branches[piece] = Branch { to, share: share_of(at, pieces.size, rows) }
    }
  }

  proof shares_are_branches(merged, junction, rows, groups, branches)
  branches
}

spec fn times_in(parts: [List<Sentence>], sentence: Sentence) -> Int {
  parts.sum(part => part.count_of(sentence))
}

// Groups sentences by the branch that they take after `depth` pieces, or by stopping there.
fn by_branch(
  sentences: [Sentence],
  depth: Size,
  branches: Map<Piece, Branch>,
) -> List<List<Sentence>> {
  proved require every sentence in sentences {
    sentence.size <= depth or branches.has(sentence[depth])
  }

  claim if result.size <= 1 { go_one_way(sentences, depth, branches) }
  claim every sentence: Sentence { times_in(result, sentence) == sentences.count_of(sentence) }
  claim result.sum(part => part.size) == sentences.size and every part in result { part.size > 0 }

  var parts = Map<Branch?, List<Sentence>>()
  for at, next in sentences {
    invariant every done in sentences[..at] { parts.has(branch_of(done, depth, branches)) }
    invariant parts.values().sum(part => part.size) == at
      and every _, part in parts { part.size > 0 }
    invariant every sentence: Sentence {
      parts.values().sum(part => part.count_of(sentence)) == sentences[..at].count_of(sentence)
    }

    parts.get_or_insert(next.get(depth).map(piece => branches[piece]), []).push(next)
  }

  parts.values()
}

// Divides sentences at the first place where their paths part.
fn divide(merged: Frame, rows: Rows) -> List<List<Sentence>> {
  proved require not is_short_row(merged, rows)
  claim every sentence: Sentence {
    times_in(result, sentence) == merged.sentences().count_of(sentence)
  }

  claim result.size > 1 and every part in result { part.size > 0 }
  claim result.sum(part => part.size) == merged.sentences().size

  var junction: Size = 0
  loop {
    // Junctions are numbered as they're reached, so until the paths part, the nth follows n pieces.
    invariant is_row_up_to(merged, rows, junction) and all_pass_through(merged, junction)
    decreases merged.junctions.size - junction

    branches = branches_from(merged, junction, rows)
    proof has_every_branch(merged, junction, rows, branches)
    parts = by_branch(merged.sentences(), junction, branches)
    if parts.size > 1 { return parts }

    proof row_goes_on(merged, junction, rows, branches)
    junction += 1
  }
}

// Looking through every card would take quadratic time, and related parts arrive close together.
const cards_to_try = 24

data Offer { at: Size, joined: Card, added_pieces: Int }

// Adds a part to the recent card that it shares the most pieces with, or else gives it its own.
fn place(edit cards: List<Card>, take part: Card, rows: Rows) {
  proved require all_fit(cards, rows) and part.diagram.fits_in(rows)
  claim all_fit(cards, rows)
  claim every sentence: Sentence {
    times_on(cards, sentence)
      == times_on(old cards, sentence) + (old part).frame.sentences().count_of(sentence)
  }

  var best: Offer? = none
  for at in max(cards.size - cards_to_try, 0)..cards.size {
    joined = Card.of(cards[at].frame.sentences() + part.frame.sentences(), rows) else continue
    added_pieces = joined.piece_count() - cards[at].piece_count()
    if best is some(offer) and offer.added_pieces <= added_pieces { continue }
    best = Offer { at, joined, added_pieces }
  }

  if best is some(offer) { cards[offer.at] = offer.joined } else { cards.push(part) }
}

spec fn times_on(cards: [Card], sentence: Sentence) -> Int {
  cards.sum(card => card.frame.sentences().count_of(sentence))
}

spec fn all_fit(cards: [Card], rows: Int) -> Bool {
  every card in cards { card.diagram.fits_in(rows) }
}

fn split(sentences: [Sentence], rows: Rows) -> List<Card> {
  claim all_fit(result, rows)
  claim every sentence: Sentence { times_on(result, sentence) == sentences.count_of(sentence) }

  if sentences.is_empty() { return [] }
  var cards = List<Card>(), waiting: List<List<Sentence>> = [sentences]
  while waiting.pop() is some(part) {
    invariant every waits in waiting { waits.size > 0 }
    decreases waiting.sum(waits => 2 * waits.size - 1)
    invariant every sentence: Sentence {
      times_on(cards, sentence) + times_in(waiting, sentence) == sentences.count_of(sentence)
    }

    merged = Frame.of(part)
    match diagram.arrange(merged, rows) {
      some(arranged) => place(edit cards, Card { frame: merged, diagram: arranged }, rows)
      none => waiting.append(divide(merged, rows).reversed())
    }
  }

  cards
}

// A long sentence makes a wide frame, which would shrink any short ones that shared it.
fn is_long(sentence: Sentence) -> Bool { sentence.size > 10 }

// A sentence of more than ten pieces is on a later card than any sentence of ten or fewer.
spec fn long_ones_come_last(cards: [Card]) -> Bool {
  every at, card in cards {
    every other_at, other_card in cards {
      every long in card.frame.sentences() {
        every short in other_card.frame.sentences() {
          if long.size > 10 and short.size <= 10 { at > other_at }
        }
      }
    }
  }
}

fn split_by_length(sentences: [Sentence], rows: Rows) -> List<Card> {
  claim all_fit(result, rows) and long_ones_come_last(result)
  claim every sentence: Sentence { times_on(result, sentence) == sentences.count_of(sentence) }

  short = sentences.filter(sentence => not is_long(sentence))
  long = sentences.filter(is_long)
  (short_cards, long_cards) = (split(short, rows), split(long, rows))
  proof has_only(short_cards, short)
  proof has_only(long_cards, long)
  short_cards + long_cards
}

// A sentence is on an earlier card than any of a later topic, and than any long one of its own
// topic if it's short itself.
spec fn are_in_order(cards: [Card], topics: Topics) -> Bool {
  every at, card in cards {
    every other_at, other_card in cards {
      every one in card.frame.sentences() {
        every other in other_card.frame.sentences() {
          (rank, other_rank) = (topics.rank_of(one), topics.rank_of(other))
          if rank < other_rank or (rank == other_rank and one.size <= 10 and other.size > 10) {
            at < other_at
          }
        }
      }
    }
  }
}

fn split_by_topic(sentences: [Sentence], topics: Topics, rows: Rows) -> List<Card> {
  claim all_fit(result, rows) and are_in_order(result, topics)
  claim every sentence: Sentence { times_on(result, sentence) == sentences.count_of(sentence) }

  var cards = List<Card>()
  groups = topics.group(sentences)
  for rank, group in groups {
    invariant all_fit(cards, rows) and are_in_order(cards, topics)
    invariant every card in cards {
      every sentence in card.frame.sentences() { topics.rank_of(sentence) < rank }
    }

    invariant every sentence: Sentence {
      times_on(cards, sentence) == times_in(groups[..rank], sentence)
    }

    own_cards = split_by_length(group, rows)
    proof has_only(own_cards, group)
    cards.append(own_cards)
  }

  cards
}

pub fn deal(lesson: Lesson, rows: Rows) -> List<Card> {
  proved require lesson.translations.size > 0

  // On all of the cards together, an approved sentence has just one path, and nothing else has any.
  claim every sentence: Sentence {
    result.sum(card => card.diagram.paths(sentence)) == Int(lesson.translations.has(sentence))
  }

  // A card's number counts a list that has what can be read on the card once each, and no more.
  claim every card in result {
    card.sentence_count() == card.frame.sentences().size and every sentence: Sentence {
      card.frame.sentences().count_of(sentence) == Int(card.frame.reads(sentence))
        and card.frame.sentences().count_of(sentence) == card.diagram.paths(sentence)
    }
  }

  claim every card in result { card.is_from(lesson) }
  claim are_in_order(result, lesson.topics)

  // Nothing that can be read on a card belongs to another topic than the one that's printed on it.
  claim every card in result {
    every sentence: Sentence {
      if card.diagram.paths(sentence) > 0 {
        lesson.topics.name_for(sentence) == card.topic(lesson.topics)
      }
    }
  }

  // No column of any card holds more than `rows` pieces.
  claim all_fit(result, rows)

  // Splitting always ends. It could only panic on a count of pieces that overflows 64 bits.
  claim terminates
  claim never panics except [prelude.Slice.sum]

  cards = split_by_topic(lesson.translations.keys(), lesson.topics, rows)

  prove every sentence: Sentence { is_read_as_listed(cards, sentence) } by {
    read_as_listed(cards, sentence)
  }

  cards
}

// Meanings never change the boxes, the counts or which card a sentence is on.
pub proof fn meanings_are_ignored(one: Lesson, other: Lesson, rows: Rows) {
  require one.translations.size > 0 and identical(one.translations, other.translations)
  require identical(one.topics, other.topics)
  claim identical(deal(one, rows), deal(other, rows))
}

spec fn is_read_as_listed(cards: [Card], sentence: Sentence) -> Bool {
  cards.sum(card => card.diagram.paths(sentence)) == times_on(cards, sentence)
    and every card in cards {
      card.frame.sentences().count_of(sentence) == Int(card.frame.reads(sentence))
        and card.frame.sentences().count_of(sentence) == card.diagram.paths(sentence)
    }
}

proof fn read_as_listed(cards: [Card], sentence: Sentence) {
  decreases cards.size
  require times_on(cards, sentence) <= 1
  claim is_read_as_listed(cards, sentence)

  if cards.last() is some(last) {
    read_as_listed(cards[..cards.size - 1], sentence)
    frame.reads_its_sentences(last.frame, sentence)
  }
}

proof fn has_only(cards: [Card], sentences: [Sentence]) {
  require every sentence: Sentence { times_on(cards, sentence) == sentences.count_of(sentence) }
  claim every card in cards {
    every sentence in card.frame.sentences() { sentences.has(sentence) }
  }
}
