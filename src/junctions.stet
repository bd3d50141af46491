// Merges the beginnings and endings that sentences share.
//
// A junction is a place between two pieces. It's known by its continuations, which are the ways to
// finish an approved sentence from there. So sentences that begin alike pass through the same
// junctions, and two beginnings meet again exactly when they have the same continuations.
import ./sentence { Piece, Sentence }

pub data Junction { continuations: List<Sentence> }

// A piece that leads from one junction to another.
pub data Link { from: Size, piece: Piece, to: Size }

// Every sentence starts at the first junction.
pub data Network { junctions: List<Junction>, links: List<Link> }

// Reports whether `rests` are exactly what may come after `piece` in `sentences`.
pub spec fn follow(rests: [Sentence], piece: Piece, sentences: [Sentence]) -> Bool {
  (every rest in rests { sentences.has([piece] + rest) }) and every sentence in sentences {
    if sentence.size > 0 and sentence[0] == piece { rests.has(sentence[1..]) }
  }
}

pub spec fn is_true_link(junctions: [Junction], from: Int, piece: Piece, to: Int) -> Bool {
  0 <= from < junctions.size
    and 0 <= to < junctions.size
    and follow(junctions[to].continuations, piece, junctions[from].continuations)
}

// Reports whether every continuation of a junction, but for stopping there, has a link to begin it.
pub spec fn has_its_links(junction: Junction, at: Int, links: [Link]) -> Bool {
  every rest in junction.continuations {
    rest.size == 0 or any link in links { link.from == at and link.piece == rest[0] }
  }
}

// Reports whether each piece leaves a junction by one link at most.
pub spec fn is_unambiguous(links: [Link]) -> Bool {
  every at, link in links {
    every earlier in links[..at] { earlier.from != link.from or earlier.piece != link.piece }
  }
}

// No more junctions than this can come of one that has these continuations, itself included.
spec fn weight(continuations: [Sentence]) -> Int {
  claim result > 0

  1 + continuations.sum(rest => rest.size)
}

// Groups sentences by their first piece, and leaves that piece off.
fn by_first_piece(sentences: [Sentence]) -> Map<Piece, List<Sentence>> {
  claim every piece, rests in result { rests.size > 0 and follow(rests, piece, sentences) }
  claim every sentence in sentences { sentence.size == 0 or result.has(sentence[0]) }
  claim result.values().sum(rests => weight(rests)) < weight(sentences)

  var groups = Map<Piece, List<Sentence>>()
  for at, sentence in sentences {
    invariant groups.values().sum(rests => weight(rests)) < weight(sentences[..at])
    invariant every piece, rests in groups {
      rests.size > 0 and follow(rests, piece, sentences[..at])
    }

    invariant every done in sentences[..at] { done.size == 0 or groups.has(done[0]) }

    if sentence.size > 0 { groups.get_or_insert(sentence[0], []).push(sentence[1..]) }
  }

  groups
}

// Only the keys are sorted, so that the junctions keep the teacher's order.
type Register { junctions: List<Junction>, by_continuations: Map<List<Sentence>, Size> }
  claim @junctions.size > 0
  claim every key, at in @by_continuations {
    0 < at < @junctions.size and is_permutation(key, @junctions[at].continuations)
  }

// Returns the junction that has these continuations, which is added if it's new.
fn Register.junction_for(edit self, continuations: [Sentence]) -> Size {
  claim (old @junctions).is_prefix_of(@junctions)
  claim @junctions == old @junctions
    or (result == old @junctions.size
      and @junctions.size == result + 1
      and @junctions[result].continuations == continuations)
  claim 0 < result < @junctions.size
    and is_permutation(@junctions[result].continuations, continuations)

  key = continuations.sorted()
  if @by_continuations.get(key) is some(known) { return known }
  at = @junctions.size
  @junctions.push(Junction { continuations })
  @by_continuations[key] = at
  at
}

spec fn weight_from(junctions: [Junction], from: Int) -> Int {
  claim result >= 0

  if 0 <= from <= junctions.size {
    junctions[from..].sum(junction => weight(junction.continuations))
  } else {
    0
  }
}

pub fn merge(sentences: [Sentence]) -> Network {
  claim result.junctions.size > 0 and result.junctions[0].continuations == sentences
  claim every link in result.links {
    is_true_link(result.junctions, link.from, link.piece, link.to)
  }

  claim every at, junction in result.junctions { has_its_links(junction, at, result.links) }
  claim is_unambiguous(result.links)

  // Nothing leads back to the start, and each other junction lies on the way to a sentence.
  claim every link in result.links { link.to > 0 }
  claim every at in 1..result.junctions.size {
    result.junctions[at].continuations.size > 0
      and any link in result.links { link.from < at and link.to == at }
  }

  var register = Register {
    junctions: [Junction { continuations: sentences }],
    by_continuations: Map(),
  }

  var links = List<Link>(), from: Size = 0
  while from < register.junctions.size {
    invariant every link in links {
      is_true_link(register.junctions, link.from, link.piece, link.to)
    }

    invariant is_unambiguous(links) and every link in links { link.from < from }
    decreases weight_from(register.junctions, from)

    groups = by_first_piece(register.junctions[from].continuations)
    spec before = register.junctions
    spec var done = 0
    for piece, rests in groups {
      invariant before.is_prefix_of(register.junctions) and done + _rest.size() == groups.size
      invariant weight_from(register.junctions, from + 1)
        <= weight_from(before, from + 1) + groups.values()[..done].sum(group => weight(group))

      invariant is_unambiguous(links)
      invariant every link in links {
        link.from < from or (link.from == from and not _rest.has(link.piece))
      }

      to = register.junction_for(rests)
      prove is_true_link(register.junctions, from, piece, to)
      links.push(Link { from, piece, to })
      spec done += 1
    }

    from += 1
  }

  Network { junctions: register.junctions, links }
}
