// Judgments conflict when they go round in a circle, so that a piece would be clearer than itself.
// The shortest circle is a pair that was judged one way and then the other.
import ./chains { Chain, Link, explore, is_chain, is_strict }
import ./comparison { Comparison, PieceId, Truth, is_right }

pub spec fn is_circle(chain: [Link], links: [Link]) -> Bool {
  is_strict(chain) and is_chain(chain, links, chain[0].from, chain[0].from)
}

pub spec fn has_no_circle(links: [Link]) -> Bool {
  every chain: Chain { not is_circle(chain, links) }
}

// Each piece on a circle begins one of its links, which is how the page names them.
pub spec fn passes_through(circle: [Link], id: PieceId) -> Bool {
  any link in circle { link.from == id }
}

// Whether any of the conflicts rests on a comparison of these two pieces.
pub fn is_disputed(conflicts: [Chain], one: PieceId, other: PieceId) -> Bool {
  claim result == any circle in conflicts {
    any link in circle {
      (link.from, link.to) == (one, other) or (link.to, link.from) == (one, other)
    }
  }

  conflicts.any(circle => circle.any(link => link.comparison.is_between(one, other)))
}

// Reads the links in the order that they were made, and sets aside each that would close a circle.
// No later circle is traced through a link that was set aside. A slip that was accepted can still
// be in several conflicts, if several later answers contradict it.
pub fn find_conflicts(links: [Link]) -> List<Chain> {
  claim every circle in result { is_circle(circle, links) }
  claim if result.is_empty() { has_no_circle(links) }

  // No circle goes unnoticed, however many there are: each has a pair that's in a reported one.
  claim every chain: Chain {
    if is_circle(chain, links) {
      any link in chain { is_disputed(result, link.from, link.to) }
    }
  }

  var accepted = List<Link>(), conflicts = List<Chain>()
  for at, link in links {
    invariant every earlier in accepted { links.has(earlier) }
    invariant every circle in conflicts { is_circle(circle, links) }

    // What's accepted has no circle, so any circle has a link that was set aside, and is disputed.
    invariant has_no_circle(accepted)
    invariant every done in links[..at] {
      accepted.has(done) or is_disputed(conflicts, done.from, done.to)
    }

    if way_back(accepted, link) is some(chain) {
      if not is_reported(conflicts, link) { conflicts.push(chain + [link]) }
    } else {
      accepted.push(link)
    }
  }

  prove every chain: Chain {
    if is_circle(chain, links) {
      any link in chain { is_disputed(conflicts, link.from, link.to) }
    }
  } by {
    prove not is_circle(chain, accepted)
  }

  conflicts
}

// Giving the same troublesome answer twice doesn't make a second conflict.
fn is_reported(conflicts: [Chain], link: Link) -> Bool {
  conflicts.any(circle => circle.last()?.comparison.agrees_with(link.comparison) else false)
}

// A search is slow, and most links need none. One can close a circle only if earlier links lead to
// it and on from it, and it isn't just an earlier one again, as a check usually is.
fn may_close_a_circle(earlier: [Link], link: Link) -> Bool {
  earlier.any(other => other.to == link.from)
    and earlier.any(other => other.from == link.to)
    and not earlier.any(other => says_the_same(other, link))
}

fn says_the_same(one: Link, other: Link) -> Bool {
  one.from == other.from and one.to == other.to and one.is_strict() == other.is_strict()
}

proof fn no_search_is_wrongly_skipped(earlier: [Link], link: Link, chain: Chain) {
  require has_no_circle(earlier) and is_circle(chain, earlier + [link])
  claim may_close_a_circle(earlier, link)

  prove not is_circle(chain, earlier)

  at = chain.find(link) else return

  // Its neighbors on the circle lead to it and on from it.
  prove earlier.has(chain[if at == 0 { chain.size - 1 } else { at - 1 }])
  prove earlier.has(chain[if at == chain.size - 1 { 0 } else { at + 1 }])

  // An earlier link that said the same would have closed this circle already.
  if earlier.first_where(other => says_the_same(other, link)) is some(twin) {
    older = chain.map(other => if other == link { twin } else { other })
    prove every i in 0..chain.size { says_the_same(older[i], chain[i]) and earlier.has(older[i]) }
    prove is_strict(older)
    prove is_chain(older, earlier, older[0].from, older[0].from)
    prove is_circle(older, earlier)
  }
}

// The chain of earlier links that this one contradicts, if there is one.
fn way_back(earlier: [Link], link: Link) -> Chain? {
  proved require has_no_circle(earlier)
  claim if result is some(chain) {
    is_chain(chain, earlier, link.to, link.from) and (link.is_strict() or is_strict(chain))
  }

  claim if result is none { has_no_circle(earlier + [link]) }

  if not may_close_a_circle(earlier, link) {
    prove every chain: Chain { not is_circle(chain, earlier + [link]) } by {
      if is_circle(chain, earlier + [link]) { no_search_is_wrongly_skipped(earlier, link, chain) }
    }

    return none
  }

  reach = explore(earlier, link.to, :opaque)
  if reach.get(link.from) is some(chain) and (link.is_strict() or is_strict(chain)) { return chain }

  prove every chain: Chain { not is_circle(chain, earlier + [link]) } by {
    closes_no_circle(reach, earlier, link, chain)
  }

  none
}

proof fn closes_no_circle(reach: chains.Reach, earlier: [Link], link: Link, chain: [Link]) {
  require has_no_circle(earlier) and not is_circle(chain, earlier)
  require reach.has(link.to) and not is_strict(reach[link.to])
  require every known in earlier + [link] { chains.is_followed(reach, known, :opaque) }
  claim not is_circle(chain, earlier + [link])

  if not is_circle(chain, earlier + [link]) { return }
  at = chain.find(link) else return

  // Starting just after the new link turns the circle into one that the search would have seen.
  turned = chain[at + 1..] + chain[..at + 1]

  // It uses the same links in the same order, so it is still a chain, and still strict.
  prove is_chain(turned, earlier + [link], link.to, link.to)
  prove is_strict(turned)
  chains.nothing_is_missed(reach, turned, earlier + [link], link.to, :opaque, link.to)
}

// The grader is never accused falsely: however cloudy the pieces are, a conflict has a wrong
// answer.
pub proof fn a_conflict_has_a_mistake(circle: [Link], links: [Link], truth: Truth) {
  require is_circle(circle, links)
  claim any link in circle { not is_right(link.comparison, truth) }

  if every link in circle { is_right(link.comparison, truth) } {
    chains.chain_is_sound(circle, links, circle[0].from, circle[0].from, truth)
  }
}
