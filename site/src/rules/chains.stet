// Comparisons join up: if A is clearer than B and B is clearer than C, then A is clearer than C.
// This file finds such chains, which are the evidence for every grade and every conflict.
import ./comparison { Comparison, PieceId, Truth, cloudiness, is_right }

// A comparison, read as "`from` is at least as clear as `to`". A tie can be read both ways.
pub data Link { from: PieceId, to: PieceId, comparison: Comparison }
  where comparison.is_between(from, to) and comparison.clearer() != to

// A chain always runs from its clearest piece to its cloudiest.
pub type Chain = List<Link>

pub type Toward = clear | opaque

pub fn Link.is_strict(self) -> Bool { @comparison.verdict != :alike }

// A strict chain shows that its first piece is clearer than its last, and not just as clear.
pub fn is_strict(chain: [Link]) -> Bool { chain.any(link => link.is_strict()) }

// The same, for a proof's chain, which may be longer than any that code can hold.
pub spec fn has_strict_link(chain: [Link]) -> Bool {
  any link in chain { link.is_strict() }
}

pub spec fn is_chain(chain: [Link], links: [Link], from: PieceId, to: PieceId) -> Bool {
  if chain.is_empty() { return from == to }

  chain[0].from == from
    and chain[chain.size - 1].to == to
    and (every i in 1..chain.size { chain[i - 1].to == chain[i].from })
    and (every link in chain { links.has(link) })
}

// The links of the comparisons that haven't been withdrawn, oldest first.
pub fn links_of(comparisons: [Comparison]) -> List<Link> {
  claim every link in result {
    comparisons.has(link.comparison) and not link.comparison.is_withdrawn
  }

  claim every link: Link {
    if comparisons.has(link.comparison) and not link.comparison.is_withdrawn { result.has(link) }
  }

  var links = List<Link>()
  for comparison in comparisons {
    if comparison.is_withdrawn { continue }
    (left, right) = (comparison.left, comparison.right)
    if comparison.verdict != :right_clearer {
      links.push(Link { from: left, to: right, comparison })
    }

    if comparison.verdict != :left_clearer {
      links.push(Link { from: right, to: left, comparison })
    }
  }

  links
}

// The pieces that a search has reached, each with the chain that joins it to the start.
pub type Reach = Map<PieceId, Chain>

pub fn Link.near_end(self, toward: Toward) -> PieceId {
  if toward == :opaque { @from } else { @to }
}

pub fn Link.far_end(self, toward: Toward) -> PieceId {
  if toward == :opaque { @to } else { @from }
}

pub spec fn joins(
  chain: [Link],
  links: [Link],
  start: PieceId,
  toward: Toward,
  end: PieceId,
) -> Bool {
  if toward == :opaque {
    is_chain(chain, links, start, end)
  } else {
    is_chain(chain, links, end, start)
  }
}

// Whether following this link would teach the search nothing new.
pub spec fn is_followed(reach: Reach, link: Link, toward: Toward) -> Bool {
  near = reach.get(link.near_end(toward)) else return true
  far = reach.get(link.far_end(toward)) else return false
  is_strict(far) or not (is_strict(near) or link.is_strict())
}

spec fn are_real(reach: Reach, links: [Link], start: PieceId, toward: Toward) -> Bool {
  every piece, chain in reach { joins(chain, links, start, toward, piece) }
}

// Whether a search has run to its end, and has found only real chains.
pub spec fn is_explored(reach: Reach, links: [Link], start: PieceId, toward: Toward) -> Bool {
  reach.has(start)
    and (every link in links { is_followed(reach, link, toward) })
    and are_real(reach, links, start, toward)
}

// Finds every piece that the links put on one side of `start`, or level with it.
pub fn explore(links: [Link], start: PieceId, toward: Toward) -> Reach {
  claim is_explored(result, links, start, toward)

  var reach = Reach()
  reach[start] = []
  loop {
    var has_grown = false
    for at, link in links {
      invariant reach.has(start) and are_real(reach, links, start, toward)
      invariant has_grown or every done in links[..at] { is_followed(reach, done, toward) }

      if better_chain(reach, link, toward) is some(chain) {
        prove joins(chain, links, start, toward, link.far_end(toward))
        reach[link.far_end(toward)] = chain
        has_grown = true
      }
    }

    if not has_grown { return reach }
  }
}

// The chain that this link offers to its far end, if that beats the one that's known. A strict
// chain says more than a loose one, and a short one is easier to check by eye.
fn better_chain(reach: Reach, link: Link, toward: Toward) -> Chain? {
  near = try reach.get(link.near_end(toward))
  if reach.get(link.far_end(toward)) is some(known) {
    would_be_strict = link.is_strict() or is_strict(near)
    is_better = if would_be_strict == is_strict(known) {
      near.size + 1 < known.size
    } else {
      would_be_strict
    }

    if not is_better { return none }
  }

  if toward == :opaque { near + [link] } else { [link] + near }
}

// If each comparison in a chain is right, so is what the chain says about its two ends.
pub proof fn chain_is_sound(
  chain: [Link],
  links: [Link],
  from: PieceId,
  to: PieceId,
  truth: Truth,
) {
  require is_chain(chain, links, from, to)
  require every link in chain { is_right(link.comparison, truth) }
  claim cloudiness(truth, from) <= cloudiness(truth, to)
  claim if has_strict_link(chain) { cloudiness(truth, from) < cloudiness(truth, to) }

  if chain.size > 0 { chain_is_sound(chain[1..], links, chain[0].to, to, truth) }
}

// A search that has followed every link misses no chain, and no strict one.
pub proof fn nothing_is_missed(
  reach: Reach,
  chain: [Link],
  links: [Link],
  start: PieceId,
  toward: Toward,
  end: PieceId,
) {
  require reach.has(start) and every link in links { is_followed(reach, link, toward) }
  require joins(chain, links, start, toward, end)
  claim reach.has(end)
  claim if is_strict(chain) or is_strict(reach[start]) { is_strict(reach[end]) }

  if chain.is_empty() { return }
  if toward == :opaque {
    nothing_is_missed(
      reach,
      chain[..chain.size - 1],
      links,
      start,
      toward,
      chain[chain.size - 1].from,
    )
  } else {
    nothing_is_missed(reach, chain[1..], links, start, toward, chain[0].to)
  }
}
