// A comparison decides that a piece is on one side of a reference if every chain that joins the two
// uses it. One search from the reference finds those comparisons for all the pieces at once.
import ./chains { Chain, Link, Toward, joins }
import ./comparison { PieceId }

// The pieces that a search has reached, each with the numbers of the comparisons that decide it.
pub type Deciders = Map<PieceId, Set<Int>>

// A chain of any length, since a proof can't otherwise add a link to one that it's been given.
pub spec data Route { chain: Chain }

pub spec fn leaves_out(chain: [Link], number: Int) -> Bool {
  every link in chain { link.comparison.number != number }
}

// Whether some chain joins the two without the comparison that has this number.
pub spec fn has_way_round(
  links: [Link],
  start: PieceId,
  toward: Toward,
  end: PieceId,
  number: Int,
) -> Bool {
  any route: Route {
    joins(route.chain, links, start, toward, end) and leaves_out(route.chain, number)
  }
}

pub spec fn can_spare(found: Deciders, piece: PieceId, number: Int) -> Bool {
  found.get(piece) is some(numbers) and not numbers.has(number)
}

// Whether each piece's deciders are just the comparisons that have no way round.
pub spec fn are_exact(found: Deciders, links: [Link], start: PieceId, toward: Toward) -> Bool {
  every piece: PieceId {
    every number: Int {
      can_spare(found, piece, number) == has_way_round(links, start, toward, piece, number)
    }
  }
}

// Whether each comparison that the search has spared a piece has a real way round it.
spec fn are_real(found: Deciders, links: [Link], start: PieceId, toward: Toward) -> Bool {
  every piece: PieceId {
    every number: Int {
      if can_spare(found, piece, number) { has_way_round(links, start, toward, piece, number) }
    }
  }
}

// Whether following this link would teach the search nothing new.
spec fn is_followed(found: Deciders, link: Link, toward: Toward) -> Bool {
  every number: Int {
    if can_spare(found, link.near_end(toward), number) and number != link.comparison.number {
      can_spare(found, link.far_end(toward), number)
    }
  }
}

pub fn find_deciders(links: [Link], start: PieceId, toward: Toward) -> Deciders {
  claim are_exact(result, links, start, toward)

  var found = Deciders()
  found[start] = Set()
  prove every number: Int { has_way_round(links, start, toward, start, number) } by {
    is_a_way_round(Route { chain: [] }, links, start, toward, start, number)
  }

  loop {
    invariant are_real(found, links, start, toward)
    invariant every number: Int { can_spare(found, start, number) }

    var has_changed = false
    for at, link in links {
      invariant are_real(found, links, start, toward)
      invariant every number: Int { can_spare(found, start, number) }
      invariant has_changed or every done in links[..at] { is_followed(found, done, toward) }

      if fewer_deciders(found, link, toward) is some(numbers) {
        prove every number: Int {
          numbers.has(number) or has_way_round(links, start, toward, link.far_end(toward), number)
        } by {
          if can_spare(found, link.near_end(toward), number) and number != link.comparison.number {
            a_way_round_goes_on(links, start, toward, link, number)
          }
        }

        found[link.far_end(toward)] = numbers
        has_changed = true
      }
    }

    if not has_changed { break }
  }

  prove every piece: PieceId {
    every number: Int {
      every route: Route {
        if joins(route.chain, links, start, toward, piece) and leaves_out(route.chain, number) {
          can_spare(found, piece, number)
        }
      }
    }
  } by {
    no_way_round_is_missed(found, route, links, start, toward, piece, number)
  }

  found
}

// A way in by this link needs the link, and all that decides its near end. So nothing else decides
// its far end. It's none if that's no news.
fn fewer_deciders(found: Deciders, link: Link, toward: Toward) -> Set<Int>? {
  claim if result is none { is_followed(found, link, toward) }
  claim if result is some(numbers) {
    every number: Int {
      (not numbers.has(number))
        == (can_spare(found, link.far_end(toward), number)
          or (can_spare(found, link.near_end(toward), number) and number != link.comparison.number))
    }
  }

  near = try found.get(link.near_end(toward))
  own = link.comparison.number
  known = found.get(link.far_end(toward)) else {
    var needed = near
    needed.add(own)
    return needed
  }

  if known.all(number => number == own or near.has(number)) { return none }
  known.filter(number => number == own or near.has(number))
}

proof fn is_a_way_round(
  route: Route,
  links: [Link],
  start: PieceId,
  toward: Toward,
  end: PieceId,
  number: Int,
) {
  require joins(route.chain, links, start, toward, end) and leaves_out(route.chain, number)
  claim has_way_round(links, start, toward, end, number)
}

proof fn a_way_round_goes_on(
  links: [Link],
  start: PieceId,
  toward: Toward,
  link: Link,
  number: Int,
) {
  require has_way_round(links, start, toward, link.near_end(toward), number)
  require links.has(link) and link.comparison.number != number
  claim has_way_round(links, start, toward, link.far_end(toward), number)

  prove every route: Route {
    if joins(route.chain, links, start, toward, link.near_end(toward))
        and leaves_out(route.chain, number) {
      has_way_round(links, start, toward, link.far_end(toward), number)
    }
  } by {
    longer = if toward == :opaque { route.chain + [link] } else { [link] + route.chain }
    is_a_way_round(Route { chain: longer }, links, start, toward, link.far_end(toward), number)
  }
}

proof fn no_way_round_is_missed(
  found: Deciders,
  route: Route,
  links: [Link],
  start: PieceId,
  toward: Toward,
  end: PieceId,
  number: Int,
) {
  require can_spare(found, start, number)
    and every link in links { is_followed(found, link, toward) }
  require joins(route.chain, links, start, toward, end) and leaves_out(route.chain, number)
  claim can_spare(found, end, number)
  decreases route.chain.size

  chain = route.chain
  if chain.is_empty() { return }
  (rest, last) = if toward == :opaque {
    (chain[..chain.size - 1], chain[chain.size - 1])
  } else {
    (chain[1..], chain[0])
  }

  no_way_round_is_missed(
    found,
    Route { chain: rest },
    links,
    start,
    toward,
    last.near_end(toward),
    number,
  )
}
