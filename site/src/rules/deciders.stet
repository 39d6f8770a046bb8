// A comparison decides that a piece is on one side of a reference if every chain that joins the two
// uses it. One search from the reference finds those comparisons for all the pieces at once.
import ./chains { Chain, Link, Toward, joins }
import ./comparison { PieceId }

// The pieces that a search has reached, each with the numbers of the comparisons that decide it.
pub type Deciders = Map<PieceId, Set<Int>>

pub spec fn leaves_out(chain: [Link], number: Int) -> Bool {
  every link in chain { link.comparison.number != number }
}

// Whether some chain joins the two without the comparison that has this number.
pub spec fn has_way_round(
  links: [Link],
  start: PieceId,
  toward: Toward,
  end: PieceId,
  number: Int,
) -> Bool {
  any chain: Chain { joins(chain, links, start, toward, end) and leaves_out(chain, number) }
}

spec fn can_spare(found: Deciders, piece: PieceId, number: Int) -> Bool {
  found.get(piece) is some(numbers) and not numbers.has(number)
}

pub fn find_deciders(links: [Link], start: PieceId, toward: Toward) -> Deciders {
  claim every piece: PieceId {
    every number: Int {
      can_spare(result, piece, number) == has_way_round(links, start, toward, piece, number)
    }
  }

  var found = Deciders()
  found[start] = Set()
  loop {
    var has_changed = false
    for link in links {
      if fewer_deciders(found, link, toward) is some(numbers) {
        found[link.far_end(toward)] = numbers
        has_changed = true
      }
    }

    if not has_changed { return found }
  }
}

// A way in by this link needs the link, and all that decides its near end. So nothing else decides
// its far end. It's none if that's no news.
fn fewer_deciders(found: Deciders, link: Link, toward: Toward) -> Set<Int>? {
  near = try found.get(link.near_end(toward))
  own = link.comparison.number
  known = found.get(link.far_end(toward)) else {
    var needed = near
    needed.add(own)
    return needed
  }

  if known.all(number => number == own or near.has(number)) { return none }
  known.filter(number => number == own or near.has(number))
}
