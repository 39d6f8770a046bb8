// A survey is what a tray's comparisons show: which of them conflict, and which side of each
// reference the rest put each piece on.
import ./chains {
  Chain, Link, Reach, Toward, explore, has_strict_link, is_chain, is_strict, links_of,
}
import ./comparison { Comparison, PieceId, Truth, is_right }
import ./conflicts { find_conflicts, has_no_circle, is_circle, is_disputed, passes_through }
import ./tray { Tray }

pub type Survey {
  pub readonly tray: Tray,
  pub readonly conflicts: List<Chain>,
  // The links that count as evidence.
  pub readonly trusted: List<Link>,
  // For each reference, the pieces that are known to lie on that side of it.
  toward_clear: List<Reach>,
  toward_opaque: List<Reach>,
}
  claim @conflicts == find_conflicts(links_of(@tray.comparisons))
  // A comparison counts unless it has been withdrawn, or its pair is part of a conflict.
  claim every link: Link {
    @trusted.has(link)
      == (@tray.comparisons.has(link.comparison)
        and not link.comparison.is_withdrawn
        and not is_disputed(@conflicts, link.from, link.to))
  }
  // What still counts never contradicts itself, however many conflicts there are.
  claim has_no_circle(@trusted)
  claim are_explored(@toward_clear, @tray.references, @trusted, :clear)
  claim are_explored(@toward_opaque, @tray.references, @trusted, :opaque)

spec fn are_explored(
  reaches: [Reach],
  references: [PieceId?],
  links: [Link],
  toward: Toward,
) -> Bool {
  reaches.size == references.size and every slot, reference in references {
    if reference is some(start) {
      chains.is_explored(reaches[slot], links, start, toward)
    } else {
      reaches[slot].is_empty()
    }
  }
}

fn explore_each(references: [PieceId?], links: [Link], toward: Toward) -> List<Reach> {
  claim are_explored(result, references, links, toward)

  var reaches = List<Reach>()
  for reference in references {
    reaches.push(if reference is some(start) { explore(links, start, toward) } else { Reach() })
  }

  reaches
}

pub fn Survey.new(tray: Tray) -> Survey {
  claim identical(result.tray, tray)

  links = links_of(tray.comparisons)
  found = find_conflicts(links)
  trusted = links.filter(link => not is_disputed(found, link.from, link.to))
  Survey {
    tray: copy tray,
    conflicts: found,
    toward_clear: explore_each(tray.references, trusted, :clear),
    toward_opaque: explore_each(tray.references, trusted, :opaque),
    trusted,
  }
}

// Whether the piece is held back from any grade.
pub fn Survey.is_in_conflict(self, id: PieceId) -> Bool {
  claim result == any circle in @conflicts { passes_through(circle, id) }

  @conflicts.any(circle => circle.any(link => link.comparison.involves(id)))
}

// Not too many are held back: each is on a circle of answers that still stand, and one of those
// has to be wrong.
pub proof fn a_piece_is_held_back_for_a_mistake(survey: Survey, id: PieceId, truth: Truth) {
  require survey.is_in_conflict(id)
  claim any circle in survey.conflicts {
    passes_through(circle, id)
      and is_circle(circle, links_of(survey.tray.comparisons))
      and any link in circle { not is_right(link.comparison, truth) }
  }

  if survey.conflicts.first_where(circle => passes_through(circle, id)) is some(circle) {
    conflicts.a_conflict_has_a_mistake(circle, links_of(survey.tray.comparisons), truth)
  }
}

// Nor too few: on any circle, listed or not, a pair is left out of the evidence, and both of its
// pieces are held back.
pub proof fn every_circle_holds_back_a_pair(survey: Survey, circle: Chain) {
  require is_circle(circle, links_of(survey.tray.comparisons))
  claim any link in circle {
    not survey.trusted.has(link)
      and survey.is_in_conflict(link.from)
      and survey.is_in_conflict(link.to)
  }
}

// A grader who made no mistake has nothing held back, and all of her answers count.
pub proof fn right_answers_all_count(survey: Survey, truth: Truth) {
  require every made in survey.tray.comparisons { made.is_withdrawn or is_right(made, truth) }
  claim survey.conflicts.is_empty()
  claim every id: PieceId { not survey.is_in_conflict(id) }
  claim every link in links_of(survey.tray.comparisons) { survey.trusted.has(link) }

  if survey.conflicts.first() is some(circle) {
    conflicts.a_conflict_has_a_mistake(circle, links_of(survey.tray.comparisons), truth)
  }
}

// Not every circle is listed. But if she has slipped just once and there's any circle, then the
// slip is held back, so all that still counts is right.
pub proof fn a_lone_slip_is_held_back(survey: Survey, slip: Comparison, truth: Truth) {
  require every made in survey.tray.comparisons {
    made.is_withdrawn or made == slip or is_right(made, truth)
  }

  require not has_no_circle(links_of(survey.tray.comparisons))
  claim every link in survey.trusted { is_right(link.comparison, truth) }

  if survey.conflicts.first() is some(circle) {
    conflicts.a_conflict_has_a_mistake(circle, links_of(survey.tray.comparisons), truth)
  }
}

// Whether this chain shows that the piece is cloudier than the reference in this slot.
pub spec fn Survey.shows_beyond(self, chain: [Link], slot: Int, id: PieceId) -> Bool {
  @tray.references.get(slot) is some(some(reference))
    and is_chain(chain, @trusted, reference, id)
    and is_strict(chain)
}

// Whether this chain shows that the piece is at least as clear as the reference in this slot.
pub spec fn Survey.shows_within(self, chain: [Link], slot: Int, id: PieceId) -> Bool {
  @tray.references.get(slot) is some(some(reference)) and is_chain(chain, @trusted, id, reference)
}

// The evidence that a piece is cloudier than a reference, if there is any.
pub fn Survey.beyond(self, slot: Int, id: PieceId) -> Chain? {
  claim if result is some(chain) { @shows_beyond(chain, slot, id) }
  claim if result is none {
    every chain: Chain { not @shows_beyond(chain, slot, id) }
  }

  reach = try @toward_opaque.get(slot)
  prove every chain: Chain {
    if @shows_beyond(chain, slot, id) { reach.has(id) and is_strict(reach[id]) }
  } by {
    if @tray.references[slot] is some(reference) {
      chains.nothing_is_missed(reach, chain, @trusted, reference, :opaque, id)
    }
  }

  found = try reach.get(id)
  if is_strict(found) { found } else { none }
}

// The evidence that a piece is at least as clear as a reference, if there is any.
pub fn Survey.within(self, slot: Int, id: PieceId) -> Chain? {
  claim if result is some(chain) { @shows_within(chain, slot, id) }
  claim if result is none {
    every chain: Chain { not @shows_within(chain, slot, id) }
  }

  reach = try @toward_clear.get(slot)
  prove every chain: Chain {
    if @shows_within(chain, slot, id) { reach.has(id) }
  } by {
    if @tray.references[slot] is some(reference) {
      chains.nothing_is_missed(reach, chain, @trusted, reference, :clear, id)
    }
  }

  reach.get(id)
}

// Once a piece is known to be cloudier than a reference, every chain between them shows it, since a
// chain of nothing but ties would close a circle.
pub proof fn any_chain_shows_beyond(survey: Survey, chain: [Link], slot: Int, id: PieceId) {
  require survey.beyond(slot, id) is not none
  require survey.tray.references.get(slot) is some(some(reference))
    and is_chain(chain, survey.trusted, reference, id)
  claim has_strict_link(chain)

  reach = survey.toward_opaque[slot]
  if survey.tray.references[slot] is some(reference) and not has_strict_link(chain) {
    prove not is_circle(reach[reference], survey.trusted)
    ties_run_both_ways(survey, reach, chain, reference, id)
  }
}

proof fn ties_run_both_ways(
  survey: Survey,
  reach: Reach,
  ties: [Link],
  from: PieceId,
  to: PieceId,
) {
  require every link in survey.trusted { chains.is_followed(reach, link, :opaque) }
  require is_chain(ties, survey.trusted, from, to) and not has_strict_link(ties)
  require reach.has(to) and is_strict(reach[to])
  claim reach.has(from) and is_strict(reach[from])

  if ties.is_empty() { return }
  ties_run_both_ways(survey, reach, ties[1..], ties[0].to, to)
  prove survey.trusted.has(Link { from: ties[0].to, to: from, comparison: ties[0].comparison })
}
