// A graded piece is firm against one of its grade's references if no single comparison decides
// which side of it the piece is on.
import ./chains { Link, Toward, has_strict_link, is_chain }
import ./comparison { PieceId, Truth, cloudiness, is_right }
import ./deciders { Deciders, Route, find_deciders, has_way_round, leaves_out }
import ./grading { standing_of }
import ./survey { Survey, any_chain_shows_beyond }

// Whichever comparison is left out, the rest that count still put the piece on its grade's side of
// the reference in this slot.
pub spec fn is_firm(survey: Survey, id: PieceId, grade: Int, slot: Int) -> Bool {
  every number: Int {
    any route: Route {
      leaves_out(route.chain, number) and supports(survey, route.chain, id, grade, slot)
    }
  }
}

// Whether this chain puts the piece on its grade's side of the reference in this slot.
spec fn supports(survey: Survey, chain: [Link], id: PieceId, grade: Int, slot: Int) -> Bool {
  survey.tray.references.get(slot) is some(some(reference))
    and if slot < grade {
      is_chain(chain, survey.trusted, reference, id) and has_strict_link(chain)
    } else {
      is_chain(chain, survey.trusted, id, reference)
    }
}

pub spec fn are_not_firm(slots: [Int], survey: Survey, id: PieceId, grade: Int) -> Bool {
  clearer = grade > 0 and not is_firm(survey, id, grade, grade - 1)
  cloudier = grade < survey.tray.references.size and not is_firm(survey, id, grade, grade)
  slots == (if clearer { [grade - 1] } else { [] }) + (if cloudier { [grade] } else { [] })
}

pub spec fn are_searched(searches: [Deciders], survey: Survey, toward: Toward) -> Bool {
  searches.size == survey.tray.references.size and every slot, reference in survey.tray.references {
    if reference is some(start) {
      deciders.are_exact(searches[slot], survey.trusted, start, toward)
    }
  }
}

pub fn search_each(survey: Survey, toward: Toward) -> List<Deciders> {
  claim are_searched(result, survey, toward)

  var searches = List<Deciders>()
  for reference in survey.tray.references {
    searches.push(
      if reference is some(start) {
        find_deciders(survey.trusted, start, toward)
      } else {
        Deciders()
      }
    )
  }

  searches
}

// `beyond` has the searches toward opaque, and `within` those toward clear.
pub fn slots_not_firm(
  survey: Survey,
  beyond: [Deciders],
  within: [Deciders],
  id: PieceId,
  grade: Int,
) -> List<Int> {
  proved require are_searched(beyond, survey, :opaque) and are_searched(within, survey, :clear)
  proved require standing_of(survey, id) == :graded(grade)
  claim are_not_firm(result, survey, id, grade)

  var slots = List<Int>()
  if grade > 0 {
    proof firm_just_when_undecided(survey, beyond[grade - 1], :opaque, id, grade, grade - 1)
    if not has_no_decider(beyond[grade - 1], id) { slots.push(grade - 1) }
  }

  if grade < within.size {
    proof firm_just_when_undecided(survey, within[grade], :clear, id, grade, grade)
    if not has_no_decider(within[grade], id) { slots.push(grade) }
  }

  slots
}

fn has_no_decider(found: Deciders, id: PieceId) -> Bool {
  found.get(id) is some(numbers) and numbers.is_empty()
}

proof fn firm_just_when_undecided(
  survey: Survey,
  found: Deciders,
  toward: Toward,
  id: PieceId,
  grade: Int,
  slot: Int,
) {
  require toward == if slot < grade { :opaque } else { :clear }
  require slot >= grade or survey.beyond(slot, id) is not none
  require survey.tray.references.get(slot) is some(some(start))
    and deciders.are_exact(found, survey.trusted, start, toward)
  claim is_firm(survey, id, grade, slot) == has_no_decider(found, id)

  start = survey.tray.references[slot] else return
  prove every route: Route {
    supports(survey, route.chain, id, grade, slot)
      == chains.joins(route.chain, survey.trusted, start, toward, id)
  } by {
    if slot < grade and is_chain(route.chain, survey.trusted, start, id) {
      any_chain_shows_beyond(survey, route.chain, slot, id)
    }
  }

  prove is_firm(survey, id, grade, slot)
    == every number: Int { has_way_round(survey.trusted, start, toward, id, number) }
  prove has_way_round(survey.trusted, start, toward, id, 0) == deciders.can_spare(found, id, 0)
  if found.get(id) is some(numbers) and not numbers.is_empty() {
    prove not has_way_round(survey.trusted, start, toward, id, numbers.key_at(0))
  }
}

// If only one comparison can be wrong, the piece really is on that side.
pub proof fn a_firm_side_is_right(
  survey: Survey,
  id: PieceId,
  grade: Int,
  slot: Int,
  slip: Int,
  truth: Truth,
) {
  require every link in survey.trusted {
    link.comparison.number == slip or is_right(link.comparison, truth)
  }

  require is_firm(survey, id, grade, slot)

  spec is_on_its_side = survey.tray.references.get(slot) is some(some(reference))
    and (slot < grade) == (cloudiness(truth, reference) < cloudiness(truth, id))
  claim is_on_its_side

  prove every route: Route {
    if leaves_out(route.chain, slip) and supports(survey, route.chain, id, grade, slot) {
      is_on_its_side
    }
  } by {
    if survey.tray.references[slot] is some(reference) {
      (from, to) = if slot < grade { (reference, id) } else { (id, reference) }
      chains.chain_is_sound(route.chain, survey.trusted, from, to, truth)
    }
  }
}
