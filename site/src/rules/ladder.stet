// The references are only pieces too, so the comparisons can leave their order in doubt, and a
// change to one can leave other pieces without a grade.
import ./chains { Chain }
import ./comparison { PieceId }
import ./conflicts { is_disputed }
import ./grading { Standing, standing_of }
import ./survey { Survey }
import ./tray { FormerPlace, LadderChange, Tray, is_carried_out }

pub data Rung { slot: Int, id: PieceId }

// What the comparisons show of the order of two references. `wrong` has the evidence that the upper
// one is at least as clear as the lower.
pub type Order = right | unchecked | disputed | wrong(Chain)

// Two references, of which the lower one is meant to be the clearer.
pub data Gap { lower: Rung, upper: Rung, order: Order }

spec fn is_gap(survey: Survey, gap: Gap) -> Bool {
  (references, lower, upper) = (survey.tray.references, gap.lower, gap.upper)
  0 <= lower.slot < upper.slot < references.size
    and references[lower.slot] == lower.id
    and references[upper.slot] == upper.id
    and (every between in lower.slot + 1..upper.slot { references[between] is none })
    and gap.order == order_of(survey, lower, upper)
}

pub fn gaps(survey: Survey) -> List<Gap> {
  // Each two neighbors are checked, and no others.
  claim every gap: Gap { result.has(gap) == is_gap(survey, gap) }

  var found = List<Gap>(), previous: Rung? = none
  for slot, reference in survey.tray.references {
    invariant if previous is some(last) {
      0 <= last.slot < slot and survey.tray.references[last.slot] == last.id
    }

    invariant every passed in (previous?.slot else -1) + 1..slot {
      survey.tray.references[passed] is none
    }

    invariant every gap: Gap {
      found.has(gap) == (gap.upper.slot < slot and is_gap(survey, gap))
    }

    upper = Rung { slot, id: reference else continue }
    if previous is some(lower) {
      found.push(Gap { lower, upper, order: order_of(survey, lower, upper) })
    }

    previous = upper
  }

  found
}

fn order_of(survey: Survey, lower: Rung, upper: Rung) -> Order {
  claim (result == :right) == any chain: Chain { survey.shows_beyond(chain, lower.slot, upper.id) }
  claim if result is :wrong(chain) { survey.shows_within(chain, lower.slot, upper.id) }
  claim if result is :unchecked | :disputed {
    every chain: Chain { not survey.shows_within(chain, lower.slot, upper.id) }
  }

  if survey.beyond(lower.slot, upper.id) is not none { return :right }
  if survey.within(lower.slot, upper.id) is some(chain) { return :wrong(chain) }
  if is_disputed(survey.conflicts, lower.id, upper.id) { :disputed } else { :unchecked }
}

// Whether this chain shows that the upper reference is at least as clear as the lower.
spec fn shows_disorder(survey: Survey, chain: [chains.Link], lower: Int, upper: Int) -> Bool {
  lower < upper
    and survey.tray.references.get(upper) is some(some(id))
    and survey.shows_within(chain, lower, id)
}

spec fn is_really_wrong(survey: Survey, gap: Gap) -> Bool {
  gap.order is :wrong(chain)
    and shows_disorder(survey, chain, gap.lower.slot, gap.upper.slot)
    and survey.tray.references[gap.lower.slot] == gap.lower.id
    and survey.tray.references[gap.upper.slot] == gap.upper.id
}

// The references to report as out of order.
pub fn wrong_gaps(survey: Survey) -> List<Gap> {
  claim every gap in result { is_really_wrong(survey, gap) }

  // However far apart two such references are, they're reported, or else two within their span are.
  claim every upper in 0..survey.tray.references.size {
    every lower in 0..upper {
      every chain: Chain {
        if shows_disorder(survey, chain, lower, upper) {
          any gap in result { lower <= gap.lower.slot and gap.upper.slot <= upper }
        }
      }
    }
  }

  var found = List<Gap>()
  for upper in 0..survey.tray.references.size {
    invariant every gap in found { is_really_wrong(survey, gap) and gap.upper.slot < upper }

    nearest = nearest_wrong_gap(survey, upper) else continue

    // A pair that has a reported one within its span would only say the same again.
    if found.any(gap => gap.lower.slot >= nearest.lower.slot) { continue }
    found.push(nearest)
  }

  found
}

// Pairs a reference with the nearest one before it that's known to be no clearer.
fn nearest_wrong_gap(survey: Survey, upper: Int) -> Gap? {
  claim if result is some(gap) { is_really_wrong(survey, gap) and gap.upper.slot == upper }
  claim every lower in (result?.lower.slot else -1) + 1..upper {
    every chain: Chain { not shows_disorder(survey, chain, lower, upper) }
  }

  rung = Rung { slot: upper, id: try survey.tray.references[upper] }
  for slot in reverse 0..upper {
    id = survey.tray.references[slot] else continue
    if survey.within(slot, rung.id) is some(chain) {
      return Gap { lower: Rung { slot, id }, upper: rung, order: :wrong(chain) }
    }
  }

  none
}

pub fn has_place(survey: Survey, id: PieceId) -> Bool {
  standing_of(survey, id) is :graded(_) | :reference(_)
}

// Whether `after` lists the pieces that a change to the ladder has left without a place, each with
// the place that it had last.
pub spec fn lists_the_unsettled(before: Survey, after: Survey) -> Bool {
  every id: PieceId {
    listed = after.tray.unsettled.get(id)
    if not before.tray.pieces.has(id) or standing_of(after, id) is :graded(_) | :reference(_) {
      listed is none
    } else {
      match standing_of(before, id) {
        :graded(grade) => listed == some(:grade(before.tray.grades[grade]))
        :reference(slot) => listed == some(:reference(slot))
        else => listed == before.tray.unsettled.get(id)
      }
    }
  }
}

// Changes the ladder, and lists for another look each piece that this leaves without a place.
pub fn apply(edit tray: Tray, change: LadderChange) {
  claim tray.comparisons == old tray.comparisons and identical(tray.pieces, old tray.pieces)
  claim succeeds == (old tray).allows(change)
  claim if fails { identical(tray, old tray) } else { is_carried_out(old tray, change, tray) }
  claim if succeeds { lists_the_unsettled(Survey(old tray), Survey(tray)) }

  before = Survey(tray)
  tray.change_ladder(change)
  after = Survey(tray)
  tray.set_unsettled(left_unsettled(before, after))
  proof grading.places_follow_from_the_evidence(after, Survey(tray))
}

fn left_unsettled(before: Survey, after: Survey) -> Map<PieceId, FormerPlace> {
  // A piece is listed if it has no place now, and either it had one or it was listed already.
  claim every id: PieceId {
    result.has(id)
      == (before.tray.pieces.has(id)
        and not has_place(after, id)
        and (has_place(before, id) or before.tray.unsettled.has(id)))
  }

  claim every id, place in result { former_place(before, id) == place }

  var unsettled = Map<PieceId, FormerPlace>()
  for id, _ in before.tray.pieces {
    if not has_place(after, id) and former_place(before, id) is some(place) {
      unsettled[id] = place
    }
  }

  unsettled
}

fn former_place(survey: Survey, id: PieceId) -> FormerPlace? {
  match standing_of(survey, id) {
    :graded(grade) => :grade(survey.tray.grades[grade])
    :reference(slot) => :reference(slot)
    else => survey.tray.unsettled.get(id)
  }
}

// Takes the pieces that have found a place again off the list.
pub fn settle(edit tray: Tray) {
  claim tray.comparisons == old tray.comparisons and identical(tray.pieces, old tray.pieces)
  claim tray.grades == old tray.grades and tray.references == old tray.references
  claim every id: PieceId {
    tray.unsettled.get(id)
      == if has_place(Survey(tray), id) { none } else { (old tray).unsettled.get(id) }
  }

  if tray.unsettled.is_empty() { return }
  now = Survey(tray)
  var still_unsettled = tray.unsettled
  still_unsettled.retain((id, _) => not has_place(now, id))
  tray.set_unsettled(still_unsettled)
}

// What putting in a new reference would do to the pieces that have a grade now.
pub data Forecast { kept: Int = 0, regraded: List<PieceId> = [], ungraded: List<PieceId> = [] }

spec fn keeps_grade(before: Survey, after: Survey, id: PieceId) -> Bool {
  standing_of(before, id) is :graded(_) and standing_of(after, id) == standing_of(before, id)
}

spec fn changes_grade(before: Survey, after: Survey, id: PieceId) -> Bool {
  standing_of(before, id) is :graded(was) and standing_of(after, id) is :graded(now) and now != was
}

spec fn loses_grade(before: Survey, after: Survey, id: PieceId) -> Bool {
  standing_of(before, id) is :graded(_)
    and standing_of(after, id) is not (:graded(_) | :reference(_))
}

// Whether the forecast says what happened between these two. A piece that has become a reference
// isn't in any of its three parts.
pub spec fn came_true(outcome: Forecast, before: Survey, after: Survey) -> Bool {
  outcome.kept == before.tray.pieces.keys().count(id => keeps_grade(before, after, id))
    and every id: PieceId {
      is_piece = before.tray.pieces.has(id)
      outcome.regraded.has(id) == (is_piece and changes_grade(before, after, id))
        and outcome.ungraded.has(id) == (is_piece and loses_grade(before, after, id))
    }
}

pub fn forecast(before: Survey, slot: Int, reference: PieceId) -> Forecast {
  claim succeeds == before.tray.allows(:set_reference(slot, reference))

  differences(before, Survey(trial_with(before.tray, slot, reference)))
}

// The forecast is true of any tray that has the new reference and the same comparisons, as `apply`
// leaves it.
pub proof fn a_forecast_comes_true(before: Survey, slot: Int, reference: PieceId, after: Survey) {
  require is_carried_out(before.tray, :set_reference(slot, reference), after.tray)
  require after.tray.comparisons == before.tray.comparisons
  claim came_true(forecast(before, slot, reference), before, after)

  tried = Survey(trial_with(before.tray, slot, reference))
  grading.places_follow_from_the_evidence(tried, after)
  prove before.tray.pieces.keys().count(id => keeps_grade(before, tried, id))
    == before.tray.pieces.keys().count(id => keeps_grade(before, after, id))
}

fn trial_with(take tray: Tray, slot: Int, reference: PieceId) -> Tray {
  tray.change_ladder(:set_reference(slot, reference))
  tray
}

fn differences(before: Survey, after: Survey) -> Forecast {
  claim came_true(result, before, after)

  ids = before.tray.pieces.keys()
  var outcome = Forecast {}
  for at, id in ids {
    invariant outcome.kept == ids[..at].count(done => keeps_grade(before, after, done))
    invariant every other: PieceId {
      outcome.regraded.has(other) == (ids[..at].has(other) and changes_grade(before, after, other))
        and outcome.ungraded.has(other)
          == (ids[..at].has(other) and loses_grade(before, after, other))
    }

    :graded(former) = standing_of(before, id) else continue
    match standing_of(after, id) {
      :reference(_) => {}
      :graded(grade) if grade == former => outcome.kept += 1
      :graded(_) => outcome.regraded.push(id)
      else => outcome.ungraded.push(id)
    }
  }

  outcome
}
