// Where the evidence puts a piece. A reference marks the cloudy limit of the grade before it, so a
// piece that looks just like a reference takes the clearer of that reference's two grades.
import ./chains { Chain }
import ./comparison { PieceId, Truth, cloudiness, is_right }
import ./survey { Survey }

pub type Standing =
  | reference(slot: Int)
  | graded(grade: Int)
  // It could still be any grade from `clearest` to `cloudiest`.
  | open(clearest: Int, cloudiest: Int)
  | in_conflict
  // No grade fits, which happens when it lies between references that are out of order.
  | stranded

// The brief's rule: recorded comparisons place the piece between this grade's references. The
// grades at the ends of the ladder have just one.
pub spec fn is_placed(survey: Survey, id: PieceId, grade: Int) -> Bool {
  last = survey.tray.references.size
  0 <= grade <= last
    and (grade == 0 or any chain: Chain { survey.shows_beyond(chain, grade - 1, id) })
    and (grade == last or any chain: Chain { survey.shows_within(chain, grade, id) })
}

// Whether this chain puts the piece on the wrong side of a reference for this grade.
pub spec fn rules_out(
  survey: Survey,
  chain: [chains.Link],
  slot: Int,
  id: PieceId,
  grade: Int,
) -> Bool {
  if slot < grade {
    survey.shows_within(chain, slot, id)
  } else {
    survey.shows_beyond(chain, slot, id)
  }
}

pub spec fn is_unopposed(survey: Survey, id: PieceId, grade: Int) -> Bool {
  every slot in 0..survey.tray.references.size {
    every chain: Chain { not rules_out(survey, chain, slot, id, grade) }
  }
}

pub fn standing_of(survey: Survey, id: PieceId) -> Standing {
  claim every grade: Int {
    (result == :graded(grade))
      == (is_placed(survey, id, grade)
        and is_unopposed(survey, id, grade)
        and not survey.is_in_conflict(id)
        and not survey.tray.is_reference(id))
  }

  claim (result is :reference(_)) == survey.tray.is_reference(id)
  claim if result is :reference(slot) { survey.tray.references.get(slot) == some(some(id)) }

  // A piece with no grade is told why, and the range that it's shown is just the grades left to it.
  claim (result == :in_conflict) == (survey.is_in_conflict(id) and not survey.tray.is_reference(id))
  claim if result is :open(clearest, cloudiest) {
    0 <= clearest < cloudiest < survey.tray.grades.size
      and every grade in 0..survey.tray.grades.size {
        is_unopposed(survey, id, grade) == (clearest <= grade <= cloudiest)
      }
  }

  claim if result == :stranded {
    every grade in 0..survey.tray.grades.size { not is_unopposed(survey, id, grade) }
  }

  if survey.tray.references.find(some(id)) is some(slot) { return :reference(slot) }
  if survey.is_in_conflict(id) { return :in_conflict }

  (clearest, cloudiest) = (clearest_grade(survey, id), cloudiest_grade(survey, id))
  if clearest == cloudiest { return :graded(clearest) }
  if clearest < cloudiest { :open(clearest, cloudiest) } else { :stranded }
}

fn clearest_grade(survey: Survey, id: PieceId) -> Int {
  claim 0 <= result <= survey.tray.references.size
  claim result == 0 or survey.beyond(result - 1, id) is not none
  claim every slot in result..survey.tray.references.size { survey.beyond(slot, id) is none }

  for slot in reverse 0..survey.tray.references.size {
    if survey.beyond(slot, id) is not none { return slot + 1 }
  }

  0
}

fn cloudiest_grade(survey: Survey, id: PieceId) -> Int {
  claim 0 <= result <= survey.tray.references.size
  claim result == survey.tray.references.size or survey.within(result, id) is not none
  claim every slot in 0..result { survey.within(slot, id) is none }

  for slot in 0..survey.tray.references.size {
    if survey.within(slot, id) is not none { return slot }
  }

  survey.tray.references.size
}

// Nothing but the comparisons and the references decides where a piece goes on the ladder.
pub proof fn places_follow_from_the_evidence(one: Survey, other: Survey) {
  require one.tray.comparisons == other.tray.comparisons
  require one.tray.references == other.tray.references
  claim every id: PieceId {
    if standing_of(one, id) is :graded(_) | :reference(_)
        or standing_of(other, id) is :graded(_) | :reference(_) {
      standing_of(one, id) == standing_of(other, id)
    }
  }

  prove one.conflicts == other.conflicts
  prove every link: chains.Link { one.trusted.has(link) == other.trusted.has(link) }
  prove every id: PieceId {
    every grade: Int {
      is_placed(one, id, grade) == is_placed(other, id, grade)
        and is_unopposed(one, id, grade) == is_unopposed(other, id, grade)
    }
  }
}

// The harm that must never happen: a grader who made no mistake is shown a wrong grade.
pub proof fn a_grade_is_as_good_as_the_eye(survey: Survey, id: PieceId, grade: Int, truth: Truth) {
  require every made in survey.tray.comparisons { made.is_withdrawn or is_right(made, truth) }
  require standing_of(survey, id) == :graded(grade)

  spec references = survey.tray.references
  claim grade == 0
    or (references[grade - 1] is some(clearer)
      and cloudiness(truth, clearer) < cloudiness(truth, id))
  claim grade == references.size
    or (references[grade] is some(cloudier)
      and cloudiness(truth, id) <= cloudiness(truth, cloudier))

  if survey.beyond(grade - 1, id) is some(chain) and references[grade - 1] is some(clearer) {
    chains.chain_is_sound(chain, survey.trusted, clearer, id, truth)
  }

  if survey.within(grade, id) is some(chain) and references[grade] is some(cloudier) {
    chains.chain_is_sound(chain, survey.trusted, id, cloudier, truth)
  }
}

// What the comparisons say about a piece and the reference in one slot.
pub data Finding { slot: Int, is_beyond: Bool, chain: Chain }

// The evidence against giving a piece this grade, as when it's dragged there.
pub fn objections(survey: Survey, id: PieceId, grade: Int) -> List<Finding> {
  claim every found in result {
    rules_out(survey, found.chain, found.slot, id, grade)
      and found.is_beyond == (found.slot >= grade)
  }

  claim result.is_empty() == is_unopposed(survey, id, grade)
  claim every slot in 0..survey.tray.references.size {
    every chain: Chain {
      if rules_out(survey, chain, slot, id, grade) {
        any found in result { found.slot == slot }
      }
    }
  }

  var found = List<Finding>()
  for slot in 0..survey.tray.references.size {
    is_beyond = slot >= grade
    evidence = if is_beyond { survey.beyond(slot, id) } else { survey.within(slot, id) }
    if evidence is some(chain) { found.push(Finding { slot, is_beyond, chain }) }
  }

  found
}

// The evidence that has narrowed a piece's place so far, from the nearest reference on each side.
pub fn grounds(survey: Survey, id: PieceId) -> List<Finding> {
  // Each chain is real, and shows what its finding says.
  claim every found in result {
    if found.is_beyond {
      survey.shows_beyond(found.chain, found.slot, id)
    } else {
      survey.shows_within(found.chain, found.slot, id)
    }
  }

  // Whatever a chain shows, there's a finding that says as much or more.
  claim every slot in 0..survey.tray.references.size {
    every chain: Chain {
      (if survey.shows_beyond(chain, slot, id) {
        any found in result { found.is_beyond and found.slot >= slot }
      })
        and (if survey.shows_within(chain, slot, id) {
          any found in result { not found.is_beyond and found.slot <= slot }
        })
    }
  }

  // There's at most one for each side, and the clear side comes first.
  claim every later in 1..result.size {
    result[later - 1].is_beyond and not result[later].is_beyond
  }

  // So a graded piece's findings are for the references of its own grade.
  claim if standing_of(survey, id) is :graded(grade) {
    (every found in result {
      found.slot == if found.is_beyond { grade - 1 } else { grade }
    }) and result.size == if grade == 0 or grade == survey.tray.references.size { 1 } else { 2 }
  }

  var found = List<Finding>()
  (before, after) = (clearest_grade(survey, id) - 1, cloudiest_grade(survey, id))
  if survey.beyond(before, id) is some(chain) {
    found.push(Finding { slot: before, is_beyond: true, chain })
  }

  if survey.within(after, id) is some(chain) {
    found.push(Finding { slot: after, is_beyond: false, chain })
  }

  found
}
