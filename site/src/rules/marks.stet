// How far each grade can be trusted. The marks are worked out from the grades, and never the other
// way round, so they can't give or take one.
import ./chains { Chain, Toward }
import ./comparison { Comparison, PieceId, Truth, cloudiness, is_right }
import ./deciders { Deciders, find_deciders, leaves_out }
import ./grading { standing_of }
import ./survey { Survey }

pub data Marks {
  // The slots of its grade's references that the piece isn't firm against, clearer first.
  not_firm: List<Int>,
  // The neighboring grades that it's borderline with, clearer first.
  borderline: List<Int>,
}

pub fn Marks.is_confirmed(self) -> Bool { @not_firm.is_empty() }

// The ticket's rule: whichever comparison is left out, the rest still put the piece on its grade's
// side of the reference in this slot.
pub spec fn is_firm(survey: Survey, id: PieceId, grade: Int, slot: Int) -> Bool {
  every number: Int {
    any chain: Chain {
      leaves_out(chain, number)
        and if slot < grade {
          survey.shows_beyond(chain, slot, id)
        } else {
          survey.shows_within(chain, slot, id)
        }
    }
  }
}

// Whether any answer, even a withdrawn one, didn't call the first of the two the clearer.
spec fn was_doubted(log: [Comparison], clearer: PieceId?, cloudier: PieceId?) -> Bool {
  any made in log {
    (clearer == made.left and cloudier == made.right and made.verdict != :left_clearer)
      or (clearer == made.right and cloudier == made.left and made.verdict != :right_clearer)
  }
}

spec fn are_marks_for(marks: Marks, survey: Survey, id: PieceId, grade: Int) -> Bool {
  (log, references) = (survey.tray.comparisons, survey.tray.references)
  (every slot: Int {
    marks.not_firm.has(slot)
      == (0 <= slot < references.size
        and grade - 1 <= slot <= grade
        and not is_firm(survey, id, grade, slot))
  })
    and every other: Int {
      marks.borderline.has(other)
        == ((0 <= other and other == grade - 1 and was_doubted(log, references[other], id))
          or (other <= references.size
            and other == grade + 1
            and was_doubted(log, id, references[grade])))
    }
}

// The marks of each graded piece, in the order that the pieces were added.
pub fn marks_of(survey: Survey) -> Map<PieceId, Marks> {
  claim every id: PieceId {
    result.has(id) == (survey.tray.pieces.has(id) and standing_of(survey, id) is :graded(_))
  }

  claim every id, marks in result {
    standing_of(survey, id) is :graded(grade) and are_marks_for(marks, survey, id, grade)
  }

  (beyond, within) = (search_each(survey, :opaque), search_each(survey, :clear))
  doubted = doubted_orders(survey.tray.comparisons)
  var all = Map<PieceId, Marks>()
  for id, _ in survey.tray.pieces {
    :graded(grade) = standing_of(survey, id) else continue
    var marks = Marks { not_firm: [], borderline: [] }
    if survey.tray.references.get(grade - 1) is some(some(clearer)) {
      if not has_no_decider(beyond[grade - 1], id) { marks.not_firm.push(grade - 1) }
      if doubted.has((clearer, id)) { marks.borderline.push(grade - 1) }
    }

    if survey.tray.references.get(grade) is some(some(cloudier)) {
      if not has_no_decider(within[grade], id) { marks.not_firm.push(grade) }
      if doubted.has((id, cloudier)) { marks.borderline.push(grade + 1) }
    }

    all[id] = marks
  }

  all
}

fn search_each(survey: Survey, toward: Toward) -> List<Deciders> {
  survey.tray.references.map(reference => {
    if reference is some(start) { find_deciders(survey.trusted, start, toward) } else { Deciders() }
  })
}

fn has_no_decider(found: Deciders, id: PieceId) -> Bool {
  found.get(id) is some(numbers) and numbers.is_empty()
}

// Has (one, other) if some answer for that pair didn't call `one` the clearer.
fn doubted_orders(log: [Comparison]) -> Set<(PieceId, PieceId)> {
  claim every one: PieceId {
    every other: PieceId { result.has((one, other)) == was_doubted(log, one, other) }
  }

  var doubted = Set<(PieceId, PieceId)>()
  for made in log {
    if made.verdict != :left_clearer { doubted.add((made.left, made.right)) }
    if made.verdict != :right_clearer { doubted.add((made.right, made.left)) }
  }

  doubted
}

// The harm that must never happen: one wrong answer makes a confirmed grade wrong.
pub proof fn one_slip_never_spoils_a_confirmed_grade(
  survey: Survey,
  id: PieceId,
  grade: Int,
  slip: Int,
  truth: Truth,
) {
  require every made in survey.tray.comparisons {
    made.is_withdrawn or made.number == slip or is_right(made, truth)
  }

  require standing_of(survey, id) == :graded(grade)
  require marks_of(survey).get(id) is some(marks) and marks.is_confirmed()

  spec references = survey.tray.references
  claim grade == 0
    or (references[grade - 1] is some(clearer)
      and cloudiness(truth, clearer) < cloudiness(truth, id))
  claim grade == references.size
    or (references[grade] is some(cloudier)
      and cloudiness(truth, id) <= cloudiness(truth, cloudier))
}
