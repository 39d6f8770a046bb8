// How far each grade can be trusted. The marks are worked out from the grades, and never the other
// way round, so they can't give or take one.
import ./comparison { Comparison, PieceId, Truth, cloudiness, is_right }
import ./firmness { a_firm_side_is_right, are_not_firm, search_each, slots_not_firm }
import ./grading { standing_of }
import ./survey { Survey }
import ./tray { Tray }

pub data Marks {
  // The slots of its grade's references that the piece isn't firm against, clearer first.
  not_firm: List<Int>,
  // The neighboring grades that it's borderline with, clearer first.
  borderline: List<Int>,
}

pub fn Marks.is_confirmed(self) -> Bool { @not_firm.is_empty() }

// Whether an answer, even a withdrawn one, is for these two and didn't call the first the clearer.
spec fn doubts(made: Comparison, clearer: PieceId?, cloudier: PieceId?) -> Bool {
  (clearer == made.left and cloudier == made.right and made.verdict != :left_clearer)
    or (clearer == made.right and cloudier == made.left and made.verdict != :right_clearer)
}

spec fn was_doubted(log: [Comparison], clearer: PieceId?, cloudier: PieceId?) -> Bool {
  any made in log { doubts(made, clearer, cloudier) }
}

spec fn are_borderline(grades: [Int], tray: Tray, id: PieceId, grade: Int) -> Bool {
  (log, references) = (tray.comparisons, tray.references)
  clearer = grade > 0 and was_doubted(log, references[grade - 1], id)
  cloudier = grade < references.size and was_doubted(log, id, references[grade])
  grades == (if clearer { [grade - 1] } else { [] }) + (if cloudier { [grade + 1] } else { [] })
}

spec fn are_marks_for(marks: Marks, survey: Survey, id: PieceId) -> Bool {
  standing_of(survey, id) is :graded(grade)
    and are_not_firm(marks.not_firm, survey, id, grade)
    and are_borderline(marks.borderline, survey.tray, id, grade)
}

// The marks of each graded piece. No other piece has any.
pub fn marks_of(survey: Survey) -> Map<PieceId, Marks> {
  claim every id: PieceId {
    result.has(id) == (survey.tray.pieces.has(id) and standing_of(survey, id) is :graded(_))
  }

  claim every id, marks in result { are_marks_for(marks, survey, id) }

  (beyond, within) = (search_each(survey, :opaque), search_each(survey, :clear))
  doubted = doubted_orders(survey.tray.comparisons)
  var all = Map<PieceId, Marks>()
  for id, _ in survey.tray.pieces {
    invariant every done, marks in all { are_marks_for(marks, survey, done) }

    :graded(grade) = standing_of(survey, id) else continue
    all[id] = Marks {
      not_firm: slots_not_firm(survey, beyond, within, id, grade),
      borderline: close_grades(survey.tray, doubted, id, grade),
    }
  }

  all
}

fn close_grades(
  tray: Tray,
  doubted: Set<(PieceId, PieceId)>,
  id: PieceId,
  grade: Int,
) -> List<Int> {
  var grades = List<Int>()
  if tray.references.get(grade - 1) is some(some(clearer)) and doubted.has((clearer, id)) {
    grades.push(grade - 1)
  }

  if tray.references.get(grade) is some(some(cloudier)) and doubted.has((id, cloudier)) {
    grades.push(grade + 1)
  }

  grades
}

// Has (one, other) if some answer for that pair didn't call `one` the clearer.
fn doubted_orders(log: [Comparison]) -> Set<(PieceId, PieceId)> {
  claim every one: PieceId {
    every other: PieceId { result.has((one, other)) == was_doubted(log, one, other) }
  }

  var doubted = Set<(PieceId, PieceId)>()
  for made in log {
    if made.verdict != :left_clearer { doubted.add((made.left, made.right)) }
    if made.verdict != :right_clearer { doubted.add((made.right, made.left)) }
  }

  doubted
}

// The answers that make a piece of this grade borderline with a neighboring one, oldest first.
pub fn borderline_answers(tray: Tray, id: PieceId, grade: Int, neighbor: Int) -> List<Comparison> {
  require 0 <= min(grade, neighbor) < tray.references.size

  claim result == tray.comparisons.filter(made => if neighbor < grade {
    doubts(made, tray.references[neighbor], id)
  } else {
    doubts(made, id, tray.references[grade])
  })

  reference = tray.references[min(grade, neighbor)] else return []
  expected = if neighbor < grade { reference } else { id }
  tray.comparisons.filter(made => made.is_between(id, reference) and made.clearer() != expected)
}

// A card never calls a piece borderline with no answer to show, or has one and leaves out the mark.
pub proof fn a_borderline_mark_has_its_answers(
  survey: Survey,
  id: PieceId,
  grade: Int,
  neighbor: Int,
) {
  require survey.tray.pieces.has(id) and standing_of(survey, id) == :graded(grade)
  require 0 <= neighbor < survey.tray.grades.size
    and (neighbor == grade - 1 or neighbor == grade + 1)

  claim marks_of(survey).get(id) is some(marks)
    and marks.borderline.has(neighbor)
      == (borderline_answers(survey.tray, id, grade, neighbor).size > 0)
}

// The harm that must never happen: one wrong answer makes a confirmed grade wrong.
pub proof fn one_slip_never_spoils_a_confirmed_grade(
  survey: Survey,
  id: PieceId,
  grade: Int,
  slip: Int,
  truth: Truth,
) {
  require every made in survey.tray.comparisons {
    made.is_withdrawn or made.number == slip or is_right(made, truth)
  }

  require standing_of(survey, id) == :graded(grade)
  require marks_of(survey).get(id) is some(marks) and marks.is_confirmed()

  spec references = survey.tray.references
  claim grade == 0
    or (references[grade - 1] is some(clearer)
      and cloudiness(truth, clearer) < cloudiness(truth, id))
  claim grade == references.size
    or (references[grade] is some(cloudier)
      and cloudiness(truth, id) <= cloudiness(truth, cloudier))

  if grade > 0 {
    a_firm_side_is_right(survey, id, grade, grade - 1, slip, truth)
  }

  if grade < references.size { a_firm_side_is_right(survey, id, grade, grade, slip, truth) }
}
