// Chooses what to ask. Nothing here can give a wrong grade: a poor choice only wastes a question.
import random
import ./comparison { Comparison, Occasion, PieceId }
import ./conflicts { is_disputed }
import ./grading { standing_of }
import ./ladder { Rung }
import ./marks { Marks }
import ./survey { Survey }
import ./tray { Tray }

const answers_between_repeats = 5

// She'd remember her latest answers, so repeating one of them would show nothing.
const remembered_answers = 3

// `place` narrows down the piece on the left, and `chosen` is a pair that the grader picked
// herself.
pub type Purpose = place | check_ladder | repeat | second_look | chosen | check_grade

pub data Question { left: PieceId, right: PieceId, purpose: Purpose }

pub fn Question.is_check(self) -> Bool { @purpose == :check_grade }

pub fn Question.occasion(self) -> Occasion {
  match @purpose {
    :repeat => :repeat
    :second_look => :second_look
    :check_grade => :check
    :place | :check_ladder | :chosen => :first_look
  }
}

// A piece that the grader wants to do next, and perhaps the grade that she expects it to get.
pub data Focus { piece: PieceId, hunch: Int? = none }

// Everything that's worth asking now, most pressing first.
pub fn agenda(survey: Survey, focus: Focus?) -> List<Question> {
  tray = survey.tray
  var questions = List<Question>()
  if focus is some(wanted) {
    add(edit questions, placing(survey, wanted.piece, wanted.hunch))
  }

  // An old reference comes early, since comparing it with the new one can settle a whole column.
  for id, place in tray.unsettled {
    if place is :reference(slot) { add(edit questions, placing(survey, id, slot)) }
  }

  // The piece in her hand is finished before anything else is slipped in.
  if tray.comparisons.last() is some(latest) and latest.occasion != :repeat {
    for id in [latest.left, latest.right] { add(edit questions, placing(survey, id)) }
  }

  for gap in ladder.gaps(survey) {
    if gap.order == :unchecked and are_at_hand(tray, gap.lower.id, gap.upper.id) {
      add(edit questions, Question {
        left: gap.lower.id,
        right: gap.upper.id,
        purpose: :check_ladder,
      })
    }
  }

  if is_repeat_due(tray.comparisons) { add(edit questions, repeat_question(survey)) }
  for id in tray.unsettled.keys() + tray.pieces.keys() { add(edit questions, placing(survey, id)) }
  questions
}

// Adds a question, unless its piece is already being placed by an earlier one.
fn add(edit questions: List<Question>, candidate: Question?) {
  question = candidate else return
  if not questions.any(other => other.left == question.left and other.purpose == question.purpose) {
    questions.push(question)
  }
}

fn are_at_hand(tray: Tray, one: PieceId, other: PieceId) -> Bool {
  [one, other].all(id => tray.pieces.get(id)?.is_away == false)
}

// The question that halves the grades that a piece could still get. If there's a hunch, it's one
// that tests the hunch.
pub fn placing(survey: Survey, id: PieceId, hunch: Int? = none) -> Question? {
  :open(clearest, cloudiest) = standing_of(survey, id) else return none
  var useful = List<Rung>()
  for slot in clearest..cloudiest {
    reference = survey.tray.references[slot] else continue
    if are_at_hand(survey.tray, id, reference) { useful.push(Rung { slot, id: reference }) }
  }

  aim = if hunch is some(grade) and clearest <= grade <= cloudiest {
    grade
  } else {
    (clearest + cloudiest) / 2
  }

  nearest = try useful.min_by(rung => (rung.slot - aim).abs())
  Question { left: id, right: nearest.id, purpose: :place }
}

// The pairs that a round of checks has left to ask. Each reference's come together, so that she can
// keep it in her hand.
pub fn checks(tray: Tray, graded: Map<PieceId, Marks>) -> List<Question> {
  claim every asked: Question {
    result.has(asked)
      == any slot in 0..tray.references.size { needs_check(tray, graded, slot, asked) }
  }

  var due = List<Question>()
  for slot, reference in tray.references {
    right = reference else continue
    due.append(checks_beside(tray, graded, slot, right))
  }

  due
}

spec fn needs_check(tray: Tray, graded: Map<PieceId, Marks>, slot: Int, asked: Question) -> Bool {
  asked.purpose == :check_grade
    and tray.references[slot] == asked.right
    and graded.get(asked.left) is some(marks)
    and marks.not_firm.has(slot)
    and tray.pieces.get(asked.left) is some(piece)
    and not piece.is_away
    and not tray.pieces[asked.right].is_away
}

fn checks_beside(
  tray: Tray,
  graded: Map<PieceId, Marks>,
  slot: Int,
  reference: PieceId,
) -> List<Question> {
  tray.pieces.keys()
    .filter(id => graded.get(id)?.not_firm.has(slot) == true and are_at_hand(tray, id, reference))
    .map(id => Question { left: id, right: reference, purpose: :check_grade })
}

fn is_repeat_due(log: [Comparison]) -> Bool {
  since = log.find_last_where(made => made.occasion == :repeat).map(at => at + 1) else 0
  log.size - since >= answers_between_repeats
}

// An earlier pair that hasn't been looked at twice, with its sides swapped so that habit can't
// answer.
pub fn repeat_question(survey: Survey) -> Question? {
  log = survey.tray.comparisons
  var looks = Map<(PieceId, PieceId), Int>()
  for made in log { looks.get_or_insert(pair_of(made), 0) += 1 }

  candidates = log[..max(log.size - remembered_answers, 0)].filter(made => {
    not made.is_withdrawn
      and looks.get(pair_of(made)) == 1
      and are_at_hand(survey.tray, made.left, made.right)
      and not is_disputed(survey.conflicts, made.left, made.right)
  })

  if candidates.is_empty() { return none }

  // The choice looks random, but a reload doesn't change it.
  earlier = candidates[random.new(u64(log.size)).below(candidates.size)]
  Question { left: earlier.right, right: earlier.left, purpose: :repeat }
}

fn pair_of(made: Comparison) -> (PieceId, PieceId) {
  (min(made.left, made.right), max(made.left, made.right))
}

// The answer that a repeat was checking, which is the latest one before it for the same pair.
pub fn original_of(log: [Comparison], again: Comparison) -> Comparison? {
  log.last_where(made => made.number < again.number and made.is_between(again.left, again.right))
}

pub data Steadiness { repeats: Int, agreed: Int }

// A repeat that disagreed still counts after its conflict has been settled.
pub fn steadiness(log: [Comparison]) -> Steadiness {
  agreements = log
    .filter(made => made.occasion == :repeat)
    .filter_map(again => original_of(log, again)?.agrees_with(again))
  Steadiness { repeats: agreements.size, agreed: agreements.count(agrees => agrees) }
}
