// In these trays the references are 1, 2, 3 and 4, and they've been shown to be in order.
import random
import ./comparison { Verdict }
import ./helpers { honest_verdict, tray_with }
import ./tray { Tray }

fn tray_after(script: Str) -> Tray { tray_with("1<2 2<3 3<4 {script}") }
fn marks_after(script: Str) -> Map<PieceId, Marks> { marks_of(Survey(tray_after(script))) }

// The slots of the references that piece 5 isn't firm against.
fn not_firm_after(script: Str) -> List<Int> { marks_after(script)[5].not_firm }

test "a grade is confirmed once each of its sides has been shown twice" {
  expect not_firm_after("5>2 5<3") == [1, 2]
  expect not_firm_after("5>2 5<3 2<5") == [2]
  expect not_firm_after("5>2 5<3 5<3") == [1]
  expect marks_after("5>2 5<3 2<5 5<3")[5] == Marks { not_firm: [], borderline: [] }
}

test "the grades at the ends have only one side" {
  expect not_firm_after("5<1") == [0] and not_firm_after("5>4") == [3]
  expect not_firm_after(each("5<1 5<1", "5>4 5>4")).is_empty()
}

test "a chain is as good as a second answer, but an answer that says less isn't" {
  expect not_firm_after("5<1 5<6 6<1").is_empty()
  expect not_firm_after("5<1 5<2 5<3") == [0]
}

test "a tie is one comparison, though it's read both ways" {
  expect not_firm_after("5>2 5=3") == [2]
  expect marks_after("5>2 5=3 5=3")[5] == Marks { not_firm: [], borderline: [3] }
}

test "two chains that share a comparison don't confirm a grade" {
  shared = marks_after("5>2 5>2 5<6 5<6 6>2 6<3")
  expect shared[5].not_firm == [2] and shared[6].not_firm == [2]
  expect marks_after("5>2 5>2 5<6 5<6 6>2 6<3 6<3").all((_, marks) => marks.is_confirmed())

  // Here the two part and meet again on each side of 6<7.
  expect not_firm_after("5<6 5<8 8<6 6<7 7<1 7<9 9<1") == [0]
}

test "a comparison that's in a conflict confirms nothing" {
  expect not_firm_after("5<1 5<6 6<1 6>1") == [0]
}

test "references and ungraded pieces have no marks" {
  expect marks_after("5=1 6>2 7<1 7>1").keys() == [5]
}

test "a withdrawn answer confirms nothing, but can make a piece borderline, even both ways" {
  var tray = tray_after("5>2 5>2 5<3 5<3 2=5 3<5")
  for number in [8, 9] { tray.set_withdrawn(number, true) }
  expect marks_of(Survey(tray))[5] == Marks { not_firm: [], borderline: [1, 3] }
  tray.set_withdrawn(4, true)
  expect marks_of(Survey(tray))[5] == Marks { not_firm: [1], borderline: [1, 3] }
}

test "only an answer beside the dividing reference makes a piece borderline" {
  var tray = tray_after("5>2 5=6 6=3 5<1")
  tray.set_withdrawn(7, true)
  expect marks_of(Survey(tray))[5].borderline.is_empty()
}

test "the answers behind a borderline mark are its reference's ties and contradictions, in order" {
  var tray = tray_after("5>2 5<3 2=5 5>3 5<2 5<1 6=2 3<5 2>5 5=6 3=5")
  for number in 6..=14 { tray.set_withdrawn(number, true) }
  expect borderline_answers(tray, 5, 2, 1).map(made => made.number) == [6, 8, 12]
  expect borderline_answers(tray, 5, 2, 3).map(made => made.number) == [7, 11, 14]
}

// The model leaves out each comparison in turn, and works out all that follows from the rest.
// known[a][b] is 1 if a is at least as clear as b, and 2 if it's clearer.
fn all_that_follows(comparisons: [Comparison]) -> List<List<Int>> {
  var known = List.filled(10, List.filled(10, 0))
  for made in comparisons {
    (left, right) = (made.left, made.right)
    strength = if made.verdict == :alike { 1 } else { 2 }
    if made.verdict != :right_clearer { known[left][right] = max(known[left][right], strength) }
    if made.verdict != :left_clearer { known[right][left] = max(known[right][left], strength) }
  }

  for via in 1..10 {
    for a in 1..10 {
      for b in 1..10 {
        if known[a][via] > 0 and known[via][b] > 0 {
          known[a][b] = max(known[a][b], max(known[a][via], known[via][b]))
        }
      }
    }
  }

  known
}

fn modeled_marks(survey: Survey, id: PieceId, grade: Int) -> Marks {
  log = survey.tray.comparisons
  counting = log.filter(made => survey.trusted.any(link => link.comparison == made))
  var marks = Marks { not_firm: [], borderline: [] }
  for slot in max(grade - 1, 0)..min(grade + 1, 4) {
    reference = slot + 1
    is_steady = counting.all(left_out => {
      known = all_that_follows(counting.filter(made => made != left_out))
      if slot < grade { known[reference][id] == 2 } else { known[id][reference] > 0 }
    })

    if not is_steady { marks.not_firm.push(slot) }
    (wrong_winner, neighbor) = if slot < grade { (id, grade - 1) } else { (reference, grade + 1) }
    answers = log.filter(made => made.is_between(id, reference))
    if answers.any(made => made.verdict == :alike or made.clearer() == wrong_winner) {
      marks.borderline.push(neighbor)
    }
  }

  marks
}

// Random answers would all conflict, so these come from an eye that's right nine times in ten.
test "the marks are those of a plain model" (seed: u64) {
  var dice = random.new(seed), tray = tray_after("")
  truth = [2, 4, 6, 8] + List.filled_by(5, _ => dice.below(10))
  for _ in 0..dice.below(40) {
    (left, right) = (5 + dice.below(5), 1 + dice.below(9))
    if left == right { continue }
    honest = honest_verdict(truth[left - 1], truth[right - 1])
    verdict = if dice.below(10) == 0 { Verdict.all[dice.below(3)] } else { honest }
    tray.record(left, right, verdict, if dice.below(5) == 0 { :second_look } else { :first_look })
  }

  survey = Survey(tray)
  found = marks_of(survey)
  for id in 1..=9 {
    if standing_of(survey, id) is :graded(grade) {
      expect found.get(id) == modeled_marks(survey, id, grade)
    } else {
      expect not found.has(id)
    }
  }
}
