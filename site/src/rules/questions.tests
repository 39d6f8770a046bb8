import ./comparison { Verdict }
import ./helpers { honest_verdict, tray_with }
import ./marks { marks_of }
import ./piece { Piece }

const in_order = "1<2 2<3 3<4"

fn first_question(tray: Tray, focus: Focus? = none) -> (PieceId, PieceId, Purpose)? {
  question = try agenda(Survey(tray), focus).first()
  (question.left, question.right, question.purpose)
}

test "the ladder is checked first, and then each piece starts in the middle" {
  expect first_question(tray_with("")) == (1, 2, :check_ladder)
  expect first_question(tray_with(in_order)) == (5, 3, :place)
}

test "the piece in hand is finished first, even if a repeat is due" {
  expect first_question(tray_with("{in_order} 5>4 8<3")) == (8, 2, :place)
}

test "a hunch is tested against the two references of its grade" {
  focus = Focus { piece: 7, hunch: 1 }
  expect first_question(tray_with(in_order), focus) == (7, 2, :place)
  expect first_question(tray_with("{in_order} 7<2"), focus) == (7, 1, :place)
}

test "once a hunch has proved wrong, the halving resumes" {
  expect first_question(tray_with("{in_order} 7>1"), Focus { piece: 7, hunch: 0 }) == (7, 3, :place)
}

test "after five answers an older one is repeated, with its sides swapped" {
  expect first_question(tray_with("{in_order} 5>4")) == (6, 3, :place)
  expect first_question(tray_with("{in_order} 5>4 6<1")) is some((2, 1, :repeat) | (3, 2, :repeat))
}

test "a new reference is compared with the old one before anything else" {
  var tray = tray_with("{in_order} 5>4")
  ladder.apply(edit tray, :set_reference(0, 9))
  expect first_question(tray) == (1, 9, :place)
}

test "nothing is asked about a piece that's away" {
  var tray = tray_with("{in_order} 5>4 6<1")
  away = each(1..=9)
  tray.describe_piece(away, Piece { label: "Lent", is_away: true })
  questions = agenda(Survey(tray), none)
  expect not questions.is_empty()
  expect questions.all(question => question.left != away and question.right != away)
}

test "steadiness counts the repeats that agreed" {
  var tray = tray_with(in_order)
  tray.record(2, 1, :right_clearer, :repeat)
  tray.record(3, 2, :alike, :repeat)
  tray.record(3, 2, :right_clearer, :second_look)
  tray.record(4, 3, :right_clearer, :repeat)
  expect steadiness(tray.comparisons) == Steadiness { repeats: 3, agreed: 2 }

  // Undo can take away the original while its repeat waits on the bench.
  tray.record(5, 6, :alike, :repeat)
  expect steadiness(tray.comparisons) == Steadiness { repeats: 3, agreed: 2 }
}

type Cloudiness = Int where 0 <= it <= 10

fn answer_all(edit tray: Tray, truth: [Int]) {
  while agenda(Survey(tray), none).first() is some(question) {
    verdict = honest_verdict(truth[question.left - 1], truth[question.right - 1])
    tray.record(question.left, question.right, verdict, question.occasion())
    ladder.settle(edit tray)
    expect tray.comparisons.size < 60
  }
}

fn expect_true_grades(tray: Tray, truth: [Int]) {
  limits = tray.references.filter_map(reference => truth[(try reference) - 1])
  for id, _ in tray.pieces {
    if tray.is_reference(id) { continue }
    expect standing_of(Survey(tray), id) == :graded(limits.count(limit => limit < truth[id - 1]))
  }
}

test "an honest grader gets every true grade, in three questions each" (pieces: [Cloudiness; 5]) {
  truth = [2, 4, 6, 8] + pieces.map(cloudiness => Int(cloudiness))
  var tray = tray_with("")
  answer_all(edit tray, truth)
  expect_true_grades(tray, truth)
  for id in 5..=9 {
    expect tray.comparisons.count(made => made.left == id and made.occasion != :repeat) <= 3
  }
}

test "she gets them again after a reference is replaced" (pieces: [Cloudiness; 4]) {
  truth = [2, 5, 8, 9] + pieces.map(cloudiness => Int(cloudiness)) + [each(3, 5, 7)]
  var tray = tray_with("")
  answer_all(edit tray, truth)
  ladder.apply(edit tray, :set_reference(1, 9))
  answer_all(edit tray, truth)
  expect_true_grades(tray, truth)
  expect tray.unsettled.is_empty()
}

test "the questions run out, however carelessly they're answered" (answers: [Verdict; 40]) {
  var tray = tray_with("")
  for verdict in answers {
    question = agenda(Survey(tray), none).first() else break
    tray.record(question.left, question.right, verdict, question.occasion())
  }

  expect agenda(Survey(tray), none).is_empty()
}

fn checks_for(tray: Tray) -> List<(PieceId, PieceId)> {
  checks(tray, marks_of(Survey(tray))).map(asked => (asked.left, asked.right))
}

const tray_a = "{in_order} 5>2 5<3 6<1 7>1 7<2"

test "checks go by reference, clearest first, and then by when the pieces were added" {
  expect checks_for(tray_with(tray_a)) == [(6, 1), (7, 1), (5, 2), (7, 2), (5, 3)]
  var tray = tray_with("7<9 6<9 7>8 6>8 5>9 5<3")
  tray.change_ladder(:set_reference(0, 8))
  tray.change_ladder(:set_reference(1, 9))
  expect checks_for(tray) == [(6, 8), (7, 8), (5, 9), (6, 9), (7, 9), (5, 3)]
}

test "no check is asked of a piece or a reference that's away" {
  var tray = tray_with(tray_a)
  tray.describe_piece(2, Piece { label: "Lent", is_away: true })
  expect checks_for(tray) == [(6, 1), (7, 1), (5, 3)]
  tray.describe_piece(6, Piece { label: "Lost", is_away: true })
  expect checks_for(tray) == [(7, 1), (5, 3)]
}

test "a check withdraws nothing, and isn't counted as a repeat" {
  var tray = tray_with(tray_a)
  tray.record(6, 1, each(Verdict.all), :check)
  expect tray.comparisons[..8] == tray_with(tray_a).comparisons
  expect steadiness(tray.comparisons) == Steadiness { repeats: 0, agreed: 0 }
}

test "honest checks confirm every grade, and change none" (pieces: [Cloudiness; 5]) {
  truth = [2, 4, 6, 8] + pieces.map(cloudiness => Int(cloudiness))
  var tray = tray_with("")
  answer_all(edit tray, truth)
  for _ in 0..checks_for(tray).size {
    (left, right) = checks_for(tray).first() else break
    tray.record(left, right, honest_verdict(truth[left - 1], truth[right - 1]), :check)
  }

  expect_true_grades(tray, truth)
  expect marks_of(Survey(tray)).count((_, marks) => marks.is_confirmed()) == 5
}

test "a pair is asked once more if a conflict takes away the chain that its check backed up" {
  expect checks_for(tray_with("{in_order} 5=3 6=3 5>2")) == [(6, 2), (5, 3), (6, 3)]
  expect checks_for(tray_with("{in_order} 5=3 6=3 5>2 6<2")) == [(5, 2), (5, 3)]
}

test "a round ends, with no pair asked more than twice, however carelessly it's answered" (
  pieces: [Cloudiness; 5],
  answers: [Verdict; 20],
) {
  var tray = tray_with(""), asked = Map<(PieceId, PieceId), Int>()
  answer_all(edit tray, [2, 4, 6, 8] + pieces.map(cloudiness => Int(cloudiness)))
  for verdict in answers {
    (left, right) = checks_for(tray).first() else break
    asked.get_or_insert((left, right), 0) += 1
    expect asked[(left, right)] <= 2
    tray.record(left, right, verdict, :check)
  }

  expect checks_for(tray).is_empty()
}
