// What the page is asking now. This follows from the tray, and from a few wishes of the grader's
// that last only until the page is closed.
import ./desk
import ./requests
import ./round
import ./rules/comparison { Comparison, PieceId, Verdict }
import ./rules/grading { standing_of }
import ./rules/questions { Focus, Question }
import ./saving
import ./turns

// The next pair appears under the same buttons, so a double click mustn't answer that too.
const pause_after_answer = 350ms

// Undo, or another tab, can give an id to another piece, and a split or a merge moves the grades.
// So this has the names that she saw, and counts only while they still fit.
data TakenUp { piece: PieceId, label: Text, hunch: Text? }

var taken_up: TakenUp? = none
var answered_number = 0

live focus = fitting_focus()

// A round comes before a pair that she has asked for, and that before all that the page would ask.
live waiting: List<Question> = if round.is_on {
  round.due
} else if requests.question is some(wanted) {
  [wanted]
} else {
  questions.agenda(desk.survey, @focus)
}

pub live question = turns.next_of(@waiting)
pub live is_requested = requests.question is some(wanted) and @question == wanted
pub live can_postpone = @waiting.size > 1

fn fitting_focus() -> Focus? {
  wanted = try @taken_up
  if desk.label(wanted.piece) != wanted.label { return none }
  Focus { piece: wanted.piece, hunch: desk.tray.grades.find_where(name => wanted.hunch == name) }
}

// The answer that was just given, until it's undone or withdrawn.
pub live just_answered = desk.tray.comparisons.last_where(made => {
  made.number == @answered_number and not made.is_withdrawn
})

// Whether the piece that's being narrowed down could still get this grade. It's none between
// pieces.
pub fn is_possible(grade: Int) -> Bool? {
  asked = try @question
  if asked.purpose != :place { return none }
  :open(clearest, cloudiest) = standing_of(desk.survey, asked.left) else return none
  clearest <= grade <= cloudiest
}

// The grade that the piece on the bench was dragged to, for as long as it might be right.
pub live hunch = name_of_hunch()

fn name_of_hunch() -> Text? {
  wanted = try @focus
  grade = try wanted.hunch
  if @question?.left != wanted.piece or is_possible(grade) != true { return none }
  desk.tray.grades.get(grade)
}

pub fn is_on_bench(id: PieceId) -> Bool { @question?.left == id or @question?.right == id }

pub action answer(verdict: Verdict) {
  skip if running

  if start_round.running { return }

  // The bench moves on as soon as the answer is saved, so these two are read first.
  asked = copy @question else return
  was_requested = @is_requested
  if not saving.change(:record(asked.left, asked.right, verdict, asked.occasion())) { return }
  @answered_number = desk.tray.comparisons.size
  requests.note_answer(asked, @answered_number, was_requested)
  turns.forget(other => other == asked)
  await sleep(pause_after_answer)
}

// The first pair's buttons can appear under the one that starts a round, so that has the pause too.
pub action start_round() {
  restart if running

  round.start()
  await sleep(pause_after_answer)
}

// A pair that she asked for has no turn to wait for, so it's just called off.
pub fn postpone() {
  if @is_requested { return requests.cancel() }
  asked = copy @question else return
  turns.put_last(asked)
}

pub fn request(wanted: Question) {
  requests.make(wanted)
  Window.focus("bench")
}

pub fn look_again(made: Comparison) {
  request(Question { left: made.left, right: made.right, purpose: :second_look })
}

// Puts a piece on the bench ahead of its turn.
pub fn take_up(wanted: Focus) {
  requests.cancel()
  @taken_up = TakenUp {
    piece: wanted.piece,
    label: desk.label(wanted.piece),
    hunch: wanted.hunch.map(grade => Text(desk.tray.grades[grade])),
  }

  turns.forget(other => other.left == wanted.piece)
  Window.focus("bench")
}

// Another tray starts with no wishes, even if it has the same labels.
pub fn start_afresh() {
  (@taken_up, @answered_number) = (none, 0)
  requests.clear()
  turns.forget(_ => true)
  round.stop()
}
