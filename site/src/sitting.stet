// What the page is asking now. This follows from the tray, and from a few wishes of the grader's
// that last only until the page is closed.
import ./desk
import ./round
import ./rules/comparison { Comparison, PieceId, Verdict }
import ./rules/grading { standing_of }
import ./rules/questions { Focus, Question }
import ./saving

// The next pair appears under the same buttons, so a double click mustn't answer that too.
const pause_after_answer = 350ms

// Undo, or another tab, can give an id to another piece, and a split or a merge moves the grades.
// So a wish has the names that she saw, and counts only while they still fit.
data Pair { question: Question, labels: List<Text> }
data TakenUp { piece: PieceId, label: Text, hunch: Text? }

fn pair_for(asked: Question) -> Pair {
  Pair { question: asked, labels: [desk.label(asked.left), desk.label(asked.right)] }
}

// A pair that she has asked for, which comes before all that the page would ask outside a round.
var requested: Pair? = none
var taken_up: TakenUp? = none
var postponed = List<Pair>()
var answered_number = 0

// The pairs that she asked for earlier, by the number of their answer, so Undo can bring one back.
var past_requests = Map<Int, Pair>()

live next_number = desk.tray.comparisons.size + 1
live open_request = fitting_request()
live focus = fitting_focus()
live agenda = questions.agenda(desk.survey, @focus)

fn fitting_request() -> Question? {
  if round.is_on { return none }
  wanted = try (@requested else @past_requests.get(@next_number))
  if wanted == pair_for(wanted.question) { wanted.question } else { none }
}

fn fitting_focus() -> Focus? {
  wanted = try @taken_up
  if desk.label(wanted.piece) != wanted.label { return none }
  Focus { piece: wanted.piece, hunch: desk.tray.grades.find_where(name => wanted.hunch == name) }
}

// A question that was put off waits for all the rest, and for those put off before it.
pub live question: Question? = round.question
  else @open_request
  else @agenda.min_by(waiting => @postponed.find(pair_for(waiting)) else -1)

pub live is_requested = @open_request is not none
pub live can_postpone = if round.is_on { round.pairs_left > 1 } else { @agenda.size > 1 }

// The answer that was just given, until it's undone or withdrawn.
pub live just_answered = desk.tray.comparisons.last_where(made => {
  made.number == @answered_number and not made.is_withdrawn
})

// Whether the piece that's being narrowed down could still get this grade. It's none between
// pieces.
pub fn is_possible(grade: Int) -> Bool? {
  asked = try @question
  if asked.purpose != :place { return none }
  :open(clearest, cloudiest) = standing_of(desk.survey, asked.left) else return none
  clearest <= grade <= cloudiest
}

// The grade that the piece on the bench was dragged to, for as long as it might be right.
pub live hunch = name_of_hunch()

fn name_of_hunch() -> Text? {
  wanted = try @focus
  grade = try wanted.hunch
  if @question?.left != wanted.piece or is_possible(grade) != true { return none }
  desk.tray.grades.get(grade)
}

pub fn is_on_bench(id: PieceId) -> Bool { @question?.left == id or @question?.right == id }

pub action answer(verdict: Verdict) {
  skip if running

  if start_round.running { return }
  asked = copy @question else return
  was_requested = @is_requested
  if not saving.change(:record(asked.left, asked.right, verdict, asked.occasion())) { return }
  if asked.purpose == :check_grade { round.forget(asked) } else { @requested = none }
  @answered_number = desk.tray.comparisons.size
  @past_requests.retain((number, _) => number < @answered_number)
  if was_requested { @past_requests[@answered_number] = pair_for(asked) }
  @postponed.retain(other => other.question != asked)
  await sleep(pause_after_answer)
}

// The first pair's buttons can appear under the one that starts a round, so that has the pause too.
pub action start_round() {
  restart if running

  round.start()
  await sleep(pause_after_answer)
}

pub fn postpone() {
  if round.is_on { return round.postpone() }
  if @is_requested { return cancel_request() }
  asked = copy @question else return
  @postponed.retain(other => other.question != asked)
  @postponed.push(pair_for(asked))
}

pub fn request(wanted: Question) {
  @requested = pair_for(wanted)
  Window.focus("bench")
}

pub fn cancel_request() {
  @requested = none
  _ = @past_requests.swap_remove(@next_number)
}

pub fn look_again(made: Comparison) {
  request(Question { left: made.left, right: made.right, purpose: :second_look })
}

// Puts a piece on the bench ahead of its turn.
pub fn take_up(wanted: Focus) {
  cancel_request()
  @taken_up = TakenUp {
    piece: wanted.piece,
    label: desk.label(wanted.piece),
    hunch: wanted.hunch.map(grade => Text(desk.tray.grades[grade])),
  }

  @postponed.retain(other => other.question.left != wanted.piece)
  Window.focus("bench")
}

// Another tray starts with no wishes, even if it has the same labels.
pub fn start_afresh() {
  (@requested, @taken_up, @postponed, @answered_number) = (none, none, [], 0)
  @past_requests.clear()
  round.stop()
}
