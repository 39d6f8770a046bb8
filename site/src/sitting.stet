// What the page is asking now. This follows from the tray, and from a few wishes of the grader's
// that last only until the page is closed.
import ./desk
import ./rules/comparison { Comparison, PieceId, Verdict }
import ./rules/grading { standing_of }
import ./rules/questions { Focus, Question }

// The next pair appears under the same buttons, so a double click mustn't answer that too.
const pause_after_answer = 350ms

// A pair that she has asked for, which comes before all that the page would ask.
var requested: Question? = none
var focus: Focus? = none
var postponed = List<Question>()
var answered_number = 0

// The pairs that she asked for earlier, by the number of their answer, so Undo can bring one back.
var past_requests = Map<Int, Question>()

live next_number = desk.tray.comparisons.size + 1
live open_request = @requested else @past_requests.get(@next_number)

live agenda = questions.agenda(desk.survey, @focus)

pub live question: Question? = {
  if @open_request is some(wanted)
      and [wanted.left, wanted.right].all(id => desk.tray.pieces.has(id)) {
    wanted
  } else {
    // A question that was put off waits for all the rest, and for those put off before it.
    @agenda.min_by(waiting => @postponed.find(waiting) else -1)
  }
}

pub live is_requested = @question is not none and @question == @open_request
pub live can_postpone = @agenda.size > 1

// The answer that was just given, until it's undone or withdrawn.
pub live just_answered = desk.tray.comparisons.last_where(made => {
  made.number == @answered_number and not made.is_withdrawn
})

// Whether the piece that's being narrowed down could still get this grade. It's none between
// pieces.
pub fn is_possible(grade: Int) -> Bool? {
  asked = try @question
  if asked.purpose != :place { return none }
  :open(clearest, cloudiest) = standing_of(desk.survey, asked.left) else return none
  clearest <= grade <= cloudiest
}

// The grade that the piece on the bench was dragged to, for as long as it might be right.
pub live hunch = name_of_hunch()

fn name_of_hunch() -> Text? {
  wanted = try @focus
  grade = try wanted.hunch
  if @question?.left != wanted.piece or is_possible(grade) != true { return none }
  desk.tray.grades.get(grade)
}

pub fn is_on_bench(id: PieceId) -> Bool { @question?.left == id or @question?.right == id }

pub action answer(verdict: Verdict) {
  skip if running

  asked = copy @question else return
  was_requested = @is_requested
  if not desk.change(:record(asked.left, asked.right, verdict, asked.occasion())) { return }
  @requested = none
  @answered_number = desk.tray.comparisons.size
  @past_requests.retain((number, _) => number < @answered_number)
  if was_requested { @past_requests[@answered_number] = asked }
  @postponed.retain(other => other != asked)
  await sleep(pause_after_answer)
}

pub fn postpone() {
  if @is_requested { return cancel_request() }
  asked = copy @question else return
  @postponed.retain(other => other != asked)
  @postponed.push(asked)
}

pub fn request(wanted: Question) {
  @requested = wanted
  Window.focus("bench")
}

pub fn cancel_request() {
  @requested = none
  _ = @past_requests.swap_remove(@next_number)
}

pub fn look_again(made: Comparison) {
  request(Question { left: made.left, right: made.right, purpose: :second_look })
}

// Puts a piece on the bench ahead of its turn.
pub fn take_up(wanted: Focus) {
  cancel_request()
  @focus = wanted
  @postponed.retain(other => other.left != wanted.piece)
  Window.focus("bench")
}

// Her wishes name pieces by id, so they mustn't carry over to another tray.
pub fn start_afresh() {
  (@requested, @focus, @postponed, @answered_number) = (none, none, [], 0)
  @past_requests.clear()
}
