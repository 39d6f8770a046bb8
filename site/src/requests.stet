// A pair that she has asked for, such as a second look.
import ./desk { Pair }
import ./rules/questions { Question }

var requested: Pair? = none

// The pairs that she asked for earlier, by the number of their answer, so Undo can bring one back.
var past = Map<Int, Pair>()

live next_number = desk.tray.comparisons.size + 1
pub live question = fitting_request()

fn fitting_request() -> Question? {
  wanted = try (@requested else @past.get(@next_number))
  if wanted.still_fits() { wanted.question } else { none }
}

pub fn make(wanted: Question) { @requested = desk.pair_for(wanted) }

pub fn cancel() {
  @requested = none
  _ = @past.swap_remove(@next_number)
}

// Is told of every answer, whether or not she had asked for its pair.
pub fn note_answer(asked: Question, number: Int, was_requested: Bool) {
  // A request waits through a round. Any other answer has met it, or shows that it no longer fits.
  if not asked.is_check() { @requested = none }

  // Answers from this number on were undone, and can't be redone now.
  @past.retain((earlier, _) => earlier < number)
  if was_requested { @past[number] = desk.pair_for(asked) }
}

pub fn clear() {
  @requested = none
  @past.clear()
}
