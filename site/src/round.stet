// A round of blind checks. Its pairs follow from the tray, so it only remembers that it's open, and
// which are out of turn. Nothing here is saved, and so a reload ends it.
import ./desk
import ./dialogs
import ./rules/questions { Question }
import ./saving

var is_open = false
var postponed = List<Question>()

// The pair whose check she has just undone, which comes before the rest.
var asked_again: Question? = none

live due = questions.checks(desk.tray, desk.marks)
pub live pairs_left = @due.size

// While this is true, nothing that's drawn may give away a grade or an earlier answer.
pub live is_on = @is_open and @pairs_left > 0

pub live question: Question? = if @is_on { @due.min_by(place_in_line) } else { none }

fn place_in_line(waiting: Question) -> Int {
  if waiting == @asked_again { -2 } else { @postponed.find(waiting) else -1 }
}

// Whether her answer or another tab's took the last pair, a later change mustn't reopen the round.
task end_when_done {
  run while @is_open and not @is_on

  stop()
}

pub fn start() {
  @is_open = true
  dialogs.close()
  Window.focus("bench")
}

pub fn stop() { (@is_open, @postponed, @asked_again) = (false, [], none) }

pub fn postpone() {
  asked = copy @question else return
  forget(asked)
  @postponed.push(asked)
}

// A pair loses its special place in line once it has been dealt with.
pub fn forget(asked: Question) {
  @postponed.retain(other => other != asked)
  if asked == @asked_again { @asked_again = none }
}

// Any change but a check ends the round, since she couldn't see what it did.
pub fn undo() {
  match saving.undo() {
    :nothing => {}
    :check(made) => {
      @asked_again = Question { left: made.left, right: made.right, purpose: :check_grade }
      if not @is_open { start() }
    }
    :other_change => stop()
  }
}

pub fn redo() {
  match saving.redo() {
    :nothing => {}
    :check(_) => @asked_again = none
    :other_change => stop()
  }
}
