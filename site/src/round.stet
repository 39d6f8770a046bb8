// A round of blind checks. Its pairs follow from the tray, so it only remembers that it's open.
// That isn't saved, and so a reload ends it.
import ./desk
import ./dialogs
import ./history { Retraced }
import ./rules/questions { Question }
import ./turns

var is_open = false

pub live due = questions.checks(desk.tray, desk.marks)
pub live pairs_left = @due.size

// While this is true, nothing that's drawn may give away a grade or an earlier answer.
pub live is_on = @is_open and @pairs_left > 0

// Whether her answer or another tab's took the last pair, a later change mustn't reopen the round.
task end_when_done {
  run while @is_open and not @is_on

  stop()
}

pub fn start() {
  @is_open = true
  dialogs.close()
  Window.focus("bench")
}

pub fn stop() {
  @is_open = false
  turns.forget(question => question.is_check())
}

// Undoing or redoing any change but a check ends the round, since she couldn't see what it did.
pub fn follow_undo(undone: Retraced) {
  match undone {
    :nothing => {}
    :check(made) => {
      turns.put_first(Question { left: made.left, right: made.right, purpose: :check_grade })
      if not @is_open { start() }
    }
    :other_change => stop()
  }
}

pub fn follow_redo(redone: Retraced) {
  match redone {
    :nothing => {}
    :check(_) => turns.put_first(none)
    :other_change => stop()
  }
}
