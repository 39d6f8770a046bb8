// The tray that's on the desk, and all that follows from it.
import storage
import widgets/toasts
import ./history { Retraced }
import ./rules/board { lay_out }
import ./rules/changes { Change }
import ./rules/comparison { Comparison, PieceId }
import ./rules/ladder
import ./rules/marks { marks_of }
import ./rules/mending { read_saved }
import ./rules/practice { practice_tray }
import ./rules/survey { Survey }
import ./rules/tray { LadderChange, Refusal, Tray }
import ./shelves { Shelf }

// What another tab has saved of the tray that's showing, while this one has changes that it
// couldn't save. Nothing is changed here until she has chosen between the two.
pub var rival: Text? = none

live other_tabs = storage.watch("amber-", on.outside_change: look_for_rival())

pub live tray = shelves.tray
pub live survey = Survey(@tray)
pub live board = lay_out(@survey)
pub live marks = marks_of(@survey)
pub live confirmed = @marks.count((_, piece) => piece.is_confirmed())
pub live wrong_gaps = ladder.wrong_gaps(@survey)

pub fn label(id: PieceId) -> Text { @tray.pieces.get(id)?.label else "" }

// Makes a change as one step that can be undone. If it's refused, the tray stays as it was. It's
// false if another tab's save is in the way, as when this one was frozen and missed it.
pub fn change(wanted: Change) -> ignorable Bool fails Refusal {
  if not may_save() { return false }
  seen = copy @tray
  newest = shelves.catch_up()
  if not changes.is_as_meant(wanted, seen, newest) {
    say_not_done()
    return false
  }

  save_change(changes.changed(newest, wanted))
  if wanted is :record(_, _, _, :check) { history.note_check(@tray.comparisons.last()) }
  true
}

// This is apart from `step_to` so that the claims in app.stet can tell it from a replacement.
fn save_change(next: Tray) { step_to(next) }

pub fn set_withdrawn(number: Int, is_withdrawn: Bool) -> ignorable Bool {
  change(:set_withdrawn(number, is_withdrawn))
}

pub fn change_ladder(wanted: LadderChange) { change(:change_ladder(wanted)) }

// Puts another tray in the place of the one that she was asked about, as one step that can be
// undone. It's false if another tab has changed that since.
pub fn replace_tray(doomed: Tray, take next: Tray) -> Bool {
  if not may_save() { return false }
  if shelves.catch_up() != doomed {
    say_not_done()
    return false
  }

  ladder.settle(edit next)
  step_to(next)
  true
}

// Keeps this tab's tray or its rival, and drops the other. It's false if the rival is no longer the
// one that she was asked about.
pub fn choose(kept: Tray, seen_rival: Text) -> Bool {
  if not is_still_rival(seen_rival) {
    say_not_done()
    return false
  }

  // This tab's earlier versions don't have the other tab's work, so Undo would erase it.
  if read_saved(seen_rival) == kept { history.clear() }
  @rival = none
  shelves.save(kept)
  true
}

pub fn undo() -> Retraced {
  if not may_save() { return :nothing }
  (earlier, undone) = history.step_back(shelves.catch_up()) else return :nothing
  shelves.save(earlier)
  undone
}

pub fn redo() -> Retraced {
  if not may_save() { return :nothing }
  (later, redone) = history.step_forward(shelves.catch_up()) else return :nothing
  shelves.save(later)
  redone
}

pub fn switch_trays(wanted: Shelf) {
  shelves.switch_to(wanted)
  look_for_rival()
}

fn look_for_rival() { @rival = shelves.stored_since_failure() }

// This looks for itself, since a frozen tab doesn't hear of another's save.
fn may_save() -> Bool {
  look_for_rival()
  if @rival is none { return true }
  toasts.show("Another tab has changed this tray. First choose which to keep.", kind: :warning)
  false
}

fn is_still_rival(seen: Text) -> Bool {
  look_for_rival()
  @rival == seen
}

fn say_not_done() {
  toasts.show("Another tab had changed this tray, so that wasn't done.", kind: :warning)
}

fn step_to(next: Tray) {
  if next == @tray { return }
  history.record(@tray)
  shelves.save(next)
}
