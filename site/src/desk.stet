// The tray that's on the desk, and all that follows from it.
import router
import storage
import extra/undo
import widgets/toasts
import ./rules/board { lay_out }
import ./rules/changes { Change }
import ./rules/comparison { Comparison, PieceId }
import ./rules/ladder
import ./rules/marks { marks_of }
import ./rules/mending { read_saved }
import ./rules/practice { practice_tray }
import ./rules/survey { Survey }
import ./rules/tray { LadderChange, Refusal, Tray }

const undo_steps = 200
const fresh_practice_tray = practice_tray()
const shelf_key = "amber-shelf"
const practice_key = "amber-practice-tray"
const own_key = "amber-own-tray"

pub type Shelf = practice | own

// Each tab has its own choice of tray, and a new one starts with the last that was chosen.
pub var shelf = Shelf.from_name(Storage.get(:local, shelf_key) else "") else Shelf.practice

// A tray as Undo keeps it, with the check that led to it, if that's what did.
data Version { tray: Tray, check: Comparison? }

var history = undo.History<Version>.new(max_steps: undo_steps)
var latest_check: Comparison? = none

live saved_practice = storage.slot(
  practice_key,
  fresh_practice_tray,
  from_text: read_saved,
  on.outside_change: forget(:practice),
)

live saved_own = storage.slot(
  own_key,
  Tray(),
  from_text: read_saved,
  area: :unsent,
  on.outside_change: forget(:own),
)

// Once a save has failed, a slot takes nothing more from other tabs, and would save over their
// work. So this is what each tray's storage held after this tab's latest try, to tell if they've
// done any.
var last_stored = Map<Shelf, Text?>()

// What another tab has saved of the tray that's showing, while this one has changes that it
// couldn't save. Nothing is changed here until she has chosen between the two.
pub var rival: Text? = none

live other_tabs = storage.watch("amber-", on.outside_change: look_for_rival())

pub live tray = if @shelf == :own { @saved_own.value } else { @saved_practice.value }
pub live is_unreadable = @shelf == :own and @saved_own.is_unreadable
pub live survey = Survey(@tray)
pub live board = lay_out(@survey)
pub live marks = marks_of(@survey)
pub live confirmed = @marks.count((_, piece) => piece.is_confirmed())
pub live wrong_gaps = ladder.wrong_gaps(@survey)
pub live can_undo = @history.can_undo()
pub live can_redo = @history.can_redo()

// A tray whose latest changes are only in this tab, because the browser wouldn't store them.
pub live unsaved: Shelf? = if @saved_own.has_failed {
  :own
} else if @saved_practice.has_failed {
  :practice
} else {
  none
}

task guard_unsaved_work {
  run while @unsaved is not none

  await router.ask_before_leaving("Leave, and lose the changes that couldn't be saved?")
}

pub fn label(id: PieceId) -> Text { @tray.pieces.get(id)?.label else "" }

pub fn fresh_tray() -> Tray {
  if @shelf == :own { Tray() } else { fresh_practice_tray }
}

// Makes a change as one step that can be undone. If it's refused, the tray stays as it was. It's
// false if another tab's save is in the way, as when this one was frozen and missed it.
pub fn change(wanted: Change) -> ignorable Bool fails Refusal {
  if not may_save() { return false }
  seen = copy @tray
  newest = newest_tray()
  if not changes.is_as_meant(wanted, seen, newest) {
    say_not_done()
    return false
  }

  save_change(changes.changed(newest, wanted))
  if wanted is :record(_, _, _, :check) { @latest_check = @tray.comparisons.last() }
  true
}

// This is apart from `step_to` so that the claims in app.stet can tell it from a replacement.
fn save_change(next: Tray) { step_to(next) }

pub fn set_withdrawn(number: Int, is_withdrawn: Bool) -> ignorable Bool {
  change(:set_withdrawn(number, is_withdrawn))
}

pub fn change_ladder(wanted: LadderChange) { change(:change_ladder(wanted)) }

// Puts another tray in the place of the one that she was asked about, as one step that can be
// undone. It's false if another tab has changed that since.
pub fn replace_tray(doomed: Tray, take next: Tray) -> Bool {
  if not may_save() { return false }
  if newest_tray() != doomed {
    say_not_done()
    return false
  }

  ladder.settle(edit next)
  step_to(next)
  true
}

// Keeps this tab's tray or its rival, and drops the other. It's false if the rival is no longer the
// one that she was asked about.
pub fn choose(kept: Tray, seen_rival: Text) -> Bool {
  if not is_still_rival(seen_rival) {
    say_not_done()
    return false
  }

  // This tab's earlier versions don't have the other tab's work, so Undo would erase it.
  if read_saved(seen_rival) == kept { @history.clear() }
  @rival = none
  save(kept)
  true
}

// What Undo took back, or Redo brought back.
pub type Retraced = nothing | check(Comparison) | other_change

pub fn undo() -> Retraced {
  if not may_save() { return :nothing }
  var version = Version { tray: newest_tray(), check: @latest_check }
  undone = led_by(version)
  if not @history.undo(edit version) { return :nothing }
  return_to(version)
  undone
}

pub fn redo() -> Retraced {
  if not may_save() { return :nothing }
  var version = Version { tray: newest_tray(), check: @latest_check }
  if not @history.redo(edit version) { return :nothing }
  return_to(version)
  led_by(version)
}

fn led_by(version: Version) -> Retraced {
  if version.check is some(made) { :check(made) } else { :other_change }
}

fn return_to(version: Version) {
  @latest_check = version.check
  save(version.tray)
}

pub fn take_down(wanted: Shelf) {
  @shelf = wanted
  @history.clear()
  _ = Storage.set(:local, shelf_key, wanted.name)
  look_for_rival()
}

// Undo is forgotten when another tab saves the same tray, or it would erase that tab's work.
fn forget(changed: Shelf) {
  if changed == @shelf { @history.clear() }
}

fn stored_text() -> Text? {
  if @shelf == :own { Storage.get(:unsent, own_key) } else { Storage.get(:local, practice_key) }
}

fn look_for_rival() {
  has_failed = if @shelf == :own { @saved_own.has_failed } else { @saved_practice.has_failed }
  @rival = if has_failed and stored_text() != @last_stored[@shelf] { stored_text() } else { none }
}

// This looks for itself, since a frozen tab doesn't hear of another's save.
fn may_save() -> Bool {
  look_for_rival()
  if @rival is none { return true }
  toasts.show("Another tab has changed this tray. First choose which to keep.", kind: :warning)
  false
}

fn is_still_rival(seen: Text) -> Bool {
  look_for_rival()
  @rival == seen
}

fn say_not_done() {
  toasts.show("Another tab had changed this tray, so that wasn't done.", kind: :warning)
}

pub fn newest_tray() -> Tray {
  if @shelf == :own { @saved_own.read_again() } else { @saved_practice.read_again() }
  copy @tray
}

fn step_to(next: Tray) {
  if next == @tray { return }
  @history.record(Version { tray: @tray, check: @latest_check })
  @latest_check = none
  save(next)
}

fn save(next: Tray) {
  if @shelf == :own { @saved_own.set(next) } else { @saved_practice.set(next) }
  @last_stored[@shelf] = stored_text()
}
