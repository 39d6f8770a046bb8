// The five ways to save the tray that's showing: a change, a replacement, Undo, Redo, and a choice
// between two tabs' trays. Each does nothing if other_tabs.stet finds another tab's work in the
// way.
import ./history { Retraced }
import ./other_tabs { Rival, catch_up_or_warn, dismiss_rival_or_warn }
import ./rules/changes { Change }
import ./rules/ladder
import ./rules/tray { LadderChange, Refusal, Tray }
import ./shelves

// Makes a change as one step that can be undone. If it's refused, the tray stays as it was. It's
// false if another tab's save is in the way, as when this one was frozen and missed it.
pub fn change(wanted: Change) -> ignorable Bool fails Refusal {
  seen = copy shelves.tray
  newest = catch_up_or_warn(tray => changes.is_as_meant(wanted, seen, tray)) else return false
  save_change(changes.changed(newest, wanted))
  if wanted is :record(_, _, _, :check) { history.note_check(shelves.tray.comparisons.last()) }
  true
}

// This is apart from `step_to` so that the claims in app.stet can tell it from a replacement.
fn save_change(next: Tray) { step_to(next) }

pub fn set_withdrawn(number: Int, is_withdrawn: Bool) -> ignorable Bool {
  change(:set_withdrawn(number, is_withdrawn))
}

pub fn change_ladder(wanted: LadderChange) { change(:change_ladder(wanted)) }

// Puts another tray in the place of the one that she was asked about, as one step that can be
// undone. It's false if another tab has changed that since.
pub fn replace_tray(doomed: Tray, take next: Tray) -> Bool {
  if catch_up_or_warn(tray => tray == doomed) is none { return false }
  ladder.settle(edit next)
  step_to(next)
  true
}

fn step_to(next: Tray) {
  if next == shelves.tray { return }
  history.record(shelves.tray)
  shelves.save(next)
}

// Any tray will do for these two, since taking in another tab's save clears the history.
pub fn undo() -> Retraced {
  newest = catch_up_or_warn(_ => true) else return :nothing
  (earlier, undone) = history.step_back(newest) else return :nothing
  shelves.save(earlier)
  undone
}

pub fn redo() -> Retraced {
  newest = catch_up_or_warn(_ => true) else return :nothing
  (later, redone) = history.step_forward(newest) else return :nothing
  shelves.save(later)
  redone
}

// Keeps this tab's tray or its rival's, and drops the other. It's false if the rival is no longer
// the one that she was asked about.
pub fn choose(kept: Tray, rival: Rival) -> Bool {
  if not dismiss_rival_or_warn(rival) { return false }

  // This tab's earlier versions don't have the other tab's work, so Undo would erase it. That's so
  // whichever she chose, if the two trays are the same.
  if rival.tray == kept { history.clear() }
  shelves.save(kept)
  true
}
