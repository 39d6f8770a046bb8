// The earlier versions of the tray that's showing, for Undo and Redo. Nothing here saves a tray.
import extra/undo
import ./rules/comparison { Comparison }
import ./rules/tray { Tray }

const undo_steps = 200

// A tray as Undo keeps it, with the check that led to it, if that's what did.
data Version { tray: Tray, check: Comparison? }

var versions = undo.History<Version>.new(max_steps: undo_steps)
var latest_check: Comparison? = none

pub live can_undo = @versions.can_undo()
pub live can_redo = @versions.can_redo()

// Keeps the tray that a change is about to replace.
pub fn record(before: Tray) {
  @versions.record(Version { tray: before, check: @latest_check })
  @latest_check = none
}

// Says that the latest change was this check.
pub fn note_check(made: Comparison?) { @latest_check = made }

pub fn clear() { @versions.clear() }

// What Undo took back, or Redo brought back.
pub type Retraced = nothing | check(Comparison) | other_change

// The tray from before the latest change, and what that change was.
pub fn step_back(take now: Tray) -> (Tray, Retraced)? {
  var version = Version { tray: now, check: @latest_check }
  undone = led_by(version)
  if not @versions.undo(edit version) { return none }
  @latest_check = version.check
  (version.tray, undone)
}

// The tray from after the change that was last undone, and what that change was.
pub fn step_forward(take now: Tray) -> (Tray, Retraced)? {
  var version = Version { tray: now, check: @latest_check }
  if not @versions.redo(edit version) { return none }
  @latest_check = version.check
  redone = led_by(version)
  (version.tray, redone)
}

fn led_by(version: Version) -> Retraced {
  if version.check is some(made) { :check(made) } else { :other_change }
}
