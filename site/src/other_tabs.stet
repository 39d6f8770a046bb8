// Keeps a save in this tab from erasing another tab's work. A save is safe after just two things:
// `catch_up_or_warn` has given the tray to start from, or she has chosen between two trays and
// `dismiss_rival_or_warn` has accepted that. The claims in app.stet hold every save to this.
import storage
import widgets/toasts
import ./rules/mending { read_saved }
import ./rules/tray { Tray }
import ./shelves

// What another tab has saved of the tray that's showing, while this one has changes that it
// couldn't save. Its tray is none if the text can't be read here.
pub data Rival { text: Text, tray: Tray? }

var rival_text: Text? = none
pub live rival = @rival_text.map(text => Rival { text, tray: read_saved(text) })

// These two bring up the choice before she tries a change. A frozen tab doesn't hear of another's
// save, so safety doesn't rest on them, and the two functions below look again.
live watcher = storage.watch("amber-", on.outside_change: look_for_rival())

task look_after_switch {
  restart on shelves.showing

  look_for_rival()
}

// The newest tray, for a change to start from. It's none, and a notice says why, if she has yet to
// choose between this tray and a rival, or if the change no longer fits the newest tray.
pub fn catch_up_or_warn(still_fits: fn(Tray) -> Bool) -> Tray? {
  look_for_rival()
  if @rival_text is not none {
    toasts.show("Another tab has changed this tray. First choose which to keep.", kind: :warning)
    return none
  }

  newest = shelves.catch_up()
  if not still_fits(newest) {
    warn_not_done()
    return none
  }

  newest
}

// Lets the next save go over the rival that she was asked about. It's false, and a notice says so,
// if the other tab has saved again since.
pub fn dismiss_rival_or_warn(seen: Rival) -> Bool {
  look_for_rival()
  if @rival_text != seen.text {
    warn_not_done()
    return false
  }

  @rival_text = none
  true
}

fn look_for_rival() { @rival_text = shelves.stored_since_failure() }

fn warn_not_done() {
  toasts.show("Another tab had changed this tray, so that wasn't done.", kind: :warning)
}
