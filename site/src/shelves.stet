// The browser stores two trays, each on a shelf of its own, and this tab shows one of them.
import page { StorageArea }
import router
import storage
import ./history
import ./rules/mending { read_saved }
import ./rules/practice { practice_tray }
import ./rules/tray { Tray }

const shelf_key = "amber-shelf"
const practice_key = "amber-practice-tray"
const own_key = "amber-own-tray"
const fresh_practice_tray = practice_tray()

pub table Shelf | storage_key: Str | area: StorageArea {
  practice      | practice_key     | :local
  own           | own_key          | :unsent
}

pub table fresh_tray(shelf: Shelf) -> Tray {
  :practice => fresh_practice_tray
  :own      => Tray()
}

// Each tab has its own choice of tray, and a new one starts with the last that was chosen.
pub var showing = Shelf.from_name(Storage.get(:local, shelf_key) else "") else Shelf.practice

// A slot can't be kept in a variable, so each use of one is a `match` on the shelf.
live practice_slot = storage.slot(
  practice_key,
  fresh_tray(:practice),
  from_text: read_saved,
  area: Shelf.practice.area,
  on.outside_change: forget_undo(:practice),
)

live own_slot = storage.slot(
  own_key,
  fresh_tray(:own),
  from_text: read_saved,
  area: Shelf.own.area,
  on.outside_change: forget_undo(:own),
)

// What each shelf held after this tab's latest try at saving there.
var last_stored = Map<Shelf, Text?>()

pub live tray = match @showing {
  :practice => @practice_slot.value
  :own => @own_slot.value
}

// The practice tray just starts afresh if it can't be read, with no warning.
pub live is_unreadable = @showing == :own and @own_slot.is_unreadable

// A tray whose latest changes are only in this tab, because the browser wouldn't store them. If
// that's both, it's her own.
pub live unsaved: Shelf? = [Shelf.own, Shelf.practice].first_where(shelf => has_failed(shelf))

fn has_failed(shelf: Shelf) -> Bool {
  match shelf {
    :practice => @practice_slot.has_failed
    :own => @own_slot.has_failed
  }
}

task guard_unsaved_work {
  run while @unsaved is not none

  await router.ask_before_leaving("Leave, and lose the changes that couldn't be saved?")
}

pub fn switch_to(wanted: Shelf) {
  @showing = wanted
  history.clear()
  _ = Storage.set(:local, shelf_key, wanted.name)
}

// Undo is forgotten when another tab saves the same tray, or it would erase that tab's work.
fn forget_undo(changed: Shelf) {
  if changed == @showing { history.clear() }
}

// Takes in any save that this tab has missed, and returns the tray that's then showing.
pub fn catch_up() -> Tray {
  match @showing {
    :practice => @practice_slot.read_again()
    :own => @own_slot.read_again()
  }

  copy @tray
}

pub fn save(next: Tray) {
  match @showing {
    :practice => @practice_slot.set(next)
    :own => @own_slot.set(next)
  }

  @last_stored[@showing] = stored_text()
}

// Once a save has failed, a slot takes in nothing more from other tabs, even by `catch_up`. This is
// what one of them has stored since then, which the next save here would erase.
pub fn stored_since_failure() -> Text? {
  if not has_failed(@showing) { return none }
  stored = stored_text()
  if stored == @last_stored[@showing] { none } else { stored }
}

fn stored_text() -> Text? { Storage.get(@showing.area, @showing.storage_key) }
