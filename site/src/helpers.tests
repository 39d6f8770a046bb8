import json
import test_tabs { BrowserTab, TabStorageArea, css, open_tab, wait }
import ./rules/helpers { tray_with }
import ./rules/practice { practice_tray }
import ./rules/tray { Tray }
import ./shelves { Shelf }

// These aren't taken from the page's code, so that a change which would lose saved trays is
// noticed.
table place_of(shelf: Shelf) -> (TabStorageArea, Str) {
  :practice => (:local, "amber-practice-tray")
  :own      => (:unsent, "amber-own-tray")
}

// Writes to a tray's storage as another tab would.
pub fn store(tab: BrowserTab, shelf: Shelf, text: Str?, is_heard: Bool = true) {
  (area, key) = place_of(shelf)
  tab.store(area, key, text, is_heard: is_heard)
}

// Saves the practice tray as another tab would while this one is frozen, and so doesn't hear of it.
pub fn save_unheard(tab: BrowserTab, text: Str) { store(tab, :practice, text, is_heard: false) }

pub fn stored(tab: BrowserTab, shelf: Shelf) -> Text? {
  (area, key) = place_of(shelf)
  tab.stored(area, key)
}

// The tray that a reload would show.
pub fn saved_tray(tab: BrowserTab, shelf: Shelf) -> Tray {
  text = stored(tab, shelf) else return if shelf == :own { Tray() } else { practice_tray() }
  json.try_decode<Tray>(text) else panic("what's saved keeps a tray's rules")
}

// P5 is Cloudy, P6 is Clear, P7 is Hazy, P8 is half placed, P9 is in conflict, and the rest are
// new.
pub fn tray_of_twelve() -> Tray {
  tray_with("1<2 2<3 3<4 5>2 5<3 6<1 7>1 7<2 8>2 9<1 9>1", size: 12)
}

// Opens the page on the pieces P1 to P9, of which the first four are the references, after answers
// such as "5>2 5<3".
pub fn open_with(script: Str) -> BrowserTab { open_on(tray_with(script)) }

pub fn open_on(tray: Tray) -> BrowserTab {
  tab = open_tab("/")
  store(tab, :practice, json.encode(tray))
  tab.reload()
  tab
}

// Opens the page on this tray as My tray, which a later tab then starts with too.
pub fn open_own(tray: Tray) -> BrowserTab {
  tab = open_tab("/")
  store(tab, :own, json.encode(tray))
  tab.click("My tray")
  tab
}

// Opens the page on My tray, with nothing saved there.
pub fn open_empty() -> BrowserTab {
  tab = open_tab("/")
  tab.click("My tray")
  tab
}

pub fn add_pieces(tab: BrowserTab, list: Str) {
  tab.click("Add pieces")
  tab.type("Labels", list)
  tab.click("Add to the tray")
}

pub fn rename_grade(tab: BrowserTab, grade: Int, name: Str) {
  tab.click(css("[data-grade='{grade}'] h2 button"))
  tab.type("Rename it", name)
  tab.click("Rename")
}

// Chooses a file to restore, in the dialog that's open already, and doesn't answer the question.
pub fn choose_backup(tab: BrowserTab, text: Str) {
  tab.add_file("backup.json", "application/json", text.bytes)
  tab.type(css("input[type=file]"), "backup.json")
}

pub fn restore_backup(tab: BrowserTab, text: Str) {
  tab.click("Download or start over")
  choose_backup(tab, text)
  tab.click("Replace it")
}

pub fn backup_from(tab: BrowserTab) -> Text {
  for target in ["Download or start over", "Download a backup", "Close"] { tab.click(target) }
  tab.downloads().last()?.text() else panic("a backup is downloaded")
}

// Presses one of the bench's buttons, and waits until it will take another answer.
pub fn answer(tab: BrowserTab, button: Str) {
  tab.click(button)
  wait(1s)
}

// Clicks twice without moving the pointer, so the second click goes to whatever is there by then.
pub fn click_twice(tab: BrowserTab, target: Str, gap: Duration) {
  tab.hover(target)
  for pause in [gap, 1s] {
    tab.pointer_down()
    tab.pointer_up()
    wait(pause)
  }
}

pub fn prompt(tab: BrowserTab) -> Text { tab.texts(css(".bench h2")).join("") }
pub fn news(tab: BrowserTab) -> List<Text> { tab.texts(css(".news p")) }

pub fn grades(tab: BrowserTab) -> List<Text> { tab.texts(css(".grade h2 button")) }

pub fn column(tab: BrowserTab, grade: Int) -> List<Text> {
  tab.texts(css("[data-grade='{grade}'] .label"))
}

pub fn ungraded(tab: BrowserTab) -> List<Text> { tab.texts(css(".ungraded .label")) }

// The marks on the board, as in "P5 Confirmed Borderline with Milky".
pub fn marked(tab: BrowserTab) -> List<Text> {
  tab.texts(css(".tile:has(.mark)")).map(tile => tile.words().list().join(" "))
}

// The lines of the spreadsheet, without their quotes.
pub fn spreadsheet(tab: BrowserTab) -> List<Text> {
  tab.click("Download or start over")
  tab.click("Download the grades")
  tab.click("Close")
  latest = tab.downloads().last() else panic("the grades are downloaded")
  latest.text().replace(`"`, "").lines().map(line => Text(line))
}

// The open card's label, and where that piece stands.
pub fn card(tab: BrowserTab) -> List<Text> { tab.texts(css("dialog h2, dialog .standing")) }

// The comparisons that are listed inside an element.
pub fn evidence_in(tab: BrowserTab, selector: Str) -> List<Text> {
  tab.texts(css("{selector} .says"))
}

// Picks the first match in the piece picker that has this label.
pub fn pick(tab: BrowserTab, field: Str, search: Str) {
  tab.type(field, search)
  tab.press("enter")
}
