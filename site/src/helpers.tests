import json
import test_tabs { BrowserTab, css, open_tab, wait }
import ./rules/helpers { tray_with }
import ./rules/tray { Tray }

// Opens the page on the pieces P1 to P9, of which the first four are the references, after answers
// such as "5>2 5<3".
pub fn open_with(script: Str) -> BrowserTab { open_on(tray_with(script)) }

pub fn open_on(tray: Tray) -> BrowserTab {
  tab = open_tab("/")
  tab.store(:local, "amber-practice-tray", json.encode(tray))
  tab.reload()
  tab
}

// Opens the page on this tray as My tray, which a later tab then starts with too.
pub fn open_own(tray: Tray) -> BrowserTab {
  tab = open_tab("/")
  tab.store(:unsent, "amber-own-tray", json.encode(tray))
  tab.click("My tray")
  tab
}

// Presses one of the bench's buttons, and waits until it will take another answer.
pub fn answer(tab: BrowserTab, button: Str) {
  tab.click(button)
  wait(1s)
}

// Clicks twice without moving the pointer, so the second click goes to whatever is there by then.
pub fn click_twice(tab: BrowserTab, target: Str, gap: Duration) {
  tab.hover(target)
  for pause in [gap, 1s] {
    tab.pointer_down()
    tab.pointer_up()
    wait(pause)
  }
}

pub fn prompt(tab: BrowserTab) -> Text { tab.texts(css(".bench h2")).join("") }
pub fn news(tab: BrowserTab) -> List<Text> { tab.texts(css(".news p")) }

pub fn column(tab: BrowserTab, grade: Int) -> List<Text> {
  tab.texts(css("[data-grade='{grade}'] .label"))
}

pub fn ungraded(tab: BrowserTab) -> List<Text> { tab.texts(css(".ungraded .label")) }

// The marks on the board, as in "P5 Confirmed Borderline with Milky".
pub fn marked(tab: BrowserTab) -> List<Text> {
  tab.texts(css(".tile:has(.mark)")).map(tile => tile.words().list().join(" "))
}

// The lines of the spreadsheet, without their quotes.
pub fn spreadsheet(tab: BrowserTab) -> List<Text> {
  tab.click("Download or start over")
  tab.click("Download the grades")
  tab.click("Close")
  latest = tab.downloads().last() else panic("the grades are downloaded")
  latest.text().replace(`"`, "").lines().map(line => Text(line))
}

// The open card's label, and where that piece stands.
pub fn card(tab: BrowserTab) -> List<Text> { tab.texts(css("dialog h2, dialog .standing")) }

// The comparisons that are listed inside an element.
pub fn evidence_in(tab: BrowserTab, selector: Str) -> List<Text> {
  tab.texts(css("{selector} .says"))
}

// Picks the first match in the piece picker that has this label.
pub fn pick(tab: BrowserTab, field: Str, search: Str) {
  tab.type(field, search)
  tab.press("enter")
}
