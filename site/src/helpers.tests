import test_tabs { BrowserTab, css, wait }

// Presses one of the bench's buttons, and waits until it will take another answer.
pub fn answer(tab: BrowserTab, button: Str) {
  tab.click(button)
  wait(1s)
}

pub fn prompt(tab: BrowserTab) -> Text { tab.texts(css(".bench h2")).join("") }
pub fn news(tab: BrowserTab) -> List<Text> { tab.texts(css(".news p")) }

pub fn column(tab: BrowserTab, grade: Int) -> List<Text> {
  tab.texts(css("[data-grade='{grade}'] .label"))
}

pub fn ungraded(tab: BrowserTab) -> List<Text> { tab.texts(css(".ungraded .label")) }
