import test_tabs { css, open_tab, role, wait }
import ./helpers { answer, news, open_on, prompt }
import ./rules/helpers as rules

with test_tabs

test "the practice tray opens partly graded, with its references between the columns" {
  tab = open_tab("/")
  expect tab.texts(css(".grade h2")) == ["Clear 3", "Hazy 2", "Cloudy 2", "Milky 2", "Opaque 1"]
  expect tab.texts(css(".reference .label")) == ["BA-12", "BA-27", "BA-08", "BA-31"]
  expect tab.texts(css("[data-grade='0'] .label")) == ["BA-03", "BA-36", "BA-17"]
  expect tab.texts(css("[data-grade='3'] .label")) == ["BA-19", "BA-33"]
  expect tab.count(css(".ungraded .label")) == 8
}

test "the keys answer, put off, undo and redo" {
  tab = open_tab("/")
  for (key, said) in [
    ("1", "is clearer than"), ("2", "looks the same as"), ("3", "is cloudier than"),
  ] {
    tab.press(key)
    wait(1s)
    expect news(tab)[0] == "#34 BA-41 {said} BA-08."
    tab.press("ctrl+z")
  }

  tab.press("l")
  expect prompt(tab) == "Hold BA-42 beside BA-08"
  tab.press("ctrl+shift+z")
  expect news(tab)[0] == "#34 BA-41 is cloudier than BA-08."
}

test "a key that's held down answers once" {
  tab = open_tab("/")
  tab.key_down("1")
  wait(1s)
  tab.key_repeat("1")
  expect news(tab) == ["#34 BA-41 is clearer than BA-08."]
}

test "a digit is no answer while a dialog is open, or in the log's search" {
  tab = open_tab("/")
  tab.press("?")
  expect tab.is_visible("The left piece is clearer")
  tab.press("1")
  tab.click("Close")
  tab.click("Comparisons")
  tab.press_in(css("input[type=search]"), "1")
  expect tab.is_disabled("Undo")
}

test "the page fits a phone" {
  tab = open_tab("/")
  tab.resize(360, 740)
  expect not tab.overflows_horizontally(css("html"))
  tab.click("Comparisons")
  expect not tab.overflows_horizontally(css("html"))
}

test "a tray of 500 pieces is graded like a small one" {
  set_time_limit(120s)
  tab = open_on(rules.large_tray(500))
  expect tab.is_visible("486 of 496 graded")
  answer(tab, "They look the same")  // This is the repeat that's due.
  tab.click("Undo")
  tab.click("Ask me later")
  answer(tab, "They look the same")
  expect news(tab)[1] == "P491 is graded Cloudy."
  expect tab.texts(css(".grade h2"))
    == ["Clear 98", "Hazy 97", "Cloudy 98", "Milky 97", "Opaque 97"]
}

test "a button that's only an icon is named by a tooltip" {
  tab = open_tab("/")
  tab.hover("How it works")
  wait(1s)
  expect tab.texts(role(:tooltip)) == ["How it works"]
}
