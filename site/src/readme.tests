// The two examples in README.md, step by step.
import test_tabs { BrowserTab, open_tab, wait }
import ./helpers { answer, marked, news, open_empty, pick, prompt, spreadsheet }

with test_tabs

fn press(tab: BrowserTab, key: Str) {
  tab.press(key)
  wait(1s)
}

test "in a fresh practice tray, the keys 1, 1 and 3 grade BA-41" {
  tab = open_tab("/")
  for key in ["1", "1", "3"] { press(tab, key) }
  expect news(tab)[1] == "BA-41 is graded Hazy."
}

test "a real piece is listed, graded, checked and downloaded" {
  tab = open_empty()
  tab.click("Add your pieces")
  tab.type("Labels", "MZ-1\nMZ-2\nMZ-3\nMZ-4\nMZ-5, Beach pebble")
  tab.click("Add to the tray")
  for label in ["MZ-1", "MZ-2", "MZ-3", "MZ-4"] {
    tab.click("Choose it")
    pick(tab, "Reference", label)
    tab.click("Make {label} the reference")
  }

  for (left, right, key) in [(1, 2, "1"), (2, 3, "1"), (3, 4, "1"), (5, 3, "1"), (5, 2, "3")] {
    expect prompt(tab) == "Hold MZ-{left} beside MZ-{right}"
    press(tab, key)
  }

  expect news(tab)[1] == "MZ-5 is graded Cloudy."
  answer(tab, "Check the grades")
  for (reference, key) in [("MZ-2", "3"), ("MZ-3", "1")] {
    expect prompt(tab) == "Hold MZ-5 beside {reference}"
    press(tab, key)
  }

  expect marked(tab) == ["MZ-5 Confirmed"]
  expect spreadsheet(tab)[5]
    == "MZ-5,Beach pebble,Cloudy,Graded,#5 MZ-5 is cloudier than MZ-2; #4 MZ-5 is clearer than MZ-3,Yes,"
}
