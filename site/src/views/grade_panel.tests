import test_tabs { BrowserTab, css }
import /site/src/helpers { column, grades, open_with }

with test_tabs

// P5 is Hazy and P6 is Cloudy.
const graded = "1<2 2<3 3<4 5>1 5<2 6>2 6<3"

test "a grade can be renamed, but not to another grade's name" {
  tab = open_with(graded)
  tab.click("Hazy")
  tab.type("Rename it", "Milky")
  expect tab.is_disabled("Rename")
  tab.type("Rename it", " Flom ")
  tab.click("Rename")
  expect tab.texts(css(".grade h2")) == ["Clear 0", "Flom 1", "Cloudy 1", "Milky 0", "Opaque 0"]
}

test "splitting a grade sends its pieces for another look" {
  tab = open_with(graded)
  tab.click("Hazy")
  tab.type("Split off its cloudier part as", "Misty")
  tab.click("Split")
  expect tab.is_visible("Choose a reference between Hazy and Misty")
  expect tab.texts(css(".unsettled li")) == ["P5 was Hazy"] and column(tab, 3) == ["P6"]
}

test "merging two grades joins their pieces, and the reference between them" {
  tab = open_with(graded)
  tab.click("Hazy")
  tab.click("Merge Cloudy into Hazy")
  expect tab.texts(css(".grade h2")) == ["Clear 0", "Hazy 3", "Milky 0", "Opaque 0"]
  expect column(tab, 1) == ["P2", "P5", "P6"]
}

// The buttons of a grade's dialog.
fn offers(tab: BrowserTab, grade: Str) -> List<Text> {
  tab.click(grade)
  buttons = tab.texts(css("dialog .body button"))
  tab.click("Close")
  buttons
}

test "a ladder can be split up to seven grades, and merged down to two" {
  set_time_limit(120s)
  tab = open_with("1<2 2<3 3<4")
  expect offers(tab, "Opaque") == ["Rename", "Split"]
  for name in ["Misty", "Foggy"] {
    tab.click("Clear")
    tab.type("Split off its cloudier part as", name)
    tab.click("Split")
  }

  expect grades(tab) == ["Clear", "Foggy", "Misty", "Hazy", "Cloudy", "Milky", "Opaque"]
  expect offers(tab, "Clear") == ["Rename", "Merge Foggy into Clear"]
  for next in ["Foggy", "Misty", "Hazy", "Cloudy", "Milky"] {
    for target in ["Clear", "Merge {next} into Clear"] { tab.click(target) }
  }

  expect grades(tab) == ["Clear", "Opaque"] and offers(tab, "Clear") == ["Rename", "Split"]
}
