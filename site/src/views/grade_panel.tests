import test_tabs { css }
import /site/src/helpers { column, open_with }

with test_tabs

// P5 is Hazy and P6 is Cloudy.
const graded = "1<2 2<3 3<4 5>1 5<2 6>2 6<3"

test "a grade can be renamed, but not to another grade's name" {
  tab = open_with(graded)
  tab.click("Hazy")
  tab.type("Rename it", "Milky")
  expect tab.is_disabled("Rename")
  tab.type("Rename it", " Flom ")
  tab.click("Rename")
  expect tab.texts(css(".grade h2")) == ["Clear 0", "Flom 1", "Cloudy 1", "Milky 0", "Opaque 0"]
}

test "splitting a grade sends its pieces for another look" {
  tab = open_with(graded)
  tab.click("Hazy")
  tab.type("Split off its cloudier part as", "Misty")
  tab.click("Split")
  expect tab.is_visible("Choose a reference between Hazy and Misty")
  expect tab.texts(css(".unsettled li")) == ["P5 was Hazy"] and column(tab, 3) == ["P6"]
}

test "merging two grades joins their pieces, and the reference between them" {
  tab = open_with(graded)
  tab.click("Hazy")
  tab.click("Merge Cloudy into Hazy")
  expect tab.texts(css(".grade h2")) == ["Clear 0", "Hazy 3", "Milky 0", "Opaque 0"]
  expect column(tab, 1) == ["P2", "P5", "P6"]
}
