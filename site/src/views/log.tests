import test_tabs { css, wait }
import /site/src/helpers { answer, open_with, pick }

with test_tabs

test "the log lists every comparison, newest first, with what became of it" {
  tab = open_with("5<3 5>2 1<2 2<3 3=4")
  answer(tab, "P3 is clearer")  // This repeats #1, and disagrees.
  tab.click("Comparisons")
  expect tab.texts(css(".stats dd")) == ["6", "0 of 1", "1"]
  expect tab.texts(css("tbody td:nth-child(2)")) == [
    "P3 is clearer than P5",
    "P3 looks the same as P4",
    "P2 is clearer than P3",
    "P1 is clearer than P2",
    "P5 is cloudier than P2",
    "P5 is clearer than P3",
  ]
  expect tab.texts(css("tbody td:nth-child(3)"))[..2] == ["Repeat", "First look"]
  expect tab.texts(css("tbody .badge"))
    == ["In conflict", "Stands", "Stands", "Stands", "Stands", "In conflict"]
}

test "a comparison can be withdrawn and restored, and the grade follows" {
  tab = open_with("5<1")
  tab.click("Comparisons")
  tab.click("Withdraw #1")
  expect tab.texts(css("tbody .badge")) == ["Withdrawn"] and tab.is_visible("0 of 5 graded")
  wait(1s)
  tab.click("Restore #1")
  expect tab.is_visible("1 of 5 graded")
}

test "quick clicks on two rows both count, and so do quick keys on one" {
  tab = open_with("5<1 6<1")
  for target in ["Comparisons", "Withdraw #2", "Withdraw #1"] { tab.click(target) }
  expect tab.texts(css("tbody .badge")) == ["Withdrawn", "Withdrawn"]
  for key in ["enter", "enter", "enter"] { tab.press(key) }
  expect tab.texts(css("tbody .badge")) == ["Withdrawn", "Stands"]
}

test "replacing a reference leaves the log just as it was" {
  tab = open_with("1<2 5>1 5<2 6>2")
  tab.click("Comparisons")
  before = tab.texts(css("tbody tr"))
  tab.click("Board")
  tab.click("P2, the reference between Hazy and Cloudy")
  pick(tab, "Replace it with", "P9")
  tab.click("Make P9 the reference")
  tab.click("Comparisons")
  expect before.size == 4 and tab.texts(css("tbody tr")) == before
}

test "an empty log says so" {
  tab = open_with("")
  tab.click("Comparisons")
  expect tab.is_visible("Nothing has been compared yet.")
  expect tab.texts(css(".stats dd")) == ["0", "0 of 0", "0"]
}
