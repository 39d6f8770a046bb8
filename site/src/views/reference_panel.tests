import test_tabs { css, open_tab, wait }
import /site/src/helpers { answer, column, evidence_in, open_on, open_with, pick, prompt, ungraded }
import /site/src/rules/helpers as rules
import /site/src/rules/piece { Piece }

with test_tabs

// P5 is Hazy, P6 is Cloudy and P7 is Opaque.
const graded = "1<2 2<3 3<4 5>1 5<2 6>2 6<3 7>4"

test "replacing a reference lists what needs another look, and old answers go on counting" {
  tab = open_with(graded)
  tab.click("P2, the reference between Hazy and Cloudy")
  pick(tab, "Replace it with", "P8")
  expect tab.texts(css(".forecast li")) == [
    "Every comparison is kept.",
    "1 piece keeps its grade.",
    "P5 and P6 will need another look.",
  ]

  tab.click("Make P8 the reference")
  expect tab.texts(css(".reference .label")) == ["P1", "P8", "P3", "P4"]
  expect tab.texts(css(".unsettled li")) == ["P2 was a reference", "P5 was Hazy", "P6 was Cloudy"]
  expect ungraded(tab) == ["P2", "P5", "P6", "P9"] and column(tab, 4) == ["P7"]

  // P5 is clearer than the old reference, so it doesn't have to meet the new one.
  expect prompt(tab) == "Hold P2 beside P8"
  answer(tab, "P2 is clearer")
  expect column(tab, 1) == ["P2", "P5"] and tab.texts(css(".unsettled li")) == ["P6 was Cloudy"]
}

test "the forecast names a piece whose grade will change without a question" {
  tab = open_with("{graded} 8>1 8<5")
  tab.click("P2, the reference between Hazy and Cloudy")
  pick(tab, "Replace it with", "P8")
  expect tab.is_visible("What you've said already will change the grade of P5.")
  tab.click("Make P8 the reference")
  expect column(tab, 2) == ["P2", "P5", "P6"]
}

test "the forecast names every piece whose grade will change" {
  tab = open_with("{graded} 8>1 8<5 9=5")
  tab.click("P2, the reference between Hazy and Cloudy")
  pick(tab, "Replace it with", "P8")
  expect tab.is_visible("What you've said already will change the grade of P5 and P9.")
}

test "a choice that isn't confirmed changes nothing" {
  tab = open_with(graded)
  tab.click("P2, the reference between Hazy and Cloudy")
  pick(tab, "Replace it with", "P8")
  tab.click("Close")
  tab.click("P2, the reference between Hazy and Cloudy")
  expect tab.count(css(".forecast")) == 0 and tab.is_disabled("Undo")
}

test "a place can be left empty, and Undo brings the grades back" {
  tab = open_with(graded)
  tab.click("P4, the reference between Milky and Opaque")
  tab.click("Leave this place empty")
  expect tab.is_visible("Choose a reference between Milky and Opaque") and column(tab, 4).is_empty()
  tab.click("Undo")
  expect column(tab, 4) == ["P7"] and tab.count(css(".unsettled")) == 0
}

test "references that are out of order are reported, and can be swapped" {
  tab = open_with("1<2 1<3")
  answer(tab, "P3 is clearer")
  expect tab.is_visible("P2 stands before P3 on the ladder, so it should be the clearer.")
  expect evidence_in(tab, ".conflict") == ["P3 is clearer than P2"]
  tab.click("Swap P2 and P3")
  expect tab.texts(css(".reference .label")) == ["P1", "P3", "P2", "P4"]
  expect tab.count(css(".conflict")) == 0
}

test "references that look the same can't be mended by a swap" {
  tab = open_with("2=3")
  expect tab.texts(css(".remedies button")) == ["Replace P3"]
}

test "the bench doesn't call a tray finished while its ladder is out of order" {
  var tray = rules.tray_with("1<2 2<3 3=4 5<1 6<1 7<1 8<1 9<1")
  tray.record(2, 1, :right_clearer, :repeat)
  tab = open_on(tray)
  expect prompt(tab) == "The ladder is out of order"
}

test "references that are out of order are reported even if the one between them is away" {
  var tray = rules.tray_with("3<4 9<1 9>3")
  tray.describe_piece(2, Piece { label: "P2", is_away: true })
  tab = open_on(tray)
  expect evidence_in(tab, "main") == ["P3 is clearer than P9", "P9 is clearer than P1"]
  tab.click("Swap P1 and P3")
  expect tab.texts(css(".reference .label")) == ["P3", "P2", "P1", "P4"]
}

test "a forecast goes when another tab makes its piece a reference" {
  (tab, other) = (open_with(graded), open_tab("/"))
  for chooser in [tab, other] {
    chooser.click("P2, the reference between Hazy and Cloudy")
    pick(chooser, "Replace it with", "P8")
  }

  expect tab.count(css(".forecast")) == 1
  other.click("Make P8 the reference")
  wait(1s)
  expect tab.count(css(".forecast")) == 0
}

test "the pieces of the two grades beside a reference are offered first" {
  tab = open_on(rules.tray_with("1<2 2<3 3<4 5>4 6<1 7>2 7<3 8>1 8<2", size: 8))
  tab.click("P2, the reference between Hazy and Cloudy")
  tab.type("Replace it with", "P")
  expect tab.texts(css(".choice b")) == ["P7", "P8", "P5", "P6"]
}

test "when every piece is a reference, the dialog says that there's no other to choose" {
  tab = open_on(rules.tray_with("1<2 2<3 3<4", size: 4))
  tab.click("P2, the reference between Hazy and Cloudy")
  expect tab.is_visible("There's no other piece to choose. Add some to the tray first.")
}
