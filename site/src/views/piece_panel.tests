import test_tabs { css }
import /site/src/helpers { answer, card, column, evidence_in, marked, open_on, open_with, prompt }
import /site/src/rules/helpers as rules

with test_tabs

test "a piece's card shows the comparisons that its grade rests on" {
  tab = open_with("6>2 5=6 5<3 5<4")
  tab.click("P5, Cloudy")
  expect tab.texts(css(".finding h3")) == [
    "Cloudier than P2, so it's Cloudy or cloudier",
    "At least as clear as P3, so it's Cloudy or clearer",
  ]
  expect evidence_in(tab, "dialog")
    == ["P2 is clearer than P6", "P6 looks the same as P5", "P5 is clearer than P3"]
  expect not tab.is_visible("Grade it now")
}

test "withdrawing one of those comparisons takes the grade away" {
  tab = open_with("6>2 5=6 5<3")
  tab.click("P5, Cloudy")
  tab.click("Withdraw #1")
  expect tab.texts(css(".standing")) == ["Clear to Cloudy"] and column(tab, 2).is_empty()
  expect tab.is_visible("#1 is withdrawn. You can restore it under Comparisons.")
}

test "a piece can be graded ahead of its turn" {
  tab = open_with("1<2 2<3 3<4")
  tab.click("P8, Not placed")
  tab.click("Grade it now")
  expect prompt(tab) == "Hold P8 beside P3" and tab.is_focused(css("#bench"))
  expect tab.count(css("dialog")) == 0
}

test "comparing two graded pieces can turn up a contradiction" {
  tab = open_with("1<2 5<1 6>2 6<3")
  tab.click("P5, Clear")
  tab.type("Compare it with another piece", "p6")
  tab.press("enter")
  expect prompt(tab) == "Hold P5 beside P6"
  answer(tab, "P6 is clearer")

  tab.click("P6, In conflict")
  expect evidence_in(tab, "dialog") == [
    "P5 is clearer than P1",
    "P1 is clearer than P2",
    "P2 is clearer than P6",
    "P6 is clearer than P5",
  ]
}

test "a piece that was put off can be taken up again" {
  tab = open_with("1<2 2<3 3<4")
  tab.click("Ask me later")
  tab.click("P5, Not placed")
  tab.click("Grade it now")
  expect prompt(tab) == "Hold P5 beside P3"
}

test "a card explains its marks, and names each reference that it isn't firm against" {
  tab = open_with("1<2 2<3 3<4 5>2 5=3 5=3 6>1 6<2 7>2")
  tab.click(css(".tile .label", text: "P5"))
  expect tab.texts(css(".marks > li")) == [
    "Confirmed. Whichever one comparison is left out, the rest still give it this grade.",
    "Borderline with Milky. An answer beside P3 said that they look the same, or put it on the other side. That counts even if it was withdrawn. #5 P5 looks the same as P3 #6 P5 looks the same as P3",
  ]

  tab.click("Close")
  tab.click("P6, Hazy")
  expect tab.texts(css(".marks li")) == [
    "Not confirmed. It isn't firm against P1 or P2: a single comparison decides which side it's on.",
  ]

  tab.click("Close")
  tab.click("P7, Cloudy to Opaque")
  expect tab.count(css(".marks")) == 0
}

test "withdrawing one of two answers takes the mark and leaves the grade, until it's restored" {
  tab = open_with("1<2 2<3 3<4 5>2 5<3 6<1 7>1 7<2 6<1 7>1 5>2 7<2 5<3")
  tab.click("P6, Clear, confirmed")
  tab.click("Withdraw #6")
  expect tab.has_text(css(".marks"), "It isn't firm against P1:")
  expect column(tab, 0) == ["P6"] and marked(tab) == ["P7 Confirmed", "P5 Confirmed"]
  for target in ["Close", "Comparisons", "Restore #6", "Board"] { tab.click(target) }
  expect marked(tab) == ["P6 Confirmed", "P7 Confirmed", "P5 Confirmed"]
}

test "each borderline mark lists its own answers, and says which were withdrawn" {
  var tray = rules.tray_with("1<2 2<3 3<4 5<2 5>2 5=3", size: 5)
  tray.set_withdrawn(4, true)
  tab = open_on(tray)
  tab.click(css(".tile .label", text: "P5"))
  expect card(tab) == ["P5", "Cloudy"]
  expect tab.texts(css(".marks b, .marks ol li")) == [
    "Not confirmed.",
    "Borderline with Hazy.",
    "#4 P5 is clearer than P2 Withdrawn",
    "Borderline with Milky.",
    "#6 P5 looks the same as P3",
  ]

  tab.click("Withdraw #6")
  expect card(tab) == ["P5", "Cloudy to Opaque"] and tab.count(css(".marks")) == 0
}
