import test_tabs { BrowserTab, css }
import /site/src/helpers { answer, column, evidence_in, news, open_on, open_with, prompt, ungraded }
import /site/src/rules/helpers as rules

with test_tabs

// Five answers have been given, so the next question is a repeat of the first or the second.
fn open_at_repeat() -> BrowserTab {
  tab = open_with("5<3 5>2 1<2 2<3 3<4")
  expect prompt(tab) == "Hold P3 beside P5" and column(tab, 2) == ["P5"]
  expect not tab.has_text(css(".bench"), "repeat")
  tab
}

test "a repeat that agrees is owned up to afterward, and changes nothing" {
  tab = open_at_repeat()
  answer(tab, "P5 is clearer")
  expect news(tab)[1] == "That was a repeat, and it agreed with #1."
  expect column(tab, 2) == ["P5"] and not tab.is_visible("Needs another look")
}

test "a repeat that disagrees takes the grade away until a second look" {
  tab = open_at_repeat()
  answer(tab, "P3 is clearer")
  expect news(tab)[1] == "That was a repeat, and it disagreed with #1."
  expect tab.is_visible("Needs another look")
  expect tab.is_visible("They can't both be right. P5 has no grade until this is settled.")
  expect evidence_in(tab, ".conflict") == ["P5 is clearer than P3", "P3 is clearer than P5"]
  expect column(tab, 2).is_empty() and tab.texts(css(".in-conflict .label")) == ["P5"]

  tab.click("Look again at #1")
  expect prompt(tab) == "Hold P5 beside P3"
  answer(tab, "P3 is clearer")
  expect tab.count(css(".conflict")) == 0

  // It's now past P3, so the page carries on with the next reference.
  expect prompt(tab) == "Hold P5 beside P4"
}

test "a circle stays until one of its answers changes" {
  tab = open_with("1<2 2<3 3<4 5<1 5<6 6<7 7<5")
  expect evidence_in(tab, ".conflict")
    == ["P5 is clearer than P6", "P6 is clearer than P7", "P7 is clearer than P5"]
  expect tab.is_visible(
    "They can't all be right. P5, P6 and P7 have no grade until this is settled."
  )

  tab.click("Look again at #7")
  answer(tab, "P7 is clearer")
  expect news(tab)[1] == "That conflicts with what you've said before."
  expect tab.count(css(".conflict")) == 1 and ungraded(tab).has("P5")

  tab.click("Withdraw #6")
  expect tab.count(css(".conflict")) == 0 and column(tab, 0) == ["P5", "P7"]
}

test "two conflicts are both listed, and a piece's card shows only its own" {
  tab = open_with("5<1 6<2 5>1 6>2")
  first: List<Text> = ["P5 is clearer than P1", "P1 is clearer than P5"]
  second: List<Text> = ["P6 is clearer than P2", "P2 is clearer than P6"]
  expect evidence_in(tab, ".another-look") == first + second
  tab.click("P6, In conflict")
  expect evidence_in(tab, "dialog") == second
}

test "a second look can be called off" {
  tab = open_with("1<2 2<3 5<1 5>1")
  tab.click("Look again at #3")
  tab.click("Never mind")
  expect prompt(tab) == "Hold P3 beside P4" and tab.count(css(".conflict")) == 1
}

test "the bench doesn't call a tray finished while it has a conflict" {
  tab = open_with("1<2 2<3 3<4 5<1 6<1 7<1 8<1 9<1 9>1")
  answer(tab, "They look the same")  // This is the repeat that's due.
  expect prompt(tab) == "Some answers conflict"
}

test "undoing a second look puts its pair back on the bench" {
  tab = open_with("1<2 2<3 3<4 5<1 5>1")
  tab.click("Look again at #4")
  answer(tab, "P5 is clearer")
  tab.click("Undo")
  expect prompt(tab) == "Hold P5 beside P1"
  tab.click("Never mind")
  expect prompt(tab) != "Hold P5 beside P1"
}

test "two references that are in a conflict are still references" {
  tab = open_on(rules.tray_with("1<2 2<3 3<4 2<1", size: 5))
  expect tab.texts(css(".conflict > p"))
    == ["They can't both be right. No grade will rest on them until this is settled."]
  expect tab.texts(css(".reference .label")) == ["P1", "P2", "P3", "P4"]
}
