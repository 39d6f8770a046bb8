import test_tabs { css, open_tab, wait }
import /site/src/helpers { answer, card, column, news, open_on, open_with, pick, prompt, ungraded }
import /site/src/rules/helpers as rules

with test_tabs

test "a few answers narrow a piece down and move it to its column" {
  tab = open_tab("/")
  expect prompt(tab) == "Hold BA-41 beside BA-08"
  expect tab.texts(css(".on-bench .label")) == ["BA-08", "BA-41"]

  answer(tab, "BA-41 is clearer")
  expect prompt(tab) == "Hold BA-41 beside BA-27"
  expect tab.is_visible("It could still be Clear, Hazy or Cloudy.")
  expect tab.texts(css(".ruled-out h2")) == ["Milky 2", "Opaque 1"]
  expect tab.texts(css(".ungraded small"))[0] == "Clear to Cloudy"

  answer(tab, "BA-41 is clearer")
  expect ungraded(tab).has("BA-41")
  answer(tab, "BA-12 is clearer")
  expect news(tab) == ["#36 BA-41 is cloudier than BA-12.", "BA-41 is graded Hazy."]
  expect column(tab, 1) == ["BA-22", "BA-10", "BA-41"] and not ungraded(tab).has("BA-41")
}

test "a piece that looks like a reference takes the clearer grade" {
  tab = open_tab("/")
  answer(tab, "They look the same")
  expect news(tab) == ["#34 BA-41 looks the same as BA-08.", "BA-41 is graded Cloudy."]
}

test "the bench draws each practice piece as cloudy as it is" {
  tab = open_tab("/")
  expect tab.attribute(css("figure:first-child .stone > g"), "opacity") == "0.3"
  expect tab.attribute(css("figure:last-child .stone > g"), "opacity") == "0.6"
}

test "a double click answers one question" {
  tab = open_tab("/")
  tab.double_click("BA-41 is clearer")
  wait(1s)
  expect news(tab) == ["#34 BA-41 is clearer than BA-08."]
}

test "a question that's put off waits for the others" {
  tab = open_tab("/")
  tab.click("Ask me later")
  expect prompt(tab) == "Hold BA-42 beside BA-08"
  for _ in 0..7 { tab.click("Ask me later") }
  expect prompt(tab) == "Hold BA-41 beside BA-08"
}

test "an answer can be undone and redone, and outlasts a reload" {
  tab = open_tab("/")
  answer(tab, "They look the same")
  tab.click("Undo")
  expect prompt(tab) == "Hold BA-41 beside BA-08" and news(tab).is_empty()
  expect tab.is_disabled("Undo")
  tab.click("Redo")
  tab.reload()
  expect column(tab, 2) == ["BA-14", "BA-25", "BA-41"]
}

test "beside a question, the bench says that a line has no reference, until each has one" {
  var tray = rules.tray_with("")
  for slot in [1, 3] { tray.change_ladder(:set_reference(slot, none)) }
  tab = open_on(tray)
  for (piece, said) in [
    ("P2", "2 lines have no reference. A piece has yet to mark the line between Hazy and Cloudy."),
    ("P4", "1 line has no reference. A piece has yet to mark the line between Milky and Opaque."),
  ] {
    expect prompt(tab).starts_with("Hold") and tab.texts(css(".setup p")) == [said]
    tab.click("Choose it")
    pick(tab, "Reference", piece)
    tab.click("Make {piece} the reference")
  }

  expect prompt(tab).starts_with("Hold") and tab.count(css(".setup")) == 0
}

test "it says that the ladder is out of order too, but not in a round" {
  tab = open_with("1<2 3<2 5<1")
  said = "The ladder is out of order. Each reference has to be clearer than the next."
  expect prompt(tab).starts_with("Hold") and tab.texts(css(".setup p")) == [said]
  tab.click("Check the grades")
  expect prompt(tab) == "Hold P5 beside P1" and tab.count(css(".setup")) == 0
  tab.click("Stop checking")
  tab.click("Swap P2 and P3")
  expect prompt(tab).starts_with("Hold") and tab.count(css(".setup")) == 0
}

test "a stone or its label opens the card, from which the piece can be marked as away" {
  tab = open_on(rules.tray_with("1<2 2<3 3<4", size: 6))
  tab.click(css(".bench h2 b", text: "P3"))
  expect prompt(tab) == "Hold P5 beside P3" and card(tab).is_empty()
  tab.click(css("figure:last-child .stone"))
  expect card(tab) == ["P3", "Reference between Cloudy and Milky"]
  tab.click("Close")
  expect prompt(tab) == "Hold P5 beside P3" and tab.is_disabled("Undo")

  tab.click(css("figure b", text: "P5"))
  for target in ["Edit", "It's away, so don't ask about it", "Save", "Close", "Comparisons"] {
    tab.click(target)
  }

  expect prompt(tab) == "Hold P6 beside P3" and tab.texts(css(".stats dd"))[0] == "3"
}

test "the keyboard opens each card, and a pair that she asked for stays on the bench" {
  tab = open_with("1<2 2<3 3<4 7<1")
  for target in ["P7, Clear", "Look again at #4"] { tab.click(target) }
  for (key, label) in [("enter", "P7"), ("space", "P1")] {
    tab.press("tab")
    tab.press(key)
    expect card(tab)[0] == label
    tab.press("escape")
    expect prompt(tab) == "Hold P7 beside P1" and tab.is_disabled("Undo")
  }

  tab.press("1")
  expect news(tab)[0] == "#5 P7 is clearer than P1."
}

test "in a round the bench opens no card, and the keys still answer" {
  tab = open_with("1<2 2<3 3<4 5<1")
  answer(tab, "Check the grades")
  expect ["P5", "P1"].all(label => tab.is_disabled("Open the card of {label}"))
  tab.point_at(css("figure:first-child .stone"), 50.0, 50.0)
  tab.pointer_down()
  tab.pointer_up()
  expect card(tab).is_empty()
  tab.press("1")
  expect tab.is_visible("1 confirmed") and tab.is_enabled(css("figure:first-child button"))
}
