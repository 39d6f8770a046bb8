// The two saved trays in one tab: switching between them, and what she's told if storage fails.
import json
import random
import test_tabs { css, open_tab }
import ./helpers {
  add_pieces, answer, grades, open_empty, open_on, pick, prompt, rename_grade, saved_tray, store,
}
import ./rules/helpers as rules

with test_tabs

test "neither Undo nor a wish carries over from one tray to the other" {
  tab = open_empty()
  add_pieces(tab, "A\nB\nC")
  tab.click("A, Not placed")
  pick(tab, "Compare it with another piece", "C")
  expect prompt(tab) == "Hold A beside C"
  tab.click("Practice tray")
  expect prompt(tab) == "Hold BA-41 beside BA-08" and tab.is_disabled("Undo")
}

test "a saved tray that can't be read is reported" {
  tab = open_empty()
  store(tab, :own, "\{")
  tab.reload()
  expect tab.has_text(css(".app > .alert"), "can't be read")
}

test "she's told if an answer couldn't be saved" {
  tab = open_tab("/")
  tab.set_storage_full(true)
  expect not tab.has_text(css("body"), "save")
  answer(tab, "They look the same")
  expect tab.has_text(css("body"), "save")
}

test "she's still told after she has dismissed the notice, and is asked before she leaves" {
  tab = open_tab("/")
  tab.set_storage_full(true)
  answer(tab, "They look the same")
  tab.click("Dismiss")
  answer(tab, "They look the same")
  expect tab.has_text(css("body"), "save")
  tab.reload()
  expect tab.browser_messages() == ["Leave site?"]
}

test "the alert stays after a switch of trays, and is about her own if both are unsaved" {
  six_pieces = rules.tray_with("1<2 2<3 3<4", size: 6)
  tab = open_on(six_pieces)
  store(tab, :own, json.encode(six_pieces))
  tab.set_storage_full(true)
  for (other_tray, alert) in [
    ("My tray", "The latest changes to the practice tray couldn't be saved."),
    (
      "Practice tray",
      "The latest changes to your own tray couldn't be saved. Download a backup before you leave.",
    ),
  ] {
    answer(tab, "P5 is clearer")
    expect tab.texts(css(".app > .alert")) == [alert]
    tab.click(other_tray)
    expect tab.texts(css(".app > .alert")) == [alert]
  }
}

type Event = change | undo | switch_trays | fill_storage | free_storage | dismiss_notice

// Each run takes a second or two, so there are a few seeds in place of generated inputs.
test "whenever either tray has work that a reload would lose, the page says so" {
  set_time_limit(120s)
  var dice = random.new(each(1, 2, 3, 4, 5, 6))
  events = List.filled_by(24, _ => Event.all[dice.below(Event.all.size)])
  tab = open_tab("/")
  var shelf = Shelf.practice
  var first_grade = Map.of(Shelf.all, each_shelf => (each_shelf, Text("Clear")))
  var has_been_full = false, is_warned = false
  for at, event in events {
    match event {
      :change => rename_grade(tab, 0, "Grade {at}")
      :undo => if tab.is_enabled("Undo") { tab.click("Undo") }
      :switch_trays => {
        shelf = if shelf == :own { :practice } else { :own }
        tab.click(if shelf == :own { "My tray" } else { "Practice tray" })
      }
      :fill_storage | :free_storage => tab.set_storage_full(event == :fill_storage)
      :dismiss_notice => if tab.has_text(css("body"), "Dismiss") { tab.click("Dismiss") }
    }

    first_grade[shelf] = grades(tab)[0]
    has_been_full = has_been_full or event == :fill_storage
    is_at_risk = first_grade.any((held, name) => saved_tray(tab, held).grades[0] != name)
    is_warned = tab.has_text(css("body"), "couldn't be saved")
    expect (is_warned or not is_at_risk) and (has_been_full or not is_warned)
  }

  tab.reload()
  expect tab.browser_messages().has("Leave site?") == is_warned
}
