// The page as a whole: its first screen, its keys, its largest tray, and random clicks.
import test_tabs { BrowserTab, css, open_tab, role, wait }
import ./helpers { answer, card, column, news, open_on, prompt, saved_tray }
import ./rules/comparison { Verdict }
import ./rules/grading { standing_of }
import ./rules/helpers as rules
import ./rules/survey { Survey }
import ./rules/tray { Tray }
import ./shelves { Shelf }
import ./wording

with test_tabs

test "the practice tray opens partly graded, with its references between the columns" {
  tab = open_tab("/")
  expect tab.texts(css(".grade h2")) == ["Clear 3", "Hazy 2", "Cloudy 2", "Milky 2", "Opaque 1"]
  expect tab.texts(css(".reference .label")) == ["BA-12", "BA-27", "BA-08", "BA-31"]
  expect tab.texts(css("[data-grade='0'] .label")) == ["BA-03", "BA-36", "BA-17"]
  expect tab.texts(css("[data-grade='3'] .label")) == ["BA-19", "BA-33"]
  expect tab.count(css(".ungraded .label")) == 8
}

test "the keys answer, put off, undo and redo" {
  tab = open_tab("/")
  for (key, said) in [
    ("1", "is clearer than"), ("2", "looks the same as"), ("3", "is cloudier than"),
  ] {
    tab.press(key)
    wait(1s)
    expect news(tab)[0] == "#34 BA-41 {said} BA-08."
    tab.press("ctrl+z")
  }

  tab.press("l")
  expect prompt(tab) == "Hold BA-42 beside BA-08"
  tab.press("ctrl+shift+z")
  expect news(tab)[0] == "#34 BA-41 is cloudier than BA-08."
}

test "a key that's held down answers once" {
  tab = open_tab("/")
  tab.key_down("1")
  wait(1s)
  tab.key_repeat("1")
  expect news(tab) == ["#34 BA-41 is clearer than BA-08."]
}

test "a digit is no answer while a dialog is open, or in the log's search" {
  tab = open_tab("/")
  tab.press("?")
  expect tab.is_visible("The left piece is clearer")
  tab.press("1")
  tab.click("Close")
  tab.click("Comparisons")
  tab.press_in(css("input[type=search]"), "1")
  expect tab.is_disabled("Undo")
}

test "the page fits a phone" {
  tab = open_tab("/")
  tab.resize(360, 740)
  expect not tab.overflows_horizontally(css("html"))
  tab.click("Comparisons")
  expect not tab.overflows_horizontally(css("html"))
  tab.click("Check the grades")
  expect not tab.overflows_horizontally(css("html"))
}

test "a tray of 500 pieces is graded like a small one" {
  set_time_limit(120s)
  tab = open_on(rules.large_tray(500))
  expect tab.is_visible("486 of 496 graded")
  answer(tab, "They look the same")  // This is the repeat that's due.
  tab.click("Undo")
  tab.click("Ask me later")
  answer(tab, "They look the same")
  expect news(tab)[1] == "P491 is graded Cloudy."
  expect tab.texts(css(".grade h2"))
    == ["Clear 98", "Hazy 97", "Cloudy 98", "Milky 97", "Opaque 97"]
}

test "a tray of 500 pieces is checked like a small one" {
  set_time_limit(120s)
  tab = open_on(rules.large_tray(500))
  expect tab.is_visible("0 confirmed")
  tab.click("Check the grades")
  wait(1s)
  expect tab.is_visible("777 pairs left") and prompt(tab) == "Hold P5 beside P1"
  answer(tab, "P5 is clearer")
  answer(tab, "P6 is clearer")
  expect tab.is_visible("774 pairs left") and prompt(tab) == "Hold P10 beside P1"
  tab.click("Stop checking")
  expect tab.texts(css(".progress span")) == ["485 of 496 graded", "1 confirmed"]
}

test "any of 500 pieces can be found, and every match is listed" {
  set_time_limit(120s)
  tab = open_on(rules.large_tray(500))
  tab.type("Find a piece", "p")
  expect tab.count(css(".choice")) == 500
  for key in ["4", "9", "enter"] { tab.press(key) }
  expect card(tab) == ["P49", "Opaque"]
}

test "a button that's only an icon is named by a tooltip" {
  tab = open_tab("/")
  tab.hover("How it works")
  wait(1s)
  expect tab.texts(role(:tooltip)) == ["How it works"]
}

fn drawn_cloudiness(tab: BrowserTab, figure: Str) -> F64 {
  opacity = tab.attribute(css("figure:{figure} .stone > g"), "opacity") else ""
  opacity.to_float() else panic("a practice piece is drawn with its cloudiness")
}

test "judging the practice pictures by eye grades the whole tray" {
  set_time_limit(120s)
  tab = open_tab("/")
  while prompt(tab).starts_with("Hold") {
    (left, right) = (drawn_cloudiness(tab, "first-child"), drawn_cloudiness(tab, "last-child"))
    tab.press(if left < right { "1" } else if left > right { "3" } else { "2" })
    wait(400ms)
  }

  expect prompt(tab) == "Every piece has its place" and tab.is_visible("18 of 18 graded")
  expect [0, 1, 2, 3, 4].map(grade => column(tab, grade).join(" ")) == [
    "BA-03 BA-36 BA-17 BA-44",
    "BA-22 BA-10 BA-41 BA-47",
    "BA-14 BA-25 BA-43 BA-45",
    "BA-19 BA-33 BA-46",
    "BA-05 BA-42 BA-48",
  ]

  tab.click("Test my eye on an earlier pair")
  answer(tab, "They look the same")
  expect news(tab)[1].starts_with("That was a repeat")
}

fn answers_of(tray: Tray) -> List<(Int, Int, Verdict)> {
  tray.comparisons.map(made => (made.left, made.right, made.verdict))
}

fn expect_board_to_show(tab: BrowserTab, tray: Tray) {
  survey = Survey(tray)
  for grade in 0..tray.grades.size {
    graded = tray.pieces.keys().filter(id => standing_of(survey, id) == :graded(grade))
    expect column(tab, grade) == graded.map(id => Text(tray.pieces[id].label))
  }

  expect tab.count(css(".ladder .label, .ungraded .label")) == tray.pieces.size
}

// The log may have been sorted, searched or paged, so each row is looked up by its number.
fn expect_log_to_show(tab: BrowserTab, tray: Tray) {
  expect tab.texts(css(".stats dd"))[0] == "{tray.comparisons.size}"
  for row in tab.texts(css("tbody tr:has(.badge)")) {
    number = (row.words().list()[0].to_int()) else panic("a row begins with its number")
    made = tray.comparisons[number - 1]
    expect row.contains(wording.judgment(tray, made))
    expect row.contains("Withdrawn") == made.is_withdrawn
  }
}

test "whatever is clicked, no answer is lost, and the board and the log show what's saved" {
  set_time_limit(240s)
  tab = open_tab("/")
  var seen = Map.of(Shelf.all, shelf => (shelf, [saved_tray(tab, shelf)].list()))
  for _ in 0..150 {
    tab.run_random_steps(1)
    for shelf, edit earlier in seen {
      // Undo, Redo and starting over all lead to a tray that has been seen before.
      (was, now) = (answers_of(earlier[earlier.size - 1]), saved_tray(tab, shelf))
      expect earlier.has(now) or answers_of(now).starts_with(was)
      earlier.push(now)
    }

    shown = saved_tray(
      tab,
      if tab.texts(css(".segmented [aria-pressed=true]")) == ["My tray"] {
        :own
      } else {
        :practice
      },
    )
    if tab.count(css(".log")) == 1 { expect_log_to_show(tab, shown) }
    if tab.count(css(".ladder")) == 1 { expect_board_to_show(tab, shown) }

    labels = tab.texts(css(".ladder .label, .ungraded .label"))
    expect Set.of(labels).size == labels.size
    if tab.count(css(".ladder")) == 1 and tab.count(css(".progress")) == 1 {
      total = tab.attribute(css("progress"), "max") else ""
      expect total == "{tab.count(css(".tile"))}"
    }
  }
}
