import random
import test_tabs { BrowserTab, css, open_tab, role, wait }
import ./desk { Shelf }
import ./helpers { answer, card, column, news, open_on, prompt, saved_tray }
import ./rules/comparison { Verdict }
import ./rules/grading { standing_of }
import ./rules/helpers as rules
import ./rules/survey { Survey }
import ./rules/tray { Tray }
import ./wording

with test_tabs

test "the practice tray opens partly graded, with its references between the columns" {
  tab = open_tab("/")
  expect tab.texts(css(".grade h2")) == ["Clear 3", "Hazy 2", "Cloudy 2", "Milky 2", "Opaque 1"]
  expect tab.texts(css(".reference .label")) == ["BA-12", "BA-27", "BA-08", "BA-31"]
  expect tab.texts(css("[data-grade='0'] .label")) == ["BA-03", "BA-36", "BA-17"]
  expect tab.texts(css("[data-grade='3'] .label")) == ["BA-19", "BA-33"]
  expect tab.count(css(".ungraded .label")) == 8
}

test "the keys answer, put off, undo and redo" {
  tab = open_tab("/")
  for (key, said) in [
    ("1", "is clearer than"), ("2", "looks the same as"), ("3", "is cloudier than"),
  ] {
    tab.press(key)
    wait(1s)
    expect news(tab)[0] == "#34 BA-41 {said} BA-08."
    tab.press("ctrl+z")
  }

  tab.press("l")
  expect prompt(tab) == "Hold BA-42 beside BA-08"
  tab.press("ctrl+shift+z")
  expect news(tab)[0] == "#34 BA-41 is cloudier than BA-08."
}

test "a key that's held down answers once" {
  tab = open_tab("/")
  tab.key_down("1")
  wait(1s)
  tab.key_repeat("1")
  expect news(tab) == ["#34 BA-41 is clearer than BA-08."]
}

test "a digit is no answer while a dialog is open, or in the log's search" {
  tab = open_tab("/")
  tab.press("?")
  expect tab.is_visible("The left piece is clearer")
  tab.press("1")
  tab.click("Close")
  tab.click("Comparisons")
  tab.press_in(css("input[type=search]"), "1")
  expect tab.is_disabled("Undo")
}

test "the page fits a phone" {
  tab = open_tab("/")
  tab.resize(360, 740)
  expect not tab.overflows_horizontally(css("html"))
  tab.click("Comparisons")
  expect not tab.overflows_horizontally(css("html"))
  tab.click("Check the grades")
  expect not tab.overflows_horizontally(css("html"))
}

test "a tray of 500 pieces is graded like a small one" {
  set_time_limit(120s)
  tab = open_on(rules.large_tray(500))
  expect tab.is_visible("486 of 496 graded")
  answer(tab, "They look the same")  // This is the repeat that's due.
  tab.click("Undo")
  tab.click("Ask me later")
  answer(tab, "They look the same")
  expect news(tab)[1] == "P491 is graded Cloudy."
  expect tab.texts(css(".grade h2"))
    == ["Clear 98", "Hazy 97", "Cloudy 98", "Milky 97", "Opaque 97"]
}

test "a tray of 500 pieces is checked like a small one" {
  set_time_limit(120s)
  tab = open_on(rules.large_tray(500))
  expect tab.is_visible("0 confirmed")
  tab.click("Check the grades")
  wait(1s)
  expect tab.is_visible("777 pairs left") and prompt(tab) == "Hold P5 beside P1"
  answer(tab, "P5 is clearer")
  answer(tab, "P6 is clearer")
  expect tab.is_visible("774 pairs left") and prompt(tab) == "Hold P10 beside P1"
  tab.click("Stop checking")
  expect tab.texts(css(".progress span")) == ["485 of 496 graded", "1 confirmed"]
}

test "any of 500 pieces can be found, and every match is listed" {
  set_time_limit(120s)
  tab = open_on(rules.large_tray(500))
  tab.type("Find a piece", "p")
  expect tab.count(css(".choice")) == 500
  for key in ["4", "9", "enter"] { tab.press(key) }
  expect card(tab) == ["P49", "Opaque"]
}

test "a button that's only an icon is named by a tooltip" {
  tab = open_tab("/")
  tab.hover("How it works")
  wait(1s)
  expect tab.texts(role(:tooltip)) == ["How it works"]
}

fn drawn_cloudiness(tab: BrowserTab, figure: Str) -> F64 {
  opacity = tab.attribute(css("figure:{figure} .stone > g"), "opacity") else ""
  opacity.to_float() else panic("a practice piece is drawn with its cloudiness")
}

test "judging the practice pictures by eye grades the whole tray" {
  set_time_limit(120s)
  tab = open_tab("/")
  while prompt(tab).starts_with("Hold") {
    (left, right) = (drawn_cloudiness(tab, "first-child"), drawn_cloudiness(tab, "last-child"))
    tab.press(if left < right { "1" } else if left > right { "3" } else { "2" })
    wait(400ms)
  }

  expect prompt(tab) == "Every piece has its place" and tab.is_visible("18 of 18 graded")
  expect [0, 1, 2, 3, 4].map(grade => column(tab, grade).join(" ")) == [
    "BA-03 BA-36 BA-17 BA-44",
    "BA-22 BA-10 BA-41 BA-47",
    "BA-14 BA-25 BA-43 BA-45",
    "BA-19 BA-33 BA-46",
    "BA-05 BA-42 BA-48",
  ]

  tab.click("Test my eye on an earlier pair")
  answer(tab, "They look the same")
  expect news(tab)[1].starts_with("That was a repeat")
}

test "she's told if an answer couldn't be saved" {
  tab = open_tab("/")
  tab.set_storage_full(true)
  expect not tab.has_text(css("body"), "save")
  answer(tab, "They look the same")
  expect tab.has_text(css("body"), "save")
}

test "she's still told after she has dismissed the notice, and is asked before she leaves" {
  tab = open_tab("/")
  tab.set_storage_full(true)
  answer(tab, "They look the same")
  tab.click("Dismiss")
  answer(tab, "They look the same")
  expect tab.has_text(css("body"), "save")
  tab.reload()
  expect tab.browser_messages() == ["Leave site?"]
}

type Event = change | undo | switch_trays | fill_storage | free_storage | dismiss_notice

// Each run takes a second or two, so there are a few seeds in place of generated inputs.
test "whenever either tray has work that a reload would lose, the page says so" {
  set_time_limit(120s)
  var dice = random.new(each(1, 2, 3, 4, 5, 6))
  events = List.filled_by(24, _ => Event.all[dice.below(Event.all.size)])
  tab = open_tab("/")
  var shelf = Shelf.practice
  var first_grade = Map.of(Shelf.all, each_shelf => (each_shelf, Text("Clear")))
  var has_been_full = false, is_warned = false
  for at, event in events {
    match event {
      :change => {
        tab.click(css("[data-grade='0'] h2 button"))
        tab.type("Rename it", "Grade {at}")
        tab.click("Rename")
      }
      :undo => if tab.is_enabled("Undo") { tab.click("Undo") }
      :switch_trays => {
        shelf = if shelf == :own { :practice } else { :own }
        tab.click(if shelf == :own { "My tray" } else { "Practice tray" })
      }
      :fill_storage | :free_storage => tab.set_storage_full(event == :fill_storage)
      :dismiss_notice => if tab.has_text(css("body"), "Dismiss") { tab.click("Dismiss") }
    }

    first_grade[shelf] = tab.texts(css(".grade h2 button"))[0]
    has_been_full = has_been_full or event == :fill_storage
    is_at_risk = first_grade.any((held, name) => saved_tray(tab, held).grades[0] != name)
    is_warned = tab.has_text(css("body"), "couldn't be saved")
    expect (is_warned or not is_at_risk) and (has_been_full or not is_warned)
  }

  tab.reload()
  expect tab.browser_messages().has("Leave site?") == is_warned
}

// Each of two tabs renames a grade of its own, so that it's plain whose work a name is.
data Grader { tab: BrowserTab, grade: Int, shelf: Shelf }

type Move = rename | undo | redo | switch_trays | keep_this_tab | keep_the_other

fn grades_shown(tab: BrowserTab) -> List<Text> { tab.texts(css(".grade h2 button")) }

fn grades_saved(tab: BrowserTab, shelf: Shelf) -> List<Text> {
  saved_tray(tab, shelf).grades.map(name => Text(name))
}

fn make_move(edit grader: Grader, move: Move, name: Str) {
  tab = grader.tab
  match move {
    :rename => {
      tab.click(css("[data-grade='{grader.grade}'] h2 button"))
      tab.type("Rename it", name)
      tab.click("Rename")
    }
    :undo => if tab.is_enabled("Undo") { tab.click("Undo") }
    :redo => if tab.is_enabled("Redo") { tab.click("Redo") }
    :switch_trays => {
      grader.shelf = if grader.shelf == :own { :practice } else { :own }
      tab.click(if grader.shelf == :own { "My tray" } else { "Practice tray" })
    }
    :keep_this_tab => for target in ["Keep this tab's tray", "Keep it"] { tab.click(target) }
    :keep_the_other => for target in ["Keep the other tab's tray", "Keep it"] { tab.click(target) }
  }
}

// These come up in these proportions, and the last two only while there's a choice to make.
const moves: List<Move> = [
  :rename, :rename, :rename, :undo, :redo, :switch_trays, :keep_this_tab, :keep_the_other,
]

test "whichever saves fail, each of two tabs keeps its work until she chooses between them" {
  set_time_limit(240s)
  seed = each(1..=6)
  var dice = random.new(seed)
  var graders = [0, 4].map(grade => Grader { tab: open_tab("/"), grade, shelf: :practice })
  if seed % 2 == 0 {
    for edit grader in graders { make_move(edit grader, :switch_trays, "") }
  }

  // The names that she has let a tab erase, which wait for its next save.
  var given_up = Set<(Int, Shelf, Text)>()
  for at in 0..24 {
    turn = dice.below(2)
    (Grader { tab, grade, shelf }, other) = (copy graders[turn], copy graders[1 - turn])
    must_choose = tab.is_visible("Keep this tab's tray")
    move = moves[dice.below(moves.size - if must_choose { 0 } else { 2 })]
    (shown, saved) = (grades_shown(tab), grades_saved(tab, shelf))
    theirs = grades_shown(other.tab)[other.grade]
    is_full = dice.below(3) == 0
    tab.set_storage_full(is_full)
    make_move(edit graders[turn], move, "Grade {at}")
    tab.set_storage_full(false)
    wait(1s)

    (shown_now, saved_now) = (grades_shown(tab), grades_saved(tab, shelf))
    match move {
      :keep_this_tab => {
        expect shown_now == shown and saved_now == if is_full { saved } else { shown }
        if is_full { given_up.add((turn, shelf, saved[other.grade])) }
      }
      :keep_the_other => expect shown_now == saved and saved_now == saved
      :switch_trays => expect saved_now == saved
      _ if must_choose => expect shown_now == shown and saved_now == saved
      else => {
        is_agreed = given_up.has((turn, shelf, saved[other.grade]))
        expect is_agreed or saved_now[other.grade] == saved[other.grade]
        expect is_agreed or grades_shown(other.tab)[other.grade] == theirs
        if move == :rename {
          expect (if is_full { shown_now } else { saved_now })[grade] == "Grade {at}"
        }
      }
    }
  }
}

fn answers_of(tray: Tray) -> List<(Int, Int, Verdict)> {
  tray.comparisons.map(made => (made.left, made.right, made.verdict))
}

fn expect_board_to_show(tab: BrowserTab, tray: Tray) {
  survey = Survey(tray)
  for grade in 0..tray.grades.size {
    graded = tray.pieces.keys().filter(id => standing_of(survey, id) == :graded(grade))
    expect column(tab, grade) == graded.map(id => Text(tray.pieces[id].label))
  }

  expect tab.count(css(".ladder .label, .ungraded .label")) == tray.pieces.size
}

// The log may have been sorted, searched or paged, so each row is looked up by its number.
fn expect_log_to_show(tab: BrowserTab, tray: Tray) {
  expect tab.texts(css(".stats dd"))[0] == "{tray.comparisons.size}"
  for row in tab.texts(css("tbody tr:has(.badge)")) {
    number = (row.words().list()[0].to_int()) else panic("a row begins with its number")
    made = tray.comparisons[number - 1]
    expect row.contains(wording.judgment(tray, made))
    expect row.contains("Withdrawn") == made.is_withdrawn
  }
}

test "whatever is clicked, no answer is lost, and the board and the log show what's saved" {
  set_time_limit(240s)
  tab = open_tab("/")
  var seen = Map.of(Shelf.all, shelf => (shelf, [saved_tray(tab, shelf)].list()))
  for _ in 0..150 {
    tab.run_random_steps(1)
    for shelf, edit earlier in seen {
      // Undo, Redo and starting over all lead to a tray that has been seen before.
      (was, now) = (answers_of(earlier[earlier.size - 1]), saved_tray(tab, shelf))
      expect earlier.has(now) or answers_of(now).starts_with(was)
      earlier.push(now)
    }

    shown = saved_tray(
      tab,
      if tab.texts(css(".segmented [aria-pressed=true]")) == ["My tray"] {
        :own
      } else {
        :practice
      },
    )
    if tab.count(css(".log")) == 1 { expect_log_to_show(tab, shown) }
    if tab.count(css(".ladder")) == 1 { expect_board_to_show(tab, shown) }

    labels = tab.texts(css(".ladder .label, .ungraded .label"))
    expect Set.of(labels).size == labels.size
    if tab.count(css(".ladder")) == 1 and tab.count(css(".progress")) == 1 {
      total = tab.attribute(css("progress"), "max") else ""
      expect total == "{tab.count(css(".tile"))}"
    }
  }
}
