// Two tabs on one tray, even when one is behind or has failed to save. How a single card, field or
// round follows another tab is tested beside that part of the page.
import json
import random
import test_tabs { BrowserTab, css, open_tab, wait }
import ./helpers {
  add_pieces, answer, backup_from, column, grades, news, open_empty, open_own, open_with, prompt,
  rename_grade, restore_backup, save_unheard, saved_tray, store, stored, ungraded,
}
import ./rules/helpers as rules
import ./shelves { Shelf }

with test_tabs

test "two tabs share their answers, and neither can undo the other's" {
  (first, second) = (open_tab("/"), open_tab("/"))
  answer(first, "They look the same")
  answer(second, "They look the same")
  expect column(first, 2) == ["BA-14", "BA-25", "BA-41", "BA-42"]
  expect first.is_disabled("Undo") and second.is_enabled("Undo")
}

test "an answer is added to what another tab has saved, even before this one has heard of that" {
  tab = open_with("5<1")
  answer(tab, "P1 is clearer")
  save_unheard(tab, json.encode(rules.tray_with("5<1 1<2 6>4")))
  answer(tab, "P2 is clearer")
  expect news(tab)[0] == "#4 P2 is clearer than P3." and column(tab, 4) == ["P6"]
}

test "Undo doesn't take back another tab's answer, even before this one has heard of it" {
  tab = open_with("5<1")
  answer(tab, "P1 is clearer")
  save_unheard(tab, json.encode(rules.tray_with("5<1 1<2 6>4")))
  tab.click("Undo")
  tab.reload()
  expect column(tab, 4) == ["P6"]
}

test "Undo is kept when another tab saves the other tray" {
  tab = open_with("5<1")
  answer(tab, "P1 is clearer")
  other = open_empty()
  restore_backup(other, json.encode(rules.tray_with("5>1 5<2")))
  wait(1s)
  expect column(other, 1) == ["P5"] and tab.is_enabled("Undo")
}

test "an answer isn't recorded for other pieces than the two that the bench named" {
  tab = open_with("1<2 2<3 3<4")
  save_unheard(tab, json.encode(rules.tray_with("1<2 2<3 3<4")).replace("P", "Q"))
  answer(tab, "P5 is clearer")
  expect news(tab).is_empty() and prompt(tab) == "Hold Q5 beside Q3"
}

// Each has the clicks that lead up to a change, and then the one that makes it.
const ways_to_change: List<List<Text>> = [
  ["They look the same"],
  ["Withdraw #2"],
  ["Comparisons", "Withdraw #1"],
  ["Swap P2 and P3"],
  ["Hazy", "Merge Cloudy into Hazy"],
  ["P1, the reference between Clear and Hazy", "Leave this place empty"],
  ["P9, Not placed", "Edit", "Delete"],
  ["P9, Not placed", "Edit", "It's away, so don't ask about it", "Save"],
]

test "a tab that's behind changes no piece or grade that it didn't show, and says so" {
  set_time_limit(120s)
  tab = open_with("5<1 3<2")
  clicks = each(ways_to_change)
  for target in clicks[..clicks.size - 1] { tab.click(target) }
  other = json.encode(rules.tray_with("6>4 3<2")).replace("P", "Q").replace("Hazy", "Flom")
  save_unheard(tab, other)
  tab.click(clicks[clicks.size - 1])
  expect stored(tab, :practice) == other
  expect tab.has_text(css("body"), "Another tab") and not tab.has_text(css("body"), "is withdrawn")
}

test "a tab that's behind downloads the newest tray, and says how much starting over would lose" {
  tab = open_with("")
  save_unheard(tab, json.encode(rules.tray_with("5<1 6<1")))
  tab.click("Download or start over")
  tab.click("Download the grades")
  expect tab.downloads()[0].text().contains("#2 P6 is clearer than P1")
  save_unheard(tab, json.encode(rules.tray_with("5<1 6<1 7<1")))
  tab.click("Start over")
  expect tab.is_visible("This tray has 9 pieces and 3 comparisons.")
}

// In My tray, she answers 5<3 while the storage is full, and then room is made.
fn after_a_failed_save() -> BrowserTab {
  tab = open_own(rules.tray_with("1<2 2<3 3<4", size: 6))
  tab.set_storage_full(true)
  answer(tab, "P5 is clearer")
  tab.set_storage_full(false)
  tab
}

// Adds P7, and answers 5>3 and 5>4.
fn work_in_another_tab() -> BrowserTab {
  other = open_tab("/")
  add_pieces(other, "P7")
  for button in ["P3 is clearer", "P4 is clearer"] { answer(other, button) }
  other
}

test "after a failed save, neither an answer nor Undo erases another tab's work, or this one's" {
  tab = after_a_failed_save()
  _ = work_in_another_tab()
  answer(tab, each("P5 is clearer", "Undo"))
  third = open_tab("/")
  expect column(third, 4) == ["P5"] and ungraded(third) == ["P6", "P7"]
  expect backup_from(third) == json.encode(rules.tray_with("1<2 2<3 3<4 5>3 5>4", size: 7))
  expect tab.has_text(css("body"), "Another tab has changed this tray")
  expect backup_from(tab) == json.encode(rules.tray_with("1<2 2<3 3<4 5<3", size: 6))
}

test "with no other tab, the next answer saves the one that couldn't be, and nothing is asked" {
  tab = after_a_failed_save()
  expect tab.count(css(".app > .alert")) == 1
  answer(tab, "P5 is clearer")
  expect tab.count(css(".app > .alert, dialog")) == 0
  tab.reload()
  expect backup_from(tab) == json.encode(rules.tray_with("1<2 2<3 3<4 5<3 5<2", size: 6))
}

test "a yes to replacing the tray doesn't erase what another tab saved after she was asked" {
  tab = open_own(rules.tray_with("1<2 2<3 3<4", size: 6))
  for target in ["Download or start over", "Start over"] { tab.click(target) }
  other = work_in_another_tab()
  answer(tab, "Replace it")
  expect column(other, 4) == ["P5"] and tab.has_text(css("body"), "Another tab")
}

fn keep(tab: BrowserTab, whose: Str) {
  tab.click("Keep {whose} tab's tray")
  answer(tab, "Keep it")
}

test "she's told as soon as the other tab saves, and Cancel leaves both trays as they were" {
  tab = after_a_failed_save()
  other = work_in_another_tab()
  tab.click(each("Keep this tab's tray", "Keep the other tab's tray"))
  expect tab.is_visible(
    "This tab's tray has 6 pieces and 4 comparisons. The other tab's has 7 pieces and 5 comparisons."
  )
  tab.click("Cancel")
  expect tab.count(css(".rival")) == 1 and other.count(css(".rival")) == 0
  expect ungraded(tab) == ["P5", "P6"] and ungraded(other) == ["P6", "P7"]
}

test "the tray that she keeps is saved for both tabs, and Undo can't bring back the other" {
  tab = after_a_failed_save()
  other = work_in_another_tab()
  (whose, answers, size) = each(("this", "5<3", 6), ("the other", "5>3 5>4", 7))
  keep(tab, whose)
  expect tab.count(css(".app > .alert")) == 0
  expect (if whose == "this" { other } else { tab }).is_disabled("Undo")
  for holder in [tab, other, open_tab("/")] {
    expect backup_from(holder) == json.encode(rules.tray_with("1<2 2<3 3<4 {answers}", size: size))
  }
}

test "Undo can't erase the other tab's answer once she has kept it, even if it's the same as hers" {
  tab = after_a_failed_save()
  answer(open_tab("/"), "P5 is clearer")
  keep(tab, "the other")
  expect tab.is_disabled("Undo")
}

test "keeping this tab's tray keeps its Undo, unless the other tab's work is the same" {
  tab = after_a_failed_save()
  (their_answer, can_undo) = each(("P3 is clearer", true), ("P5 is clearer", false))
  answer(open_tab("/"), their_answer)
  keep(tab, "this")
  expect tab.is_enabled("Undo") == can_undo
}

test "a choice doesn't erase what the other tab saved after she was asked" {
  tab = after_a_failed_save()
  other = work_in_another_tab()
  tab.click(each("Keep this tab's tray", "Keep the other tab's tray"))
  answer(other, "They look the same")
  newest = stored(other, :own)
  answer(tab, "Keep it")
  expect stored(tab, :own) == newest and tab.count(css(".rival")) == 1
}

test "after a failed save, no change erases another tab's work, even if this one hasn't heard of it" {
  set_time_limit(120s)
  tab = open_with("5<1 3<2")
  tab.set_storage_full(true)
  answer(tab, "They look the same")
  tab.set_storage_full(false)
  clicks = each(ways_to_change + [["Undo"], ["Download or start over", "Start over", "Replace it"]])
  other = json.encode(rules.tray_with("5<1 3<2 6>4"))
  save_unheard(tab, other)
  for target in clicks { tab.click(target) }
  expect stored(tab, :practice) == other and tab.count(css(".rival")) == 1
}

test "the choice is still to be made after a look at the practice tray" {
  tab = after_a_failed_save()
  tab.click("Practice tray")
  store(tab, :own, json.encode(rules.tray_with("6>4")))
  answer(tab, "They look the same")
  expect news(tab)[0].starts_with("#34") and tab.count(css(".rival")) == 0
  tab.click("My tray")
  expect tab.count(css(".rival")) == 1
}

test "a tray that can't be read here isn't erased unasked either, and can't be the one that's kept" {
  tab = after_a_failed_save()
  store(tab, :own, "\{")
  answer(tab, "P5 is clearer")
  expect stored(tab, :own) == "\{"
  expect tab.texts(css(".rival button")) == ["Keep this tab's tray"]
  keep(tab, "this")
  expect ungraded(open_tab("/")) == ["P5", "P6"]
}

test "if room was made by clearing the storage, there's nothing to choose" {
  tab = after_a_failed_save()
  store(tab, :own, none)
  answer(tab, "P5 is clearer")
  expect tab.count(css(".app > .alert")) == 0 and news(tab)[0].starts_with("#5")
}

// Each of two tabs renames a grade of its own, so that it's plain whose work a name is.
data Grader { tab: BrowserTab, grade: Int, shelf: Shelf }

type Move = rename | undo | redo | switch_trays | keep_this_tab | keep_the_other

fn grades_saved(tab: BrowserTab, shelf: Shelf) -> List<Text> {
  saved_tray(tab, shelf).grades.map(name => Text(name))
}

fn make_move(edit grader: Grader, move: Move, name: Str) {
  tab = grader.tab
  match move {
    :rename => rename_grade(tab, grader.grade, name)
    :undo => if tab.is_enabled("Undo") { tab.click("Undo") }
    :redo => if tab.is_enabled("Redo") { tab.click("Redo") }
    :switch_trays => {
      grader.shelf = if grader.shelf == :own { :practice } else { :own }
      tab.click(if grader.shelf == :own { "My tray" } else { "Practice tray" })
    }
    :keep_this_tab => for target in ["Keep this tab's tray", "Keep it"] { tab.click(target) }
    :keep_the_other => for target in ["Keep the other tab's tray", "Keep it"] { tab.click(target) }
  }
}

// These come up in these proportions, and the last two only while there's a choice to make.
const moves: List<Move> = [
  :rename, :rename, :rename, :undo, :redo, :switch_trays, :keep_this_tab, :keep_the_other,
]

test "whichever saves fail, each of two tabs keeps its work until she chooses between them" {
  set_time_limit(240s)
  seed = each(1..=6)
  var dice = random.new(seed)
  var graders = [0, 4].map(grade => Grader { tab: open_tab("/"), grade, shelf: :practice })
  if seed % 2 == 0 {
    for edit grader in graders { make_move(edit grader, :switch_trays, "") }
  }

  // The names that she has let a tab erase, which wait for its next save.
  var given_up = Set<(Int, Shelf, Text)>()
  for at in 0..24 {
    turn = dice.below(2)
    (Grader { tab, grade, shelf }, other) = (copy graders[turn], copy graders[1 - turn])
    must_choose = tab.is_visible("Keep this tab's tray")
    move = moves[dice.below(moves.size - if must_choose { 0 } else { 2 })]
    (shown, saved) = (grades(tab), grades_saved(tab, shelf))
    theirs = grades(other.tab)[other.grade]
    is_full = dice.below(3) == 0
    tab.set_storage_full(is_full)
    make_move(edit graders[turn], move, "Grade {at}")
    tab.set_storage_full(false)
    wait(1s)

    (shown_now, saved_now) = (grades(tab), grades_saved(tab, shelf))
    match move {
      :keep_this_tab => {
        expect shown_now == shown and saved_now == if is_full { saved } else { shown }
        if is_full { given_up.add((turn, shelf, saved[other.grade])) }
      }
      :keep_the_other => expect shown_now == saved and saved_now == saved
      :switch_trays => expect saved_now == saved
      _ if must_choose => expect shown_now == shown and saved_now == saved
      else => {
        is_agreed = given_up.has((turn, shelf, saved[other.grade]))
        expect is_agreed or saved_now[other.grade] == saved[other.grade]
        expect is_agreed or grades(other.tab)[other.grade] == theirs
        if move == :rename {
          expect (if is_full { shown_now } else { saved_now })[grade] == "Grade {at}"
        }
      }
    }
  }
}
