// A round of checks: what it asks, what it hides, how it ends, and what Undo does to it.
import json
import test_tabs { BrowserTab, css, open_tab, wait }
import ./helpers {
  answer, column, marked, news, open_empty, open_on, open_own, pick, prompt, restore_backup,
  spreadsheet, store,
}
import ./rules/helpers as rules
import ./rules/piece { Piece }
import ./rules/tray { Tray }

with test_tabs

// P5 is Cloudy, P6 is Clear and P7 is Hazy, and none of them is confirmed.
const tray_a = "5>2 5<3 6<1 7>1 7<2"

fn tray_of(script: Str, away: Int? = none) -> Tray {
  var tray = rules.tray_with("1<2 2<3 3<4 {script}", size: 7)
  if away is some(id) {
    tray.describe_piece(id, Piece { label: "P{id}", is_away: true })
  }

  tray
}

const offer = ".work > header > button"

fn begin(tab: BrowserTab) {
  tab.click(css(offer, text: "Check the grades"))
  wait(1s)
}

fn is_offered(tab: BrowserTab) -> Bool { tab.has_text(css("body"), "Check the grades") }

fn is_checking(tab: BrowserTab) -> Bool {
  expect tab.is_visible("Stop checking") != tab.is_visible(css(".ladder"))
  tab.is_visible("Stop checking")
}

// Expects the round to ask just these pairs next, as in "6<1 7>1", and gives those answers.
fn check(tab: BrowserTab, script: Str) {
  for made in rules.judged(script) {
    expect is_checking(tab) and prompt(tab) == "Hold P{made.left} beside P{made.right}"
    answer(tab, if made.clearer() is some(id) { "P{id} is clearer" } else { "They look the same" })
  }
}

fn after_a_whole_round(tray: Tray) -> BrowserTab {
  tab = open_on(tray)
  begin(tab)
  check(tab, "6<1 7>1 5>2 7<2 5<3")
  tab
}

test "a round that's answered as before confirms every grade" {
  tab = open_on(tray_of(tray_a))
  expect marked(tab).is_empty() and tab.is_visible("0 confirmed")
  begin(tab)
  expect tab.is_visible("5 pairs left") and tab.is_focused(css("#bench"))
  check(tab, "6<1 7>1 5>2 7<2")
  expect tab.is_visible("1 pair left")
  check(tab, "5<3")
  expect not is_checking(tab) and not is_offered(tab) and tab.is_visible("3 confirmed")
  expect marked(tab) == ["P6 Confirmed", "P7 Confirmed", "P5 Confirmed"]

  rows = spreadsheet(tab)
  expect rows[1] == "P1,,,Reference between Clear and Hazy,,," and rows[5].ends_with("P3,Yes,")
  tab.click("Comparisons")
  expect tab.texts(css("tbody td:nth-child(3)"))[..6]
    == List.filled(5, Text("Check")) + ["First look"]
  expect tab.texts(css(".stats dd")) == ["13", "0 of 0", "0"]
}

test "a check that conflicts takes the grade, and the round goes on with no word of it" {
  tab = open_on(tray_of(tray_a))
  begin(tab)
  check(tab, "6<1 7>1 5<2")
  expect not tab.has_text(css("body"), "conflict") and news(tab).is_empty()
  check(tab, "7<2")
  expect not is_checking(tab) and marked(tab) == ["P6 Confirmed", "P7 Confirmed"]
  expect tab.is_visible("P5, In conflict") and tab.is_visible("One pair, two answers")

  tab.click("Look again at #4")
  answer(tab, "P2 is clearer")
  expect not is_checking(tab) and tab.is_visible("P5, Cloudy, borderline with Hazy")
  begin(tab)
  check(tab, "5<3")
  expect not is_checking(tab)
}

test "one check confirms both of the grades that depended on its pair, even one that's away" {
  tab = open_on(tray_of("5>2 5>2 5<6 5<6 6>2 6<3", away: 5))
  expect column(tab, 2) == ["P5", "P6"] and marked(tab).is_empty()
  begin(tab)
  expect tab.is_visible("1 pair left")
  check(tab, "6<3")
  expect not is_checking(tab) and marked(tab) == ["P5 Confirmed Away", "P6 Confirmed"]
}

test "after a reference is replaced, only what isn't firm against the new one is asked" {
  var tray = tray_of("{tray_a} 6<1 7>1 5>2 7<2 5<3")
  tray.add_piece(Piece { label: "P8" })
  tray.record(8, 1, :right_clearer, :first_look)
  tray.record(8, 2, :left_clearer, :first_look)
  tab = open_on(tray)
  tab.click("P2, the reference between Hazy and Cloudy")
  pick(tab, "Replace it with", "P8")
  tab.click("Make P8 the reference")
  expect marked(tab) == ["P6 Confirmed"] and column(tab, 2) == ["P2", "P5"]
  expect tab.is_visible("P7, Hazy to Cloudy")
  begin(tab)
  check(tab, "2>8")
  expect not is_checking(tab) and marked(tab) == ["P6 Confirmed", "P2 Confirmed", "P5 Confirmed"]
}

test "a reference that's away is passed over" {
  tab = open_on(tray_of(tray_a, away: 2))
  begin(tab)
  check(tab, "6<1 7>1 5<3")
  expect marked(tab) == ["P6 Confirmed"] and not is_offered(tab)

  // All that's left to ask is the repeat that's due, of two references.
  [left, right] = tab.texts(css(".bench h2 b")) else panic("a repeat is due")
  answer(tab, "{min(left, right)} is clearer")
  expect tab.texts(css(".idle p"))
    == ["2 grades are unconfirmed. Checking has to wait for pieces that are away."]
  expect not is_offered(tab)
}

test "the idle bench counts the unconfirmed grades and offers the round, even beside a conflict" {
  (script, heading) =
    each(("7>4 7>4", "Every piece has its place"), ("7>4 7<4", "Some answers conflict"))
  var tray = tray_of("5<1 6<1 {script}")
  tray.record(1, 5, :right_clearer, :repeat)
  tab = open_on(tray)
  expect prompt(tab) == heading and tab.is_visible("1 grade is unconfirmed.")
  tab.click(css(".idle button", text: "Check the grades"))
  answer(tab, "P1 is clearer")  // This is the second half of a double click, and is ignored.
  check(tab, "6<1")
  expect prompt(tab) == heading and not tab.has_text(css(".bench"), "unconfirmed")
}

test "a pair that's put off comes last, after those that were put off before it" {
  tab = open_on(tray_of(tray_a))
  begin(tab)
  tab.click("Ask me later")
  check(tab, "7>1")
  tab.press("l")
  check(tab, "7<2 5<3")
  expect prompt(tab) == "Hold P6 beside P1"
  tab.click("Ask me later")
  check(tab, "5>2")
  expect tab.is_disabled("Ask me later")
  check(tab, "6<1")
}

test "a check that's put off stays last, even if another tab corrects one of its labels" {
  tab = open_on(tray_of(tray_a))
  begin(tab)
  tab.click("Ask me later")
  store(tab, :practice, json.encode(tray_of(tray_a)).replace("P6", "Q6"))
  check(tab, "7>1 5>2 7<2 5<3")
  expect prompt(tab) == "Hold Q6 beside P1"
}

test "a question that was put off before a round is still put off after it" {
  tab = open_on(tray_of("5<1"))
  tab.click("Ask me later")
  expect prompt(tab) == "Hold P7 beside P3"
  begin(tab)
  tab.click("Stop checking")
  expect prompt(tab) == "Hold P7 beside P3"
}

type Ending = stop | reload | switch_trays

test "however a round is ended, its answers are kept, and the next one starts in order" {
  tab = open_on(tray_of(tray_a))
  tab.click("Comparisons")
  begin(tab)
  check(tab, "6<1 7>1")
  tab.click("Ask me later")
  match each(Ending.all) {
    :stop => tab.click("Stop checking")
    :reload => tab.reload()
    :switch_trays => for shelf in ["My tray", "Practice tray"] { tab.click(shelf) }
  }

  expect not is_checking(tab) and marked(tab) == ["P6 Confirmed"]
  begin(tab)
  check(tab, "5>2 7<2 5<3")
}

test "a second look that she asked for waits until the round is over" {
  tab = open_on(tray_of(tray_a))
  tab.click("P7, Hazy")
  tab.click("Look again at #7")
  begin(tab)
  check(tab, "6<1 7>1 5>2 7<2 5<3")
  expect prompt(tab) == "Hold P7 beside P1" and tab.is_visible("Never mind")
}

test "a round that has ended doesn't come back when a grade needs checking again" {
  tab = after_a_whole_round(tray_of(tray_a))
  tab.click("P6, Clear, confirmed")
  tab.click("Withdraw #6")
  expect not is_checking(tab) and is_offered(tab)
}

test "two tabs share a round's pairs, and it ends in both when the last is answered" {
  first = open_on(tray_of(tray_a))
  second = open_tab("/")
  begin(first)
  begin(second)
  for (tab, said) in [(first, "6<1"), (second, "7>1 5>2"), (first, "7<2"), (second, "5<3")] {
    check(tab, said)
  }

  expect not is_checking(first) and not is_checking(second)
  second.click("P6, Clear, confirmed")
  second.click("Withdraw #6")
  wait(1s)
  expect not is_checking(first) and is_offered(first)
}

// Each asks P5 beside P1 first, and has three pairs left, but P5's grade and all else differ.
test "a round looks just the same whatever the grades, the answers, the conflicts and the notes" {
  var screens = Set<Text>()
  for script in ["5<1 6>1 6<2", "5>1 5<2 6>4 7<1 7>1", "5=1 6>4 7>4 4<3"] {
    var tray = tray_of(script)
    tray.describe_piece(5, Piece { label: "P5", note: script })
    tab = open_on(tray)
    begin(tab)
    screens.add(tab.screen())
    expect prompt(tab) == "Hold P5 beside P1" and tab.is_visible("3 pairs left")
    expect tab.count(css(".bench .stone")) == 2 and tab.count(css(".stone > g")) == 0
    expect tab.is_disabled("Download or start over")
    tab.close()
  }

  expect screens.size == 1
}

test "no grade is named at any moment of a round, however it's answered" {
  tab = open_on(tray_of(tray_a))
  answer(tab, "They look the same")  // This is the repeat that's due, and it makes a conflict.
  giveaways = ["Clear ", "Hazy", "Cloudy", "Milky", "Opaque", "#", "conflict", "graded"]
  expect giveaways.all(word => tab.has_text(css("body"), word))
  begin(tab)
  key = each("1", "2", "3")
  always(
    () => not tab.is_visible("Stop checking")
      or not giveaways.any(word => tab.has_text(css("body"), word)),
    () => while is_checking(tab) {
      tab.press(key)
      wait(1s)
    },
  )
}

test "Undo after the last answer puts the board away again, and asks that pair" {
  tab = open_on(tray_of(tray_a))
  begin(tab)
  check(tab, "6<1 7>1")
  tab.reload()
  begin(tab)
  check(tab, "5>2 7<2 5<3")
  tab.hover("P1, the reference between Clear and Hazy")
  wait(1s)
  expect tab.has_text(css("[role=tooltip]"), "Hazy")
  tab.press("ctrl+z")
  wait(1s)
  expect not tab.has_text(css("body"), "Hazy") and news(tab).is_empty()
  check(tab, "5<3")
  expect not is_checking(tab)
}

test "Undo asks each check again, even one that was answered out of turn, or before a stop" {
  tab = open_on(tray_of(tray_a))
  begin(tab)
  for _ in 0..2 { tab.press("l") }
  check(tab, "5<2 7<2 6<1")
  if each(true, false) { tab.click("Stop checking") }
  for asked in ["P6 beside P1", "P7 beside P2", "P5 beside P2"] {
    tab.click("Undo")
    expect is_checking(tab) and prompt(tab) == "Hold {asked}"
  }

  tab.press("l")
  expect tab.is_visible("5 pairs left") and prompt(tab) == "Hold P6 beside P1"
}

test "undoing or redoing anything else ends the round, and having nothing to undo doesn't" {
  tab = open_on(tray_of(tray_a))
  begin(tab)
  for key in ["ctrl+z", "ctrl+shift+z"] { tab.press(key) }
  check(tab, "6<1")
  for target in ["Stop checking", "Comparisons", "Withdraw #1"] { tab.click(target) }
  for tool in ["Undo", "Redo", "Undo"] {
    begin(tab)
    tab.click(tool)
    expect not is_checking(tab)
  }

  tab.click("Undo")
  check(tab, "6<1")
}

test "Redo gives a check again, and the round goes on or ends as it did" {
  tab = after_a_whole_round(tray_of(tray_a))
  for tool in ["Undo", "Undo", "Redo"] { tab.click(tool) }
  expect is_checking(tab) and prompt(tab) == "Hold P5 beside P3"
  tab.click("Redo")
  expect not is_checking(tab) and tab.is_visible("3 confirmed")
  tab.click("Undo")
  check(tab, "5<3")
}

test "undoing the restoring of a backup opens no round, even if that only added a check" {
  var tray = tray_of(tray_a)
  tab = open_empty()
  for _ in 0..2 {
    restore_backup(tab, json.encode(tray))
    tray.record(6, 1, :left_clearer, :check)
  }

  expect marked(tab) == ["P6 Confirmed"]
  tab.click("Undo")
  expect not is_checking(tab) and marked(tab).is_empty()
}

test "if a check can't be saved, she's told how to get to a backup" {
  tab = open_own(tray_of(tray_a))
  begin(tab)
  tab.set_storage_full(true)
  check(tab, "6<1 7>1")
  expect tab.has_text(css(".app > .alert"), "Stop checking, and download a backup")
  tab.click("Stop checking")
  expect tab.is_enabled("Download or start over") and marked(tab) == ["P6 Confirmed"]
}
