// A whole sitting at the page, beside a plain model of the log and the grades.
import json
import random
import test_tabs { BrowserTab, css, open_tab, wait }
import ./helpers {
  add_pieces, answer, backup_from, column, news, open_empty, open_own, open_with, pick, prompt,
  restore_backup, save_unheard, store, stored, ungraded,
}
import ./rules/comparison { Verdict }
import ./rules/helpers as rules

with test_tabs

data Answer { left: Text, right: Text, verdict: Verdict, is_withdrawn: Bool = false }

// The model knows a piece only by its label, and uses none of the page's rules.
data Model { pieces: List<Text>, references: List<Text?>, log: List<Answer> }

const script = "1<2 2<3 3<4 5>1 5<2 6>2 6<3 7>4"

fn opening_backup() -> Text { json.encode(rules.tray_with(script)) }

fn opening_model() -> Model {
  Model {
    pieces: List.filled_by(9, at => "P{at + 1}"),
    references: ["P1", "P2", "P3", "P4"],
    log: rules.judged(script).map(made => {
      Answer { left: "P{made.left}", right: "P{made.right}", verdict: made.verdict }
    }),
  }
}

// Each (a, b, is_strict) says that a is at least as clear as b, or if it's strict, clearer.
type Facts = Set<(Text, Text, Bool)>

fn consequences(answers: [Answer], pieces: [Text]) -> Facts {
  var facts = Facts()
  for made in answers {
    is_strict = made.verdict != :alike
    if made.verdict != :right_clearer { facts.add((made.left, made.right, is_strict)) }
    if made.verdict != :left_clearer { facts.add((made.right, made.left, is_strict)) }
  }

  for middle in pieces {
    known = facts.keys()
    for (from, _, first) in known.filter(fact => fact.1 == middle) {
      for (_, to, second) in known.filter(fact => fact.0 == middle) {
        facts.add((from, to, first or second))
      }
    }
  }

  facts
}

fn is_within(facts: Facts, piece: Text, limit: Text) -> Bool {
  facts.has((piece, limit, true)) or facts.has((piece, limit, false))
}

fn Model.grade_of(self, facts: Facts, piece: Text) -> Int? {
  beyond = @references.map(limit => limit is some(label) and facts.has((label, piece, true)))
  within = @references.map(limit => limit is some(label) and is_within(facts, piece, label))
  grade = beyond.find_last_where(is_so => is_so).map(slot => slot + 1) else 0
  if grade == (within.find(true) else @references.size) { grade } else { none }
}

table relation(verdict: Verdict) -> Str {
  :left_clearer  => "is clearer than"
  :alike         => "looks the same as"
  :right_clearer => "is cloudier than"
}

fn expect_page_to_show(tab: BrowserTab, model: Model) {
  tab.click("Comparisons")
  judgments = tab.texts(css("tbody td:nth-child(2)")).reversed()
  statuses = tab.texts(css("tbody .badge")).reversed()
  tab.click("Board")
  expect judgments == model.log.map(it => "{it.left} {relation(it.verdict)} {it.right}")
  expect statuses.map(status => status == "Withdrawn") == model.log.map(it => it.is_withdrawn)

  // The page chooses which circles to report. Each must be real, and none may be left over.
  var disputed = List<Answer>(), trusted = List<Answer>()
  for at, made in model.log {
    if statuses[at] == "In conflict" { disputed.push(made) }
    if statuses[at] == "Stands" { trusted.push(made) }
  }

  held_back = disputed.flat_map(made => [made.left, made.right])
  (alleged, facts) = (consequences(disputed, model.pieces), consequences(trusted, model.pieces))
  expect held_back.all(piece => alleged.has((piece, piece, true)))
  expect not model.pieces.any(piece => facts.has((piece, piece, true)))
  expect tab.is_visible(css(".another-look")) or held_back.is_empty()

  var columns = List.filled(model.references.size + 1, List<Text>()), waiting = List<Text>()
  for piece in model.movable() {
    if not held_back.has(piece) and model.grade_of(facts, piece) is some(grade) {
      columns[grade].push(piece)
    } else {
      waiting.push(piece)
    }
  }

  expect List.filled_by(tab.count(css(".grade")), grade => column(tab, grade)) == columns
  expect ungraded(tab) == waiting
  expect tab.texts(css(".reference .label")) == model.references.filter_map(label => label)
}

fn Model.movable(self) -> List<Text> { @pieces.filter(piece => not @references.has(piece)) }

// A Choice picks one of whatever there is to choose from.
type Choice = Int where 0 <= it < 60

fn chosen<T: Copy>(options: [T], choice: Choice) -> T? {
  if options.is_empty() { none } else { options[choice % options.size] }
}

type Step =
  | answer(Verdict)
  | compare(Choice, Choice, Verdict)
  | look_again(Verdict)
  | withdraw_or_restore(Choice)
  | replace_reference(slot: Choice, piece: Choice)
  | split(Choice)
  | merge(Choice)
  | add_piece
  | delete_piece(Choice)
  | start_over
  | restore_backup
  | undo
  | redo
  | reload

fn open_card(tab: BrowserTab, piece: Str) { tab.click(css(".tile .label", text: piece)) }

fn answer_bench(tab: BrowserTab, verdict: Verdict) -> Answer? {
  [left, right] = tab.texts(css(".bench h2 b")) else return none
  tab.click(match verdict {
    :left_clearer => "{left} is clearer"
    :alike => "They look the same"
    :right_clearer => "{right} is clearer"
  })

  wait(1s)
  Answer { left, right, verdict }
}

fn Answer.winner(self) -> Text? {
  if @verdict == :alike { none } else if @verdict == :left_clearer { @left } else { @right }
}

// Takes a step that changes the tray, on the page and in the model. It's none if the page doesn't
// offer that step now. `name` is one that hasn't been used.
fn take_step(tab: BrowserTab, take model: Model, step: Step, name: Text) -> Model? {
  slots = model.references.size
  match step {
    :answer(verdict) => model.log.push(try answer_bench(tab, verdict))
    :compare(first, second, verdict) => {
      left = try chosen(model.movable(), first)
      right = try chosen(model.pieces.filter(piece => piece != left), second)
      open_card(tab, left)
      pick(tab, "Compare it with another piece", right)
      expect answer_bench(tab, verdict) == Answer { left, right, verdict }
      model.log.push(Answer { left, right, verdict })
    }
    :look_again(verdict) => {
      button = css(".conflict:first-of-type li:first-child [aria-label^='Look again']")
      if tab.count(button) == 0 { return none }
      tab.click(button)
      latest = answer_bench(tab, verdict) else panic("a second look goes to the bench")
      for edit earlier in model.log {
        is_same_pair = Set.of([earlier.left, earlier.right]) == Set.of([latest.left, latest.right])
        if is_same_pair and earlier.winner() != latest.winner() { earlier.is_withdrawn = true }
      }

      model.log.push(latest)
    }
    :withdraw_or_restore(choice) => {
      if model.log.is_empty() { return none }
      at = choice % model.log.size
      tab.click("Comparisons")
      tab.click(css("tbody tr:nth-child({model.log.size - at}) button"))
      wait(1s)
      model.log[at].is_withdrawn = not model.log[at].is_withdrawn
    }
    :replace_reference(place, choice) => {
      (slot, piece) = (place % slots, try chosen(model.movable(), choice))
      tab.click(css("[data-grade='{slot}'] + .divider button"))
      pick(tab, if model.references[slot] is none { "Reference" } else { "Replace it with" }, piece)
      tab.click("Make {piece} the reference")
      model.references[slot] = piece
    }
    :split(choice) => {
      if slots == 6 { return none }
      tab.click(css("[data-grade='{choice % (slots + 1)}'] h2 button"))
      tab.type("Split off its cloudier part as", name)
      tab.click("Split")
      model.references.insert(choice % (slots + 1), none)
    }
    :merge(choice) => {
      if slots == 1 { return none }
      tab.click(css("[data-grade='{choice % slots}'] h2 button"))
      tab.click(css("dialog .body > button"))
      _ = model.references.remove(choice % slots)
    }
    :add_piece => {
      add_pieces(tab, name)
      model.pieces.push(name)
    }
    :delete_piece(choice) => {
      doomed = try chosen(model.movable(), choice)
      open_card(tab, doomed)
      tab.click("Edit")
      is_compared = model.log.any(made => made.left == doomed or made.right == doomed)
      expect tab.is_visible("Delete") == not is_compared
      tab.click(if is_compared { "Close" } else { "Delete" })
      if is_compared { return none }
      model.pieces.retain(piece => piece != doomed)
    }
    :start_over => {
      if model.pieces.is_empty() { return none }
      tab.click("Download or start over")
      tab.click("Start over")
      tab.click("Replace it")
      model = Model { pieces: [], references: [none, none, none, none], log: [] }
    }
    :restore_backup => {
      if model == opening_model() { return none }
      restore_backup(tab, opening_backup())
      model = opening_model()
    }
    :undo | :redo | :reload => return none
  }

  model
}

fn sit_through(steps: [Step]) {
  tab = open_empty()
  restore_backup(tab, opening_backup())
  tab.reload()
  var model = opening_model(), past = List<Model>(), future = List<Model>()
  for at, step in steps {
    match step {
      :undo => if past.pop() is some(earlier) {
        tab.click("Undo")
        future.push(replace(edit model, earlier))
      }
      :redo => if future.pop() is some(later) {
        tab.click("Redo")
        past.push(replace(edit model, later))
      }
      :reload => {
        tab.reload()
        (past, future) = ([], [])
      }
      else => if take_step(tab, model, step, "New {at}") is some(next) {
        past.push(replace(edit model, next))
        future.clear()
      }
    }

    expect_page_to_show(tab, model)
    expect tab.is_disabled("Undo") == past.is_empty()
      and tab.is_disabled("Redo") == future.is_empty()
  }
}

fn random_step(edit dice: random.Rng) -> Step {
  (first, second) = (dice.below(60), dice.below(60))
  verdict = Verdict.all[dice.below(3)]
  match dice.below(24) {
    0..=2 => :answer(verdict)
    3..=7 => :compare(first, second, verdict)
    8..=9 => :look_again(verdict)
    10..=11 => :withdraw_or_restore(first)
    12..=13 => :replace_reference(first, second)
    14 => :split(first)
    15 => :merge(first)
    16 => :add_piece
    17 => :delete_piece(first)
    18 => :start_over
    19 => :restore_backup
    20..=21 => :undo
    22 => :redo
    else => :reload
  }
}

// A sitting takes seconds in Chromium, so there are a few seeds in place of generated inputs.
test "the log and the columns follow the model, whatever she does" {
  set_time_limit(240s)
  var dice = random.new(each(1, 2, 3, 4))
  sit_through(List.filled_by(20, _ => random_step(edit dice)))
}

test "they follow it through two conflicts, a new ladder, and the ways to take them back" {
  set_time_limit(120s)
  sit_through([
    :compare(0, 0, :left_clearer),  // P5 was cloudier than P1.
    :compare(1, 2, :alike),         // P6 was clearer than P3.
    :replace_reference(1, 3),
    :answer(:left_clearer),
    :look_again(:left_clearer),
    :withdraw_or_restore(3),
    :split(1),
    :merge(0),
    :add_piece,
    :delete_piece(0),
    :delete_piece(6),
    :start_over,
    :undo,
    :redo,
    :undo,
    :restore_backup,
    :undo,
    :reload,
  ])
}

test "an answer is added to what another tab has saved, even before this one has heard of that" {
  tab = open_with("5<1")
  answer(tab, "P1 is clearer")
  save_unheard(tab, json.encode(rules.tray_with("5<1 1<2 6>4")))
  answer(tab, "P2 is clearer")
  expect news(tab)[0] == "#4 P2 is clearer than P3." and column(tab, 4) == ["P6"]
}

test "Undo doesn't take back another tab's answer, even before this one has heard of it" {
  tab = open_with("5<1")
  answer(tab, "P1 is clearer")
  save_unheard(tab, json.encode(rules.tray_with("5<1 1<2 6>4")))
  tab.click("Undo")
  tab.reload()
  expect column(tab, 4) == ["P6"]
}

test "Undo is kept when another tab saves the other tray" {
  tab = open_with("5<1")
  answer(tab, "P1 is clearer")
  other = open_empty()
  restore_backup(other, opening_backup())
  wait(1s)
  expect column(other, 1) == ["P5"] and tab.is_enabled("Undo")
}

test "an answer isn't recorded for other pieces than the two that the bench named" {
  tab = open_with("1<2 2<3 3<4")
  save_unheard(tab, json.encode(rules.tray_with("1<2 2<3 3<4")).replace("P", "Q"))
  answer(tab, "P5 is clearer")
  expect news(tab).is_empty() and prompt(tab) == "Hold Q5 beside Q3"
}

// Each has the clicks that lead up to a change, and then the one that makes it.
const ways_to_change: List<List<Text>> = [
  ["They look the same"],
  ["Withdraw #2"],
  ["Comparisons", "Withdraw #1"],
  ["Swap P2 and P3"],
  ["Hazy", "Merge Cloudy into Hazy"],
  ["P1, the reference between Clear and Hazy", "Leave this place empty"],
  ["P9, Not placed", "Edit", "Delete"],
  ["P9, Not placed", "Edit", "It's away, so don't ask about it", "Save"],
]

test "a tab that's behind changes no piece or grade that it didn't show, and says so" {
  set_time_limit(120s)
  tab = open_with("5<1 3<2")
  clicks = each(ways_to_change)
  for target in clicks[..clicks.size - 1] { tab.click(target) }
  other = json.encode(rules.tray_with("6>4 3<2")).replace("P", "Q").replace("Hazy", "Flom")
  save_unheard(tab, other)
  tab.click(clicks[clicks.size - 1])
  expect stored(tab, :practice) == other
  expect tab.has_text(css("body"), "Another tab") and not tab.has_text(css("body"), "is withdrawn")
}

test "a tab that's behind downloads the newest tray, and says how much starting over would lose" {
  tab = open_with("")
  save_unheard(tab, json.encode(rules.tray_with("5<1 6<1")))
  tab.click("Download or start over")
  tab.click("Download the grades")
  expect tab.downloads()[0].text().contains("#2 P6 is clearer than P1")
  save_unheard(tab, json.encode(rules.tray_with("5<1 6<1 7<1")))
  tab.click("Start over")
  expect tab.is_visible("This tray has 9 pieces and 3 comparisons.")
}

// In My tray, she answers 5<3 while the storage is full, and then room is made.
fn after_a_failed_save() -> BrowserTab {
  tab = open_own(rules.tray_with("1<2 2<3 3<4", size: 6))
  tab.set_storage_full(true)
  answer(tab, "P5 is clearer")
  tab.set_storage_full(false)
  tab
}

// Adds P7, and answers 5>3 and 5>4.
fn work_in_another_tab() -> BrowserTab {
  other = open_tab("/")
  add_pieces(other, "P7")
  for button in ["P3 is clearer", "P4 is clearer"] { answer(other, button) }
  other
}

test "after a failed save, neither an answer nor Undo erases another tab's work, or this one's" {
  tab = after_a_failed_save()
  _ = work_in_another_tab()
  answer(tab, each("P5 is clearer", "Undo"))
  third = open_tab("/")
  expect column(third, 4) == ["P5"] and ungraded(third) == ["P6", "P7"]
  expect backup_from(third) == json.encode(rules.tray_with("1<2 2<3 3<4 5>3 5>4", size: 7))
  expect tab.has_text(css("body"), "Another tab has changed this tray")
  expect backup_from(tab) == json.encode(rules.tray_with("1<2 2<3 3<4 5<3", size: 6))
}

test "with no other tab, the next answer saves the one that couldn't be, and nothing is asked" {
  tab = after_a_failed_save()
  expect tab.count(css(".app > .alert")) == 1
  answer(tab, "P5 is clearer")
  expect tab.count(css(".app > .alert, dialog")) == 0
  tab.reload()
  expect backup_from(tab) == json.encode(rules.tray_with("1<2 2<3 3<4 5<3 5<2", size: 6))
}

test "a yes to replacing the tray doesn't erase what another tab saved after she was asked" {
  tab = open_own(rules.tray_with("1<2 2<3 3<4", size: 6))
  for target in ["Download or start over", "Start over"] { tab.click(target) }
  other = work_in_another_tab()
  answer(tab, "Replace it")
  expect column(other, 4) == ["P5"] and tab.has_text(css("body"), "Another tab")
}

fn keep(tab: BrowserTab, whose: Str) {
  tab.click("Keep {whose} tab's tray")
  answer(tab, "Keep it")
}

test "she's told as soon as the other tab saves, and Cancel leaves both trays as they were" {
  tab = after_a_failed_save()
  other = work_in_another_tab()
  tab.click(each("Keep this tab's tray", "Keep the other tab's tray"))
  expect tab.is_visible(
    "This tab's tray has 6 pieces and 4 comparisons. The other tab's has 7 pieces and 5 comparisons."
  )
  tab.click("Cancel")
  expect tab.count(css(".rival")) == 1 and other.count(css(".rival")) == 0
  expect ungraded(tab) == ["P5", "P6"] and ungraded(other) == ["P6", "P7"]
}

test "the tray that she keeps is saved for both tabs, and Undo can't bring back the other" {
  tab = after_a_failed_save()
  other = work_in_another_tab()
  (whose, answers, size) = each(("this", "5<3", 6), ("the other", "5>3 5>4", 7))
  keep(tab, whose)
  expect tab.count(css(".app > .alert")) == 0
  expect (if whose == "this" { other } else { tab }).is_disabled("Undo")
  for holder in [tab, other, open_tab("/")] {
    expect backup_from(holder) == json.encode(rules.tray_with("1<2 2<3 3<4 {answers}", size: size))
  }
}

test "Undo can't erase the other tab's answer once she has kept it, even if it's the same as hers" {
  tab = after_a_failed_save()
  answer(open_tab("/"), "P5 is clearer")
  keep(tab, "the other")
  expect tab.is_disabled("Undo")
}

test "a choice doesn't erase what the other tab saved after she was asked" {
  tab = after_a_failed_save()
  other = work_in_another_tab()
  tab.click(each("Keep this tab's tray", "Keep the other tab's tray"))
  answer(other, "They look the same")
  newest = stored(other, :own)
  answer(tab, "Keep it")
  expect stored(tab, :own) == newest and tab.count(css(".rival")) == 1
}

test "after a failed save, no change erases another tab's work, even if this one hasn't heard of it" {
  set_time_limit(120s)
  tab = open_with("5<1 3<2")
  tab.set_storage_full(true)
  answer(tab, "They look the same")
  tab.set_storage_full(false)
  clicks = each(ways_to_change + [["Undo"], ["Download or start over", "Start over", "Replace it"]])
  other = json.encode(rules.tray_with("5<1 3<2 6>4"))
  save_unheard(tab, other)
  for target in clicks { tab.click(target) }
  expect stored(tab, :practice) == other and tab.count(css(".rival")) == 1
}

test "the choice is still to be made after a look at the practice tray" {
  tab = after_a_failed_save()
  tab.click("Practice tray")
  store(tab, :own, json.encode(rules.tray_with("6>4")))
  answer(tab, "They look the same")
  expect news(tab)[0].starts_with("#34") and tab.count(css(".rival")) == 0
  tab.click("My tray")
  expect tab.count(css(".rival")) == 1
}

test "a tray that can't be read here isn't erased unasked either, and can't be the one that's kept" {
  tab = after_a_failed_save()
  store(tab, :own, "\{")
  answer(tab, "P5 is clearer")
  expect stored(tab, :own) == "\{"
  expect tab.texts(css(".rival button")) == ["Keep this tab's tray"]
  keep(tab, "this")
  expect ungraded(open_tab("/")) == ["P5", "P6"]
}

test "if room was made by clearing the storage, there's nothing to choose" {
  tab = after_a_failed_save()
  store(tab, :own, none)
  answer(tab, "P5 is clearer")
  expect tab.count(css(".app > .alert")) == 0 and news(tab)[0].starts_with("#5")
}
