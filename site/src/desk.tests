// A whole sitting at the page, beside a plain model of the log and the grades.
import json
import random
import test_tabs { BrowserTab, css, wait }
import ./helpers { add_pieces, answer, column, open_empty, pick, restore_backup, ungraded }
import ./rules/comparison { Verdict }
import ./rules/helpers as rules

with test_tabs

data Answer { left: Text, right: Text, verdict: Verdict, is_withdrawn: Bool = false }

// The model knows a piece only by its label, and uses none of the page's rules.
data Model { pieces: List<Text>, references: List<Text?>, log: List<Answer> }

const script = "1<2 2<3 3<4 5>1 5<2 6>2 6<3 7>4"

fn opening_backup() -> Text { json.encode(rules.tray_with(script)) }

fn opening_model() -> Model {
  Model {
    pieces: List.filled_by(9, at => "P{at + 1}"),
    references: ["P1", "P2", "P3", "P4"],
    log: rules.judged(script).map(made => {
      Answer { left: "P{made.left}", right: "P{made.right}", verdict: made.verdict }
    }),
  }
}

// Each (a, b, is_strict) says that a is at least as clear as b, or if it's strict, clearer.
type Facts = Set<(Text, Text, Bool)>

fn consequences(answers: [Answer], pieces: [Text]) -> Facts {
  var facts = Facts()
  for made in answers {
    is_strict = made.verdict != :alike
    if made.verdict != :right_clearer { facts.add((made.left, made.right, is_strict)) }
    if made.verdict != :left_clearer { facts.add((made.right, made.left, is_strict)) }
  }

  for middle in pieces {
    known = facts.keys()
    for (from, _, first) in known.filter(fact => fact.1 == middle) {
      for (_, to, second) in known.filter(fact => fact.0 == middle) {
        facts.add((from, to, first or second))
      }
    }
  }

  facts
}

fn is_within(facts: Facts, piece: Text, limit: Text) -> Bool {
  facts.has((piece, limit, true)) or facts.has((piece, limit, false))
}

fn Model.grade_of(self, facts: Facts, piece: Text) -> Int? {
  beyond = @references.map(limit => limit is some(label) and facts.has((label, piece, true)))
  within = @references.map(limit => limit is some(label) and is_within(facts, piece, label))
  grade = beyond.find_last_where(is_so => is_so).map(slot => slot + 1) else 0
  if grade == (within.find(true) else @references.size) { grade } else { none }
}

table relation(verdict: Verdict) -> Str {
  :left_clearer  => "is clearer than"
  :alike         => "looks the same as"
  :right_clearer => "is cloudier than"
}

fn expect_page_to_show(tab: BrowserTab, model: Model) {
  tab.click("Comparisons")
  judgments = tab.texts(css("tbody td:nth-child(2)")).reversed()
  statuses = tab.texts(css("tbody .badge")).reversed()
  tab.click("Board")
  expect judgments == model.log.map(it => "{it.left} {relation(it.verdict)} {it.right}")
  expect statuses.map(status => status == "Withdrawn") == model.log.map(it => it.is_withdrawn)

  // The page chooses which circles to report. Each must be real, and none may be left over.
  var disputed = List<Answer>(), trusted = List<Answer>()
  for at, made in model.log {
    if statuses[at] == "In conflict" { disputed.push(made) }
    if statuses[at] == "Stands" { trusted.push(made) }
  }

  held_back = disputed.flat_map(made => [made.left, made.right])
  (alleged, facts) = (consequences(disputed, model.pieces), consequences(trusted, model.pieces))
  expect held_back.all(piece => alleged.has((piece, piece, true)))
  expect not model.pieces.any(piece => facts.has((piece, piece, true)))
  expect tab.is_visible(css(".another-look")) or held_back.is_empty()

  var columns = List.filled(model.references.size + 1, List<Text>()), waiting = List<Text>()
  for piece in model.movable() {
    if not held_back.has(piece) and model.grade_of(facts, piece) is some(grade) {
      columns[grade].push(piece)
    } else {
      waiting.push(piece)
    }
  }

  expect List.filled_by(tab.count(css(".grade")), grade => column(tab, grade)) == columns
  expect ungraded(tab) == waiting
  expect tab.texts(css(".reference .label")) == model.references.filter_map(label => label)
}

fn Model.movable(self) -> List<Text> { @pieces.filter(piece => not @references.has(piece)) }

// A Choice picks one of whatever there is to choose from.
type Choice = Int where 0 <= it < 60

fn chosen<T: Copy>(options: [T], choice: Choice) -> T? {
  if options.is_empty() { none } else { options[choice % options.size] }
}

type Step =
  | answer(Verdict)
  | compare(Choice, Choice, Verdict)
  | look_again(Verdict)
  | withdraw_or_restore(Choice)
  | replace_reference(slot: Choice, piece: Choice)
  | split(Choice)
  | merge(Choice)
  | add_piece
  | delete_piece(Choice)
  | start_over
  | restore_backup
  | undo
  | redo
  | reload

fn open_card(tab: BrowserTab, piece: Str) { tab.click(css(".tile .label", text: piece)) }

fn answer_bench(tab: BrowserTab, verdict: Verdict) -> Answer? {
  [left, right] = tab.texts(css(".bench h2 b")) else return none
  tab.click(match verdict {
    :left_clearer => "{left} is clearer"
    :alike => "They look the same"
    :right_clearer => "{right} is clearer"
  })

  wait(1s)
  Answer { left, right, verdict }
}

fn Answer.winner(self) -> Text? {
  if @verdict == :alike { none } else if @verdict == :left_clearer { @left } else { @right }
}

// Takes a step that changes the tray, on the page and in the model. It's none if the page doesn't
// offer that step now. `name` is one that hasn't been used.
fn take_step(tab: BrowserTab, take model: Model, step: Step, name: Text) -> Model? {
  slots = model.references.size
  match step {
    :answer(verdict) => model.log.push(try answer_bench(tab, verdict))
    :compare(first, second, verdict) => {
      left = try chosen(model.movable(), first)
      right = try chosen(model.pieces.filter(piece => piece != left), second)
      open_card(tab, left)
      pick(tab, "Compare it with another piece", right)
      expect answer_bench(tab, verdict) == Answer { left, right, verdict }
      model.log.push(Answer { left, right, verdict })
    }
    :look_again(verdict) => {
      button = css(".conflict:first-of-type li:first-child [aria-label^='Look again']")
      if tab.count(button) == 0 { return none }
      tab.click(button)
      latest = answer_bench(tab, verdict) else panic("a second look goes to the bench")
      for edit earlier in model.log {
        is_same_pair = Set.of([earlier.left, earlier.right]) == Set.of([latest.left, latest.right])
        if is_same_pair and earlier.winner() != latest.winner() { earlier.is_withdrawn = true }
      }

      model.log.push(latest)
    }
    :withdraw_or_restore(choice) => {
      if model.log.is_empty() { return none }
      at = choice % model.log.size
      tab.click("Comparisons")
      tab.click(css("tbody tr:nth-child({model.log.size - at}) button"))
      wait(1s)
      model.log[at].is_withdrawn = not model.log[at].is_withdrawn
    }
    :replace_reference(place, choice) => {
      (slot, piece) = (place % slots, try chosen(model.movable(), choice))
      tab.click(css("[data-grade='{slot}'] + .divider button"))
      pick(tab, if model.references[slot] is none { "Reference" } else { "Replace it with" }, piece)
      tab.click("Make {piece} the reference")
      model.references[slot] = piece
    }
    :split(choice) => {
      if slots == 6 { return none }
      tab.click(css("[data-grade='{choice % (slots + 1)}'] h2 button"))
      tab.type("Split off its cloudier part as", name)
      tab.click("Split")
      model.references.insert(choice % (slots + 1), none)
    }
    :merge(choice) => {
      if slots == 1 { return none }
      tab.click(css("[data-grade='{choice % slots}'] h2 button"))
      tab.click(css("dialog .body > button"))
      _ = model.references.remove(choice % slots)
    }
    :add_piece => {
      add_pieces(tab, name)
      model.pieces.push(name)
    }
    :delete_piece(choice) => {
      doomed = try chosen(model.movable(), choice)
      open_card(tab, doomed)
      tab.click("Edit")
      is_compared = model.log.any(made => made.left == doomed or made.right == doomed)
      expect tab.is_visible("Delete") == not is_compared
      tab.click(if is_compared { "Close" } else { "Delete" })
      if is_compared { return none }
      model.pieces.retain(piece => piece != doomed)
    }
    :start_over => {
      if model.pieces.is_empty() { return none }
      tab.click("Download or start over")
      tab.click("Start over")
      tab.click("Replace it")
      model = Model { pieces: [], references: [none, none, none, none], log: [] }
    }
    :restore_backup => {
      if model == opening_model() { return none }
      restore_backup(tab, opening_backup())
      model = opening_model()
    }
    :undo | :redo | :reload => return none
  }

  model
}

fn sit_through(steps: [Step]) {
  tab = open_empty()
  restore_backup(tab, opening_backup())
  tab.reload()
  var model = opening_model(), past = List<Model>(), future = List<Model>()
  for at, step in steps {
    match step {
      :undo => if past.pop() is some(earlier) {
        tab.click("Undo")
        future.push(replace(edit model, earlier))
      }
      :redo => if future.pop() is some(later) {
        tab.click("Redo")
        past.push(replace(edit model, later))
      }
      :reload => {
        tab.reload()
        (past, future) = ([], [])
      }
      else => if take_step(tab, model, step, "New {at}") is some(next) {
        past.push(replace(edit model, next))
        future.clear()
      }
    }

    expect_page_to_show(tab, model)
    expect tab.is_disabled("Undo") == past.is_empty()
      and tab.is_disabled("Redo") == future.is_empty()
  }
}

fn random_step(edit dice: random.Rng) -> Step {
  (first, second) = (dice.below(60), dice.below(60))
  verdict = Verdict.all[dice.below(3)]
  match dice.below(24) {
    0..=2 => :answer(verdict)
    3..=7 => :compare(first, second, verdict)
    8..=9 => :look_again(verdict)
    10..=11 => :withdraw_or_restore(first)
    12..=13 => :replace_reference(first, second)
    14 => :split(first)
    15 => :merge(first)
    16 => :add_piece
    17 => :delete_piece(first)
    18 => :start_over
    19 => :restore_backup
    20..=21 => :undo
    22 => :redo
    else => :reload
  }
}

// A sitting takes seconds in Chromium, so there are a few seeds in place of generated inputs.
test "the log and the columns follow the model, whatever she does" {
  set_time_limit(240s)
  var dice = random.new(each(1, 2, 3, 4))
  sit_through(List.filled_by(20, _ => random_step(edit dice)))
}

test "they follow it through two conflicts, a new ladder, and the ways to take them back" {
  set_time_limit(120s)
  sit_through([
    :compare(0, 0, :left_clearer),  // P5 was cloudier than P1.
    :compare(1, 2, :alike),         // P6 was clearer than P3.
    :replace_reference(1, 3),
    :answer(:left_clearer),
    :look_again(:left_clearer),
    :withdraw_or_restore(3),
    :split(1),
    :merge(0),
    :add_piece,
    :delete_piece(0),
    :delete_piece(6),
    :start_over,
    :undo,
    :redo,
    :undo,
    :restore_backup,
    :undo,
    :reload,
  ])
}
