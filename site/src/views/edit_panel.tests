import test_tabs { BrowserTab, css, open_tab, wait }
import /site/src/helpers { answer, column, evidence_in, open_with, prompt, ungraded }

with test_tabs

test "a new label keeps the piece's comparisons, but can't be blank or another's" {
  tab = open_with("5<1")
  tab.click("P5, Clear")
  tab.click("Edit")
  for (label, problem) in [
    (" ", "A piece needs a label."),
    ("p6", "Another piece is labeled p6."),
  ] {
    tab.type("Label", label)
    tab.click("Save")
    expect tab.texts(css("dialog [role=alert]")) == [problem]
  }

  tab.type("Label", "Drop")
  tab.type("Note", "From Nida")
  tab.click("Save")
  expect tab.is_visible("From Nida")
  expect evidence_in(tab, "dialog") == ["Drop is clearer than P1"] and column(tab, 0) == ["Drop"]
}

test "only a piece that has never been compared can be deleted" {
  tab = open_with("5<1")
  tab.click("P5, Clear")
  tab.click("Edit")
  expect not tab.is_visible("Delete")
  tab.click("Close")
  tab.click("P6, Not placed")
  tab.click("Edit")
  tab.click("Delete")
  expect ungraded(tab) == ["P7", "P8", "P9"]
}

test "a piece that's away stays on the board, and the bench waits for it" {
  tab = open_with("1<2 2<3 3<4 5<1 6<1 7<1 8<1")
  answer(tab, "They look the same")  // This is the repeat that's due.
  tab.click("Withdraw #8")
  expect prompt(tab) == "Hold P9 beside P3"
  tab.click("P9, Not placed")
  tab.click("Edit")
  tab.click("It's away, so don't ask about it")
  tab.click("Save")
  tab.click("Close")
  expect prompt(tab) == "Nothing more can be asked" and ungraded(tab) == ["P9"]
}

test "a practice piece keeps its picture when its card is edited" {
  tab = open_tab("/")
  tab.click("BA-41, Not placed")
  tab.click("Edit")
  tab.click("Save")
  tab.click("Close")
  expect tab.attribute(css("figure:first-child .stone > g"), "opacity") == "0.3"
}

fn start_editing(tab: BrowserTab) {
  tab.click(css("[data-grade='0'] .tile"))
  tab.click("Edit")
}

test "marking a piece as away doesn't erase a note that another tab has written meanwhile" {
  (tab, other) = (open_with("5<1"), open_tab("/"))
  start_editing(tab)
  start_editing(other)
  other.type("Note", "From Nida")
  other.click("Save")
  wait(1s)
  tab.click("It's away, so don't ask about it")
  tab.click("Save")
  expect tab.texts(css("dialog .summary .muted")) == ["From Nida"]
}

type Field = label | note | tint | is_away

fn fill_in(tab: BrowserTab, field: Field) {
  match field {
    :label => tab.type("Label", "Drop")
    :note => tab.type("Note", "From Nida")
    :tint => tab.type(css("dialog select"), "cherry")
    :is_away => tab.click("It's away, so don't ask about it")
  }
}

fn is_filled_in(tab: BrowserTab, field: Field) -> Bool {
  match field {
    :label => tab.value("Label") == "Drop"
    :note => tab.value("Note") == "From Nida"
    :tint => tab.value(css("dialog select")) == "cherry"
    :is_away => tab.is_checked("It's away, so don't ask about it")
  }
}

test "when two tabs edit different parts of one card, both edits are kept, and no more" {
  set_time_limit(120s)
  (mine, theirs) = (each(Field.all), each(Field.all))
  if mine == theirs { return }
  (tab, other) = (open_with("5<1"), open_tab("/"))
  for (editor, field) in [(tab, mine), (other, theirs)] {
    start_editing(editor)
    fill_in(editor, field)
  }

  other.click("Save")
  wait(1s)
  tab.click("Save")
  tab.reload()
  start_editing(tab)
  for field in Field.all {
    expect is_filled_in(tab, field) == (field == mine or field == theirs)
  }
}

test "a stray Escape doesn't lose a note" {
  tab = open_with("5<1")
  start_editing(tab)
  tab.type("Note", "From Nida")
  tab.press("escape")
  tab.click("Keep editing")
  expect tab.value("Note") == "From Nida"
}

test "however she leaves a card, she's asked first if she has changed any field, and only then" {
  set_time_limit(120s)
  tab = open_with("5<1")
  start_editing(tab)
  changed = each([none] + Field.all.map(field => some(field)))
  if changed is some(field) { fill_in(tab, field) }
  match each("Close", "escape", "reload") {
    "Close" => tab.click("Close")
    "escape" => tab.press("escape")
    else => tab.reload()
  }

  is_asked = tab.is_visible("Discard") or tab.browser_messages().has("Leave site?")
  expect is_asked == (changed is not none)
  if tab.is_visible("Discard") { tab.click("Discard") }
  expect tab.count(css("dialog")) == 0 and tab.is_disabled("Undo")
}
