import test_tabs { BrowserTab, css, open_tab, role, wait }
import /site/src/helpers { answer, card, open_on, pick, prompt, stored, tray_of_twelve }
import /site/src/rules/helpers as rules
import /site/src/rules/piece { Piece }
import /site/src/rules/tray { Tray }

with test_tabs

const field = "Find a piece"

fn tray_with_a_note() -> Tray {
  var tray = tray_of_twelve()
  tray.describe_piece(5, Piece { label: "P5", note: "Was boxed with P1" })
  tray
}

fn found(tab: BrowserTab) -> List<Text> { tab.texts(role(:option)) }

test "a whole label comes first, then part of one, then a note, and Enter opens the first" {
  tab = open_on(tray_with_a_note())
  tab.type(field, "p1")
  expect found(tab) == [
    "P1 Reference between Clear and Hazy",
    "P10 Not placed",
    "P11 Not placed",
    "P12 Not placed",
    "P5 Cloudy",
  ]

  tab.press("enter")
  expect card(tab) == ["P1", "Reference between Clear and Hazy"]
  tab.click("Close")
  expect tab.value(field) == "" and found(tab).is_empty()
}

test "a whole label beats an earlier piece's, and ties are in the order of adding" {
  var tray = Tray()
  for label in ["Gone", "Ö-19", "Ö-10", "Ö-1", "Ö-15"] { tray.add_piece(Piece { label }) }
  tray.delete_piece(1)
  tab = open_on(tray)
  tab.type(field, " ö-1 ")
  expect tab.texts(css(".choice b")) == ["Ö-1", "Ö-19", "Ö-10", "Ö-15"]
  for key in ["down", "enter"] { tab.press(key) }
  expect card(tab) == ["Ö-19", "Not placed"]
}

test "each match says where it stands, and with none Enter opens nothing" {
  tab = open_on(tray_with_a_note())
  for (typed, shown) in [
    ("P8", "P8 Cloudy to Opaque"),
    ("p9", "P9 In conflict"),
    ("BOXED", "P5 Cloudy"),
  ] {
    tab.type(field, typed)
    expect found(tab) == [shown]
  }

  tab.type(field, "P13")
  expect tab.is_visible("No piece matches.")
  tab.press("enter")
  expect card(tab).is_empty()
}

test "Escape closes the list, and Enter then opens nothing" {
  tab = open_on(tray_with_a_note())
  tab.type(field, "p1")
  for key in ["escape", "enter"] { tab.press(key) }
  expect found(tab).is_empty() and card(tab).is_empty() and tab.value(field) == "p1"
}

test "after a slash, the bench's keys are just text, even in a round" {
  tab = open_on(tray_with_a_note())
  is_checking = each(false, true)
  if is_checking { answer(tab, "Check the grades") }
  asked = prompt(tab)
  for key in ["/", "1", "2", "3", "l"] {
    tab.press(key)
    wait(1s)
  }

  expect tab.value(field) == "123l" and asked.starts_with("Hold") and prompt(tab) == asked
  if is_checking { tab.click("Stop checking") }
  tab.click("Comparisons")
  expect tab.texts(css(".stats dd"))[0] == "11"
}

test "the help lists the slash, which does nothing in a dialog, and is text in a field" {
  tab = open_on(tray_with_a_note())
  tab.press("?")
  expect tab.has_text(css("dialog dl"), "Find a piece") and tab.texts(css("dialog kbd")).has("/")
  tab.press("/")
  expect tab.count(css("dialog")) == 1 and not tab.is_focused(css("#find-piece"))
  for target in ["Close", "Comparisons"] { tab.click(target) }
  for typed_in in [css("input[type=search]"), css("#find-piece")] {
    tab.press_in(typed_in, "/")
    expect tab.is_focused(typed_in) and tab.value(typed_in) == "/"
  }
}

test "a click on a match opens its card over the Comparisons tab, and changes nothing" {
  tab = open_on(tray_with_a_note())
  for target in ["Ask me later", "Comparisons"] { tab.click(target) }
  (asked, saved) = (prompt(tab), stored(tab, :practice))
  tab.type(field, "P7")
  tab.click(css(".choice"))
  expect card(tab) == ["P7", "Hazy"]
  tab.click("Close")
  expect tab.is_visible(css(".log")) and tab.is_disabled("Undo") and tab.value(field) == ""
  expect prompt(tab) == asked and stored(tab, :practice) == saved
}

test "a switch of trays empties the field, which then searches the other tray" {
  tab = open_on(tray_with_a_note())
  tab.type(field, "p1")
  tab.click("My tray")
  expect tab.value(field) == ""
  tab.type(field, "p1")
  expect tab.is_visible("No piece matches.")
}

test "the matches follow what another tab does" {
  first = open_on(tray_with_a_note())
  second = open_tab("/")
  first.type(field, "P5")
  pick(second, field, "P5")
  second.click("Withdraw #5")
  expect found(first) == ["P5 Cloudy to Opaque"]
}

test "a round lists no match and opens no card, whatever was typed before it or during it" {
  tab = open_on(tray_with_a_note())
  tab.type(field, "P5")
  tab.press("escape")
  answer(tab, "Check the grades")
  for key in ["/", "down", "enter"] { tab.press(key) }
  expect found(tab).is_empty() and card(tab).is_empty()
  for typed in ["boxed", "P13", "P5"] {
    tab.type(field, typed)
    expect tab.count(css(".choice")) == 0 and tab.is_visible("Stop checking to find a piece.")
    tab.press("enter")
    expect card(tab).is_empty()
  }

  tab.click("Stop checking")
  pick(tab, field, "boxed")
  expect card(tab) == ["P5", "Cloudy"]
}

test "the field is beside Undo, and a slash brings it into view from far down the board" {
  tab = open_on(rules.large_tray(60))
  width = each(360, 1280)
  tab.resize(width, 740)
  for target in ["P60, Not placed", "Close"] { tab.click(target) }
  expect tab.bounding_box(field).y < 0.0
  for key in ["/", "p"] { tab.press(key) }
  wait(1s)
  (input, undo) = (tab.bounding_box(field), tab.bounding_box("Undo"))
  expect input.y >= 0.0 and (input.y - undo.y).abs() < 4.0
  expect 0.0 <= undo.x - input.x - input.width < 16.0
  list = tab.bounding_box(css("[role=listbox]"))
  expect list.x >= 0.0 and list.x + list.width <= F64(width)
}

test "on a phone, a long label doesn't push the standings out of the list" {
  var tray = tray_with_a_note()
  tray.describe_piece(3, Piece { label: "P_1987_0042_0008_Palanga_museum_loan" })
  tab = open_on(tray)
  tab.resize(360, 740)
  tab.type(field, "p")
  standings = tab.bounding_boxes(css(".choice small"))
  expect standings.size == 12 and standings.all(box => box.x + box.width <= 360.0)
}

test "a search ignores kinds of space, how an accent is encoded and case, in every field" {
  set_time_limit(120s)
  tab = open_tab("/")
  for target in ["My tray", "Add pieces"] { tab.click(target) }
  tab.paste("Labels", "MZ 1010\nMZ 101\nGdan\u{301}sk\nStraße 2\nΑΣΑ\nQ7, from\u{a0}Palanga\nR")
  tab.click("Add to the tray")
  picker = each(field, "Reference", "Compare it with another piece")
  if picker != field {
    tab.click(if picker == "Reference" { "Choose it" } else { "R, Not placed" })
  }

  for (typed, labels) in [
    ("MZ\u{a0}101", "MZ 101, MZ 1010"),
    ("MZ  101", "MZ 101, MZ 1010"),
    ("Gda\u{144}sk", "Gdan\u{301}sk"),
    ("STRASSE", "Straße 2"),
    ("ΑΣ", "ΑΣΑ"),
    ("from Palanga", "Q7"),
    ("Gdansk", ""),
  ] {
    tab.type(picker, typed)
    expect tab.texts(css(".choice b")).join(", ") == labels
  }
}
