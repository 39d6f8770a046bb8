import test_tabs { css, role }
import /site/src/helpers {
  add_pieces, answer, column, open_empty, pick, prompt, saved_tray, ungraded,
}

with test_tabs

test "a curator sets up her own tray, which is still there after a reload" {
  tab = open_empty()
  expect prompt(tab) == "Your tray is empty"
  add_pieces(tab, "A, Bead\nB\nC")
  expect ungraded(tab) == ["A", "B", "C"] and prompt(tab) == "Choose your references"

  tab.click("Choose it")
  pick(tab, "Reference", "B")
  tab.click("Make B the reference")
  answer(tab, "A is clearer")
  tab.reload()
  expect tab.texts(css(".reference .label")) == ["B"] and column(tab, 0) == ["A"]
}

test "a list with a mistake adds nothing, and is kept to be mended" {
  tab = open_empty()
  add_pieces(tab, "A")
  add_pieces(tab, "B\na")
  expect tab.texts(css("dialog [role=alert]")) == ["a is in the tray already."]
  tab.click("Close")
  expect ungraded(tab) == ["A"]
  tab.click("Add pieces")
  expect tab.value("Labels") == "B\na"
}

test "a spreadsheet's label that ends in a line break is one piece, with its note" {
  tab = open_empty()
  tab.click("Add pieces")
  tab.paste("Labels", "BA-1\tfirst\n\"BA-2\n\"\tnote\nBA-3\t\"two\nlines\"")
  tab.click("Add to the tray")
  expect ungraded(tab) == ["BA-1", "BA-2", "BA-3"]
  tab.click("BA-2, Not placed")
  expect tab.texts(css("dialog .summary .muted")) == ["note"]
}

test "she's asked before a reload loses a list that she hasn't added yet" {
  tab = open_empty()
  add_pieces(tab, "A")
  tab.reload()
  expect tab.browser_messages().is_empty()
  tab.click("Add pieces")
  tab.type("Labels", "B\nC")
  tab.reload()
  expect tab.browser_messages() == ["Leave site?"]
}

test "a piece isn't added again because its label was pasted with another kind of space" {
  tab = open_empty()
  add_pieces(tab, "MZ 101")
  add_pieces(tab, "MZ\u{a0}101")
  expect ungraded(tab) == ["MZ 101"]
}

test "wherever a name is typed, one that would look just like another's is refused" {
  set_time_limit(120s)
  tab = open_empty()
  add_pieces(tab, "MZ 101\nB")
  tab.click("Clear")
  tab.type("Rename it", "MZ 101")
  tab.click("Rename")
  twin = each("MZ  101", "MZ\u{a0}101", "MZ \u{2009}101", "M\u{ad}Z 101", "\u{202a}MZ 101\u{200b}")
  match each("new piece", "label", "grade") {
    "new piece" => add_pieces(tab, twin)
    "label" => {
      tab.click("B, Not placed")
      tab.click("Edit")
      tab.type("Label", twin)
      tab.click("Save")
    }
    else => {
      tab.click("Hazy")
      tab.type("Rename it", twin)
    }
  }

  expect tab.count(css("dialog [role=alert]")) == 1 and ungraded(tab) == ["MZ 101", "B"]
}

test "a list that has no label, or a note without one, is refused" {
  tab = open_empty()
  (list, problem) =
    each((" ", "Write at least one label."), ("A\n\n, Bead", "Line 3 has a note but no label."))
  add_pieces(tab, list)
  expect tab.texts(css("dialog [role=alert]")) == [problem] and ungraded(tab).is_empty()
}

test "the pieces of a list are counted, and all have the color that she chose" {
  tab = open_empty()
  tab.click("Add pieces")
  tab.type("Labels", "A\nB")
  tab.type(css("dialog select"), "cherry")
  tab.click("Add to the tray")
  expect tab.is_visible("Added 2 pieces.")
  expect saved_tray(tab, :own).pieces.values().map(piece => (piece.label, piece.tint))
    == [("A", :cherry), ("B", :cherry)]
}
