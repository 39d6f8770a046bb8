import test_tabs { BrowserTab, css, wait }
import /site/src/helpers {
  answer, column, evidence_in, marked, open_on, open_with, prompt, spreadsheet, ungraded,
}
import /site/src/rules/helpers as rules
import /site/src/rules/piece { Piece }

with test_tabs

fn tile(label: Str) -> Text { css(".tile .label", text: label) }
fn lane(grade: Int) -> Text { css("[data-grade='{grade}'] ul") }

fn drag(tab: BrowserTab, label: Str, to: Str) {
  tab.drag(tile(label), to)
  wait(1s)
}

test "dragging a piece against its comparisons shows them, and doesn't move it" {
  tab = open_with("1<2 2<3 3<4 5<3 5>2")
  drag(tab, "P5", lane(4))
  expect tab.is_visible("Is P5 Opaque?")
  expect evidence_in(tab, "dialog") == ["P5 is clearer than P3"]
  expect column(tab, 2) == ["P5"] and column(tab, 4).is_empty()

  tab.click("Look again at #4")
  answer(tab, "P3 is clearer")
  expect prompt(tab) == "Hold P5 beside P4"
  answer(tab, "P4 is clearer")
  expect column(tab, 4) == ["P5"]
}

test "an objection can come by way of another piece, and goes when it's withdrawn" {
  tab = open_with("6>3 5>6")
  drag(tab, "P5", lane(2))
  expect evidence_in(tab, "dialog") == ["P3 is clearer than P6", "P6 is clearer than P5"]
  tab.click("Withdraw #2")
  tab.click("Grade it now")
  expect tab.is_visible("You expect it to be Cloudy. This will test that.")
}

test "every comparison that speaks against a drop is shown" {
  tab = open_with("5<1 5<2 5<3 5<4")
  drag(tab, "P5", lane(3))
  expect evidence_in(tab, "dialog")
    == ["P5 is clearer than P1", "P5 is clearer than P2", "P5 is clearer than P3"]
}

test "so is each of several that lead to the same reference, but not one that only leads back" {
  tab = open_with("6<1 5<1 1>5 5<6 5=7")
  drag(tab, "P5", lane(2))
  expect evidence_in(tab, "dialog") == [
    "P5 is clearer than P1",
    "P5 is clearer than P1",
    "P5 is clearer than P6",
    "P6 is clearer than P1",
  ]
}

test "dragging a new piece gives it no grade, but the bench tests the hunch" {
  tab = open_with("1<2 2<3 3<4")
  drag(tab, "P8", lane(1))
  expect column(tab, 1).is_empty() and ungraded(tab).has("P8")
  expect prompt(tab) == "Hold P8 beside P2"
  answer(tab, "P8 is clearer")
  answer(tab, "P1 is clearer")
  expect column(tab, 1) == ["P8"]
}

test "dragging a piece that's in conflict shows the conflict" {
  tab = open_with("5<1 5>1")
  drag(tab, "P5", lane(0))
  expect evidence_in(tab, "dialog") == ["P5 is clearer than P1", "P1 is clearer than P5"]
}

test "dragging a piece off the ladder shows what holds it there" {
  tab = open_with("5<1")
  drag(tab, "P5", css(".ungraded ul"))
  expect evidence_in(tab, "dialog") == ["P5 is clearer than P1"] and column(tab, 0) == ["P5"]
}

test "a drag shades the grades that are ruled out, and Escape calls it off" {
  tab = open_with("1<2 2<3 3<4 5>2 5<4 6<1")
  tab.point_at(tile("P5"), 5.0, 5.0)
  tab.pointer_down()
  tab.point_at(lane(0), 40.0, 120.0)
  wait(1s)
  expect tab.texts(css(".ruled-out h2")) == ["Clear 1", "Hazy 0", "Opaque 0"]
  expect tab.count(tile("P5")) == 1

  tab.press("escape")
  tab.pointer_up()
  wait(1s)
  expect tab.count(css("dialog, .ruled-out")) == 0 and ungraded(tab).has("P5")
}

test "a piece can be moved by the keyboard too" {
  tab = open_with("5<1")
  tab.press_in("Move P5", "space")
  tab.press("down")  // Left and Right stay within a lane, and Down goes on to the next.
  tab.press("space")
  expect tab.is_visible("Is P5 Hazy?")
}

test "a real piece is drawn by its grade on the board, but not on the bench" {
  tab = open_with("5>3 5<4")
  expect tab.attribute(css("[data-grade='3'] .stone > g"), "opacity") == "0.75"
  expect tab.count(css(".bench .stone")) == 2 and tab.count(css(".bench .stone > g")) == 0
}

test "a move within a column says why nothing changed" {
  tab = open_with("5<1 6<1")
  tab.press_in("Move P5", "space")
  tab.press("right")
  tab.press("space")
  expect tab.is_visible("Pieces stay in the order that they were added.")
  expect column(tab, 0) == ["P5", "P6"]
}

test "the marks are in words, for a screen reader too, and the confirmed are counted" {
  tab = open_with("1<2 2<3 3<4 5>2 5=3 5=3 6<1 6<1 7=2 8>4")
  expect marked(tab)
    == ["P6 Confirmed", "P7 Borderline with Cloudy", "P5 Confirmed Borderline with Milky"]
  expect tab.is_visible("P5, Cloudy, confirmed, borderline with Milky")
    and tab.is_visible("P8, Opaque")
  expect tab.texts(css(".progress span")) == ["4 of 5 graded", "2 confirmed"]
}

test "no grip overlaps a stone, a label or a mark, on a desk or a phone" {
  set_time_limit(120s)
  tab = open_with("1<2 2<3 3<4 5=3 5=3 6=3 7=3")
  for width in [1400, 800, 360] {
    tab.resize(width, 900)
    grips = tab.bounding_boxes(css(".sortable-handle"))
    drawn = tab.bounding_boxes(css(".ladder .stone, .ungraded .stone, .tile .label, .tile small"))
    expect grips.size == 5 and drawn.size > 15
    expect grips.all(grip => not drawn.any(box => box.overlaps(grip)))
  }
}

test "dragging a piece that's away says why it can't be tested, and changes nothing" {
  var tray = rules.tray_with("1<2 2<3 3<4", size: 6)
  tray.describe_piece(5, Piece { label: "P5", is_away: true })
  tab = open_on(tray)
  drag(tab, "P5", lane(1))
  expect tab.is_visible("P5 is away, or needs a reference that's away or not yet chosen.")
  expect tab.is_visible("P5, Not placed") and prompt(tab) == "Hold P6 beside P3"
  expect tab.is_disabled("Undo")
}

test "a piece that no grade fits gets one when the answer against its drop is withdrawn" {
  tab = open_on(rules.tray_with("5<1 5>2", size: 5))
  expect tab.texts(css(".tile small")) == ["No grade fits"]
  expect spreadsheet(tab)[5] == "P5,,,No grade fits,,,"
  drag(tab, "P5", lane(0))
  expect tab.is_visible("Is P5 Clear?") and evidence_in(tab, "dialog") == ["P2 is clearer than P5"]
  tab.click("Withdraw #2")
  expect tab.is_visible("Yes. Your comparisons place it there.") and column(tab, 0) == ["P5"]
}
