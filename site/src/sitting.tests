import json
import test_tabs { BrowserTab, css, wait }
import ./helpers { open_with, pick, store }
import ./rules/helpers as rules

with test_tabs

fn bench(tab: BrowserTab) -> List<Text> { tab.texts(css(".bench h2, .bench .reason")) }

type Wish = nothing | put_off | look_again | compare | hunch

fn make_wish(tab: BrowserTab, wish: Wish) {
  match wish {
    :nothing => {}
    :put_off => tab.press("l")
    :look_again => tab.click(css(".conflict:first-of-type li:first-child [aria-label^='Look']"))
    :compare => {
      tab.click(css(".tile .label", text: "P8"))
      pick(tab, "Compare it with another piece", "P9")
    }
    :hunch => drag_to_opaque(tab)
  }
}

test "however a pair came to the bench, undoing its answer brings it back" {
  set_time_limit(120s)
  tab = open_with("1<2 2<3 3<4 5<1 5>1 6<1 6>1")
  var asked = List<List<Text>>()
  for wish in [each(Wish.all), each(Wish.look_again, Wish.compare)] {
    make_wish(tab, wish)
    asked.push(bench(tab))
    tab.press("1")
    wait(1s)
    expect bench(tab) != asked[asked.size - 1]
  }

  for earlier in asked.reversed() {
    tab.click("Undo")
    expect bench(tab) == earlier
  }
}

test "a pair that she asked for stays when a piece is away, and goes when its label is corrected" {
  tab = open_with("1<2 2<3 3<4")
  make_wish(tab, :compare)
  for target in ["Open the card of P8", "Edit", "It's away, so don't ask about it", "Save"] {
    tab.click(target)
  }

  expect bench(tab)[0] == "Hold P8 beside P9"
  tab.click("Edit")
  tab.type("Label", "Q8")
  tab.click("Save")
  expect bench(tab)[0] == "Hold P5 beside P3"
}

test "a question that's put off gets its turn back when one of its labels is corrected" {
  tab = open_with("1<2 2<3 3<4")
  make_wish(tab, :put_off)
  for target in ["P5, Not placed", "Edit"] { tab.click(target) }
  tab.type("Label", "Q5")
  for target in ["Save", "Close"] { tab.click(target) }
  expect bench(tab)[0] == "Hold Q5 beside P3"
  tab.click("Undo")
  expect bench(tab)[0] == "Hold P6 beside P3"
}

fn drag_to_opaque(tab: BrowserTab) {
  tab.press_in("Move P8", "space")
  tab.press("up")
  tab.press("space")
}

test "a hunch is still for the same grade after another has been split" {
  tab = open_with("1<2 2<3 3<4")
  drag_to_opaque(tab)
  tab.click("Clear")
  tab.type("Split off its cloudier part as", "Misty")
  tab.click("Split")
  expect bench(tab) == ["Hold P8 beside P4", "You expect it to be Opaque. This will test that."]
}

test "a second look doesn't carry over to the tray that Undo brings back" {
  tab = open_with("1<2 2<3 3<4 5<1")
  tab.click("Download or start over")
  tab.click("Start over")
  tab.click("Replace it")
  tab.click("BA-03, Clear")
  tab.click(css("[aria-label^='Look again']"))
  tab.click("Undo")
  expect bench(tab)[0] == "Hold P6 beside P3"
}

test "no wish carries over to other pieces that have the same ids" {
  set_time_limit(120s)
  script = "1<2 2<3 3<4 5<1 5>1"
  tab = open_with(script)
  make_wish(tab, each(Wish.all))
  store(tab, :practice, json.encode(rules.tray_with(script)).replace("P", "Q"))
  wait(1s)
  before_reload = bench(tab)
  tab.reload()
  expect before_reload == bench(tab)
}

test "however the grades are split or merged, the bench names no hunch but hers" {
  set_time_limit(120s)
  tab = open_with("1<2 2<3 3<4")
  tab.press_in("Move P8", "space")
  for key in ["up", "up", "up", "space"] { tab.press(key) }
  hers = "You expect it to be Cloudy. This will test that."
  expect bench(tab)[1] == hers
  tab.click(each("Clear", "Hazy", "Cloudy", "Milky"))
  if each(true, false) {
    tab.type("Split off its cloudier part as", "Misty")
    tab.click("Split")
  } else {
    tab.click(css("dialog .body > button"))
  }

  expect bench(tab)[1] == hers or not bench(tab)[1].starts_with("You expect")
}
