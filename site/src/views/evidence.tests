import json
import test_tabs { BrowserTab, css, open_tab, wait }
import /site/src/helpers { click_twice, column, open_on, saved_tray, store, stored, tray_of_twelve }
import /site/src/rules/helpers as rules
import /site/src/rules/tray { Tray }

with test_tabs

fn open_wide(tray: Tray) -> BrowserTab {
  tab = open_on(tray)
  tab.resize(1440, 1200)
  tab
}

fn withdrawn(tab: BrowserTab) -> List<Int> {
  expect stored(tab, :practice) is not none
  saved_tray(tab, :practice).comparisons.filter(made => made.is_withdrawn).map(made => made.number)
}

test "a double click on an eraser settles one conflict, and a later click settles the next" {
  set_time_limit(120s)
  tab = open_wide(rules.tray_with("1<2 2<3 3<4 5>1 5<1 6>1 6<1", size: 6))
  click_twice(tab, "Withdraw #4", each(80ms, 300ms))
  expect withdrawn(tab) == [4] and column(tab, 0) == ["P5"] and tab.is_visible("P6, In conflict")
  tab.click("Withdraw #6")
  expect withdrawn(tab) == [4, 6]
}

test "a double click on a card's eraser withdraws one answer, which one Undo brings back" {
  set_time_limit(120s)
  tab = open_wide(tray_of_twelve())
  tab.click("P5, Cloudy")
  click_twice(tab, "Withdraw #4", each(80ms, 300ms))
  expect withdrawn(tab) == [4]
  for target in ["Close", "Undo"] { tab.click(target) }
  expect withdrawn(tab).is_empty()
}

test "a double click in the log withdraws an answer, and another restores it" {
  set_time_limit(120s)
  tab = open_wide(tray_of_twelve())
  tab.click("Comparisons")
  gap = each(80ms, 300ms)
  click_twice(tab, "Withdraw #6", gap)
  expect withdrawn(tab) == [6]
  click_twice(tab, "Restore #6", gap)
  expect withdrawn(tab).is_empty()
}

// Each is the clicks that lead to a place where answers can be withdrawn, and that place.
const places: List<(List<Text>, Text)> = [
  ([], ".another-look"),
  (["P5, In conflict"], "dialog"),
  (["P7, Clear"], "dialog"),
  (["Comparisons"], ".log"),
]

fn go_to(tab: BrowserTab, clicks: [Text]) {
  var tray = rules.tray_with("1<2 4<3 5>1 5<1 6>1 6<1 7<8 8<1 8>4", size: 8)
  tray.set_withdrawn(9, true)
  store(tab, :practice, json.encode(tray))
  tab.reload()
  for target in clicks { tab.click(target) }
  wait(1s)
}

test "wherever an answer is withdrawn or restored, a double click does just what one click does" {
  set_time_limit(240s)
  tab = open_tab("/")
  tab.resize(1440, 1200)
  (clicks, place) = each(places)
  go_to(tab, clicks)
  buttons = List
    .filled_by(9, at => at + 1)
    .flat_map(number => ["Withdraw", "Restore"].map(verb => (number, "{verb} #{number}")))
    .map(((number, name)) => (number, css("{place} [aria-label='{name}']")))
    .filter(((_, button)) => tab.count(button) == 1)
  expect buttons.size >= 2
  for (number, button) in buttons {
    var screens = List<Text>()
    for way in ["once", "at once", "slowly"] {
      go_to(tab, clicks)
      match way {
        "once" => tab.click(button)
        "at once" => tab.double_click(button)
        else => click_twice(tab, button, 400ms)
      }

      wait(1s)
      expect withdrawn(tab) == if number == 9 { [] } else { [number, 9] }
      screens.push(tab.texts(css(".bench h2, dialog h2")).join(" "))
    }

    expect screens.all(screen => screen == screens[0])
  }
}
