import json
import test_tabs { BrowserTab, css }
import /site/src/helpers { click_twice, column, open_on }
import /site/src/rules/helpers as rules
import /site/src/rules/tray { Tray }

with test_tabs

fn open_wide(script: Str, size: Int) -> BrowserTab {
  tab = open_on(rules.tray_with("1<2 2<3 3<4 {script}", size: size))
  tab.resize(1440, 1200)
  tab
}

fn open_tray_b() -> BrowserTab { open_wide("5>2 5<3 6<1 7>1 7<2 8>2 9<1 9>1", 12) }

fn withdrawn(tab: BrowserTab) -> List<Int> {
  saved = json.try_decode<Tray>(tab.stored(:local, "amber-practice-tray") else "")
    else panic("a tray is saved")
  saved.comparisons.filter(made => made.is_withdrawn).map(made => made.number)
}

test "a double click on an eraser settles one conflict, and a later click settles the next" {
  set_time_limit(120s)
  tab = open_wide("5>1 5<1 6>1 6<1", 6)
  click_twice(tab, "Withdraw #4", each(80ms, 300ms))
  expect withdrawn(tab) == [4] and column(tab, 0) == ["P5"] and tab.is_visible("P6, In conflict")
  tab.click("Withdraw #6")
  expect withdrawn(tab) == [4, 6]
}

test "a double click on a card's eraser withdraws one answer, which one Undo brings back" {
  set_time_limit(120s)
  tab = open_tray_b()
  tab.click("P5, Cloudy")
  click_twice(tab, "Withdraw #4", each(80ms, 300ms))
  expect withdrawn(tab) == [4]
  for target in ["Close", "Undo"] { tab.click(target) }
  expect withdrawn(tab).is_empty()
}

test "a double click in the log withdraws an answer, and another restores it" {
  set_time_limit(120s)
  tab = open_tray_b()
  tab.click("Comparisons")
  gap = each(80ms, 300ms)
  click_twice(tab, "Withdraw #6", gap)
  expect withdrawn(tab) == [6]
  click_twice(tab, "Restore #6", gap)
  expect withdrawn(tab).is_empty()
}
