// What counts as a step of Undo, and how many are kept.
import test_tabs { BrowserTab }
import ./helpers { grades, open_on, rename_grade }
import ./rules/helpers as rules

with test_tabs

fn open_five() -> BrowserTab { open_on(rules.tray_with("1<2 2<3 3<4", size: 5)) }

test "saving a card with nothing changed leaves nothing to undo" {
  tab = open_five()
  for target in ["P5, Not placed", "Edit", "Save", "Close"] { tab.click(target) }
  expect tab.is_disabled("Undo")
}

test "Undo takes back the latest 200 changes" {
  set_time_limit(240s)
  tab = open_five()
  for number in 1..=201 { rename_grade(tab, 0, "G{number}") }
  for _ in 0..200 { tab.click("Undo") }
  expect grades(tab)[0] == "G1" and tab.is_disabled("Undo")
}
