import json
import test_tabs { BrowserTab, css }
import /site/src/helpers {
  backup_from, choose_backup, column, open_empty, open_on, open_own, open_with, prompt,
  restore_backup, spreadsheet, store, stored, tray_of_twelve,
}
import /site/src/rules/helpers as rules
import /site/src/rules/piece { Piece }
import /site/src/rules/tray { Tray }

with test_tabs

fn open_own_files() -> BrowserTab {
  tab = open_empty()
  tab.click("Download or start over")
  tab
}

test "the spreadsheet gives a grade only to a piece that has one" {
  tab = open_with("5>2 5<3 6>3 7<1 7>1")
  lines = spreadsheet(tab)
  expect lines.size == 10
    and lines[0] == "Label,Note,Grade,Status,Evidence,Confirmed,Borderline with"
  expect tab.downloads()[0].body.starts_with("\u{feff}")
  expect lines[4..9] == [
    "P4,,,Reference between Milky and Opaque,,,",
    "P5,,Cloudy,Graded,#1 P5 is cloudier than P2; #2 P5 is clearer than P3,No,",
    "P6,,,Milky to Opaque,,,",
    "P7,,,In conflict,,,",
    "P8,,,Not placed,,,",
  ]
}

test "the spreadsheet's evidence is the whole of each chain, and nothing withdrawn" {
  var tray = rules.tray_with("5>2 6>2 5=6 5<4 7<3 5<7")
  tray.set_withdrawn(1, true)
  expect spreadsheet(open_on(tray))[5]
    == "P5,,Cloudy,Graded,#2 P6 is cloudier than P2; #3 P5 looks the same as P6; #6 P5 is clearer than P7; #5 P7 is clearer than P3,No,"
}

test "the spreadsheet's last two columns have the marks" {
  var tray = rules.tray_with("1<2 2<3 3<4 5>2 5=3 5=3 6<2 6>3 6>2 6<3 7<1 7<1")
  for number in [7, 8] { tray.set_withdrawn(number, true) }
  rows = spreadsheet(open_on(tray)).map(line => line.split(',').list().map(cell => Text(cell)))
  expect rows[4..9].map(row => (row[0], row[5], row[6])) == [
    ("P4", "", ""),
    ("P5", "Yes", "Milky"),
    ("P6", "No", "Hazy; Milky"),
    ("P7", "Yes", ""),
    ("P8", "", ""),
  ]
}

test "the spreadsheet keeps Excel from changing a label that looks like a number" {
  var tray = Tray()
  tray.add_piece(Piece { label: "2019.10" })
  expect spreadsheet(open_on(tray))[1] == "'2019.10,,,Not placed,,,"
}

test "a backup is restored, and downloads again just as it was" {
  backup = json.encode(rules.tray_with("5>2 5<3"))
  tab = open_empty()
  restore_backup(tab, backup)
  expect column(tab, 2) == ["P5"]
  expect backup_from(tab) == backup
}

// This is as the page wrote it before there were checks.
const older_tray = """
  \{"pieces":[[1,\{"label":"P1","note":"","tint":"honey","is_away":false,"pictured_cloudiness":null}],
  [2,\{"label":"P2","note":"","tint":"honey","is_away":false,"pictured_cloudiness":null}]],
  "grades":["Clear","Opaque"],"references":[1],"comparisons":[
  \{"number":1,"left":2,"right":1,"verdict":"alike","occasion":"first_look","is_withdrawn":true},
  \{"number":2,"left":1,"right":2,"verdict":"right_clearer","occasion":"repeat","is_withdrawn":false},
  \{"number":3,"left":2,"right":1,"verdict":"left_clearer","occasion":"second_look","is_withdrawn":false}],
  "unsettled":[],"next_id":3}
  """

test "an older backup or saved tray opens, and gets its marks" {
  tab = open_empty()
  if each(true, false) {
    restore_backup(tab, older_tray)
  } else {
    store(tab, :own, older_tray)
    tab.reload()
  }

  expect tab.is_visible("P2, Clear, confirmed, borderline with Opaque")
}

test "a backup has the work that the browser wouldn't store" {
  backup = json.encode(rules.tray_with("5>2 5<3"))
  tab = open_empty()
  tab.set_storage_full(true)
  restore_backup(tab, backup)
  expect tab.has_text(css(".app > .alert"), "Download a backup")
  expect backup_from(tab) == backup
}

test "a restored backup doesn't list a piece for another look if it has a grade" {
  tab = open_empty()
  listed = `"unsettled":[[5,{"grade":"Hazy"}],[6,{"grade":"Milky"}]]`
  restore_backup(tab, json.encode(rules.tray_with("5<1")).replace(`"unsettled":[]`, listed))
  expect tab.texts(css(".unsettled li")) == ["P6 was Milky"]
}

test "a file that isn't a backup changes nothing" {
  tab = open_own_files()
  choose_backup(
    tab,
    each("", "[]", json.encode(rules.tray_with("")).replace("[1,2,3,4]", "[1,1,3,4]")),
  )
  expect tab.is_visible("That isn't a backup from this page, so nothing has changed.")
  expect prompt(tab) == "Your tray is empty"
}

test "a backup that's been edited to repeat a name, or to list an unknown piece, is refused" {
  (sound, edited) = each(
    (`"P6"`, `"P5"`),
    (`"Opaque"`, `"Clear"`),
    (`"unsettled":[]`, `"unsettled":[[50,{"grade":"Hazy"}]]`),
  )

  tab = open_own_files()
  choose_backup(tab, json.encode(rules.tray_with("5<1 6>4")).replace(sound, edited))
  expect tab.is_visible("That isn't a backup from this page, so nothing has changed.")
  expect prompt(tab) == "Your tray is empty"
}

test "such a backup that the browser holds already still opens, with its labels told apart" {
  tab = open_own_files()
  store(tab, :own, json.encode(rules.tray_with("5<1 6>4")).replace("P6", "P5"))
  tab.reload()
  expect column(tab, 0) == ["P5"] and column(tab, 4) == ["P5 (duplicate)"]
}

test "starting over asks first, and can be undone" {
  tab = open_with("5<1")
  tab.click("Download or start over")
  tab.click("Start over")
  expect tab.is_visible("This tray has 9 pieces and 1 comparison.")
  tab.click("Cancel")
  expect column(tab, 0) == ["P5"]
  tab.click("Start over")
  tab.click("Replace it")
  expect column(tab, 0) == ["BA-03", "BA-36", "BA-17"]
  tab.click("Undo")
  expect column(tab, 0) == ["P5"]
}

test "a second look that was waiting doesn't carry over to the tray that replaces this one" {
  tab = open_with("5<1 5>1")
  tab.click("Look again at #1")
  expect prompt(tab) == "Hold P5 beside P1"
  tab.click("Download or start over")
  tab.click("Start over")
  tab.click("Replace it")
  expect prompt(tab) == "Hold BA-41 beside BA-08"
}

const advice = "Download a backup first if you may want this tray again."

test "the question before restoring says which counts are the tray's, and which the backup's" {
  tab = open_own(tray_of_twelve())
  tab.click("Download or start over")
  choose_backup(tab, json.encode(rules.tray_with("1<2 2<3 3<4", size: 7)))
  expect tab.is_visible(
    "This tray has 12 pieces and 11 comparisons. The backup has 7 pieces and 3 comparisons. {advice}"
  )
  tab.click("Cancel")
  expect stored(tab, :own) == json.encode(tray_of_twelve()) and tab.is_disabled("Undo")
  tab.click("Start over")
  expect tab.is_visible("This tray has 12 pieces and 11 comparisons. {advice}")
}

// Trays, each with what should be said of it.
fn trays() -> List<(Tray, Text)> {
  var single = Tray()
  single.add_piece(Piece { label: "A" })
  var withdrawn = rules.tray_with("5<1 5>1", size: 6)
  withdrawn.set_withdrawn(1, true)
  [
    (Tray(), "0 pieces and 0 comparisons"),
    (single, "1 piece and 0 comparisons"),
    (rules.tray_with("1<2", size: 4), "4 pieces and 1 comparison"),
    (withdrawn, "6 pieces and 2 comparisons"),
  ]
}

test "whatever replaces a tray, the question names each tray beside its own counts" {
  set_time_limit(120s)
  ((tray, held), is_own) = (each(trays()), each(true, false))
  tab = if is_own { open_own(tray) } else { open_on(tray) }
  ending = if is_own and not held.starts_with("0 pieces") { " {advice}" } else { "" }
  for target in ["Download or start over", "Start over"] { tab.click(target) }
  expect tab.is_visible("This tray has {held}.{ending}")
  for (backup, brought) in if is_own { trays() } else { [] } {
    tab.click("Cancel")
    choose_backup(tab, json.encode(backup))
    expect tab.is_visible("This tray has {held}. The backup has {brought}.{ending}")
  }
}

test "each download is named for what it holds" {
  tab = open_own_files()
  for target in ["Download the grades", "Download a backup"] { tab.click(target) }
  expect tab.downloads().map(file => file.name) == ["amber-grades.csv", "amber-tray.json"]
}
