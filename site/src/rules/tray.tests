import ./helpers { tray_with }

fn withdrawn(tray: Tray) -> List<Int> {
  tray.comparisons.filter(made => made.is_withdrawn).map(made => made.number)
}

test "two pieces can't share a label, however it's capitalized" {
  var tray = tray_with("")
  expect tray.add_piece(Piece { label: "p5" }) fails Refusal.label_taken
  expect tray.describe_piece(6, Piece { label: "P5" }) fails Refusal.label_taken
  tray.describe_piece(5, Piece { label: "p5" })
  expect tray.find_label("P5") == 5
}

test "a reference or a piece that has been compared can't be deleted" {
  var tray = tray_with("5<6")
  expect tray.delete_piece(each(1, 5, 6)) fails Refusal.in_use
  tray.delete_piece(7)
  expect tray.pieces.keys() == [1, 2, 3, 4, 5, 6, 8, 9]
}

test "a second look withdraws the answers that it overrules, and a repeat doesn't" {
  var tray = tray_with("5<1 5<2 1<5 1=5")
  tray.record(1, 5, :left_clearer, :repeat)
  expect withdrawn(tray).is_empty()
  tray.record(1, 5, :right_clearer, :second_look)
  expect withdrawn(tray) == [3, 4, 5]
}

test "a second look keeps a tie that it agrees with, and doesn't restore what was withdrawn" {
  var tray = tray_with("5=1 1=5 5<1 1=5")
  tray.set_withdrawn(4, true)
  tray.record(5, 1, :alike, :second_look)
  expect withdrawn(tray) == [3, 4]
}

test "a piece can't be two references" {
  var tray = tray_with("")
  expect tray.change_ladder(:set_reference(0, 2)) fails Refusal.already_a_reference
}

test "splitting a grade leaves a place for a new reference, and merging takes one away" {
  var tray = tray_with("")
  tray.change_ladder(:split_grade(1, "Misty"))
  expect tray.grades == ["Clear", "Hazy", "Misty", "Cloudy", "Milky", "Opaque"]
  expect tray.references == [some(1), none, some(2), some(3), some(4)]
  tray.change_ladder(:merge_grades(3))
  expect tray.grades == ["Clear", "Hazy", "Misty", "Cloudy", "Opaque"]
  expect tray.references == [some(1), none, some(2), some(4)]
}

test "a saved tray reads back, unless it has been edited to break a rule" {
  tray = tray_with("5<1")
  text = json.encode(tray)
  expect json.try_decode<Tray>(text) == tray
  expect json.try_decode<Tray>(text.replace("[1,2,3,4]", "[1,2,2,4]")) is none
  expect json.try_decode<Tray>(text.replace(`"left":5`, `"left":50`)) is none
}

test "a saved tray isn't read if it's ambiguous, or lists a piece that doesn't exist" {
  text = json.encode(tray_with("5<1"))
  (sound, edited) = each(
    (`"P6"`, `"P5"`),
    (`"P6"`, `" p5"`),
    (`"Opaque"`, `"Clear"`),
    (`"Opaque"`, `"Clear "`),
    (`"unsettled":[]`, `"unsettled":[[50,{"grade":"Hazy"}]]`),
  )

  expect text.contains(sound)
  expect json.try_decode<Tray>(text.replace(sound, edited)) is none
}

test "a grade can't be given another's name, by a split or by renaming" {
  var tray = tray_with("")
  change = each(LadderChange.split_grade(1, "Milky"), LadderChange.rename_grade(1, "Milky"))
  expect tray.change_ladder(change) fails Refusal.name_taken
}
