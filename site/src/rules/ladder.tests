import ./helpers { numbers, tray_with }

// The ladder is in order. Piece 5 is Hazy, 6 is Cloudy, 7 is Opaque, and 8 and 9 are new.
const graded = "1<2 2<3 3<4 5>1 5<2 6>2 6<3 7>4"

fn changed(take tray: Tray, change: LadderChange) -> Tray {
  apply(edit tray, change)
  tray
}

test "the order of each two neighboring references is checked" {
  orders = gaps(Survey(tray_with("1<2 2>3"))).map(gap => gap.order)
  expect orders[0] == :right and orders[2] == :unchecked
  expect orders[1] is :wrong(chain) and numbers(chain) == [2]
  expect gaps(Survey(tray_with("1=2")))[0].order is :wrong(_)
  expect gaps(Survey(tray_with("1<2 1>2")))[0].order == :disputed
}

test "references on either side of an empty slot are neighbors" {
  tray = changed(tray_with(""), :set_reference(1, none))
  expect gaps(Survey(tray)).map(gap => (gap.lower.id, gap.upper.id)) == [(1, 3), (3, 4)]
}

test "a new reference unsettles the old one and the grades on either side" {
  tray = changed(tray_with(graded), :set_reference(1, 8))
  expect tray.unsettled.keys() == [2, 5, 6]
  expect tray.unsettled.values() == [:reference(1), :grade("Hazy"), :grade("Cloudy")]
}

test "comparing the new reference with the old settles one side at a stroke" {
  var tray = changed(tray_with(graded), :set_reference(1, 8))
  tray.record(2, 8, :left_clearer, :first_look)
  settle(edit tray)
  expect tray.unsettled.keys() == [6]
}

test "a piece stays listed through a second change, and putting the old reference back settles it" {
  twice = changed(changed(tray_with(graded), :set_reference(1, 8)), :set_reference(1, 9))
  expect twice.unsettled.keys() == [2, 5, 6, 8]
  expect changed(twice, :set_reference(1, 2)).unsettled.keys() == [8, 9]
}

test "a forecast tells the pieces that keep their grade from those that change or lose it" {
  // Piece 8 is between 1 and 5, so it would make 5 Cloudy. Piece 9 would be left in doubt.
  survey = Survey(tray_with("{graded} 8>1 8<5 9>1 9<2"))
  expect forecast(survey, 1, 8) == Forecast { kept: 2, regraded: [5], ungraded: [9] }
}

test "one reference in the wrong place makes one report, with its nearest neighbor" {
  for (script, reported) in [("1<2 2<3 4<1", (3, 4)), ("3<1", (1, 3)), ("1>2 2<3", (1, 2))] {
    expect wrong_gaps(Survey(tray_with(script))).map(gap => (gap.lower.id, gap.upper.id))
      == [reported]
  }
}
