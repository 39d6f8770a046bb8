import ./helpers { tray_with }

test "each piece is a reference, in its grade's column, or ungraded" {
  var tray = tray_with("5>2 5<3 6<1 7>2 8<1 8>1 9>2 9<3")
  tray.change_ladder(:set_reference(3, none))
  board = lay_out(Survey(tray))
  expect board.references.map(card => card?.id) == [some(1), some(2), some(3), none]
  expect board.columns.map(column => column.map(card => card.id)) == [[6], [], [5, 9], [], []]
  expect board.ungraded.map(card => card.id) == [4, 7, 8]
}
