import ./helpers { tray_with }
import ./tray { Refusal }

test "an answer that places a listed piece takes it off the list, and so does deleting it" {
  replaced = changed(tray_with("5<1"), :change_ladder(:set_reference(0, 8)))
  emptied = changed(replaced, :change_ladder(:set_reference(0, 9)))
  expect emptied.unsettled.keys() == [1, 5, 8]
  expect changed(emptied, :record(5, 9, :left_clearer, :first_look)).unsettled.keys() == [1, 8]
  expect changed(emptied, :delete_piece(8)).unsettled.keys() == [1, 5]
}

test "pieces are added together, or not at all" {
  (drop, bead) = (Piece { label: "Drop" }, Piece { label: "Bead" })
  expect changed(Tray(), :add_pieces([drop, bead])).pieces.values() == [drop, bead]
  expect changed(Tray(), :add_pieces([drop, bead, drop])) fails Refusal.label_taken
}
