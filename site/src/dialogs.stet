// Which dialog is open. There's never more than one, apart from a question such as "Are you sure?".
import ./rules/comparison { PieceId }

pub type Dialog =
  | piece(PieceId)
  | objection(PieceId, grade: Int)
  | reference(slot: Int)
  | grade(Int)
  | help
  | files
  | add_pieces
  | edit_piece(PieceId)

pub var current: Dialog? = none

pub fn open(dialog: Dialog) { @current = dialog }
pub fn close() { @current = none }
