// Finds pieces by their labels and notes.
import unicode
import ./comparison { PieceId }
import ./tray { Tray }

// The choices that match, best first. Those that match equally well stay in their order.
pub fn matching(tray: Tray, choices: [PieceId], search: Str) -> List<PieceId> {
  choices
    .filter(id => rank(tray, id, search) is not none)
    .sorted_by(id => rank(tray, id, search) else 0)
}

// Enter takes the first match, so a whole label comes before part of one, and that before a note.
fn rank(tray: Tray, id: PieceId, search: Str) -> Int? {
  piece = try tray.pieces.get(id)
  (wanted, label) = (unicode.lower(unicode.trim(search)), unicode.lower(piece.label))
  if label == wanted { return 0 }
  if label.contains(wanted) { return 1 }
  if unicode.lower(piece.note).contains(wanted) { 2 } else { none }
}
