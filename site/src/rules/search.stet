// Finds pieces by their labels and notes.
import unicode
import ./comparison { PieceId }
import ./intake { unquoted }
import ./piece { read_name }
import ./tray { Tray }

// The choices that match, best first. Enter takes the first, so a whole label comes before part of
// one, and that before a note. Those that match equally well stay in their order.
pub fn matching(tray: Tray, choices: [PieceId], search: Str) -> List<PieceId> {
  (wanted, as_added) = (key_of(search), key_of(unquoted(search) else search))
  var whole = List<PieceId>(), part = List<PieceId>(), noted = List<PieceId>()
  for id in choices {
    piece = tray.pieces.get(id) else continue
    label = key_of(piece.label)
    if label == wanted or label == as_added {
      whole.push(id)
    } else if label.contains(wanted) {
      part.push(id)
    } else if key_of(piece.note).contains(wanted) {
      noted.push(id)
    }
  }

  whole + part + noted
}

// This is how a new label is compared with the tray's. A saved one is tidied too, since it may be
// from a backup.
fn key_of(text: Str) -> Text { unicode.name_key(read_name(text) else return "") }
