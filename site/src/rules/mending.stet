// The first version of the page would restore an edited backup that used a label or a grade's name
// twice, or listed a piece that doesn't exist. A browser may still hold such a tray, with real work
// in it, so it's mended as it's read.
import json { Json }
import unicode
import ./comparison { Comparison, PieceId }
import ./piece { Name, Piece }
import ./tray { FormerPlace, Tray }

// A Tray's fields, without its rules.
data Unchecked {
  pieces: Map<PieceId, Piece>,
  grades: List<Name>,
  references: List<PieceId?>,
  comparisons: List<Comparison>,
  unsettled: Map<PieceId, FormerPlace>,
  next_id: PieceId,
}

Unchecked is Json

// Reads what the browser has saved. It's none if that breaks any of a Tray's other rules.
pub fn read_saved(text: Str) -> Tray? {
  if json.try_decode<Tray>(text) is some(sound) { return sound }
  var saved = try json.try_decode<Unchecked>(text)
  var labels = Set<Text>(), names = Set<Text>()
  for _, edit piece in saved.pieces {
    while not labels.add(unicode.name_key(piece.label)) { piece.label = marked(piece.label) }
  }

  for edit name in saved.grades {
    while not names.add(unicode.trim(name)) { name = marked(name) }
  }

  saved.unsettled.retain((id, _) => saved.pieces.has(id))
  json.try_decode<Tray>(json.encode(saved))
}

fn marked(name: Name) -> Name { "{name} (duplicate)" }
