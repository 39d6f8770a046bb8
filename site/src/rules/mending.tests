import ./helpers { tray_with }
import ./ladder

test "a sound tray is read as it is, whatever its labels" (pieces: List<Piece>) {
  var tray = tray_with("5<1 6>4 7=2")
  for piece in pieces {
    if tray.find_label(piece.label) is none { tray.add_piece(piece) }
  }

  tray.set_withdrawn(2, true)
  ladder.apply(edit tray, :set_reference(0, 9))
  expect read_saved(json.encode(tray)) == tray
}

test "an ambiguous tray keeps every piece and comparison, and its repeated names are marked" {
  sound = tray_with("5<1 6>4")
  text = json.encode(sound)
    .replace(`"P6"`, `"P5"`)
    .replace(`"P7"`, `"p5"`)
    .replace(`"Opaque"`, `"Clear"`)
    .replace(`"unsettled":[]`, `"unsettled":[[50,{"grade":"Hazy"}],[8,{"grade":"Milky"}]]`)

  tray = read_saved(text) else panic("it can be mended")
  expect tray.pieces.values().map(piece => piece.label)[4..]
    == ["P5", "P5 (duplicate)", "p5 (duplicate) (duplicate)", "P8", "P9"]
  expect tray.grades == ["Clear", "Hazy", "Cloudy", "Milky", "Clear (duplicate)"]
  expect tray.unsettled.keys() == [8]
  expect tray.comparisons == sound.comparisons and tray.references == sound.references
}

test "a tray that breaks any other rule isn't read" {
  text = json.encode(tray_with("5<1"))
  expect read_saved(each("", text.replace(`"left":5`, `"left":50`))) is none
}
