import sim
import ./intake { Problem, read_pieces }
import ./piece { Piece }

// Each letter's plain spelling comes first.
const letters: List<List<Text>> = [
  [" ", "\u{a0}", "  ", " \u{2009}"],
  ["n", "N", "n\u{200b}", "\u{ad}N"],
  ["\u{144}", "n\u{301}", "\u{143}", "N\u{ad}\u{301}"],
  ["ss", "ß", "SS", "ẞ"],
  ["σ", "ς", "Σ", "\u{202a}Σ"],
]

data Letter { which: Int, spelling: Int } where 0 <= which < 5 and 0 <= spelling < 4
type Word = List<Letter> where it.size <= 4

fn typed(word: [Letter]) -> Text { word.map(it => letters[it.which][it.spelling]).join("") }

fn plain(word: [Letter]) -> Text {
  word.map(it => letters[it.which][0]).join("").words().list().join(" ")
}

// A label is kept as it was typed here, as it may be in an older tray or a backup.
test "the matches and their order are those of the plain spellings" (
  cards: List<(Word, Word)>,
  search: Word,
) {
  var tray = Tray(), whole = List<Int>(), part = List<Int>(), noted = List<Int>()
  for (label, note) in cards {
    if plain(label).is_empty() or tray.find_label(typed(label)) is not none { continue }
    id = tray.add_piece(Piece { label: typed(label), note: typed(note) })
    if plain(label) == plain(search) {
      whole.push(id)
    } else if plain(label).contains(plain(search)) {
      part.push(id)
    } else if plain(note).contains(plain(search)) {
      noted.push(id)
    }
  }

  expect matching(tray, tray.pieces.keys(), typed(search)) == whole + part + noted
}

test "whatever can't be added because it's a piece's label finds that piece first" (
  label: Word,
  is_quoted: Bool,
) {
  if plain(label).is_empty() { return }
  var tray = Tray()
  for piece in read_pieces(tray, "{typed(label)}0\n{typed(label)}", :honey) {
    tray.add_piece(piece)
  }

  respelled = typed(label.map(it => Letter { ..it, spelling: Sim.below(4) }))
  search = if is_quoted { "\"{respelled}\"" } else { respelled }
  expect read_pieces(tray, search, :honey) fails Problem.label_taken(_)
  expect matching(tray, [1, 2], search).first() == 2
}

test "a label's own quotes are found as typed, and an empty search lists the choices in order" {
  var tray = Tray()
  for piece in read_pieces(tray, "A, the \"Moon\"\n\"\"\"Moon\"\"\"\nMoonstone", :honey) {
    tray.add_piece(piece)
  }

  expect matching(tray, [1, 2, 3], `"moon"`) == [2, 1]
  expect matching(tray, [3, 1], each("", "\u{a0}\u{200b}")) == [3, 1]
}
