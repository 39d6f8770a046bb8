// Reads a list of new pieces, as it's typed or pasted from a spreadsheet.
import unicode
import ./piece { Piece, Tint, read_name }
import ./tray { Tray }

pub type Problem = nothing_listed | no_label(line: Int) | label_taken(Text) | listed_twice(Text)

// Each line has a label, and perhaps a note after a tab or a comma.
pub fn read_pieces(tray: Tray, text: Str, tint: Tint) -> List<Piece> {
  var pieces = List<Piece>(), seen = Set<Text>()
  for at, line in text.lines() {
    if unicode.trim(line).is_empty() { continue }
    (before, after) = line.cut(if line.has('\t') { '\t' } else { ',' })
    label = read_name(before) else fail Problem.no_label(at + 1)
    if tray.find_label(label) is not none { fail Problem.label_taken(label) }
    if seen.has(unicode.name_key(label)) { fail Problem.listed_twice(label) }
    seen.add(unicode.name_key(label))
    pieces.push(Piece { label, tint, note: unicode.trim((after else "").replace("\t", " ")) })
  }

  if pieces.is_empty() { fail Problem.nothing_listed }
  pieces
}
