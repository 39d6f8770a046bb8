// Reads a list of new pieces, as it's typed or pasted from a spreadsheet.
import unicode
import ./piece { Piece, Tint, read_name }
import ./tray { Tray }

// This stands for a line break that doesn't end its row.
const break_in_cell = "\u{2028}"

pub type Problem = nothing_listed | no_label(line: Int) | label_taken(Text) | listed_twice(Text)

// Each line has a label, and perhaps a note after a tab or a comma.
pub fn read_pieces(tray: Tray, text: Str, tint: Tint) -> List<Piece> {
  var pieces = List<Piece>(), seen = Set<Text>(), next_line = 1
  rows = with_cells_unwrapped(text)
  for row in rows.lines() {
    line_number = next_line
    next_line += row.split_text(break_in_cell).list().size
    line = row.replace(break_in_cell, " ")
    if unicode.trim(line).is_empty() { continue }
    (before, after) = line.cut(if line.has('\t') { '\t' } else { ',' })
    label = read_name(before) else fail Problem.no_label(line_number)
    if tray.find_label(label) is not none { fail Problem.label_taken(label) }
    if seen.has(unicode.name_key(label)) { fail Problem.listed_twice(label) }
    seen.add(unicode.name_key(label))
    pieces.push(Piece { label, tint, note: unicode.trim((after else "").replace("\t", " ")) })
  }

  if pieces.is_empty() { fail Problem.nothing_listed }
  pieces
}

// A spreadsheet puts quotes round a cell that has a line break, and doubles those inside it. Any
// other quote, as in 5" wide, is part of what she wrote.
fn with_cells_unwrapped(text: Str) -> Text {
  (first, rest) = text.cut('\t')
  var unwrapped_text = Text(first)
  for part in (rest else return text).split('\t') {
    unwrapped_text.add("\t{unwrapped(part) else part}")
  }

  unwrapped_text
}

// `part` runs from the start of a cell to the next tab, which may be in a later row.
fn unwrapped(part: Str) -> Text? {
  quoted = try part.strip_prefix(`"`)
  end = try quoted.replace(`""`, "  ").find('"')
  (cell, rest) = (try quoted.slice(0, end), try quoted.slice(end + 1, quoted.size))
  if not cell.has('\n') or not (rest.is_empty() or rest.starts_with("\n")) { return none }
  cell.replace(`""`, `"`).replace("\n", break_in_cell) + rest
}
