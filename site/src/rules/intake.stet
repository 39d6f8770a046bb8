// Reads a list of new pieces, as it's typed or pasted from a spreadsheet.
import unicode
import ./piece { Piece, Tint, read_name }
import ./tray { Tray }

pub type Problem = nothing_listed | no_label(line: Int) | label_taken(Text) | listed_twice(Text)

// Each row has a label, and perhaps a note after a tab or a comma.
pub fn read_pieces(tray: Tray, text: Str, tint: Tint) -> List<Piece> {
  var pieces = List<Piece>(), seen = Set<Text>(), unread = text
  while not unread.is_empty() {
    start = text.size - unread.size
    (row, later_rows) = cut_row(unread)
    unread = later_rows
    if row.is_blank { continue }
    label = read_name(row.label) else fail Problem.no_label(line_at(text, start))
    if tray.find_label(label) is not none { fail Problem.label_taken(label) }
    if seen.has(unicode.name_key(label)) { fail Problem.listed_twice(label) }
    seen.add(unicode.name_key(label))
    pieces.push(Piece { label, tint, note: on_one_line(row.note) })
  }

  if pieces.is_empty() { fail Problem.nothing_listed }
  pieces
}

fn line_at(text: [u8], at: Int) -> Int { text[..at].count(byte => byte == '\n') + 1 }

// One piece as it was typed, but without a spreadsheet's quotes.
data Row { label: Text, note: Text, is_blank: Bool }

// The first row, and the rows after it.
fn cut_row(text: Str) -> (Row, Str) {
  (label, after_label) = cut_label(text)
  (rest, later_rows) = cut_rest_of_row(after_label)
  note = rest.strip_prefix("	") else rest.strip_prefix(",") else ""
  is_blank = unicode.trim(label).is_empty() and unicode.trim(rest).is_empty()
  (Row { label, note, is_blank }, later_rows)
}

// The label that `text` begins with, and all that follows it. Quotes come off only if they're round
// the whole of it.
fn cut_label(text: Str) -> (Text, Str) {
  if cut_opening_quotes(text) is some((inside, after_quotes)) {
    (padding, rest) = cut_at_note(after_quotes)
    if padding.chars.all(is_padding) { return (inside + padding, rest) }
  }

  (label, rest) = cut_at_note(text)
  (label, rest)
}

// Cuts before the line's first tab, or its first comma if it has no tab, or else at its end.
fn cut_at_note(text: Str) -> (Str, Str) {
  (cell, rest) = cut_cell(text)
  at = if rest.starts_with("	") { cell.size } else { cell.cut(',').0.size }
  (text[..at], text[at..])
}

fn cut_cell(text: Str) -> (Str, Str) {
  unicode.split_prefix_where(text, letter => not ends_cell(letter))
}

fn on_one_line(note: Str) -> Text {
  unicode.trim(note.replace("\t", " ").replace("\n", " ").replace("\u{2028}", " "))
}

// What's inside a label that's wholly in quotes, as it is when a spreadsheet's cell is pasted.
pub fn unquoted(label: Str) -> Text? {
  (inside, rest) = try cut_opening_quotes(label)
  if read_name(rest) is none { inside } else { none }
}

fn cut_opening_quotes(text: Str) -> (Text, Str)? {
  cut_quoted(unicode.split_prefix_where(text, is_padding).1)
}

// What tidying drops from the ends of a label. She can't see it, so it doesn't undo the quotes.
fn is_padding(letter: Char) -> Bool {
  not ends_cell(letter) and (letter.is_space() or unicode.is_default_ignorable(letter))
}

fn ends_cell(letter: Char) -> Bool { letter is '\t' | '\n' }

// The rest of a row, and the rows after it. A line break inside a quoted note doesn't end the row.
fn cut_rest_of_row(text: Str) -> (Text, Str) {
  var row = "", unread = text
  loop {
    (cell, rest) = cut_cell(unread)
    row.add(cell)
    next_cell = rest.strip_prefix("\t") else return (row, rest.strip_prefix("\n") else rest)
    (note, after_note) = cut_quoted_note(next_cell) else (Text(""), next_cell)
    row.add("\t{note}")
    unread = after_note
  }
}

// A note loses its quotes only if it has a line break, which is when a spreadsheet adds them. Any
// other quote, as in 5" wide, is part of what she wrote.
fn cut_quoted_note(text: Str) -> (Text, Str)? {
  (note, rest) = try cut_quoted(text)
  is_whole_cell = rest.is_empty() or rest.starts_with("\t") or rest.starts_with("\n")
  if is_whole_cell and note.has('\n') and not note.has('\t') { (note, rest) } else { none }
}

// What's between the quote that `text` begins with and the next that isn't doubled, and what
// follows.
fn cut_quoted(text: Str) -> (Text, Str)? {
  var inside = "", unread = try text.strip_prefix(`"`)
  loop {
    (part, after_quote) = unread.cut('"')
    inside.add(part)
    rest = try after_quote
    unread = rest.strip_prefix(`"`) else return (inside, rest)
    inside.add(`"`)
  }
}
