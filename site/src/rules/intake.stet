// Reads a list of new pieces, as it's typed or pasted from a spreadsheet.
import unicode
import ./piece { Piece, Tint, read_name }
import ./tray { Tray }

pub type Problem = nothing_listed | no_label(line: Int) | label_taken(Text) | listed_twice(Text)

// Each row has a label, and perhaps a note after a tab or a comma.
pub fn read_pieces(tray: Tray, text: Str, tint: Tint) -> List<Piece> {
  var pieces = List<Piece>(), seen = Set<Text>(), unread = text
  while not unread.is_empty() {
    start = text.size - unread.size
    (quoted, after_quotes) = cut_quoted_label(unread) else (Text(""), unread)
    (row, later_rows) = cut_row(after_quotes)
    unread = later_rows
    if unicode.trim(quoted + row).is_empty() { continue }
    (before, after) = cut_note(row)
    label = read_name(quoted + before) else fail Problem.no_label(line_at(text, start))
    if tray.find_label(label) is not none { fail Problem.label_taken(label) }
    if seen.has(unicode.name_key(label)) { fail Problem.listed_twice(label) }
    seen.add(unicode.name_key(label))
    pieces.push(Piece { label, tint, note: on_one_line(after else "") })
  }

  if pieces.is_empty() { fail Problem.nothing_listed }
  pieces
}

fn line_at(text: [u8], at: Int) -> Int { text[..at].count(byte => byte == '\n') + 1 }

fn cut_note(row: Str) -> (Str, Str?) {
  row.cut(if row.has('\t') { '\t' } else { ',' })
}

fn on_one_line(note: Str) -> Text {
  unicode.trim(note.replace("\t", " ").replace("\n", " ").replace("\u{2028}", " "))
}

// What's inside a label that's wholly in quotes, as it is when a spreadsheet's cell is pasted.
pub fn unquoted(label: Str) -> Text? {
  (inside, rest) = try cut_quoted_label(label)
  if read_name(rest) is none { inside } else { none }
}

// The label that `text` begins with, if that's wholly in quotes, and all that follows it.
fn cut_quoted_label(text: Str) -> (Text, Str)? {
  (label, rest) = try cut_quoted(unicode.split_prefix_where(text, is_padding).1)
  (row, _) = cut_row(rest)
  if cut_note(row).0.chars.all(is_padding) { (label, rest) } else { none }
}

// What tidying drops from the ends of a label. She can't see it, so it doesn't undo the quotes.
fn is_padding(letter: Char) -> Bool {
  not ends_cell(letter) and (letter.is_space() or unicode.is_default_ignorable(letter))
}

fn ends_cell(letter: Char) -> Bool { letter is '\t' | '\n' }

// The rest of a row, and the rows after it. A line break inside a quoted note doesn't end the row.
fn cut_row(text: Str) -> (Text, Str) {
  var row = "", unread = text
  loop {
    (cell, rest) = unicode.split_prefix_where(unread, letter => not ends_cell(letter))
    row.add(cell)
    next_cell = rest.strip_prefix("\t") else return (row, rest.strip_prefix("\n") else rest)
    (note, after_note) = cut_quoted_note(next_cell) else (Text(""), next_cell)
    row.add("\t{note}")
    unread = after_note
  }
}

// A note loses its quotes only if it has a line break, which is when a spreadsheet adds them. Any
// other quote, as in 5" wide, is part of what she wrote.
fn cut_quoted_note(text: Str) -> (Text, Str)? {
  (note, rest) = try cut_quoted(text)
  is_whole_cell = rest.is_empty() or rest.starts_with("\t") or rest.starts_with("\n")
  if is_whole_cell and note.has('\n') and not note.has('\t') { (note, rest) } else { none }
}

// What's between the quote that `text` begins with and the next that isn't doubled, and what
// follows.
fn cut_quoted(text: Str) -> (Text, Str)? {
  var inside = "", unread = try text.strip_prefix(`"`)
  loop {
    (part, after_quote) = unread.cut('"')
    inside.add(part)
    rest = try after_quote
    unread = rest.strip_prefix(`"`) else return (inside, rest)
    inside.add(`"`)
  }
}
