import ./helpers { tray_with }

fn read(text: Str) -> List<(Text, Text)> {
  read_pieces(tray_with(""), text, :honey).map(piece => (piece.label, piece.note))
}

test "a note follows the first comma, or the first tab of a spreadsheet's row" {
  expect read(" A1 \n\nA2, Bead, Nida\r\nA3,1\tDrop\tŁeba")
    == [("A1", ""), ("A2", "Bead, Nida"), ("A3,1", "Drop Łeba")]
}

test "a list is refused if a label is missing or would be ambiguous" {
  expect read(" \n\u{a0}") fails Problem.nothing_listed
  expect read("A1\n\n, Bead") fails Problem.no_label(3)
  expect read("A1\np5") fails Problem.label_taken("p5")
  expect read("A1\na1") fails Problem.listed_twice("a1")
}

test "a spreadsheet's cell that has a line break is one note, and not another piece" {
  expect read("A1\t\"Bead\nfrom Nida\"\nA2\tDrop") == [("A1", "Bead from Nida"), ("A2", "Drop")]
  expect read("A1\t\"Bead\nfrom Nida\"\n\tDrop") fails Problem.no_label(3)
}

table Mark   | typed: Str {
  word       | "bead"
  space      | " "
  comma      | ","
  inches     | "5\""
  line_break | "\n"
}

// A spreadsheet puts quotes round a cell that has a line break, and doubles those inside it.
fn as_copied(cell: Str) -> Text {
  if cell.has('\n') { "\"{cell.replace("\"", "\"\"")}\"" } else { cell }
}

test "each pasted row is one piece, with the whole of its note" (rows: List<List<Mark>>) {
  if rows.is_empty() { return }
  notes = rows.map(marks => marks.map(mark => Text(mark.typed)).join(""))
  pasted = List.filled_by(notes.size, at => "A{at}\t{as_copied(notes[at])}").join("\n")
  expect read(pasted)
    == List.filled_by(notes.size, at => ("A{at}", Text(notes[at].replace("\n", " ").trim())))
}

test "a quote that's only part of a note is kept, and doesn't swallow the next row" {
  expect read("A1\t\"Sun\" pendant\nA2\t\"Big\nA3\t5\"\nA4\t\"Moon\"")
    == [("A1", "\"Sun\" pendant"), ("A2", "\"Big"), ("A3", "5\""), ("A4", "\"Moon\"")]
}

test "a label in quotes is one cell, even with a line break or a comma in it" {
  expect read("BA-1\tfirst\n\"BA-2\n\"\tnote\nBA-3\t\"two\nlines\"")
    == [("BA-1", "first"), ("BA-2", "note"), ("BA-3", "two lines")]
  expect read("\"BA-2\n\"\tnote\nBA-2") fails Problem.listed_twice("BA-2")
  expect read(`"MZ-1, a",x`) == [("MZ-1, a", "x")]
  expect read(`"5"" slab",x`) == [(`5" slab`, "x")]
}

test "a quote that isn't round a whole label stays as it was typed" {
  expect read(`"Sun" stone, a gift`) == [(`"Sun" stone`, "a gift")]
  expect read("A4\t\"Moon\"") == [("A4", `"Moon"`)]
  expect read("\"MZ-5\nMZ-6") == [(`"MZ-5`, ""), ("MZ-6", "")]
  expect read(`"5" slab",x`) == [(`"5" slab"`, "x")]
  expect read("\"A\",1\tx") == [(`"A",1`, "x")]
}

table LabelMark | typed: Str {
  word          | "bead"
  space         | " "
  comma         | ","
  quote         | "\""
  tab           | "\t"
  line_break    | "\n"
}

// A row's number keeps its label apart from the others, and can be anywhere in it.
data Pasted { before: List<LabelMark>, after: List<LabelMark>, has_tab: Bool, note: List<Mark>? }

fn spelled(marks: [LabelMark]) -> Text { marks.map(mark => Text(mark.typed)).join("") }

test "each pasted row is one piece, with the whole of its label" (
  rows: List<Pasted>,
  is_all_quoted: Bool,
) {
  if rows.is_empty() { return }
  var lines = List<Text>(), expected = List<(Text, Text)>()
  for at, row in rows {
    label = "{spelled(row.before)}#{at}#{spelled(row.after)}"
    is_quoted = is_all_quoted
      or label.trim().starts_with(`"`)
      or label.chars.any(it => it is ',' | '\t' | '\n')
    var line = if is_quoted { "\"{label.replace(`"`, `""`)}\"" } else { label }
    note = (row.note else []).map(mark => Text(mark.typed)).join("")
    if row.note is not none {
      line.add(if row.has_tab or note.has('\n') { "\t{as_copied(note)}" } else { ",{note}" })
    }

    lines.push(line)
    expected.push((label.words().list().join(" "), note.replace("\n", " ").trim()))
  }

  expect read(lines.join("\n")) == expected
}

test "a quoted label is tidied and checked like any other, and its line breaks count as lines" {
  expect read("\u{feff} \"A\u{a0} 1\" , x\r\n\"B\"\r\n\"\"\n\"\"\"C\"\"\"")
    == [("A 1", "x"), ("B", ""), (`"C"`, "")]
  expect read("\"p5\n\"") fails Problem.label_taken("p5")
  expect read("\"A\n1\"\tx\n\" \"\tx") fails Problem.no_label(3)
}

test "a quote inside a note isn't taken for the start of a label" {
  expect read("A1\t\"Bead\n\"\"B\"\", Nida\"\n\"A2\"") == [("A1", `Bead "B", Nida`), ("A2", "")]
}

test "a quote that opens a label is closed by the next lone one, even in a later row" {
  expect read("{each("", " ")}\"A\n\",B\"") == [("A", `B"`)]
}

test "a joiner after a label's closing quote is added with the label, but a search drops it" {
  expect read("\"A\"\u{200d},x") == [("A\u{200d}", "x")]
  expect unquoted("\"A\"\u{200d}") == "A"
}
