// The phrases that several parts of the page share.
import ./rules/comparison { Comparison, Occasion, PieceId, Verdict }
import ./rules/grading { Finding, Standing }
import ./rules/marks { Marks }
import ./rules/tray { Tray }

// Lists words as "A", "A or B", or "A, B or C".
pub fn listed(words: [Text], conjunction: Str) -> Text {
  if words.size < 2 { return words.join("") }
  "{words[..words.size - 1].join(", ")} {conjunction} {words[words.size - 1]}"
}

pub fn labels(tray: Tray, ids: [PieceId]) -> Text {
  listed(ids.map(id => tray.pieces[id].label), "and")
}

// How much work a tray holds, as in "12 pieces and 1 comparison".
pub fn contents(tray: Tray) -> Text {
  pieces = tray.pieces.size.with_noun("piece", "pieces")
  "{pieces} and {tray.comparisons.size.with_noun("comparison", "comparisons")}"
}

// The two grades that a reference stands between.
pub fn boundary(tray: Tray, slot: Int) -> Text { "{tray.grades[slot]} and {tray.grades[slot + 1]}" }

pub fn standing(tray: Tray, shown: Standing) -> Text {
  match shown {
    :reference(slot) => "Reference between {boundary(tray, slot)}"
    :graded(grade) => tray.grades[grade]
    :open(0, cloudiest) if cloudiest == tray.references.size => "Not placed"
    :open(clearest, cloudiest) => "{tray.grades[clearest]} to {tray.grades[cloudiest]}"
    :in_conflict => "In conflict"
    :stranded => "No grade fits"
  }
}

// The grades that a piece is borderline with, clearer first.
pub fn borderline_grades(tray: Tray, marks: Marks) -> List<Text> {
  marks.borderline.map(grade => Text(tray.grades[grade]))
}

pub fn reference(tray: Tray, slot: Int) -> Text {
  tray.pieces[tray.references[slot] else panic("only a filled slot is named")].label
}

pub table relation(verdict: Verdict) -> Str {
  :left_clearer  => "is clearer than"
  :alike         => "looks the same as"
  :right_clearer => "is cloudier than"
}

// Says a comparison from the side of its left piece, as in "BA-41 is cloudier than BA-12".
pub fn judgment(tray: Tray, made: Comparison) -> Text {
  "{tray.pieces[made.left].label} {relation(made.verdict)} {tray.pieces[made.right].label}"
}

pub table occasion(shown: Occasion) -> Str {
  :first_look  => "First look"
  :repeat      => "Repeat"
  :second_look => "Second look"
  :check       => "Check"
}

// Says what a finding means for a piece's grade, as in "Cloudier than BA-31, so it's Opaque".
pub fn finding(tray: Tray, found: Finding) -> Text {
  label = reference(tray, found.slot)
  if found.is_beyond {
    or_more = if found.slot + 1 < tray.references.size { " or cloudier" } else { "" }
    "Cloudier than {label}, so it's {tray.grades[found.slot + 1]}{or_more}"
  } else {
    or_more = if found.slot > 0 { " or clearer" } else { "" }
    "At least as clear as {label}, so it's {tray.grades[found.slot]}{or_more}"
  }
}
