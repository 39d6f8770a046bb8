// What the catalogue card of a piece says. Its grade isn't here, since that's always worked out
// from the comparisons.
import json { Json }
import unicode

pub type Name = Text where not it.is_blank()

// Reads a label or a grade's name as the page will show it, so that two can't differ in a way that
// she can't see. That's with plain, single spaces, and no invisible marks.
pub fn read_name(typed: Str) -> Name? {
  var visible = ""
  for letter in typed.chars {
    // The two joiners change how their neighbors are drawn, as in Persian.
    is_joiner = letter is '\u{200c}' | '\u{200d}'
    if is_joiner or not unicode.is_default_ignorable(letter) { visible.push_char(letter) }
  }

  Name.of(unicode.words(visible).join(" "))
}

pub table Tint | label: Str | clear_color: Literal | opaque_color: Literal | rim_color: Literal {
  lemon        | "Lemon"    | "#f7c92b"            | "#fbeeb4"             | "#b58a0c"
  honey        | "Honey"    | "#f5a514"            | "#fae1a0"             | "#b06c08"
  cognac       | "Cognac"   | "#dd7310"            | "#f2c588"             | "#8f4207"
  cherry       | "Cherry"   | "#b93a14"            | "#e0a482"             | "#6e1c08"
}

pub type Percent = Int where 0 <= it <= 100

pub data Piece {
  label: Name,
  note: Text = "",
  tint: Tint = :honey,
  // The page doesn't ask about a piece that's away, as on loan or lost.
  is_away: Bool = false,
  // A practice piece exists only as a picture, and this is how cloudy that's drawn.
  pictured_cloudiness: Percent? = none,
}

pub Piece is Json
