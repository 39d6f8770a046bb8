// A tray for someone who has no amber on the desk. Its pieces are pictures, which can be judged on
// the screen, and about half of them are graded already.
import ./comparison { PieceId, Verdict }
import ./piece { Name, Percent, Piece, Tint }
import ./questions
import ./survey { Survey }
import ./tray { Tray }

const references: List<PieceId> = [1, 2, 3, 4]
const last_graded = 14

fn pictured(label: Name, tint: Tint, cloudiness: Percent, note: Str) -> Piece {
  Piece { label, tint, note, pictured_cloudiness: cloudiness }
}

// Cloudiness goes in tens, since the eye couldn't tell a smaller step from a tie.
const pieces = [
  pictured("BA-12", :honey, 20, "Beach pebble, Palanga"),
  pictured("BA-27", :honey, 40, "Polished nodule, Gdańsk"),
  pictured("BA-08", :honey, 60, "Dredged at Juodkrantė"),
  pictured("BA-31", :honey, 80, "Bead blank, Liepāja"),
  pictured("BA-03", :cognac, 0, "Cabochon, Słupsk"),
  pictured("BA-19", :lemon, 70, "Storm find, Jantar"),
  pictured("BA-22", :honey, 30, "Drop, Nida"),
  pictured("BA-05", :lemon, 100, "Bone amber, Sambia"),
  pictured("BA-14", :cognac, 50, "Pendant fragment, Rømø"),
  pictured("BA-36", :lemon, 10, "Flake, Hiddensee"),
  pictured("BA-10", :cherry, 30, "Weathered lump, Usedom"),
  pictured("BA-25", :honey, 50, "Netted in the surf, Mikoszewo"),
  pictured("BA-33", :cognac, 70, "Spindle whorl, Wolin"),
  pictured("BA-17", :honey, 0, "Window-polished, Klaipėda"),
  pictured("BA-41", :cognac, 30, "Beach pebble, Skagen"),
  pictured("BA-42", :honey, 90, "Nodule, Łeba"),
  pictured("BA-43", :lemon, 50, "Half bead, Ventspils"),
  pictured("BA-44", :cherry, 10, "Cabochon, Ribnitz"),
  pictured("BA-45", :honey, 60, "Storm find, Fanø"),
  pictured("BA-46", :cherry, 70, "Button, Sārnate"),
  pictured("BA-47", :lemon, 30, "Drop, Stegna"),
  pictured("BA-48", :cognac, 100, "Foam amber, Sambia"),
]

pub fn practice_tray() -> Tray {
  partly_graded() catch _ { panic("the practice tray keeps the rules") }
}

fn partly_graded() -> Tray {
  var made = Tray()
  for piece in pieces { made.add_piece(piece) }
  for slot, id in references { made.change_ladder(:set_reference(slot, id)) }

  // The page's own questions are answered, so the log reads like that of a real sitting.
  while questions.agenda(Survey(made), none).first() is some(question) {
    if question.left > last_graded { break }
    verdict = by_eye(pieces[question.left - 1], pieces[question.right - 1])
    made.record(question.left, question.right, verdict, question.occasion())
  }

  made
}

fn by_eye(left: Piece, right: Piece) -> Verdict {
  difference = (left.pictured_cloudiness else 0) - (right.pictured_cloudiness else 0)
  if difference < 0 { :left_clearer } else if difference == 0 { :alike } else { :right_clearer }
}
