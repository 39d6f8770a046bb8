// The tray that's on the desk, and all that follows from it. To change it, see saving.stet.
import ./rules/board { lay_out }
import ./rules/comparison { PieceId }
import ./rules/ladder
import ./rules/marks { marks_of }
import ./rules/questions { Question }
import ./rules/survey { Survey }
import ./shelves

pub live tray = shelves.tray
pub live survey = Survey(@tray)
pub live board = lay_out(@survey)
pub live marks = marks_of(@survey)
pub live confirmed = @marks.count((_, piece) => piece.is_confirmed())
pub live wrong_gaps = ladder.wrong_gaps(@survey)

pub fn label(id: PieceId) -> Text { @tray.pieces.get(id)?.label else "" }

// Undo, or another tab, can give an id to another piece. So a question that's remembered has the
// labels that she saw, and counts only while they still fit.
pub data Pair { question: Question, labels: List<Text> }

pub fn pair_for(question: Question) -> Pair {
  Pair { question, labels: [label(question.left), label(question.right)] }
}

pub fn Pair.still_fits(self) -> Bool { self == pair_for(@question) }
