// The whole page's commands, and their keys. With a stone in one hand, she can answer with the
// other.
import widgets/shortcuts { Command }
import ./dialogs
import ./round
import ./rules/comparison { Verdict }
import ./saving
import ./sitting

// What she means by a key.
pub type Intent = answer(Verdict) | postpone | find | undo | redo | help

pub const all: List<Command<Intent>> = [
  Command { id: :answer(:left_clearer), label: "The left piece is clearer", keys: "1" },
  Command { id: :answer(:alike), label: "They look the same", keys: "2" },
  Command { id: :answer(:right_clearer), label: "The right piece is clearer", keys: "3" },
  Command { id: :postpone, label: "Ask me later", keys: "l" },
  Command { id: :find, label: "Find a piece", keys: "/" },
  Command { id: :undo, label: "Undo", keys: "mod+z" },
  Command { id: :redo, label: "Redo", keys: "mod+shift+z" },
  Command { id: :help, label: "How it works", keys: "?" },
]

var listener = shortcuts.Listener()

pub fn press(key: KeyEvent) {
  intent = @listener.press(key, all) else return
  match intent {
    // A key that's held down would go on to answer for pairs that she hasn't seen.
    :answer(verdict) => if not key.repeat { sitting.answer(verdict) }
    :postpone => sitting.postpone()
    :find => Window.focus("find-piece")
    :undo => undo()
    :redo => redo()
    :help => dialogs.open(:help)
  }
}

pub fn undo() { round.follow_undo(saving.undo()) }
pub fn redo() { round.follow_redo(saving.redo()) }
