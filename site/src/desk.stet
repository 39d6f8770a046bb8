// The tray that's on the desk, and all that follows from it.
import ./rules/board { Card, lay_out }
import ./rules/practice { practice_tray }
import ./rules/survey { Survey }

const fresh_practice_tray = practice_tray()

pub live tray = fresh_practice_tray
pub live survey = Survey(@tray)
pub live board = lay_out(@survey)
