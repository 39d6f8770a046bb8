// Amber Clarity Ladder: a board that grades amber from side-by-side comparisons.
import widgets/dialog
import widgets/tabs
import widgets/toasts
import widgets/tooltips
import ./commands
import ./desk
import ./dialogs
import ./views/add_panel { AddPanel }
import ./views/another_look { AnotherLook }
import ./views/bench { Bench }
import ./views/edit_panel { EditPanel }
import ./views/files_panel { FilesPanel }
import ./views/grade_panel { GradePanel }
import ./views/grading_board { GradingBoard }
import ./views/help { HelpPanel, Tips }
import ./views/log { Log }
import ./views/masthead { Masthead }
import ./views/objection_panel { ObjectionPanel }
import ./views/piece_panel { PiecePanel }
import ./views/reference_panel { ReferencePanel }
import ./views/stone { StonePaints }

view Page() {
  <div class="app" on.keydown={commands.press(event)}>
    <StonePaints/>
    <Masthead/>
    if desk.is_unreadable {
      <p class="alert danger" role="alert">
        "The tray that this browser saved can't be read, so you're looking at an empty one."
      </p>
    }
    <main>
      <div class="side">
        <Bench/>
        <AnotherLook/>
        if desk.shelf == :practice { <Tips/> }
      </div>
      <Workspace/>
    </main>
    <OpenDialog/>
    <dialog.ConfirmDialog/>
    <toasts.ToastList/>
    <tooltips.Tooltips/>
  </div>
}

table Sheet | title: Str {
  board     | "Board"
  log       | "Comparisons"
}

view Workspace() {
  var sheet = Sheet.board

  <div class="work">
    <header>
      <tabs.Tabs
        id="sheets"
        aria-label="View"
        items={Sheet.all}
        selected={@sheet}
        on.select={@sheet = value}
      >
        view label(tab) { {tab.title} }
      </tabs.Tabs>
      <Progress/>
    </header>
    <tabs.Panel id="sheets">
      match @sheet {
        :board => <GradingBoard/>
        :log => <Log/>
      }
    </tabs.Panel>
  </div>
}

// The references aren't counted, since they mark the lines between grades.
view Progress() {
  graded = desk.board.columns.sum(column => column.size)
  total = graded + desk.board.ungraded.size

  if total == 0 { return }

  <label class="progress">
    "{graded} of {total} graded" <progress value={graded} max={total}></progress>
  </label>
}

view OpenDialog() {
  shown = dialogs.current else return

  match shown {
    :piece(id) => <PiecePanel key={id} id={id}/>
    :objection(id, grade) => <ObjectionPanel id={id} grade={grade}/>
    :reference(slot) => <ReferencePanel key={slot} slot={slot}/>
    :grade(grade) => <GradePanel key={grade} grade={grade}/>
    :help => <HelpPanel/>
    :files => <FilesPanel/>
    :add_pieces => <AddPanel/>
    :edit_piece(id) => {
      if desk.tray.pieces.get(id) is some(saved) { <EditPanel key={id} id={id} saved={saved}/> }
    }
  }
}
