// Amber Clarity Ladder: a board that grades amber from side-by-side comparisons.
import widgets/dialog
import widgets/tabs
import widgets/toasts
import widgets/tooltips
import ./commands
import ./desk
import ./dialogs
import ./other_tabs
import ./round
import ./rules/tray { keeps_answers }
import ./saving
import ./shelves
import ./views/add_panel { AddPanel }
import ./views/another_look { AnotherLook }
import ./views/bench { Bench }
import ./views/edit_panel { EditPanel }
import ./views/files_panel { FilesPanel }
import ./views/grade_panel { GradePanel }
import ./views/grading_board { GradingBoard }
import ./views/help { HelpPanel, Tips }
import ./views/log { Log }
import ./views/masthead { Masthead }
import ./views/objection_panel { ObjectionPanel }
import ./views/piece_panel { PiecePanel }
import ./views/reference_panel { ReferencePanel }
import ./views/rival_alert { RivalAlert }
import ./views/round_parts { Blind, CheckButton }
import ./views/stone { StonePaints }
import ./withdrawing

// A tray is saved in just five ways, and `saving.change` keeps every comparison. So one is lost
// only by Undo or Redo, or if she agrees to start over, to restore a backup or to drop one tab's
// tray.
claim never uses shelves.save except [
  saving.save_change,
  saving.undo,
  saving.redo,
  saving.replace_tray,
  saving.choose,
]

claim before saving.save_change(next) {
  any shelves.catch_up() returned was { keeps_answers(was.comparisons, next.comparisons) }
}

claim never uses Storage.set except [shelves.save, shelves.switch_to]
claim never uses saving.undo except [commands.press, Masthead]
claim never uses saving.redo except [commands.press, Masthead]
claim never uses saving.replace_tray except [files_panel.start_over, files_panel.restore]
claim before saving.replace_tray(_, _) { dialog.confirm returned true }
claim before saving.choose(_, _) { dialog.confirm returned true }

// Short of that choice, nothing is saved without first looking for another tab's work.
claim before shelves.save(_) {
  other_tabs.catch_up_or_warn(_) returned some(_)
    or other_tabs.dismiss_rival_or_warn(_) returned true
}

claim never uses other_tabs.dismiss_rival_or_warn except [saving.choose]

// Every Withdraw and Restore has to get past the test for a double click.
claim never uses saving.set_withdrawn except [withdrawing.click]

view Page() {
  <div class="app" on.keydown={commands.press(event)}>
    <StonePaints/>
    <Masthead/>
    if shelves.is_unreadable {
      <p class="alert danger" role="alert">
        "The tray that this browser saved can't be read, so you're looking at an empty one."
      </p>
    }
    if shelves.unsaved is some(shelf) {
      <p class="alert danger" role="alert">
        if shelf == :own {
          "The latest changes to your own tray couldn't be saved. "
          if round.is_on { "Stop checking, and download" } else { "Download" }
          " a backup before you leave."
        } else {
          "The latest changes to the practice tray couldn't be saved."
        }
      </p>
    }
    <RivalAlert/>
    <main>
      <div class="side">
        <Bench/>
        if not round.is_on {
          <AnotherLook/>
          if shelves.showing == :practice { <Tips/> }
        }
      </div>
      if round.is_on { <Blind/> } else { <Workspace/> }
    </main>
    <OpenDialog/>
    <dialog.ConfirmDialog/>
    <toasts.ToastList/>
    <tooltips.Tooltips/>
  </div>
}

table Sheet | title: Str {
  board     | "Board"
  log       | "Comparisons"
}

view Workspace() {
  var sheet = Sheet.board

  <div class="work">
    <header>
      <tabs.Tabs
        id="sheets"
        aria-label="View"
        items={Sheet.all}
        selected={@sheet}
        on.select={@sheet = value}
      >
        view label(tab) { {tab.title} }
      </tabs.Tabs>
      <Progress/>
      <CheckButton class="small"/>
    </header>
    <tabs.Panel id="sheets">
      match @sheet {
        :board => <GradingBoard/>
        :log => <Log/>
      }
    </tabs.Panel>
  </div>
}

// The references aren't counted, since they mark the lines between grades.
view Progress() {
  graded = desk.board.columns.sum(column => column.size)
  total = graded + desk.board.ungraded.size

  if total == 0 { return }

  <label class="progress">
    <span>"{graded} of {total} graded"</span>
    <progress value={graded} max={total}></progress>
    <span>"{desk.confirmed} confirmed"</span>
  </label>
}

view OpenDialog() {
  shown = dialogs.current else return

  match shown {
    :piece(id) => <PiecePanel key={id} id={id}/>
    :objection(id, grade) => <ObjectionPanel id={id} grade={grade}/>
    :reference(slot) => <ReferencePanel key={slot} slot={slot}/>
    :grade(grade) => <GradePanel key={grade} grade={grade}/>
    :help => <HelpPanel/>
    :files => <FilesPanel/>
    :add_pieces => <AddPanel/>
    :edit_piece(id) => {
      if desk.tray.pieces.get(id) is some(saved) { <EditPanel key={id} id={id} saved={saved}/> }
    }
  }
}
