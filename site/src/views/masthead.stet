import icons { Icon }
import /site/src/commands
import /site/src/dialogs
import /site/src/history
import /site/src/round
import /site/src/shelves { Shelf }
import /site/src/sitting
import ./piece_finder { PieceFinder }

pub view Masthead() {
  <header>
    <hgroup>
      <h1>"Amber Clarity Ladder"</h1>
      <p>"Compare two pieces at a time, and the grades follow."</p>
    </hgroup>
    <div class="segmented" role="group" aria-label="Tray">
      <ShelfButton shelf={:practice} label="Practice tray"/>
      <ShelfButton shelf={:own} label="My tray"/>
    </div>
    <div class="tools">
      <PieceFinder key={shelves.showing}/>
      <Tool label="Undo" disabled={not history.can_undo} on.click={commands.undo()}>
        <Icon name={icons.undo_2}/>
      </Tool>
      <Tool label="Redo" disabled={not history.can_redo} on.click={commands.redo()}>
        <Icon name={icons.redo_2}/>
      </Tool>
      <Tool label="Download or start over" disabled={round.is_on} on.click={dialogs.open(:files)}>
        <Icon name={icons.download}/>
      </Tool>
      <Tool label="How it works" on.click={dialogs.open(:help)}>
        <Icon name={icons.circle_help}/>
      </Tool>
    </div>
  </header>
}

view Tool(label: Str, children: view(), ...button) {
  <button class="ghost icon" aria-label={label} data-tip={label} ...>children()</button>
}

view ShelfButton(shelf: Shelf, label: Str) {
  fn choose() {
    if shelves.showing == shelf { return }
    shelves.switch_to(shelf)
    sitting.start_afresh()
  }

  <button aria-pressed={shelves.showing == shelf} on.click={choose()}>{label}</button>
}
