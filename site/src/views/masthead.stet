import icons { Icon }
import /site/src/desk

pub view Masthead() {
  <header>
    <hgroup>
      <h1>"Amber Clarity Ladder"</h1>
      <p>"Compare two pieces at a time, and the grades follow."</p>
    </hgroup>
    <div class="tools">
      <button
        class="ghost icon"
        aria-label="Undo"
        disabled={not desk.can_undo}
        on.click={desk.undo()}
      >
        <Icon name={icons.undo_2}/>
      </button>
      <button
        class="ghost icon"
        aria-label="Redo"
        disabled={not desk.can_redo}
        on.click={desk.redo()}
      >
        <Icon name={icons.redo_2}/>
      </button>
    </div>
  </header>
}
