// The frame that all of the page's dialogs share.
import icons { Icon }
import router
import widgets/dialog
import /site/src/dialogs

// Escape and a click outside close it too, so it asks first if that would lose some edits.
pub view Panel(title: Str, children: view(), has_edits: Bool = false) {
  action close() {
    skip if running

    if not has_edits
        or await dialog.confirm("Discard your edits?", accept: "Discard", decline: "Keep editing") {
      dialogs.close()
    }
  }

  task guard_edits {
    run while has_edits

    await router.ask_before_leaving("Leave, and lose your edits?")
  }

  <dialog.Dialog class="panel" aria-label={title} on.close={close()}>
    <header>
      <h2>{title}</h2>
      <button class="ghost icon" aria-label="Close" on.click={close()}>
        <Icon name={icons.x}/>
      </button>
    </header>
    <div class="body">children()</div>
  </dialog.Dialog>
}
