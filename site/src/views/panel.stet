// The frame that all of the page's dialogs share.
import icons { Icon }
import widgets/dialog
import /site/src/dialogs

pub view Panel(title: Str, children: view()) {
  <dialog.Dialog class="panel" aria-label={title} on.close={dialogs.close()}>
    <header>
      <h2>{title}</h2>
      <button class="ghost icon" aria-label="Close" on.click={dialogs.close()}>
        <Icon name={icons.x}/>
      </button>
    </header>
    <div class="body">children()</div>
  </dialog.Dialog>
}
