// Has her choose between this tab's unsaved tray and the one that another tab has saved since.
import widgets/dialog
import /site/src/desk
import /site/src/other_tabs { Rival }
import /site/src/rules/tray { Tray }
import /site/src/saving
import /site/src/sitting
import /site/src/wording

// This isn't a dialog, so that she can download a backup before she chooses.
pub view RivalAlert() {
  rival = other_tabs.rival else return

  <div class="alert danger rival" role="alert">
    <p>
      <b>"Another tab has changed this tray. "</b>
      "Its changes can't be joined with the ones here, so choose which tray to keep. Until then, nothing can be changed in this tab."
    </p>
    <div class="row">
      <button class="small" on.click={keep_this(rival)}>"Keep this tab's tray"</button>
      if rival.tray is some(theirs) {
        <button class="small" on.click={keep_theirs(rival, theirs)}>
          "Keep the other tab's tray"
        </button>
      }
    </div>
  </div>
}

action keep_this(rival: Rival) {
  skip if running

  if await agrees("Keep this tab's tray, and erase the other tab's changes?", rival) {
    _ = saving.choose(copy desk.tray, rival)
  }
}

action keep_theirs(rival: Rival, theirs: Tray) {
  skip if running

  if await agrees("Keep the other tab's tray, and drop this tab's unsaved changes?", rival)
      and saving.choose(theirs, rival) {
    sitting.start_afresh()
  }
}

fn agrees(question: Str, rival: Rival) -> Bool {
  other = rival.tray.map(theirs => "has {wording.contents(theirs)}") else "can't be read here"
  await dialog.confirm(
    question,
    detail: "This tab's tray has {wording.contents(desk.tray)}. The other tab's {other}.",
    accept: "Keep it",
    is_destructive: true,
  )
}
