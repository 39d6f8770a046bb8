// Takes the tray's work out of the browser, brings it back, or starts over.
import browser
import json
import uploads
import widgets/dialog
import widgets/toasts
import /site/src/dialogs
import /site/src/report
import /site/src/rules/survey { Survey }
import /site/src/rules/tray { Tray }
import /site/src/saving
import /site/src/shelves
import /site/src/sitting
import /site/src/wording
import ./panel { Panel }

pub view FilesPanel() {
  <Panel title="Download or start over">
    <p class="muted">"The tray is saved as you go, but only in this browser."</p>
    <div class="choice">
      <p>"Each piece with its grade, and the comparisons that it rests on."</p>
      <button on.click={download_grades()}>"Download the grades"</button>
    </div>
    if shelves.showing == :own {
      <div class="choice">
        <p>"The whole tray, to keep safe or to move to another computer."</p>
        <button on.click={download_backup()}>"Download a backup"</button>
      </div>
      <div class="choice">
        <p>"A backup takes the place of this tray."</p>
        <uploads.FileButton
          accept=".json"
          multiple={false}
          on.files={for file in value { restore(file) }}
        >
          "Restore a backup"
        </uploads.FileButton>
      </div>
    }
    <div class="choice">
      <p>
        if shelves.showing == :own {
          "Begin again with an empty tray."
        } else {
          "Put the practice tray back as it was."
        }
      </p>
      <button class="danger" on.click={start_over()}>"Start over"</button>
    </div>
  </Panel>
}

fn download_grades() {
  Files.download(File([report.grades_csv(Survey(shelves.catch_up()))], "amber-grades.csv"))
}

fn download_backup() {
  Files.download(File([json.encode(shelves.catch_up())], "amber-tray.json"))
}

action restore(file: File) {
  skip if running

  text = (await Files.read_text(file)) else ""
  if json.try_decode<Tray>(text) is some(backup) {
    await offer_to_replace(backup, "Replace this tray with the backup?", is_backup: true)
  } else {
    toasts.show("That isn't a backup from this page, so nothing has changed.", kind: :error)
  }
}

action start_over() {
  skip if running

  await offer_to_replace(shelves.fresh_tray(shelves.showing), "Start this tray over?")
}

fn offer_to_replace(next: Tray, question: Str, is_backup: Bool = false) {
  doomed = shelves.catch_up()
  var detail = "This tray has {wording.contents(doomed)}."
  if is_backup { detail.add(" The backup has {wording.contents(next)}.") }
  if shelves.showing == :own and not doomed.pieces.is_empty() {
    detail.add(" Download a backup first if you may want this tray again.")
  }

  if not await dialog.confirm(
    question,
    detail: detail,
    accept: "Replace it",
    is_destructive: true,
  ) {
    return
  }

  if not saving.replace_tray(doomed, next) { return }
  sitting.start_afresh()
  dialogs.close()
}
