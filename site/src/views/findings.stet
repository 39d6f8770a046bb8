// What the comparisons show of a piece's grade, each with its evidence, for a dialog.
import /site/src/desk
import /site/src/dialogs
import /site/src/rules/grading { Finding }
import /site/src/wording
import ./evidence { Evidence }

pub view Findings(findings: [Finding]) {
  for at, finding in findings key at {
    <section class="finding">
      <h3>{wording.finding(desk.tray, finding)}</h3>
      <Evidence chain={finding.chain} on.look_again={dialogs.close()}/>
    </section>
  }
}
