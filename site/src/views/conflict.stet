// Shows answers that can't all be right.
import icons
import /site/src/desk
import /site/src/dialogs
import /site/src/rules/chains { Chain }
import /site/src/rules/comparison { PieceId }
import /site/src/wording
import ./concern { Concern }
import ./evidence { Evidence }

pub view Conflict(circle: Chain, on.look_again) {
  is_pair = circle.size == 2

  <Concern
    icon={icons.triangle_alert}
    title={
      if is_pair { "One pair, two answers" } else { "These {circle.size} go round in a circle" }
    }
    detail="They can't {if is_pair { "both" } else { "all" }} be right. {held_back(circle)}"
    is_conflict
  >
    <Evidence chain={circle} on.look_again={on.look_again()}/>
  </Concern>
}

fn held_back(circle: Chain) -> Text {
  held = circle.map(link => link.from).filter(id => not desk.tray.is_reference(id))
  if held.is_empty() { return "No grade will rest on them until this is settled." }
  labels = wording.labels(desk.tray, held)
  "{labels} {if held.size == 1 { "has" } else { "have" }} no grade until this is settled."
}

// The conflicts that a piece is in, for a dialog.
pub view ConflictsOf(id: PieceId) {
  for at, circle in desk.survey.conflicts key at {
    if circle.any(link => link.comparison.involves(id)) {
      <Conflict circle={circle} on.look_again={dialogs.close()}/>
    }
  }
}
