// The list of what needs another look.
import icons { Icon }
import /site/src/desk
import /site/src/dialogs
import /site/src/rules/chains { Chain, is_strict }
import /site/src/rules/ladder { Gap }
import /site/src/saving
import /site/src/wording
import ./evidence { Evidence }

pub view AnotherLook() {
  if desk.survey.conflicts.is_empty()
      and desk.wrong_gaps.is_empty()
      and desk.tray.unsettled.is_empty() {
    return
  }

  <section class="another-look" aria-label="Needs another look">
    <h2>"Needs another look"</h2>
    for at, circle in desk.survey.conflicts key at { <Conflict circle={circle} on.look_again={}/> }
    for gap in desk.wrong_gaps key gap.lower.slot { <WrongOrder gap={gap}/> }
    if not desk.tray.unsettled.is_empty() { <Unsettled/> }
  </section>
}

view WrongOrder(gap: Gap) {
  :wrong(chain) = gap.order else return
  (lower, upper) = (desk.label(gap.lower.id), desk.label(gap.upper.id))

  <article class="conflict">
    <h3><Icon name={icons.arrow_left_right}/>"Two references are out of order"</h3>
    <p>"{lower} stands before {upper} on the ladder, so it should be the clearer."</p>
    <Evidence chain={chain} on.look_again={}/>
    <div class="row remedies">
      if is_strict(chain) {
        <button
          class="small"
          on.click={saving.change_ladder(:swap_references(gap.lower.slot, gap.upper.slot))}
        >
          "Swap {lower} and {upper}"
        </button>
      }
      <button class="small" on.click={dialogs.open(:reference(gap.upper.slot))}>
        "Replace {upper}"
      </button>
    </div>
  </article>
}

view Unsettled() {
  <article>
    <h3><Icon name={icons.history}/>"Since the ladder changed"</h3>
    <p>"Their comparisons are kept, but no longer place them."</p>
    <ul class="unsettled">
      for id, place in desk.tray.unsettled key id {
        <li>
          <button class="link" on.click={dialogs.open(:piece(id))}>{desk.label(id)}</button>
          match place {
            :grade(name) => " was {name}"
            :reference(_) => " was a reference"
          }
        </li>
      }
    </ul>
  </article>
}

pub view Conflict(circle: Chain, on.look_again) {
  <article class="conflict">
    <h3>
      <Icon name={icons.triangle_alert}/>
      if circle.size == 2 {
        "One pair, two answers"
      } else {
        "These {circle.size} go round in a circle"
      }
    </h3>
    <p>
      "They can't {if circle.size == 2 { "both" } else { "all" }} be right. {held_back(circle)}"
    </p>
    <Evidence chain={circle} on.look_again={on.look_again()}/>
  </article>
}

fn held_back(circle: Chain) -> Text {
  held = circle.map(link => link.from).filter(id => not desk.tray.is_reference(id))
  if held.is_empty() { return "No grade will rest on them until this is settled." }
  labels = wording.labels(desk.tray, held)
  "{labels} {if held.size == 1 { "has" } else { "have" }} no grade until this is settled."
}
