// The list of what needs another look.
import icons
import /site/src/desk
import /site/src/dialogs
import /site/src/rules/chains { is_strict }
import /site/src/rules/ladder { Gap }
import /site/src/saving
import ./concern { Concern }
import ./conflict { Conflict }
import ./evidence { Evidence }

pub view AnotherLook() {
  if desk.survey.conflicts.is_empty()
      and desk.wrong_gaps.is_empty()
      and desk.tray.unsettled.is_empty() {
    return
  }

  <section class="another-look" aria-label="Needs another look">
    <h2>"Needs another look"</h2>
    for at, circle in desk.survey.conflicts key at { <Conflict circle={circle} on.look_again={}/> }
    for gap in desk.wrong_gaps key gap.lower.slot { <WrongOrder gap={gap}/> }
    if not desk.tray.unsettled.is_empty() { <Unsettled/> }
  </section>
}

view WrongOrder(gap: Gap) {
  :wrong(chain) = gap.order else return
  (lower, upper) = (desk.label(gap.lower.id), desk.label(gap.upper.id))

  <Concern
    icon={icons.arrow_left_right}
    title="Two references are out of order"
    detail="{lower} stands before {upper} on the ladder, so it should be the clearer."
    is_conflict
  >
    <Evidence chain={chain} on.look_again={}/>
    <div class="row remedies">
      if is_strict(chain) {
        <button
          class="small"
          on.click={saving.change_ladder(:swap_references(gap.lower.slot, gap.upper.slot))}
        >
          "Swap {lower} and {upper}"
        </button>
      }
      <button class="small" on.click={dialogs.open(:reference(gap.upper.slot))}>
        "Replace {upper}"
      </button>
    </div>
  </Concern>
}

view Unsettled() {
  <Concern
    icon={icons.history}
    title="Since the ladder changed"
    detail="Their comparisons are kept, but no longer place them."
  >
    <ul class="unsettled">
      for id, place in desk.tray.unsettled key id {
        <li>
          <button class="link" on.click={dialogs.open(:piece(id))}>{desk.label(id)}</button>
          match place {
            :grade(name) => " was {name}"
            :reference(_) => " was a reference"
          }
        </li>
      }
    </ul>
  </Concern>
}
