// Chooses or replaces the reference in one slot, and says beforehand what that will do.
import /site/src/desk
import /site/src/dialogs
import /site/src/rules/comparison { PieceId }
import /site/src/rules/grading { standing_of }
import /site/src/rules/ladder
import /site/src/saving
import /site/src/wording
import ./panel { Panel }
import ./piece_picker { PiecePicker }

pub view ReferencePanel(slot: Int) {
  var candidate: PieceId? = none
  live choices = candidates(slot)

  fn set_reference(id: PieceId?) {
    saving.change_ladder(:set_reference(slot, id))
    dialogs.close()
  }

  current = desk.tray.references.get(slot) else return

  <Panel title="Between {wording.boundary(desk.tray, slot)}">
    <p>
      if current is some(id) {
        <button class="link" on.click={dialogs.open(:piece(id))}>{desk.label(id)}</button>
        " is"
      } else {
        "Choose"
      }
      " the cloudiest piece that you'd still call {desk.tray.grades[slot]}."
    </p>
    if @choices.is_empty() {
      <p class="alert">"There's no other piece to choose. Add some to the tray first."</p>
    } else {
      <PiecePicker
        label={if current is none { "Reference" } else { "Replace it with" }}
        choices={@choices}
        on.pick={@candidate = value}
      />
    }
    if @candidate is some(id) and @choices.has(id) {
      <Forecast slot={slot} id={id}/>
      <button class="primary" on.click={set_reference(id)}>
        "Make {desk.label(id)} the reference"
      </button>
    }
    if current is not none {
      <div class="row">
        <button class="ghost small" on.click={set_reference(none)}>"Leave this place empty"</button>
      </div>
    }
  </Panel>
}

// The pieces that could be this reference, starting with those in the grades beside it.
fn candidates(slot: Int) -> List<PieceId> {
  desk.tray.pieces.keys()
    .filter(id => not desk.tray.is_reference(id))
    .sorted_by(
      id => not (standing_of(desk.survey, id) is :graded(grade) and slot <= grade <= slot + 1)
    )
}

view Forecast(slot: Int, id: PieceId) {
  live outcome = ladder.forecast(desk.survey, slot, id) catch _ {
    panic("it's one of the candidates")
  }

  if desk.tray.comparisons.is_empty() { return }
  <ul class="forecast">
    <li>"Every comparison is kept."</li>
    <li>"{@outcome.kept.with_noun("piece keeps its grade", "pieces keep their grades")}."</li>
    if not @outcome.regraded.is_empty() {
      <li>"What you've said already will change the grade of {labels(@outcome.regraded)}."</li>
    }
    if not @outcome.ungraded.is_empty() {
      <li>"{labels(@outcome.ungraded)} will need another look."</li>
    }
  </ul>
}

fn labels(ids: [PieceId]) -> Text { wording.labels(desk.tray, ids) }
