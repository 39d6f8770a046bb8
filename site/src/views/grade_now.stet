// A button in a dialog, which puts a piece on the bench if there's anything to ask about it.
import /site/src/desk
import /site/src/dialogs
import /site/src/rules/comparison { PieceId }
import /site/src/rules/questions { Focus }
import /site/src/sitting

pub view GradeNow(id: PieceId, hunch: Int? = none) {
  fn take_up() {
    dialogs.close()
    sitting.take_up(Focus { piece: id, hunch })
  }

  if questions.placing(desk.survey, id) is not none {
    <button class="primary" on.click={take_up()}>"Grade it now"</button>
  }
}
