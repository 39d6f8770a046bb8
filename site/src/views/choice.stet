// One piece in a list of matches, with where it stands.
import /site/src/desk
import /site/src/rules/board { card_of }
import /site/src/rules/comparison { PieceId }
import /site/src/wording
import ./stone { Stone }

pub view Choice(id: PieceId) {
  card = card_of(desk.survey, id) else return

  <span class="choice">
    <Stone card={card}/>
    <b>{card.piece.label}</b>
    " "
    <small>{wording.standing(desk.tray, card.standing)}</small>
  </span>
}
