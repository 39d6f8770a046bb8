// A field for finding a piece by its label or its note.
import unicode
import widgets/combobox
import /site/src/desk
import /site/src/rules/board { card_of }
import /site/src/rules/comparison { PieceId }
import /site/src/wording
import ./stone { Stone, cloudiness_on_board }

pub view PiecePicker(label: Str, choices: [PieceId], on.pick: PieceId) {
  var search = ""
  live matches = matching(choices, @search)

  <label>
    {label}
    <combobox.Combobox
      placeholder="Type a label, or pick from the list"
      text={@search}
      options={@matches}
      mode={:auto_highlight}
      no_options="No piece matches."
      on.input={@search = value}
      on.pick={
        @search = desk.label(value)
        on.pick(value)
      }
    >
      view row(id) { <Choice id={id}/> }
    </combobox.Combobox>
  </label>
}

pub view Choice(id: PieceId) {
  card = card_of(desk.survey, id) else return

  <span class="choice">
    <Stone card={card} cloudiness={cloudiness_on_board(card, desk.tray.grades.size)}/>
    <b>{card.piece.label}</b>
    " "
    <small>{wording.standing(desk.tray, card.standing)}</small>
  </span>
}

// The choices that match, best first. Those that match equally well stay in their order.
pub fn matching(choices: [PieceId], search: Str) -> List<PieceId> {
  choices.filter(id => rank(id, search) is not none).sorted_by(id => rank(id, search) else 0)
}

// Enter takes the first match, so a whole label comes before part of one, and that before a note.
fn rank(id: PieceId, search: Str) -> Int? {
  piece = try desk.tray.pieces.get(id)
  (wanted, label) = (unicode.lower(unicode.trim(search)), unicode.lower(piece.label))
  if label == wanted { return 0 }
  if label.contains(wanted) { return 1 }
  if unicode.lower(piece.note).contains(wanted) { 2 } else { none }
}
