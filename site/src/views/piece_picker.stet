// A field for finding a piece by its label or its note.
import widgets/combobox
import /site/src/desk
import /site/src/rules/comparison { PieceId }
import /site/src/rules/search { matching }
import ./choice { Choice }

pub view PiecePicker(label: Str, choices: [PieceId], on.pick: PieceId) {
  var search = ""
  live matches = matching(desk.tray, choices, @search)

  <label>
    {label}
    <combobox.Combobox
      placeholder="Type a label, or pick from the list"
      text={@search}
      options={@matches}
      mode={:auto_highlight}
      no_options="No piece matches."
      on.input={@search = value}
      on.pick={
        @search = desk.label(value)
        on.pick(value)
      }
    >
      view row(id) { <Choice id={id}/> }
    </combobox.Combobox>
  </label>
}
