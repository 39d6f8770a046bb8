// The header's field, which opens any piece's card.
import widgets/combobox
import /site/src/desk
import /site/src/dialogs
import /site/src/round
import /site/src/rules/search { matching }
import ./choice { Choice }

// A match shows its grade, so a round has none. The field isn't disabled then, or the digits of a
// label that she typed after "/" would answer the bench.
pub view PieceFinder() {
  var search = ""
  live matches = if round.is_on {
    []
  } else {
    matching(desk.tray, desk.tray.pieces.keys(), @search)
  }

  <div class="finder" role="search">
    <combobox.Combobox
      id="find-piece"
      aria-label="Find a piece"
      aria-keyshortcuts="/"
      placeholder="Find a piece"
      text={@search}
      options={@matches}
      mode={:auto_highlight}
      no_options={if round.is_on { "Stop checking to find a piece." } else { "No piece matches." }}
      on.input={@search = value}
      on.pick={
        @search = ""
        dialogs.open(:piece(value))
      }
    >
      view row(id) { <Choice id={id}/> }
    </combobox.Combobox>
  </div>
}
