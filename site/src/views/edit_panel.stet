// Corrects a piece's card, or deletes one that was added by mistake.
import unicode
import /site/src/desk
import /site/src/dialogs
import /site/src/rules/comparison { PieceId }
import /site/src/rules/piece { Name, Piece }
import ./add_panel { TintField }
import ./panel { Panel }

pub view EditPanel(id: PieceId, saved: Piece) {
  var label: Text = saved.label
  var note = saved.note
  var tint = saved.tint
  var is_away = saved.is_away
  var problem = ""

  fn save() {
    name = Name.of(unicode.trim(@label)) else {
      @problem = "A piece needs a label."
      return
    }

    edited = Piece {
      ..saved,
      label: name,
      note: unicode.trim(@note),
      tint: @tint,
      is_away: @is_away,
    }

    is_saved = desk.change(:describe_piece(id, edited)) catch :label_taken {
      @problem = "Another piece is labeled {name}."
      return
    }

    if is_saved { dialogs.open(:piece(id)) }
  }

  fn delete() {
    dialogs.close()
    desk.change(:delete_piece(id))
  }

  <Panel title="Edit {saved.label}">
    <form on.submit={save()} on.input={@problem = ""}>
      <label>"Label" <input value={edit @label}/></label>
      <label>"Note" <input value={edit @note}/></label>
      <TintField tint={edit @tint}/>
      <label>
        <input type="checkbox" checked={edit @is_away}/>"It's away, so don't ask about it"
      </label>
      if not @problem.is_empty() { <p class="alert danger" role="alert">{@problem}</p> }
      <footer>
        if desk.tray.can_delete(id) {
          <button type="button" class="danger" on.click={delete()}>"Delete"</button>
        } else {
          <small class="muted">
            "A reference, or a piece that has been compared, can't be deleted."
          </small>
        }
        <button class="primary">"Save"</button>
      </footer>
    </form>
  </Panel>
}
