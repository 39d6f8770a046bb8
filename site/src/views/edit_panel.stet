// Corrects a piece's card, or deletes one that was added by mistake.
import unicode
import /site/src/desk
import /site/src/dialogs
import /site/src/rules/comparison { PieceId }
import /site/src/rules/piece { Piece, Tint, read_name }
import /site/src/saving
import ./panel { Panel }
import ./tint_field { TintField }

// A field that she hasn't touched is none, and follows what's saved, which another tab may change.
data Edits { label: Text? = none, note: Text? = none, tint: Tint? = none, is_away: Bool? = none }

pub view EditPanel(id: PieceId, saved: Piece) {
  var edits = Edits {}
  var problem = ""

  fn save() {
    label = if @edits.label is some(typed) { read_name(typed) } else { saved.label }
    name = label else {
      @problem = "A piece needs a label."
      return
    }

    edited = Piece {
      ..saved,
      label: name,
      note: unicode.trim(@edits.note else saved.note),
      tint: @edits.tint else saved.tint,
      is_away: @edits.is_away else saved.is_away,
    }

    is_saved = saving.change(:describe_piece(id, edited)) catch :label_taken {
      @problem = "Another piece is labeled {name}."
      return
    }

    if is_saved { dialogs.open(:piece(id)) }
  }

  fn delete() {
    dialogs.close()
    saving.change(:delete_piece(id))
  }

  <Panel title="Edit {saved.label}" has_edits={@edits != Edits {}}>
    <form on.submit={save()} on.input={@problem = ""}>
      <label>
        "Label" <input value={@edits.label else saved.label} on.input={@edits.label = value}/>
      </label>
      <label>
        "Note" <input value={@edits.note else saved.note} on.input={@edits.note = value}/>
      </label>
      <TintField tint={@edits.tint else saved.tint} on.pick={@edits.tint = value}/>
      <label>
        <input
          type="checkbox"
          checked={@edits.is_away else saved.is_away}
          on.change={@edits.is_away = checked}
        />
        "It's away, so don't ask about it"
      </label>
      if not @problem.is_empty() { <p class="alert danger" role="alert">{@problem}</p> }
      <footer>
        if desk.tray.can_delete(id) {
          <button type="button" class="danger" on.click={delete()}>"Delete"</button>
        } else {
          <small class="muted">
            "A reference, or a piece that has been compared, can't be deleted."
          </small>
        }
        <button class="primary">"Save"</button>
      </footer>
    </form>
  </Panel>
}
