// Adds pieces to the tray, one or many at a time.
import router
import widgets/toasts
import /site/src/desk
import /site/src/dialogs
import /site/src/rules/intake { Problem }
import /site/src/rules/piece { Tint }
import /site/src/saving
import ./panel { Panel }
import ./tint_field { TintField }

// These outlast the dialog, so that a stray click outside it doesn't lose a long list.
var draft = ""
var draft_tint = Tint.honey

task guard_draft {
  run while not @draft.is_blank()

  await router.ask_before_leaving("Leave, and lose the list that you haven't added?")
}

pub view AddPanel() {
  var problem: Problem? = none

  fn add() {
    pieces = intake.read_pieces(desk.tray, @draft, @draft_tint) catch found {
      @problem = found
      return
    }

    if not saving.change(:add_pieces(pieces)) { return }
    @draft = ""
    dialogs.close()
    toasts.show("Added {pieces.size.with_noun("piece", "pieces")}.", kind: :success)
  }

  <Panel title="Add pieces">
    <form on.submit={add()}>
      <label>
        "Labels"
        <textarea
          autofocus
          aria-label="Labels"
          rows="6"
          placeholder={"MZ-101, Beach pebble from Palanga\nMZ-102\nMZ-103"}
          value={edit @draft}
          on.input={@problem = none}
        ></textarea>
        <small>
          "One piece to a line. A note can follow a comma, or paste two columns from a spreadsheet."
        </small>
      </label>
      <TintField tint={@draft_tint} on.pick={@draft_tint = value}/>
      if @problem is some(found) { <p class="alert danger" role="alert">{explain(found)}</p> }
      <footer><button class="primary">"Add to the tray"</button></footer>
    </form>
  </Panel>
}

fn explain(problem: Problem) -> Text {
  match problem {
    :nothing_listed => "Write at least one label."
    :no_label(line) => "Line {line} has a note but no label."
    :label_taken(label) => "{label} is in the tray already."
    :listed_twice(label) => "{label} is listed twice."
  }
}
