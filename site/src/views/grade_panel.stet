// Renames a grade, splits it in two, or merges it with the next.
import /site/src/desk
import /site/src/dialogs
import /site/src/rules/piece { Name, read_name }
import /site/src/rules/tray { LadderChange, max_grades }
import /site/src/saving
import ./panel { Panel }

pub view GradePanel(grade: Int) {
  fn apply(change: LadderChange) {
    saving.change_ladder(change)
    dialogs.close()
  }

  name = desk.tray.grades.get(grade) else return

  <Panel title="The grade {name}">
    <NameForm label="Rename it" button="Rename" on.name={apply(:rename_grade(grade, value))}/>
    if desk.tray.grades.size < max_grades {
      <NameForm
        label="Split off its cloudier part as"
        button="Split"
        on.name={apply(:split_grade(grade, value))}
      />
    }
    if desk.tray.grades.size > 2 and desk.tray.grades.get(grade + 1) is some(next) {
      <button on.click={apply(:merge_grades(grade))}>"Merge {next} into {name}"</button>
    }
    <p class="muted">
      "Every comparison is kept. After a split, choose a reference for the new line."
    </p>
  </Panel>
}

view NameForm(label: Str, button: Str, on.name: Name) {
  var typed = ""
  live name = read_name(@typed)
  live is_taken = @name is some(valid) and desk.tray.has_grade(valid)

  <form on.submit={if @name is some(valid) and not @is_taken { on.name(valid) }}>
    <label>{label} <input value={edit @typed}/></label>
    <button disabled={@name is none or @is_taken}>{button}</button>
    if @is_taken {
      <small role="alert">"There's a grade of that name already."</small>
    }
  </form>
}
