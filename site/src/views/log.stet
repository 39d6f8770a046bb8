// Every comparison that has been made, with how steady the grader's eye has been.
import fields
import extra/data_table { DataTable }
import /site/src/desk
import /site/src/rules/comparison { Comparison }
import /site/src/rules/conflicts { is_disputed }
import /site/src/rules/questions
import /site/src/withdrawing
import /site/src/wording

data Entry { number: Int, judgment: Text, occasion: Text, status: Text }
Entry is fields.Fields

fn entry_for(made: Comparison) -> Entry {
  Entry {
    number: made.number,
    judgment: wording.judgment(desk.tray, made),
    occasion: wording.occasion(made.occasion),
    status: status_of(made),
  }
}

fn status_of(made: Comparison) -> Str {
  if made.is_withdrawn { return "Withdrawn" }
  if is_disputed(desk.survey.conflicts, made.left, made.right) { "In conflict" } else { "Stands" }
}

pub view Log() {
  live entries = desk.tray.comparisons.map(entry_for)
  live columns = [
    data_table.column("number", "No.", numeric: true, searchable: false),
    data_table.column("judgment", "Judgment"),
    data_table.column("occasion", "Occasion", filter: true),
    data_table.column("status", "Status", filter: true),
    data_table.actions_column("Actions", width: 112),
  ]
  live table =
    data_table.table(@entries, entry => "{entry.number}", @columns, default_sort: "-number")

  <section class="log">
    <Figures/>
    <DataTable table={@table} label="Comparisons" empty="Nothing has been compared yet.">
      view cell(entry, field) {
        match field {
          "number" | "occasion" => "{@table.cell_text(entry, field)}"
          "judgment" => <span class.withdrawn={entry.status == "Withdrawn"}>{entry.judgment}</span>
          "status" => <span class="badge" class.danger={entry.status == "In conflict"}>
            {entry.status}
          </span>
          else => <Toggle number={entry.number}/>
        }
      }
    </DataTable>
  </section>
}

view Toggle(number: Int) {
  made = desk.tray.comparisons.get(number - 1) else return
  verb = if made.is_withdrawn { "Restore" } else { "Withdraw" }

  <button
    class="ghost small"
    aria-label="{verb} #{number}"
    on.click={withdrawing.click(event, number, not made.is_withdrawn)}
  >
    {verb}
  </button>
}

view Figures() {
  live steadiness = questions.steadiness(desk.tray.comparisons)

  <dl class="stats">
    <div><dt>"Comparisons"</dt><dd>{desk.tray.comparisons.size}</dd></div>
    <div>
      <dt>"Repeats that agreed"</dt><dd>"{@steadiness.agreed} of {@steadiness.repeats}"</dd>
    </div>
    <div><dt>"Open conflicts"</dt><dd>{desk.survey.conflicts.size}</dd></div>
  </dl>
}
