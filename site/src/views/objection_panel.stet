// Says why a piece can't go where it was dropped.
import /site/src/desk
import /site/src/rules/comparison { PieceId }
import /site/src/rules/dropping { judge_drop }
import ./conflict { ConflictsOf }
import ./findings { Findings }
import ./grade_now { GradeNow }
import ./panel { Panel }

pub view ObjectionPanel(id: PieceId, grade: Int) {
  name = desk.tray.grades.get(grade) else return
  label = desk.label(id)

  <Panel title="Is {label} {name}?">
    match judge_drop(desk.survey, id, grade) {
      :opposed(findings) => {
        <p class="alert danger">
          "Not by what you've said so far, so it hasn't moved. If you see it differently now, look again."
        </p>
        <Findings findings={findings}/>
      }
      :in_conflict => {
        <p class="alert danger">"It can't have any grade while your answers about it conflict."</p>
        <ConflictsOf id={id}/>
      }
      // She can get to these two by withdrawing a comparison here.
      :worth_testing => {
        <p class="alert">"Nothing speaks against it now, but it has yet to be shown."</p>
        <GradeNow id={id} hunch={grade}/>
      }
      :already_there => <p class="alert success">"Yes. Your comparisons place it there."</p>
    }
  </Panel>
}
