// One piece's card: where it stands, the evidence for that, and what can be done with it.
import /site/src/desk
import /site/src/dialogs
import /site/src/rules/board { Card, card_of }
import /site/src/rules/comparison { PieceId }
import /site/src/rules/grading
import /site/src/rules/marks { borderline_answers }
import /site/src/rules/questions { Question }
import /site/src/sitting
import /site/src/wording
import ./conflict { ConflictsOf }
import ./findings { Findings }
import ./grade_now { GradeNow }
import ./panel { Panel }
import ./piece_picker { PiecePicker }
import ./stone { Stone }

pub view PiecePanel(id: PieceId) {
  card = card_of(desk.survey, id) else return

  <Panel title={card.piece.label}>
    <div class="summary">
      <Stone card={card}/>
      <div>
        <p class="standing">{wording.standing(desk.tray, card.standing)}</p>
        <p class="muted">{card.piece.note}</p>
        if card.piece.is_away { <span class="badge">"Away"</span> }
      </div>
      <button on.click={dialogs.open(:edit_piece(id))}>"Edit"</button>
      <GradeNow id={id}/>
    </div>
    <ConflictsOf id={id}/>
    <MarksOf card={card}/>
    if card.standing is not (:reference(_) | :in_conflict) {
      <Findings findings={grading.grounds(desk.survey, id)}/>
    }
    if desk.tray.pieces.size > 1 { <CompareWith id={id}/> }
  </Panel>
}

view MarksOf(card: Card) {
  :graded(grade) = card.standing else return
  marks = desk.marks.get(card.id) else return

  <ul class="marks">
    <li>
      if marks.is_confirmed() {
        <b>"Confirmed. "</b>
        "Whichever one comparison is left out, the rest still give it this grade."
      } else {
        references = marks.not_firm.map(slot => wording.reference(desk.tray, slot))
        <b>"Not confirmed. "</b>
        "It isn't firm against {wording.listed(references, "or")}: a single comparison decides which side it's on."
      }
    </li>
    for other in marks.borderline {
      <li>
        <b>"Borderline with {desk.tray.grades[other]}. "</b>
        "An answer beside {wording.reference(desk.tray, min(grade, other))} said that they look the same, or put it on the other side. That counts even if it was withdrawn."
        <ol>
          for made in borderline_answers(desk.tray, card.id, grade, other) {
            <li>
              "#{made.number} {wording.judgment(desk.tray, made)}"
              if made.is_withdrawn { " " <span class="badge">"Withdrawn"</span> }
            </li>
          }
        </ol>
      </li>
    }
  </ul>
}

view CompareWith(id: PieceId) {
  live others = desk.tray.pieces.keys().filter(other => other != id)

  fn compare(other: PieceId) {
    dialogs.close()
    sitting.request(Question { left: id, right: other, purpose: :chosen })
  }

  <PiecePicker label="Compare it with another piece" choices={@others} on.pick={compare(value)}/>
}
