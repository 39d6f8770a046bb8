// One piece's card: where it stands, the evidence for that, and what can be done with it.
import /site/src/desk
import /site/src/dialogs
import /site/src/rules/board { Card, card_of }
import /site/src/rules/comparison { PieceId }
import /site/src/rules/grading { Finding }
import /site/src/rules/questions { Focus, Question }
import /site/src/sitting
import /site/src/wording
import ./another_look { Conflict }
import ./evidence { Evidence }
import ./panel { Panel }
import ./piece_picker { PiecePicker }
import ./stone { Stone, cloudiness_on_board }

pub view PiecePanel(id: PieceId) {
  card = card_of(desk.survey, id) else return

  <Panel title={card.piece.label}>
    <div class="summary">
      <Stone card={card} cloudiness={cloudiness_on_board(card, desk.tray.grades.size)}/>
      <div>
        <p class="standing">{wording.standing(desk.tray, card.standing)}</p>
        <p class="muted">{card.piece.note}</p>
        if card.piece.is_away { <span class="badge">"Away"</span> }
      </div>
      <button on.click={dialogs.open(:edit_piece(id))}>"Edit"</button>
      <GradeNow id={id}/>
    </div>
    <ConflictsOf id={id}/>
    if card.standing is not (:reference(_) | :in_conflict) {
      <Findings findings={grading.grounds(desk.survey, id)}/>
    }
    if desk.tray.pieces.size > 1 { <CompareWith id={id}/> }
  </Panel>
}

pub view GradeNow(id: PieceId, hunch: Int? = none) {
  fn take_up() {
    dialogs.close()
    sitting.take_up(Focus { piece: id, hunch })
  }

  if questions.placing(desk.survey, id) is not none {
    <button class="primary" on.click={take_up()}>"Grade it now"</button>
  }
}

pub view ConflictsOf(id: PieceId) {
  for at, circle in desk.survey.conflicts key at {
    if circle.any(link => link.comparison.involves(id)) {
      <Conflict circle={circle} on.look_again={dialogs.close()}/>
    }
  }
}

pub view Findings(findings: [Finding]) {
  for at, finding in findings key at {
    <section class="finding">
      <h3>{wording.finding(desk.tray, finding)}</h3>
      <Evidence chain={finding.chain} on.look_again={dialogs.close()}/>
    </section>
  }
}

view CompareWith(id: PieceId) {
  live others = desk.tray.pieces.keys().filter(other => other != id)

  fn compare(other: PieceId) {
    dialogs.close()
    sitting.request(Question { left: id, right: other, purpose: :chosen })
  }

  <PiecePicker label="Compare it with another piece" choices={@others} on.pick={compare(value)}/>
}
