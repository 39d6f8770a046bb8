// The board: a column for each grade, the references between them, and the ungraded pieces below.
import /site/src/desk
import /site/src/dialogs
import /site/src/rules/board { Card }
import /site/src/sitting
import /site/src/wording
import ./stone { Stone, cloudiness_on_board }

pub view GradingBoard() {
  <div class="ladder">
    for grade, name in desk.tray.grades key grade {
      <GradeColumn grade={grade} name={name}/>
      if desk.board.references.get(grade) is some(card) { <Reference slot={grade} card={card}/> }
    }
  </div>
  <section class="ungraded">
    <h2>"To grade " <span class="count">{desk.board.ungraded.size}</span></h2>
    <ul class="tiles">
      for card in desk.board.ungraded { <li><Tile card={card}/></li> }
    </ul>
  </section>
}

view GradeColumn(grade: Int, name: Str) {
  live cards = desk.board.columns.get(grade) else []

  <section
    class="grade"
    class.ruled-out={sitting.is_possible(grade) == false}
    data-grade={grade}
    style.--milk="{100 * grade / desk.tray.references.size}%"
  >
    <h2>{name} " " <span class="count">{@cards.size}</span></h2>
    <ul class="tiles">
      for card in @cards { <li><Tile card={card}/></li> }
    </ul>
  </section>
}

view Reference(slot: Int, card: Card?) {
  <div class="divider">
    <button
      class="plain reference"
      class.on-bench={card is some(chosen) and sitting.is_on_bench(chosen.id)}
    >
      if card is some(chosen) {
        <Stone card={chosen} cloudiness={cloudiness_on_board(chosen, desk.tray.grades.size)}/>
        <span class="label">{chosen.piece.label}</span>
      }
    </button>
  </div>
}

view Tile(card: Card) {
  <button
    class="plain tile"
    class.in-conflict={card.standing == :in_conflict}
    class.on-bench={sitting.is_on_bench(card.id)}
    aria-label="{card.piece.label}, {wording.standing(desk.tray, card.standing)}"
    on.click={dialogs.open(:piece(card.id))}
  >
    <Stone card={card} cloudiness={cloudiness_on_board(card, desk.tray.grades.size)}/>
    <span class="label">{card.piece.label}</span>
    if card.standing is not :graded(_) {
      <small>{wording.standing(desk.tray, card.standing)}</small>
    }
  </button>
}
