// The board: a column for each grade, the references between them, and the ungraded pieces below.
import icons { Icon }
import extra/sortable
import widgets/toasts
import /site/src/desk
import /site/src/dialogs
import /site/src/rules/board { Card }
import /site/src/rules/comparison { PieceId }
import /site/src/rules/dropping { judge_drop }
import /site/src/rules/questions { Focus }
import /site/src/shelves
import /site/src/sitting
import /site/src/wording
import ./stone { Stone }

// A lane's index is its grade, and the ungraded pieces come last.
live lanes = desk.board.columns + [desk.board.ungraded]

pub view GradingBoard() {
  live dragging = sortable.board(
    @lanes,
    card => card.id,
    card => card.piece.label,
    flow: :across,
    on.move: drop(value),
  )

  <div class="ladder">
    for grade, name in desk.tray.grades key grade {
      <GradeColumn dragging={@dragging} grade={grade} name={name}/>
      if desk.board.references.get(grade) is some(card) { <Reference slot={grade} card={card}/> }
    }
  </div>
  <section class="ungraded">
    <header>
      <h2>"To grade " <span class="count">{desk.board.ungraded.size}</span></h2>
      <p>{hint()}</p>
      if shelves.showing == :own {
        <button class="small" on.click={dialogs.open(:add_pieces)}>
          <Icon name={icons.plus}/>"Add pieces"
        </button>
      }
    </header>
    <Lane dragging={@dragging} index={desk.board.columns.size} label="To grade"/>
  </section>
}

fn hint() -> Str {
  if desk.tray.pieces.is_empty() {
    "New pieces wait here."
  } else if desk.board.ungraded.is_empty() {
    "Nothing is waiting. Click a piece to see why it has its grade."
  } else {
    "Drag a piece to a column to test a hunch, or click it for its evidence."
  }
}

fn drop(move: sortable.Move<PieceId>) {
  (id, grade) = (move.id, move.to.list)
  if move.from.list == grade {
    return toasts.show("Pieces stay in the order that they were added.")
  }

  // Only a change in the evidence takes a grade away, and the piece's card has that evidence.
  if grade == desk.board.columns.size { return dialogs.open(:piece(id)) }

  match judge_drop(desk.survey, id, grade) {
    :already_there => {}
    :opposed(_) | :in_conflict => dialogs.open(:objection(id, grade))
    :worth_testing => test_hunch(id, grade)
  }
}

fn test_hunch(id: PieceId, grade: Int) {
  if questions.placing(desk.survey, id) is none {
    toasts.show("{desk.label(id)} is away, or needs a reference that's away or not yet chosen.")
  } else {
    sitting.take_up(Focus { piece: id, hunch: grade })
  }
}

view GradeColumn(dragging: sortable.board<Card, PieceId>, grade: Int, name: Str) {
  // The shading is for the piece that's being dragged, or else for the one on the bench.
  live dragged = dragging.planned?.id
  live is_ruled_out = if @dragged is some(id) {
    judge_drop(desk.survey, id, grade) is :opposed(_) | :in_conflict
  } else {
    sitting.is_possible(grade) == false
  }

  <section
    class="grade"
    class.ruled-out={@is_ruled_out}
    data-grade={grade}
    style.--milk="{100 * grade / desk.tray.references.size}%"
  >
    <h2>
      <button
        class="plain"
        data-tip="Rename, split or merge"
        on.click={dialogs.open(:grade(grade))}
      >
        {name}
      </button>
      " "
      <span class="count">{desk.board.columns.get(grade)?.size else 0}</span>
    </h2>
    <Lane dragging={dragging} index={grade} label={name}/>
  </section>
}

view Lane(dragging: sortable.board<Card, PieceId>, index: Int, label: Str) {
  <sortable.Column board={dragging} index={index} label={label} class="tiles">
    view row(card) { <Tile card={card}/> }
  </sortable.Column>
}

view Reference(slot: Int, card: Card?) {
  if slot >= desk.tray.references.size { return }

  boundary = wording.boundary(desk.tray, slot)

  <div class="divider">
    if card is some(chosen) {
      <button
        class="plain reference"
        class.on-bench={sitting.is_on_bench(chosen.id)}
        aria-label="{chosen.piece.label}, the reference between {boundary}"
        data-tip="{chosen.piece.label}, the reference between {boundary}"
        on.click={dialogs.open(:reference(slot))}
      >
        <Stone card={chosen}/>
        <span class="label">{chosen.piece.label}</span>
      </button>
    } else {
      <button
        class="plain reference vacant"
        aria-label="Choose a reference between {boundary}"
        on.click={dialogs.open(:reference(slot))}
      >
        <Icon name={icons.plus}/>
        <small>"Choose a reference"</small>
      </button>
    }
  </div>
}

view Tile(card: Card) {
  live is_confirmed = desk.marks.get(card.id)?.is_confirmed() == true
  live borderline = wording.listed(
    desk.marks.get(card.id).map(marks => wording.borderline_grades(desk.tray, marks)) else [],
    "and",
  )

  <button
    class="plain tile"
    class.in-conflict={card.standing == :in_conflict}
    class.on-bench={sitting.is_on_bench(card.id)}
    aria-label={tile_name(card, @is_confirmed, @borderline)}
    on.click={dialogs.open(:piece(card.id))}
  >
    <Stone card={card}/>
    <span class="label">{card.piece.label}</span>
    if @is_confirmed { <small class="mark confirmed">"Confirmed"</small> }
    if not @borderline.is_empty() {
      <small class="mark borderline">"Borderline with {@borderline}"</small>
    }
    if card.piece.is_away { <small>"Away"</small> }
    if card.standing is not :graded(_) {
      <small>{wording.standing(desk.tray, card.standing)}</small>
    }
  </button>
}

// What a screen reader calls a tile.
fn tile_name(card: Card, is_confirmed: Bool, borderline: Str) -> Text {
  var name = "{card.piece.label}, {wording.standing(desk.tray, card.standing)}"
  if is_confirmed { name.add(", confirmed") }
  if not borderline.is_empty() { name.add(", borderline with {borderline}") }
  name
}
