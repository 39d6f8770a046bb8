// Lays a tray's pieces out as the page shows them.
import ./comparison { PieceId }
import ./grading { Standing, standing_of }
import ./piece { Piece }
import ./survey { Survey }

pub data Card { key id: PieceId, piece: Piece, standing: Standing }

pub data Board {
  references: List<Card?>,
  // There's a column for each grade, from clear to opaque.
  columns: List<List<Card>>,
  ungraded: List<Card>,
}

pub fn card_of(survey: Survey, id: PieceId) -> Card? {
  Card { id, piece: try survey.tray.pieces.get(id), standing: standing_of(survey, id) }
}

spec fn Board.appearances(self, id: PieceId) -> Int {
  @references.count(card => card?.id == id)
    + @columns.sum(column => column.count(card => card.id == id))
    + @ungraded.count(card => card.id == id)
}

pub fn lay_out(survey: Survey) -> Board {
  // Each piece appears exactly once, and nothing else appears.
  claim every id: PieceId {
    result.appearances(id) == if survey.tray.pieces.has(id) { 1 } else { 0 }
  }

  claim result.columns.size == survey.tray.grades.size
  claim every grade, column in result.columns {
    every card in column { standing_of(survey, card.id) == :graded(grade) }
  }

  claim every card in result.ungraded { standing_of(survey, card.id) is not :graded(_) }
  claim result.references.map(card => card?.id) == survey.tray.references

  var board = Board {
    references: reference_cards(survey),
    columns: List.filled(survey.tray.grades.size, List<Card>()),
    ungraded: [],
  }

  for id, piece in survey.tray.pieces {
    invariant every other: PieceId {
      is_done = survey.tray.pieces.has(other) and not _rest.has(other)
      board.appearances(other) == if is_done or survey.tray.is_reference(other) { 1 } else { 0 }
    }

    board.add(Card { id, piece, standing: standing_of(survey, id) })
  }

  board
}

fn Board.add(edit self, card: Card) {
  match card.standing {
    :reference(_) => {}
    :graded(grade) => @columns[grade].push(card)
    else => @ungraded.push(card)
  }
}

fn reference_cards(survey: Survey) -> List<Card?> {
  claim result.map(card => card?.id) == survey.tray.references
  claim every id: PieceId {
    result.count(card => card?.id == id) == if survey.tray.is_reference(id) { 1 } else { 0 }
  }

  var cards = List<Card?>()
  for slot, reference in survey.tray.references {
    invariant every id: PieceId {
      cards.count(card => card?.id == id)
        == if survey.tray.references[..slot].has(some(id)) { 1 } else { 0 }
    }

    cards.push(if reference is some(id) { card_of(survey, id) } else { none })
  }

  cards
}
