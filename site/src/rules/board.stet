// Lays a tray's pieces out as the page shows them.
import unicode
import ./comparison { PieceId }
import ./grading { Standing, standing_of }
import ./piece { Piece }
import ./survey { Survey }

pub data Card { key id: PieceId, piece: Piece, standing: Standing }

pub data Board {
  references: List<Card?>,
  // There's a column for each grade, from clear to opaque.
  columns: List<List<Card>>,
  ungraded: List<Card>,
}

pub fn card_of(survey: Survey, id: PieceId) -> Card? {
  Card { id, piece: try survey.tray.pieces.get(id), standing: standing_of(survey, id) }
}

spec fn Board.appearances(self, id: PieceId) -> Int {
  @references.count(card => card?.id == id)
    + @columns.sum(column => column.count(card => card.id == id))
    + @ungraded.count(card => card.id == id)
}

// Whether the card has its own piece's label, and says where that piece stands.
spec fn is_faithful(survey: Survey, card: Card) -> Bool {
  survey.tray.pieces.get(card.id) == card.piece and card.standing == standing_of(survey, card.id)
}

pub fn lay_out(survey: Survey) -> Board {
  // Each piece appears exactly once, and nothing else appears.
  claim every id: PieceId {
    result.appearances(id) == if survey.tray.pieces.has(id) { 1 } else { 0 }
  }

  claim result.columns.size == survey.tray.grades.size
  claim every grade, column in result.columns {
    every card in column { standing_of(survey, card.id) == :graded(grade) }
  }

  claim every card in result.ungraded { standing_of(survey, card.id) is not :graded(_) }
  claim result.references.map(card => card?.id) == survey.tray.references

  claim every column in result.columns {
    every card in column { is_faithful(survey, card) }
  }

  claim every card in result.ungraded { is_faithful(survey, card) }
  claim every place in result.references {
    if place is some(card) { is_faithful(survey, card) }
  }

  var board = Board {
    references: reference_cards(survey),
    columns: List.filled(survey.tray.grades.size, List<Card>()),
    ungraded: [],
  }

  for id, piece in survey.tray.pieces {
    invariant every other: PieceId {
      is_done = survey.tray.pieces.has(other) and not _rest.has(other)
      board.appearances(other) == if is_done or survey.tray.is_reference(other) { 1 } else { 0 }
    }

    board.add(Card { id, piece, standing: standing_of(survey, id) })
  }

  board
}

// The harm that must never happen: one label is seen in two places.
pub proof fn two_cards_never_share_a_label(survey: Survey, one: Card, other: Card) {
  require is_faithful(survey, one) and is_faithful(survey, other) and one.id != other.id
  claim unicode.name_key(one.piece.label) != unicode.name_key(other.piece.label)
}

fn Board.add(edit self, card: Card) {
  match card.standing {
    :reference(_) => {}
    :graded(grade) => @columns[grade].push(card)
    else => @ungraded.push(card)
  }
}

fn reference_cards(survey: Survey) -> List<Card?> {
  claim result.map(card => card?.id) == survey.tray.references
  claim every place in result {
    if place is some(card) { is_faithful(survey, card) }
  }

  claim every id: PieceId {
    result.count(card => card?.id == id) == if survey.tray.is_reference(id) { 1 } else { 0 }
  }

  var cards = List<Card?>()
  for slot, reference in survey.tray.references {
    invariant every id: PieceId {
      cards.count(card => card?.id == id)
        == if survey.tray.references[..slot].has(some(id)) { 1 } else { 0 }
    }

    cards.push(if reference is some(id) { card_of(survey, id) } else { none })
  }

  cards
}
