// All that the grader can do to a tray, short of replacing it with another.
import ./comparison { Comparison, Occasion, PieceId, Verdict }
import ./ladder
import ./piece { Piece }
import ./survey { Survey }
import ./tray { LadderChange, Tray, is_carried_out, keeps_answers, overrules }

pub type Change =
  | add_pieces(List<Piece>)
  | describe_piece(id: PieceId, piece: Piece)
  | delete_piece(PieceId)
  | record(left: PieceId, right: PieceId, verdict: Verdict, occasion: Occasion)
  | set_withdrawn(number: Int, is_withdrawn: Bool)
  | change_ladder(LadderChange)

pub fn changed(before: Tray, change: Change) -> Tray {
  // No change loses a comparison, and a piece goes only if it's the one that's being deleted.
  claim if succeeds {
    keeps_answers(before.comparisons, result.comparisons)
      and every id, _ in before.pieces { result.pieces.has(id) or change == :delete_piece(id) }
  }

  // Only an answer adds to the log, and only that or a withdrawal touches it at all.
  claim if succeeds {
    match change {
      :record(left, right, verdict, occasion) => {
        result.comparisons.last()
            == Comparison { number: before.comparisons.size + 1, left, right, verdict, occasion }
          and overrules(before.comparisons, result.comparisons)
      }
      :set_withdrawn(number, is_withdrawn) => result.comparisons == before.comparisons.map(made => {
        if made.number == number { Comparison { ..made, is_withdrawn } } else { made }
      })
      else => result.comparisons == before.comparisons
    }
  }

  // A comparison names its pieces by id, so no change may touch a card that it isn't about.
  claim if succeeds {
    match change {
      :add_pieces(added) => {
        (every id, piece in before.pieces { result.pieces.get(id) == piece })
          and result.pieces.values() == before.pieces.values() + added
      }
      :describe_piece(id, piece) => every other: PieceId {
        result.pieces.get(other) == if other == id { some(piece) } else { before.pieces.get(other) }
      }
      :delete_piece(id) => every other: PieceId {
        result.pieces.get(other) == if other == id { none } else { before.pieces.get(other) }
      }
      else => identical(result.pieces, before.pieces)
    }
  }

  claim if change is :record(left, right, _, _) {
    succeeds == (left != right and before.pieces.has(left) and before.pieces.has(right))
  }

  // A change to the ladder is made if it's allowed, and lists what it unsettles.
  claim if change is :change_ladder(wanted) {
    succeeds == before.allows(wanted)
      and if succeeds {
        is_carried_out(before, wanted, result)
          and identical(result.pieces, before.pieces)
          and ladder.lists_the_unsettled(Survey(before), Survey(result))
      }
  }

  // Any other leaves the ladder alone, and a piece stays listed until it has a place or is deleted.
  claim if succeeds and change is not :change_ladder(_) {
    result.grades == before.grades
      and result.references == before.references
      and every id: PieceId {
        is_waiting = result.pieces.has(id) and not ladder.has_place(Survey(result), id)
        result.unsettled.get(id) == if is_waiting { before.unsettled.get(id) } else { none }
      }
  }

  var tray = copy before
  match change {
    :add_pieces(pieces) => for piece in pieces { tray.add_piece(piece) }
    :describe_piece(id, piece) => tray.describe_piece(id, piece)
    :delete_piece(id) => tray.delete_piece(id)
    :record(left, right, verdict, occasion) => tray.record(left, right, verdict, occasion)
    :set_withdrawn(number, is_withdrawn) => tray.set_withdrawn(number, is_withdrawn)
    :change_ladder(wanted) => {
      ladder.apply(edit tray, wanted)
      return tray
    }
  }

  ladder.settle(edit tray)
  tray
}

// A change names things by number, so one that she chose while looking at `seen` may mean something
// else in a newer tray. An answer still stands if its two pieces are the ones that she held.
pub fn is_as_meant(change: Change, seen: Tray, newest: Tray) -> Bool {
  :record(left, right, _, _) = change else return seen == newest
  [left, right].all(id => seen.pieces.get(id)?.label == newest.pieces.get(id)?.label)
}

// What the page forecasts for a new reference is what it then does, and each piece that was said to
// need another look is listed for one.
pub proof fn the_forecast_is_kept(before: Tray, slot: Int, reference: PieceId, after: Tray) {
  require changed(before, :change_ladder(:set_reference(slot, reference))) returns made
    and identical(made, after)

  spec foretold = ladder.forecast(Survey(before), slot, reference)
  claim ladder.came_true(foretold, Survey(before), Survey(after))
  claim every id in foretold.ungraded { after.unsettled.has(id) }

  ladder.a_forecast_comes_true(Survey(before), slot, reference, Survey(after))
}
