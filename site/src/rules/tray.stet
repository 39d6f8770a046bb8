// A tray is all that's saved: the pieces, the ladder of grades, and the log of comparisons. Only
// the methods here can change one.
import json { Json }
import unicode
import ./comparison { Comparison, Occasion, PieceId, Verdict, contradicts }
import ./piece { Name, Piece }

pub const max_grades = 7

pub type Refusal =
  | no_such_piece
  | label_taken
  | name_taken
  | already_a_reference
  | in_use
  | no_such_place

// Where a piece stood before the ladder changed. A grade is kept by name, since it may be gone.
pub type FormerPlace = grade(Text) | reference(slot: Int)

pub type Tray {
  pub readonly pieces: Map<PieceId, Piece>,
  // These run from clear to opaque, and reference i stands between grade i and grade i + 1. A
  // reference is none until a piece has been chosen for it.
  pub readonly grades: List<Name>,
  pub readonly references: List<PieceId?>,
  pub readonly comparisons: List<Comparison>,
  // The pieces that a change to the ladder has left without a grade.
  pub readonly unsettled: Map<PieceId, FormerPlace>,
  next_id: PieceId,
}
  claim every id, _ in @pieces { id < @next_id }
  claim 2 <= @grades.size <= max_grades and @references.size == @grades.size - 1
  claim every reference in @references {
    if reference is some(id) { @pieces.has(id) }
  }
  // No piece is two references at once.
  // allow(slow-guard): There are fewer references than max_grades.
  claim every i, one in @references {
    every j, other in @references { i == j or one is none or one != other }
  }
  claim every i, made in @comparisons {
    made.number == i + 1 and @pieces.has(made.left) and @pieces.has(made.right)
  }
  claim has_distinct_labels(@pieces)
  // No two grades have the same name.
  // allow(slow-guard): There are at most max_grades.
  claim every i, one in @grades {
    every j, other in @grades { i == j or unicode.trim(one) != unicode.trim(other) }
  }
  claim every id, _ in @unsettled { @pieces.has(id) }
  claim every method { keeps_answers(old @comparisons, @comparisons) }

pub Tray is Json

// Whether every comparison is still in the log, with its pieces and its answer. It may have been
// withdrawn or restored.
pub spec fn keeps_answers(before: [Comparison], after: [Comparison]) -> Bool {
  before.size <= after.size and every i, made in before {
    after[i] == Comparison { ..made, is_withdrawn: after[i].is_withdrawn }
  }
}

// The grader tells pieces apart by their labels, so "ba-1" and "BA-1" count as the same. This is
// tested of every tray that's read, so each key is worked out just once.
spec fn has_distinct_labels(pieces: Map<PieceId, Piece>) -> Bool {
  keys = pieces.values().map(piece => unicode.name_key(piece.label))
  every i in 0..keys.size {
    every j in 0..i { keys[i] != keys[j] }
  }
}

pub fn Tray.new() -> Tray {
  Tray {
    pieces: Map(),
    grades: ["Clear", "Hazy", "Cloudy", "Milky", "Opaque"],
    references: [none, none, none, none],
    comparisons: [],
    unsettled: Map(),
    next_id: 1,
  }
}

pub fn Tray.is_reference(self, id: PieceId) -> Bool { @references.has(some(id)) }

pub fn Tray.has_grade(self, name: Str) -> Bool {
  claim result == any known in @grades { unicode.trim(known) == unicode.trim(name) }

  @grades.any(known => unicode.trim(known) == unicode.trim(name))
}

pub fn Tray.find_label(self, label: Str) -> PieceId? {
  claim if result is some(id) {
    @pieces.get(id) is some(piece) and unicode.name_key(piece.label) == unicode.name_key(label)
  } else {
    every _, piece in @pieces { unicode.name_key(piece.label) != unicode.name_key(label) }
  }

  wanted = unicode.name_key(label)
  for id, piece in @pieces {
    if unicode.name_key(piece.label) == wanted { return id }
  }

  none
}

pub fn Tray.add_piece(edit self, piece: Piece) -> ignorable PieceId {
  claim @comparisons == old @comparisons
  claim every id, known in old @pieces { @pieces.get(id) == known }
  claim succeeds == ((old self).find_label(piece.label) is none)
  claim if succeeds { @pieces.get(result) == piece }

  if @find_label(piece.label) is not none { fail Refusal.label_taken }
  @pieces[@next_id] = piece
  @next_id += 1
  @next_id - 1
}

pub fn Tray.describe_piece(edit self, id: PieceId, piece: Piece) {
  claim @comparisons == old @comparisons
  claim succeeds == (old @pieces.has(id) and ((old self).find_label(piece.label) else id) == id)
  claim if succeeds { @pieces.get(id) == piece }
  claim every other: PieceId {
    other == id or @pieces.get(other) == (old @pieces).get(other)
  }

  if not @pieces.has(id) { fail Refusal.no_such_piece }
  if @find_label(piece.label) is some(owner) and owner != id { fail Refusal.label_taken }
  @pieces[id] = piece
}

// Other grades may rest on a piece's comparisons, so only a piece that has none can be deleted.
pub fn Tray.can_delete(self, id: PieceId) -> Bool {
  not @is_reference(id) and not @comparisons.any(made => made.involves(id))
}

pub fn Tray.delete_piece(edit self, id: PieceId) {
  claim @comparisons == old @comparisons
  claim every other, known in old @pieces { other == id or @pieces.get(other) == known }
  claim succeeds == (old self).can_delete(id) and (fails or not @pieces.has(id))

  if not @can_delete(id) { fail Refusal.in_use }
  @pieces.retain((other, _) => other != id)
  @unsettled.retain((other, _) => other != id)
}

// Whether one answer has been added, and has withdrawn just what it should. For a second look,
// that's each answer for its pair that disagrees with it, and for any other it's nothing.
pub spec fn overrules(before: [Comparison], after: [Comparison]) -> Bool {
  after.size == before.size + 1 and every i, made in before {
    latest = after[before.size]
    after[i].is_withdrawn
      == (made.is_withdrawn or (latest.occasion == :second_look and contradicts(made, latest)))
  }
}

pub fn Tray.record(edit self, left: PieceId, right: PieceId, verdict: Verdict, occasion: Occasion) {
  claim succeeds == (left != right and @pieces.has(left) and @pieces.has(right))
  claim if succeeds {
    @comparisons.last()
      == Comparison { number: old @comparisons.size + 1, left, right, verdict, occasion }
  }

  // Tray's own claim, `keeps_answers`, says that nothing else about an earlier answer changes.
  claim if fails { identical(self, old self) } else { overrules(old @comparisons, @comparisons) }

  if left == right or not @pieces.has(left) or not @pieces.has(right) { fail Refusal.no_such_piece }
  latest = Comparison { number: @comparisons.size + 1, left, right, verdict, occasion }
  if occasion == :second_look {
    for edit made in @comparisons {
      if made.is_between(left, right) and not made.agrees_with(latest) { made.is_withdrawn = true }
    }
  }

  @comparisons.push(latest)
}

// A withdrawn comparison stays in the log, and can be restored, but is no longer evidence.
pub fn Tray.set_withdrawn(edit self, number: Int, is_withdrawn: Bool) {
  claim @comparisons == (old @comparisons).map(made => {
    if made.number == number { Comparison { ..made, is_withdrawn } } else { made }
  })

  if 1 <= number <= @comparisons.size { @comparisons[number - 1].is_withdrawn = is_withdrawn }
}

// The ways to change the ladder. A slot is a position in `references`.
pub type LadderChange =
  | set_reference(slot: Int, piece: PieceId?)
  | swap_references(slot: Int, other: Int)
  | split_grade(grade: Int, new_name: Name)
  | merge_grades(slot: Int)
  | rename_grade(grade: Int, name: Name)

pub spec fn Tray.allows(self, change: LadderChange) -> Bool {
  slots = @references.size
  match change {
    :set_reference(slot, none) => 0 <= slot < slots
    :set_reference(slot, some(id)) =>
      0 <= slot < slots and @pieces.has(id) and not @references.has(some(id))
    :swap_references(slot, other) => 0 <= slot < slots and 0 <= other < slots
    :split_grade(grade, name) =>
      0 <= grade <= slots and @grades.size < max_grades and not @has_grade(name)
    :merge_grades(slot) => 0 <= slot < slots and @grades.size > 2
    :rename_grade(grade, name) => 0 <= grade <= slots and not @has_grade(name)
  }
}

// Whether the ladder of `after` is that of `before`, with this change and no other.
pub spec fn is_carried_out(before: Tray, change: LadderChange, after: Tray) -> Bool {
  (grades, references) = (before.grades, before.references)
  before.allows(change) and match change {
    :set_reference(slot, piece) => {
      after.grades == grades and after.references == references.with_item_at(slot, piece)
    }
    :swap_references(slot, other) => {
      after.grades == grades
        and after.references
          == references.with_item_at(slot, references[other]).with_item_at(other, references[slot])
    }
    :split_grade(grade, new_name) => {
      after.grades == grades[..grade + 1] + [new_name] + grades[grade + 1..]
        and after.references == references[..grade] + [none] + references[grade..]
    }
    :merge_grades(slot) => {
      after.grades == grades.without(slot + 1) and after.references == references.without(slot)
    }
    :rename_grade(grade, name) => {
      after.grades == grades.with_item_at(grade, name) and after.references == references
    }
  }
}

pub fn Tray.change_ladder(edit self, change: LadderChange) {
  // However the ladder changes, every comparison and every piece is kept as it was.
  claim @comparisons == old @comparisons and identical(@pieces, old @pieces)
  claim succeeds == (old self).allows(change)
  claim if fails { identical(self, old self) } else { is_carried_out(old self, change, self) }

  slots = @references.size
  match change {
    :set_reference(slot, piece) if 0 <= slot < slots => {
      if piece is some(id) {
        if not @pieces.has(id) { fail Refusal.no_such_piece }
        if @is_reference(id) { fail Refusal.already_a_reference }
      }

      @references[slot] = piece
    }
    :swap_references(slot, other) if 0 <= slot < slots and 0 <= other < slots => {
      @references.swap(slot, other)
    }
    :split_grade(grade, new_name) if 0 <= grade < @grades.size < max_grades => {
      if @has_grade(new_name) { fail Refusal.name_taken }
      @grades.insert(grade + 1, new_name)
      @references.insert(grade, none)
    }
    :merge_grades(slot) if 0 <= slot < slots and slots > 1 => {
      _ = @grades.remove(slot + 1)
      _ = @references.remove(slot)
    }
    :rename_grade(grade, name) if 0 <= grade < @grades.size => {
      if @has_grade(name) { fail Refusal.name_taken }
      @grades[grade] = name
    }
    else => fail Refusal.no_such_place
  }
}

pub fn Tray.set_unsettled(edit self, take unsettled: Map<PieceId, FormerPlace>) {
  proved require every id, _ in unsettled { @pieces.has(id) }

  @unsettled = unsettled
}
