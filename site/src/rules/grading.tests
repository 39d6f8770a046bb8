// In these trays the references are 1, 2, 3 and 4, and the piece that's being graded is 5.
import ./helpers { numbers, tray_with }

fn standing_after(script: Str) -> Standing { standing_of(Survey(tray_with(script)), 5) }

test "a piece has no grade until it's known to lie between two neighboring references" {
  expect standing_after("") == :open(0, 4)
  expect standing_after("5>2") == :open(2, 4)
  expect standing_after("5>2 5<4") == :open(2, 3)
  expect standing_after("5>2 5<4 5<3") == :graded(2)
}

test "the grades at the ends need only one reference" {
  expect standing_after("5<1") == :graded(0)
  expect standing_after("5>4") == :graded(4)
}

test "a piece that looks like a reference takes the clearer grade, once the ladder is known" {
  expect standing_after("5=3") == :open(0, 2)
  expect standing_after("5=3 2<3") == :graded(2)
}

test "a grade can rest on a chain through other pieces" {
  expect standing_after("2<6 6<5 5=7 7<3") == :graded(2)
}

test "a conflict takes the grade from its own pieces, and from no others" {
  survey = Survey(tray_with("1<2 2<3 6>1 6<2 5>3 5<4 5<1"))
  expect standing_of(survey, 5) == :in_conflict
  expect standing_of(survey, 6) == :graded(1)
  expect standing_of(survey, 2) == :reference(1)
}

test "two conflicts each hold back the pieces on their own circle, and not one that's beside them" {
  survey = Survey(tray_with("5<1 5>1 6<7 7<8 8<6 9<6 9<5 9<1"))
  expect survey.tray.pieces.keys().filter(id => standing_of(survey, id) == :in_conflict)
    == [5, 6, 7, 8]
  expect standing_of(survey, 9) == :graded(0)
  expect numbers(survey.trusted) == [6, 7, 8]
}

test "a disputed comparison holds up no grade, even if it was made twice" {
  expect standing_after("5<6 6<1 6<1") == :graded(0)
  expect standing_after("5<6 6<1 6<1 6>1") == :open(0, 4)
}

test "a piece between references that are out of order gets neither of its two grades" {
  expect standing_after("5<1 5>2 5<3") == :stranded
}

test "an empty slot bounds nothing" {
  var tray = tray_with("5>2 5<3")
  tray.change_ladder(:set_reference(2, none))
  expect standing_of(Survey(tray), 5) == :open(2, 4)
}

test "the objections to a grade are the comparisons that it would contradict" {
  survey = Survey(tray_with("5>2 5<3 1<2"))
  expect objections(survey, 5, 2).is_empty()
  expect objections(survey, 5, 3).map(found => numbers(found.chain)) == [[2]]
  expect objections(survey, 5, 0).map(found => numbers(found.chain)) == [[3, 1], [1]]
  expect grounds(survey, 5).map(found => (found.slot, found.is_beyond)) == [(1, true), (2, false)]
}
