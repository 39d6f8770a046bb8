// What happens when a piece is dragged to a column. A drop never gives a grade by itself.
import ./chains { Chain, Link, is_chain, is_strict }
import ./comparison { PieceId }
import ./grading { Finding, is_unopposed, objections, rules_out, standing_of }
import ./survey { Survey }

pub type Drop =
  | already_there
  // Nothing speaks against the grade, so the bench can test it.
  | worth_testing
  | opposed(List<Finding>)
  // The piece's own comparisons disagree, and have to be settled first.
  | in_conflict

// Whether one of the piece's own comparisons rules this grade out, with the help of a chain of
// other pieces' that joins it to the reference in this slot.
spec fn speaks_against(
  survey: Survey,
  own: Link,
  rest: [Link],
  slot: Int,
  id: PieceId,
  grade: Int,
) -> Bool {
  survey.tray.references.get(slot) is some(some(reference))
    and survey.trusted.has(own)
    and (every link in rest { not link.comparison.involves(id) })
    and if slot < grade {
      own.from == id and is_chain(rest, survey.trusted, own.to, reference)
    } else {
      own.to == id
        and is_chain(rest, survey.trusted, reference, own.from)
        and (own.is_strict() or is_strict(rest))
    }
}

spec fn shows_all_against(shown: [Finding], survey: Survey, id: PieceId, grade: Int) -> Bool {
  every slot in 0..survey.tray.references.size {
    every own in survey.trusted {
      every rest: Chain {
        if speaks_against(survey, own, rest, slot, id, grade) {
          any found in shown { rests_on(found) == own.comparison.number }
        }
      }
    }
  }
}

pub fn judge_drop(survey: Survey, id: PieceId, grade: Int) -> Drop {
  claim (result == :in_conflict) == survey.is_in_conflict(id)
  claim (result is :opposed(_))
    == not (survey.is_in_conflict(id) or is_unopposed(survey, id, grade))
  claim if result is :opposed(findings) {
    not findings.is_empty()
      and every found in findings { rules_out(survey, found.chain, found.slot, id, grade) }
  }

  // Each of the piece's own comparisons that speaks against the drop is shown.
  claim if result is :opposed(findings) { shows_all_against(findings, survey, id, grade) }
  claim if result is :opposed(findings) { covers(findings, objections(survey, id, grade)) }
  claim (result == :already_there) == (standing_of(survey, id) == :graded(grade))

  if survey.is_in_conflict(id) { return :in_conflict }
  against = objections(survey, id, grade)
  if not against.is_empty() { return :opposed(without_echoes(against)) }
  if standing_of(survey, id) == :graded(grade) { :already_there } else { :worth_testing }
}

// The piece is at the cloudy end of a chain that puts it beyond a reference, or else the clear end.
spec fn rests_on(found: Finding) -> Int? {
  if found.chain.is_empty() { return none }
  found.chain[if found.is_beyond { found.chain.size - 1 } else { 0 }].comparison.number
}

spec fn covers(shown: [Finding], all: [Finding]) -> Bool {
  every found in all {
    any other in shown { rests_on(other) == rests_on(found) }
  }
}

// One comparison can speak against several references, by way of the ladder. It's shown once, with
// its shortest chain.
fn without_echoes(findings: [Finding]) -> List<Finding> {
  claim result.is_empty() == findings.is_empty() and every found in result { findings.has(found) }
  claim covers(result, findings)

  var kept = List<Finding>()
  for found in findings.sorted_by(found => found.chain.size) {
    if not kept.any(other => own_comparison(other) == own_comparison(found)) { kept.push(found) }
  }

  kept
}

// The number of the comparison at the piece's own end of the chain.
fn own_comparison(found: Finding) -> Int? {
  link = try if found.is_beyond { found.chain.last() } else { found.chain.first() }
  link.comparison.number
}
