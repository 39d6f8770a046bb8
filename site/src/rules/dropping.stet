// What happens when a piece is dragged to a column. A drop never gives a grade by itself.
import ./chains { Chain, Link, Reach, Toward, explore, is_chain, is_strict }
import ./comparison { PieceId }
import ./grading { Finding, is_unopposed, objections, rules_out, standing_of }
import ./survey { Survey }

pub type Drop =
  | already_there
  // Nothing speaks against the grade, so the bench can test it.
  | worth_testing
  | opposed(List<Finding>)
  // The piece's own comparisons disagree, and have to be settled first.
  | in_conflict

// Whether one of the piece's own comparisons rules this grade out, with the help of a chain of
// other pieces' that joins it to the reference in this slot.
spec fn speaks_against(
  survey: Survey,
  own: Link,
  rest: [Link],
  slot: Int,
  id: PieceId,
  grade: Int,
) -> Bool {
  survey.tray.references.get(slot) is some(some(reference))
    and survey.trusted.has(own)
    and (every link in rest { not link.comparison.involves(id) })
    and if slot < grade {
      own.from == id and is_chain(rest, survey.trusted, own.to, reference)
    } else {
      own.to == id
        and is_chain(rest, survey.trusted, reference, own.from)
        and (own.is_strict() or is_strict(rest))
    }
}

spec fn shows_all_against(shown: [Finding], survey: Survey, id: PieceId, grade: Int) -> Bool {
  every slot in 0..survey.tray.references.size {
    every own in survey.trusted {
      every rest: Chain {
        if speaks_against(survey, own, rest, slot, id, grade) {
          any found in shown { rests_on(found) == own.comparison.number }
        }
      }
    }
  }
}

pub fn judge_drop(survey: Survey, id: PieceId, grade: Int) -> Drop {
  claim (result == :in_conflict) == survey.is_in_conflict(id)
  claim (result is :opposed(_))
    == not (survey.is_in_conflict(id) or is_unopposed(survey, id, grade))
  claim if result is :opposed(findings) {
    not findings.is_empty()
      and every found in findings { rules_out(survey, found.chain, found.slot, id, grade) }
  }

  // Each of the piece's own comparisons that speaks against the drop is shown.
  claim if result is :opposed(findings) { shows_all_against(findings, survey, id, grade) }
  claim if result is :opposed(findings) { covers(findings, objections(survey, id, grade)) }
  claim (result == :already_there) == (standing_of(survey, id) == :graded(grade))

  if survey.is_in_conflict(id) { return :in_conflict }
  against = objections(survey, id, grade)
  if not against.is_empty() {
    return :opposed(without_echoes(against + objections_by_comparison(survey, id, grade)))
  }

  if standing_of(survey, id) == :graded(grade) { :already_there } else { :worth_testing }
}

// `objections` has just one chain for each reference, but a repeat, or a comparison with a third
// piece, can say the same thing again. This has a chain for each.
fn objections_by_comparison(survey: Survey, id: PieceId, grade: Int) -> List<Finding> {
  claim every found in result { rules_out(survey, found.chain, found.slot, id, grade) }
  claim shows_all_against(result, survey, id, grade)

  var all = List<Finding>()
  for slot in 0..survey.tray.references.size {
    all.append(objections_from(survey, slot, id, grade))
  }

  all
}

fn objections_from(survey: Survey, slot: Int, id: PieceId, grade: Int) -> List<Finding> {
  claim every found in result { rules_out(survey, found.chain, found.slot, id, grade) }
  claim every own in survey.trusted {
    every rest: Chain {
      if speaks_against(survey, own, rest, slot, id, grade) {
        any found in result { rests_on(found) == own.comparison.number }
      }
    }
  }

  reference = survey.tray.references[slot] else return []
  is_beyond = slot >= grade
  toward: Toward = if is_beyond { :opaque } else { :clear }

  // Leaving the piece's own links out of the search stops a chain from doubling back through it.
  others = survey.trusted.filter(link => not link.comparison.involves(id))
  reach = explore(others, reference, toward)

  prove every own in survey.trusted {
    every rest: Chain {
      if speaks_against(survey, own, rest, slot, id, grade) { leads_on(own, reach, id, is_beyond) }
    }
  } by {
    end = if is_beyond { own.from } else { own.to }
    if speaks_against(survey, own, rest, slot, id, grade) {
      chains.nothing_is_missed(reach, rest, others, reference, toward, end)
    }
  }

  var findings = List<Finding>()
  for at, own in survey.trusted {
    invariant every found in findings { rules_out(survey, found.chain, found.slot, id, grade) }
    invariant every done in survey.trusted[..at] {
      if leads_on(done, reach, id, is_beyond) {
        any found in findings { rests_on(found) == done.comparison.number }
      }
    }

    if not leads_on(own, reach, id, is_beyond) { continue }
    chain = if is_beyond { reach[own.from] + [own] } else { [own] + reach[own.to] }
    prove rules_out(survey, chain, slot, id, grade)
    findings.push(Finding { slot, is_beyond, chain })
  }

  findings
}

// Whether this is one of the piece's own links, and joins it to a chain that the search has found.
fn leads_on(own: Link, reach: Reach, id: PieceId, is_beyond: Bool) -> Bool {
  if not is_beyond { return own.from == id and reach.has(own.to) }
  own.to == id and reach.get(own.from) is some(rest) and (own.is_strict() or is_strict(rest))
}

// The piece is at the cloudy end of a chain that puts it beyond a reference, or else the clear end.
spec fn rests_on(found: Finding) -> Int? {
  if found.chain.is_empty() { return none }
  found.chain[if found.is_beyond { found.chain.size - 1 } else { 0 }].comparison.number
}

spec fn covers(shown: [Finding], all: [Finding]) -> Bool {
  every found in all {
    any other in shown { rests_on(other) == rests_on(found) }
  }
}

// One comparison can speak against several references, by way of the ladder. It's shown once, with
// its shortest chain.
fn without_echoes(findings: [Finding]) -> List<Finding> {
  claim result.is_empty() == findings.is_empty() and every found in result { findings.has(found) }
  claim covers(result, findings)

  var kept = List<Finding>()
  for found in findings.sorted_by(found => found.chain.size) {
    if not kept.any(other => own_comparison(other) == own_comparison(found)) { kept.push(found) }
  }

  kept
}

// The number of the comparison at the piece's own end of the chain.
fn own_comparison(found: Finding) -> Int? {
  link = try if found.is_beyond { found.chain.last() } else { found.chain.first() }
  link.comparison.number
}
