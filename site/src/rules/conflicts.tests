import ./chains { links_of }
import ./helpers { judged, numbers }

fn conflicts_in(script: Str) -> List<List<Int>> {
  find_conflicts(links_of(judged(script))).map(circle => numbers(circle))
}

test "judgments that fit together have no conflict" {
  expect conflicts_in(each("", "1<2 2>1", "1<2 2<3 1<3", "1=2 2=3 3=1", "1=2 2<3 1<3")).is_empty()
}

test "a pair that's judged two ways is a conflict" {
  expect conflicts_in(each("1<2 2<1", "1<2 1=2", "1=2 1>2")) == [[1, 2]]
}

test "a circle is a conflict, which lists just the comparisons on it" {
  expect conflicts_in("1<2 5<1 2<3 3<6 3<1") == [[1, 3, 5]]
  expect conflicts_in("1=2 2=3 1<3") == [[2, 1, 3]]
}

test "giving a troublesome answer again, or building on it, adds no conflict" {
  expect conflicts_in("1<2 2<1 1>2 1<3 3<2") == [[1, 2]]
}

test "one slip is in several conflicts if several later answers contradict it" {
  expect conflicts_in("1<2 2<3 3<4 5<1 5>2 5>3 5>4").map(circle => circle.has(4))
    == [true, true, true]
}

test "an answer that's given again is no conflict, unless it changes to or from a tie" {
  expect conflicts_in(each("1<2 2<3 3<4 2<3", "1<2 2=3 3<4 3=2")).is_empty()
  expect conflicts_in(each("1<2 2<3 3<4 2=3", "1<2 2=3 3<4 2<3")) == [[2, 4]]
}

test "separate slips are separate conflicts" {
  expect conflicts_in("1<2 3<4 4<3 2<1") == [[2, 3], [1, 4]]
}

test "a slip is reported even if its circle runs through pieces that are in a conflict already" {
  expect conflicts_in("1<2 2<1 1<3 3<4 4<1") == [[1, 2], [3, 4, 5]]
}

type Small = Int where 0 <= it <= 3
type Answers = List<(Small, Small, comparison.Verdict)>

fn numbered(answers: Answers) -> List<Comparison> {
  var comparisons = List<Comparison>()
  for (left, right, verdict) in answers {
    if left == right { continue }
    comparisons.push(Comparison { number: comparisons.size + 1, left, right, verdict })
  }

  comparisons
}

// The model tries every way to rank four pieces, and knows nothing of chains.
fn fits_a_ranking(comparisons: [Comparison]) -> Bool {
  for ranking in 0..256 {
    ranks = [ranking % 4, ranking / 4 % 4, ranking / 16 % 4, ranking / 64]
    if comparisons.all(made => {
      made.verdict == helpers.honest_verdict(ranks[made.left], ranks[made.right])
    }) {
      return true
    }
  }

  false
}

test "there's a conflict just when no ranking fits" (answers: Answers) {
  comparisons = numbered(answers)
  expect find_conflicts(links_of(comparisons)).is_empty() == fits_a_ranking(comparisons)
}

test "a ranking fits what's left when the pairs in the conflicts are set aside" (answers: Answers) {
  comparisons = numbered(answers)
  listed = find_conflicts(links_of(comparisons)).flat_map(circle => circle)
  left_over = comparisons.filter(made => {
    not listed.any(link => Set.of([link.from, link.to]) == Set.of([made.left, made.right]))
  })

  expect fits_a_ranking(left_over)
}

test "no ranking fits a conflict, but one does without any one of its answers" (answers: Answers) {
  for circle in find_conflicts(links_of(numbered(answers))) {
    listed = circle.map(link => link.comparison)
    expect not fits_a_ranking(listed)
    for doubted in listed {
      expect fits_a_ranking(listed.filter(made => made != doubted))
    }
  }
}
