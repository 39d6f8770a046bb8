import ./chains { links_of }
import ./helpers { judged, numbers }

fn conflicts_in(script: Str) -> List<List<Int>> {
  find_conflicts(links_of(judged(script))).map(circle => numbers(circle))
}

test "judgments that fit together have no conflict" {
  expect conflicts_in(each("", "1<2 2>1", "1<2 2<3 1<3", "1=2 2=3 3=1", "1=2 2<3 1<3")).is_empty()
}

test "a pair that's judged two ways is a conflict" {
  expect conflicts_in(each("1<2 2<1", "1<2 1=2", "1=2 1>2")) == [[1, 2]]
}

test "a circle is a conflict, which lists just the comparisons on it" {
  expect conflicts_in("1<2 5<1 2<3 3<6 3<1") == [[1, 3, 5]]
  expect conflicts_in("1=2 2=3 1<3") == [[2, 1, 3]]
}

test "one slip is one conflict, however often it's made and whatever follows" {
  expect conflicts_in("1<2 2<1 1>2 1<3 3<2") == [[1, 2]]
}

test "separate slips are separate conflicts" {
  expect conflicts_in("1<2 3<4 4<3 2<1") == [[2, 3], [1, 4]]
}

type Small = Int where 0 <= it <= 3

// The model tries every way to rank four pieces, and knows nothing of chains.
test "there's a conflict just when no ranking fits" (
  answers: List<(Small, Small, comparison.Verdict)>,
) {
  comparisons = answers
    .filter(((left, right, _)) => left != right)
    .map(((left, right, verdict)) => { Comparison { number: 1, left, right, verdict } })

  var can_fit = false
  for ranking in 0..256 {
    ranks = [ranking % 4, ranking / 4 % 4, ranking / 16 % 4, ranking / 64]
    can_fit = can_fit or comparisons.all(made => {
      made.verdict == helpers.honest_verdict(ranks[made.left], ranks[made.right])
    })
  }

  expect find_conflicts(links_of(comparisons)).is_empty() == can_fit
}
