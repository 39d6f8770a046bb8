import ./helpers { judged, numbers }

fn chain_to(script: Str, start: PieceId, toward: Toward, end: PieceId) -> List<Int>? {
  explore(links_of(judged(script)), start, toward).get(end).map(chain => numbers(chain))
}

test "comparisons join up, in whatever order they were made" {
  expect chain_to("3<4 3>2 1<2", 1, :opaque, 4) == [3, 2, 1]
  expect chain_to("3<4 3>2 1<2", 4, :clear, 1) == [3, 2, 1]
  expect chain_to("3<4 3>2 1<2", 4, :opaque, 1) is none
}

test "two pieces that are both clearer than a third say nothing of each other" {
  expect chain_to("1<3 2<3", 1, each(Toward.clear, Toward.opaque), 2) is none
}

test "a tie can be crossed in both directions" {
  expect chain_to("1=2 2<3", 1, :opaque, 3) == [1, 2]
  expect chain_to("2=1 2<3", 1, :opaque, 3) == [1, 2]
}

test "the shortest chain is chosen, but a strict one before a tie" {
  expect chain_to("1<2 2<3 3<4 1<4", 1, :opaque, 4) == [4]
  expect chain_to("1=3 1<2 2<3", 1, :opaque, 3) == [2, 3]
}

test "a search ends even if the comparisons go round in a circle" {
  expect chain_to("1<2 2<3 3<1", 1, :opaque, 1) == [1, 2, 3]
}

test "a withdrawn comparison is no evidence" {
  var comparisons = judged("1<2 2<3")
  comparisons[0].is_withdrawn = true
  expect numbers(links_of(comparisons)) == [2]
}
