import ./chains { Link }
import ./comparison { Comparison, Verdict }
import ./piece { Piece }
import ./tray { Tray }

// Reads comparisons such as "1<2 2=3 4>3", where "<" means "is clearer than", and numbers them
// from 1.
pub fn judged(script: Str) -> List<Comparison> {
  var comparisons = List<Comparison>()
  for word in script.words() {
    verdict: Verdict = match word[1] {
      '<' => :left_clearer
      '=' => :alike
      else => :right_clearer
    }

    (left, right) = (Int(word[0] - '0'), Int(word[2] - '0'))
    comparisons.push(Comparison { number: comparisons.size + 1, left, right, verdict })
  }

  comparisons
}

pub fn numbers(chain: [Link]) -> List<Int> { chain.map(link => link.comparison.number) }

// What a grader with a perfect eye would say of two pieces that are this cloudy.
pub fn honest_verdict(left: Int, right: Int) -> Verdict {
  if left < right { :left_clearer } else if left == right { :alike } else { :right_clearer }
}

// A tray of the pieces from 1 on, labeled P1 and so on. Its references are 1, 2, 3 and 4, in order.
pub fn tray_with(script: Str, size: Int = 9) -> Tray {
  var made = Tray()
  for id in 1..=size { made.add_piece(Piece { label: "P{id}" }) }
  for slot in 0..4 { made.change_ladder(:set_reference(slot, slot + 1)) }
  for answer in judged(script) {
    made.record(answer.left, answer.right, answer.verdict, :first_look)
  }

  made
}

// A tray that's graded but for its last ten pieces. Piece n from 5 on belongs in grade n % 5.
pub fn large_tray(size: Int) -> Tray {
  var made = tray_with("1<2 2<3 3<4")
  for id in 10..=size { made.add_piece(Piece { label: "P{id}" }) }
  for id in 5..=size - 10 {
    grade = id % 5
    for reference in 1..=4 {
      if reference == 3 or grade <= reference <= grade + 1 {
        made.record(
          id,
          reference,
          if grade < reference { :left_clearer } else { :right_clearer },
          :first_look,
        )
      }
    }
  }

  made
}
