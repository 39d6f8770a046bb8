// A comparison is one judgment of two pieces that were held side by side.
import json { Json }

pub type PieceId = Int

pub type Verdict = left_clearer | alike | right_clearer

// Why the two pieces were compared. A second look overrules the earlier answers for its pair, and a
// repeat or a check doesn't, since its job is to catch a disagreement.
pub type Occasion = first_look | repeat | second_look | check

pub data Comparison {
  key number: Int,
  left: PieceId,
  right: PieceId,
  verdict: Verdict,
  occasion: Occasion = :first_look,
  is_withdrawn: Bool = false,
} where left != right

pub Comparison is Json

pub fn Comparison.involves(self, piece: PieceId) -> Bool { @left == piece or @right == piece }

pub fn Comparison.is_between(self, one: PieceId, other: PieceId) -> Bool {
  (@left == one and @right == other) or (@left == other and @right == one)
}

// The piece that was judged clearer, or none if the two looked alike.
pub fn Comparison.clearer(self) -> PieceId? {
  match @verdict {
    :left_clearer => @left
    :alike => none
    :right_clearer => @right
  }
}

// Whether the two gave the same answer about the same pair, whichever piece was on the left.
pub fn Comparison.agrees_with(self, other: Comparison) -> Bool {
  @is_between(other.left, other.right) and @clearer() == other.clearer()
}

// How cloudy each piece really is. The page never knows this. Claims use it to say what follows if
// the grader's eye is right.
pub type Truth = Map<PieceId, Int>

pub spec fn cloudiness(truth: Truth, piece: PieceId) -> Int { truth.get(piece) else 0 }

pub spec fn is_right(comparison: Comparison, truth: Truth) -> Bool {
  (left, right) = (cloudiness(truth, comparison.left), cloudiness(truth, comparison.right))
  match comparison.verdict {
    :left_clearer => left < right
    :alike => left == right
    :right_clearer => left > right
  }
}

// Whether the two are about the same pair and give different answers. It's spelled out here, so
// that a slip in `is_between` or `agrees_with` can't hide in the claims too.
pub spec fn contradicts(one: Comparison, other: Comparison) -> Bool {
  if (one.left, one.right) == (other.left, other.right) { return one.verdict != other.verdict }
  (one.left, one.right) == (other.right, other.left) and match one.verdict {
    :left_clearer => other.verdict != :right_clearer
    :alike => other.verdict != :alike
    :right_clearer => other.verdict != :left_clearer
  }
}

// A second look that's right withdraws every wrong answer for its pair, and no right one.
pub proof fn a_right_answer_contradicts_just_the_wrong(
  earlier: Comparison,
  latest: Comparison,
  truth: Truth,
) {
  require is_right(latest, truth)
  claim contradicts(earlier, latest)
    == (earlier.is_between(latest.left, latest.right) and not is_right(earlier, truth))
}
