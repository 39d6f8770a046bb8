// The order in which the waiting questions come to the bench. They keep their turns, apart from
// those that "Ask me later" has put last, and one that Undo has put first.
import ./desk { Pair }
import ./rules/questions { Question }

var first: Question? = none
var postponed = List<Pair>()

// A round keeps its order even if another tab corrects a label.
live last = @postponed
  .filter(pair => pair.question.is_check() or pair.still_fits())
  .map(pair => pair.question)

// A question that was put off waits for all the rest, and for those put off before it.
pub fn next_of(waiting: [Question]) -> Question? {
  waiting.first_where(question => question == @first)
    else waiting.first_where(question => not @last.has(question))
    else @last.first_where(question => waiting.has(question))
}

pub fn put_first(question: Question?) { @first = question }

pub fn put_last(question: Question) {
  forget(other => other == question)
  @postponed.push(desk.pair_for(question))
}

// Gives these questions their own turns back.
pub fn forget(is_meant: fn(Question) -> Bool) {
  @postponed.retain(pair => not is_meant(pair.question))
  if @first is some(question) and is_meant(question) { @first = none }
}
