// A bid that an earlier version saved has that version's guesses at its page breaks, sections and
// lead-ins. It opens as it was saved, and is brought up to date before it's compared with an
// amendment, so that only the client's changes reopen anything.
import ../reading/figures { Value }
import ../reading/reader { has_same_text, is_read_as_today, read_afresh }
import ./bid { Bid }
import ./conflicts { Conflict, conflicts_in }
import ./review { Review }

pub fn up_to_date(take bid: Bid) -> Bid {
  claim result.review.marks == bid.review.marks
  claim result.review.document.source == bid.review.document.source
  claim result.name == bid.name
    and result.amendments == bid.amendments
    and result.traces == bid.traces

  // It can't hide a change from a bid that today's reader made, since it leaves that alone.
  claim if is_read_as_today(bid.review.document) { identical(result, bid) }

  // In any other bid, each mark stays on the same stretch of text.
  claim every index, clause in bid.review.document.clauses {
    has_same_text(clause, result.review.document.clauses[index])
  }

  before = copy bid.review.document
  after = read_afresh(before) else return bid

  // A ruling is kept by its pair's topic and wording, either of which may be read differently now.
  ids = Map.of(conflicts_in(after), it => (sides(it), it.id))
  var rulings = copy bid.rulings
  for conflict in conflicts_in(before) {
    ruling = bid.rulings.get(conflict.id) else continue
    rulings[ids.get(sides(conflict)) else continue] = ruling
  }

  Bid { ..bid, review: Review.with_marks(after, bid.review.marks), rulings }
}

fn sides(conflict: Conflict) -> (Size, Value, Size, Value) {
  (conflict.first.clause, conflict.first.value, conflict.second.clause, conflict.second.value)
}
