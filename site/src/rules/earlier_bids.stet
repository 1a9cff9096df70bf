// A bid that was saved before page breaks were found has them in its wording and its headings. It
// opens as it was saved, and is brought up to date before it's compared with an amendment.
import ../reading/figures { Value, figures_in }
import ../reading/reader { with_page_breaks_found }
import ./bid { Bid }
import ./conflicts { Conflict, conflicts_among }
import ./review { Review }

pub fn up_to_date(take bid: Bid) -> Bid {
  claim result.review.marks == bid.review.marks
  claim result.review.document.source == bid.review.document.source

  before = copy bid.review.document
  after = with_page_breaks_found(before) else return bid

  // A ruling is kept by its pair's wording, which may have had a page break in it.
  ids = Map.of(conflicts_among(after, figures_in(after)), it => (sides(it), it.id))
  var rulings = copy bid.rulings
  for conflict in conflicts_among(before, figures_in(before)) {
    ruling = bid.rulings.get(conflict.id) else continue
    rulings[ids.get(sides(conflict)) else continue] = ruling
  }

  Bid { ..bid, review: Review.with_marks(after, bid.review.marks), rulings }
}

fn sides(conflict: Conflict) -> (Size, Value, Size, Value) {
  (conflict.first.clause, conflict.first.value, conflict.second.clause, conflict.second.value)
}
