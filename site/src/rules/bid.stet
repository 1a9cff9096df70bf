// All that's kept about one request for proposals.
import json { Json }
import ./amendment { amend }
import ./changes { Amendment, changes_between }
import ./conflicts { Ruling }
import ./document { Document }
import ./earlier_bids { up_to_date }
import ./matching { origins_of }
import ./review { Review }
import ./rulings { carried_rulings }

// `rulings` are kept by the id of their conflict.
pub data Bid {
  name: Text,
  review: Review,
  rulings: Map<Text, Ruling> = Map(),
  amendments: List<Amendment> = [],
}

pub Bid is Json

// The bid as it would be with the amended document in place of the current one.
pub fn Bid.amended(take self, document: Document) -> Bid {
  self = up_to_date(self)
  number = @amendments.size + 1
  origins = origins_of(@review.document, document)
  review = amend(@review, document, origins, number)
  amendment = Amendment { number, changes: changes_between(@review, review, origins) }
  @rulings = carried_rulings(@rulings, @review.document, document, origins)
  @review = review
  @amendments.push(amendment)
  self
}
