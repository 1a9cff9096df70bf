import ../reading/reader { read }
import ./bid { Bid }
import ./review { decide, find, review_of }

const request = """
  4. Format
  4.1 Bids shall include:
  (a) a  plan that's
  wrapped;
  (b) a price.
  4.2 Style is scored. We must thank you.
  4.3 Send a price.
  """

fn decided() -> Review {
  var review = review_of(request)
  decide(edit review, "a plan", :mandatory)
  decide(edit review, "a price", :mandatory)
  decide(edit review, "Style", :scored)
  decide(edit review, "We must", :background)
  decide(edit review, "Send", :repeat(find(review, "a price")))
  review
}

test "the checklist has each obligation once, with its lead-in, its section and its repeats" {
  entries = checklist(decided())
  expect entries.map(it => it.quote)
    == ["(a) a  plan that's\nwrapped;", "(b) a price.", "4.2 Style is scored."]
  expect entries.map(it => it.section) == ["4.1(a) Format", "4.1(b) Format", "4.2 Format"]
  expect entries[1].lead_ins == ["4.1 Bids shall include:"] and entries[1].repeats == ["4.3"]
}

test "a reopened entry stays on the checklist, in its new words" {
  bid = Bid { name: "Ferries", review: decided() }
  entries = checklist(bid.amended(read(request.replace("(b) a price", "(b) a fixed price"))).review)
  expect entries.filter(it => it.is_reopened).map(it => it.quote)
    == ["(b) a fixed price.", "4.3 Send a price."]
}

expect checklist(review_of(request)) == []
