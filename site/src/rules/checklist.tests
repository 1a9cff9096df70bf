import ../testing/bids { all_mandatory, bid_of, decide, find, noticed, read, reissued, review_of }
import ./bid { Bid }

const request = """
  4. Format
  4.1 Bids shall include:
  (a) a  plan that's
  wrapped;
  (b) a price.
  4.2 Style is scored. We must thank you.
  4.3 Send a price.
  """

fn decided() -> Review {
  var review = review_of(request)
  decide(edit review, "a plan", :mandatory)
  decide(edit review, "a price", :mandatory)
  decide(edit review, "Style", :scored)
  decide(edit review, "We must", :background)
  decide(edit review, "Send", :repeat(find(review, "a price")))
  review
}

test "the checklist has each obligation once, with its lead-in, its section and its repeats" {
  entries = checklist(decided())
  expect entries.map(it => it.quote)
    == ["(a) a  plan that's\nwrapped;", "(b) a price.", "4.2 Style is scored."]
  expect entries.map(it => it.section) == ["4.1(a) Format", "4.1(b) Format", "4.2 Format"]
  expect entries[1].lead_ins == ["4.1 Bids shall include:"] and entries[1].repeats == ["4.3"]
}

test "a reopened entry stays on the checklist, in its new words" {
  bid = bid_of(decided())
  entries = checklist(bid.amended(read(request.replace("(b) a price", "(b) a fixed price"))).review)
  expect entries.filter(it => it.is_reopened).map(it => it.quote)
    == ["(b) a fixed price.", "4.3 Send a price."]
}

expect checklist(review_of(request)) == []

fn located(take bid: Bid, start: Str, typed: Str) -> Bid {
  bid.review.locate(find(bid.review, start), typed)
  bid
}

// The plan's location, and whether it's ticked.
fn plan_in(bid: Bid) -> (Text, Bool) {
  entry = checklist(bid.review)[0]
  (entry.location, entry.is_done)
}

fn plan_at(typed: Str) -> Bid { located(bid_of(decided()), "a plan", typed) }

test "a location loses the spaces at its ends, of any kind, and no others" {
  space = each(" ", "\t", "\u{a0}", "\u{3000}")
  expect plan_in(plan_at("{space}Tab  3{space}")) == ("Tab  3", true)
  expect plan_in(plan_at(space)) == ("", false)
  expect plan_in(located(plan_at("Tab 3"), "a plan", space)) == ("", false)
}

test "only spaces leave alone a tick that has no location" {
  var bid = plan_at("")
  bid.review.set_done(find(bid.review, "a plan"), true)
  expect located(bid, "a plan", "  ") == bid
  expect plan_in(located(located(bid, "a plan", "Tab 3"), "a plan", "")) == ("", false)
}

test "a reopened entry keeps its location, and a new verdict doesn't make it met" {
  bid = all_mandatory(reissued(plan_at("Tab 3"), "wrapped", "bound"))
  expect plan_in(bid) == ("Tab 3", false)
  expect plan_in(located(bid, "a plan", "Tab 3")) == ("Tab 3", true)
}

test "a location that's given while it's reopened counts, unless the client comes back to it" {
  bid = located(reissued(plan_at("Tab 3"), "wrapped", "bound"), "a plan", "Tab 4")
  expect plan_in(all_mandatory(noticed(bid, "See Section 4.2."))) == ("Tab 4", true)
  expect plan_in(all_mandatory(noticed(bid, "See Section 4.1(a)."))) == ("Tab 4", false)
  expect plan_in(all_mandatory(reissued(bid, "bound", "loose"))) == ("Tab 4", false)
}
