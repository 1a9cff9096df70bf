import ../testing/bids {
  bid_of, decide, find, met, open_wordings, read, reissued, review_of, statuses,
}
import ./bid { Bid }

const request = """
  1. Format
  1.1 Bids must fit in 30 pages.
  1.2 Bids must be signed.
  1.3 Bids shall include:
  (a) a plan;
  (b) a price.
  2. Delivery
  2.1 Copies must follow Section 1.1.
  2.2 Prices under Section 1.3(b) must be firm.
  2.3 Sign your bid.
  2.4 We have a harbor.
  """

// Every clause in the queue is mandatory, but for the repeat in 2.3.
fn finished() -> Bid {
  var review = review_of(request)
  for index in review.queue() { expect review.decide(index, :mandatory) }
  decide(edit review, "Sign your", :repeat(find(review, "Bids must be signed")))
  bid_of(review)
}

fn reopened_by(from: Str, to: Str) -> List<Text> {
  open_wordings(reissued(finished(), from, to).review)
}

test "a changed clause is reopened, with the one that cites it and no others" {
  expect reopened_by("30 pages", "25 pages")
    == ["Bids must fit in 25 pages.", "Copies must follow Section 1.1."]
}

test "a changed lead-in reopens its items, and what cites one of them" {
  expect reopened_by("shall include", "may include")
    == ["a plan;", "a price.", "Prices under Section 1.3(b) must be firm."]
}

test "new line breaks and new numbers reopen nothing" {
  expect reopened_by("must fit in", "must\r\nfit   in") == []
  expect reopened_by("2.3 Sign", "2.7 Sign") == []
}

test "a reference is reopened if its number has come to mean another clause" {
  expect reopened_by("(b) a price.", "(b) a map;\n(c) a price.")
    == ["a map;", "Prices under Section 1.3(b) must be firm."]
}

test "a reference is reopened if what it cites is removed" {
  expect reopened_by("1.1 Bids must fit in 30 pages.\n", "") == ["Copies must follow Section 1.1."]
}

test "a repeat is reopened if its original changes or goes, and otherwise follows it" {
  expect reopened_by("be signed", "be signed in ink")
    == ["Bids must be signed in ink.", "Sign your bid."]
  expect reopened_by("1.2 Bids must be signed.\n", "") == ["Sign your bid."]
  moved = reissued(finished(), "1. Format", "Welcome.\n\n1. Format").review
  expect moved.marks[find(moved, "Sign your")].verdict == :repeat(find(moved, "Bids must be sig"))
}

test "unflagged text is queued once it's reworded, but not for a new heading" {
  expect reopened_by("a harbor", "a deep harbor") == ["We have a deep harbor."]
  expect reopened_by("2. Delivery", "2. Sending") == [
    "Copies must follow Section 1.1.",
    "Prices under Section 1.3(b) must be firm.",
    "Sign your bid.",
  ]
}

test "two amendments in a row show the wording that the verdict was given for" {
  var review = finished().review
  index = find(review, "Bids must fit")
  review.assign(index, "Ana")
  review.set_done(index, true)
  bid = reissued(reissued(bid_of(review), "30 pages", "25 pages"), "25 pages", "20 pages")
  mark = bid.review.marks[index]
  expect mark.owner == "Ana" and not mark.is_done and mark.latest_kind() == :mandatory
  expect mark.reopening?.cause is some(:amended(_, before))
    and before.wording == "Bids must fit in 30 pages."
}

test "a list that she made binding stays queued while its lead-in is reopened" {
  var review = review_of("1. Maps\nWe read:\n(a) charts.")
  decide(edit review, "We read", :mandatory)
  expect open_wordings(reissued(bid_of(review), "1. Maps", "1. Plans").review)
    == ["We read:", "charts."]
}

test "an item is reopened if what its lead-in cites has changed" {
  var review = review_of("1.1 We use ink.\n1.2 As Section 1.1 says, sign:\n(a) the form.")
  decide(edit review, "the form", :mandatory)
  expect open_wordings(reissued(bid_of(review), "ink", "pencil").review).has("the form.")
}

test "a reference to a letter that two lists use is reopened by either list's lead-in" {
  var review = review_of("""
    1. Bids
    Bids shall include:
    (a) a plan.

    Bids may include:
    (a) a map.
    2. Fees
    2.1 Prices for Section 1(a) must be firm.
    """)
  decide(edit review, "Prices", :mandatory)
  changed =
    reissued(bid_of(review), each("shall include", "may include"), "must not include").review
  expect changed.is_open(find(changed, "Prices"))
}

test "a reference is reopened if the two clauses that it cites change places" {
  var review =
    review_of("1.1 We use ink.\n1.2 We use chalk.\n1.3 Put Section 1.1 over Section 1.2.")
  decide(edit review, "Put", :mandatory)
  expect open_wordings(
    reissued(bid_of(review), "ink.\n1.2 We use chalk", "chalk.\n1.2 We use ink").review
  ) == ["Put Section 1.1 over Section 1.2."]
}

pub const optional_services = """
  3. Optional Services
  3.1 Surveys
  The Consultant shall survey 400 residents.
  3.2 Workshops
  The Consultant shall hold two workshops.
  4. Fees
  4.1 Invoices
  Invoices must be sent monthly.
  4.2 Price
  The fee must cover the work in Section 3.1.
  """

test "a new outer heading reopens what's under it and what cites that, and new numbers don't" {
  bid = reissued(met(optional_services), "Optional", "Required")
  expect statuses(bid) == ["Reopened", "Reopened", "Met", "Reopened"]
  expect bid.amendments[0].changes
      .filter(it => it.was is not none)
      .map(it => { "{it.section} {it.effect.name}" })
    == ["3.1 Surveys heading_changed", "3.2 Workshops heading_changed", "4.2 Price cited_changed"]
  renumbered = reissued(met(optional_services), "\n4.", "\n5.")
  expect statuses(renumbered) == ["Met", "Met", "Met", "Met"]
}

test "a clause that moves to the same heading in another lot is reopened" {
  moved = "The Supplier shall send three samples."
  source = """
    1. Lot One
    1.1 Samples
    {moved}
    Samples must be labeled.
    2. Lot Two
    2.1 Samples
    Samples must be sealed.
    """
  bid = met(source).amended(read("{source.replace("{moved}\n", "")}\n{moved}"))
  expect statuses(bid) == ["Met", "Met", "Reopened"] and open_wordings(bid.review) == [moved]
  expect bid.review.document.clauses[find(bid.review, moved)].place.number() == "2.1"
}
