import ../testing/bids { bid_of, decide, find, read, review_of }
import ./bid { Bid }

const with_footer = """
  1.1 Send 9 copies.
  Page 1 of 2
  No faxes
  1.2 Wear a hat.
  Page 2 of 2
  No faxes
  """

fn footer_to(bid: Bid, footer: Str) -> Bid {
  bid.amended(read(with_footer.replace("No faxes", footer)))
}

fn latest_record(bid: Bid) -> List<Text> {
  bid.amendments[bid.amendments.size - 1].changes.map(it => {
    "{it.effect.name} | {it.before} | {it.was?.name else "-"} | {it.question}"
  })
}

test "a mandatory footer is in the record if it's reworded or removed while it's reopened" {
  var review = review_of(with_footer)
  decide(edit review, "No faxes", :mandatory)
  reopened = footer_to(bid_of(review), "No late faxes")
  expect latest_record(reopened) == ["reworded | No faxes | mandatory | "]
  expect latest_record(footer_to(reopened, "")) == ["removed | No late faxes | mandatory | "]
  expect latest_record(footer_to(reopened, "No long faxes")) == ["reworded | No late faxes | - | "]
}

test "a question about a footer is in the record if the footer is removed" {
  var review = review_of(with_footer)
  review.ask(find(review, "No faxes"), "Will e-mail do?")
  expect latest_record(footer_to(bid_of(review), ""))
    == ["removed | No faxes | - | Will e-mail do?"]
}

test "a footer is in the record once she has queued it or given it an owner, and not before" {
  (is_raised, owner) = (each(true, false), each("Ana", ""))
  var review = review_of(with_footer)
  review.set_raised(find(review, "No faxes"), is_raised)
  review.assign(find(review, "No faxes"), owner)
  review.set_swept(find(review, "No faxes"), true)
  record = latest_record(footer_to(bid_of(review), each("", "No late faxes")))
  expect record.size == if is_raised or owner == "Ana" { 1 } else { 0 }
}

test "the record says why each verdict was taken away" {
  request = "1. Work\n1.1 Bids shall include:\n(a) a map.\n2. Fees\n2.1 Send a map.\n2.2 Sign it."
  var review = review_of(request)
  decide(edit review, "a map", :mandatory)
  decide(edit review, "Send", :repeat(find(review, "a map")))
  bid = bid_of(review)
  expect latest_record(bid.amended(read(request.replace("Work", "Tasks"))))
      .filter(it => not it.ends_with("- | "))
    == ["heading_changed | a map. | mandatory | ", "original_changed | Send a map. | repeat | "]
  expect latest_record(bid.amended(read(request.replace("shall", "may")))) == [
    "reworded | Bids shall include: | - | ",
    "lead_in_changed | a map. | mandatory | ",
    "original_changed | Send a map. | repeat | ",
  ]
}
