import ../testing/bids { bid_of, decide, find, read, review_of }
import ../testing/requests { Scrap, text_from }
import ./conflicts { conflicts_in }
import ./matrix { rows }
import ./scopes { scopes }

test "an amendment's record has each change, and the verdicts that it took away" {
  var review =
    review_of("1.1 Send 9 copies.\n1.2 Follow Section 1.1.\n1.3 Wear a hat.\n1.4 Sign it.")
  decide(edit review, "Send", :mandatory)
  decide(edit review, "Wear", :scored)
  decide(edit review, "Sign", :mandatory)
  review.assign(find(review, "Wear"), "Ana")
  after = read("1.1 Send 3 copies.\n1.2 Follow Section 1.1.\n1.3 Sign it.\n1.4 Parking costs more.")
  amendment = bid_of(review).amended(after).amendments[0]
  expect amendment.changes.map(it => "{it.section} {it.effect.name} {it.was?.name else "-"}")
    == ["1.1 reworded mandatory", "1.2 cited_changed -", "1.4 added -", "1.3 removed scored"]
  expect amendment.changes[3].owner == "Ana" and amendment.reopened_count() == 1
}

test "the same document again changes nothing" {
  review = review_of("1.1 Send 9 copies.\n1.2 Follow Section 1.1.")
  expect bid_of(review).amended(review.document).amendments[0].changes == []
}

test "any request can be decided, amended and listed" (first: List<Scrap>, second: List<Scrap>) {
  var review = review_of("{text_from(first)} Bids must fit 9 pages by May 1.")
  for index in review.queue() { expect review.decide(index, :mandatory) }
  bid = bid_of(review)
  expect bid.amended(review.document).review.open_count() == 0

  document = read("{text_from(second)} Bids must fit 8 pages by May 2. {text_from(first)}")
  for row in rows(bid.amended(document), conflicts_in(document)) {
    expect document.source.contains(row.quote)
  }

  for scope in scopes(document) { expect not scope.text(document).is_blank() }
}
