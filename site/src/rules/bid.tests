import ../reading/reader { read }
import ./review { decide, find, review_of }

test "an amendment's record has each change, and the verdicts that it took away" {
  var review =
    review_of("1.1 Send 9 copies.\n1.2 Follow Section 1.1.\n1.3 Wear a hat.\n1.4 Sign it.")
  decide(edit review, "Send", :mandatory)
  decide(edit review, "Wear", :scored)
  decide(edit review, "Sign", :mandatory)
  review.assign(find(review, "Wear"), "Ana")
  after = read("1.1 Send 3 copies.\n1.2 Follow Section 1.1.\n1.3 Sign it.\n1.4 Parking costs more.")
  amendment = Bid { name: "Ferries", review }.amended(after).amendments[0]
  expect amendment.changes.map(it => "{it.section} {it.effect.name} {it.was?.name else "-"}")
    == ["1.1 reworded mandatory", "1.2 cited_changed -", "1.4 added -", "1.3 removed scored"]
  expect amendment.changes[3].owner == "Ana" and amendment.reopened_count() == 1
}

test "the same document again changes nothing" {
  review = review_of("1.1 Send 9 copies.\n1.2 Follow Section 1.1.")
  expect Bid { name: "Ferries", review }.amended(review.document).amendments[0].changes == []
}
