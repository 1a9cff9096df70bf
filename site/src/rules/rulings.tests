import ../testing/bids { bid_of, reissued, review_of }
import ./bid { Bid }

// Both pairs have the same words.
const request = """
  1.1 Bids must fit 9 pages.
  1.2 Bids must fit 8 pages.
  1.3 Sign it. Seal it.
  1.4 Bids must fit 8 pages.
  """

fn ruled(source: Str, rulings: [Ruling?]) -> Bid {
  var bid = bid_of(review_of(source))
  for at, conflict in conflicts_in(bid.review.document) {
    bid.rulings[conflict.id] = rulings[at] else continue
  }

  bid
}

fn outcomes(bid: Bid) -> List<Text> {
  document = bid.review.document
  conflicts_in(document).map(it => {
    places = [it.first, it.second].map(figure => document.clauses[figure.clause].place.label())
    "{places.join(" and ")}: {bid.rulings.get(it.id)?.name else "unsettled"}"
  })
}

test "a ruling stays with its own pair when another with the same words comes or goes" {
  bid = ruled(request, [:no_conflict, :ask])
  expect outcomes(reissued(bid, "1.2 Bids must fit 8", "1.2 Bids must fit 9"))
    == ["1.1 and 1.4: ask", "1.2 and 1.4: unsettled"]
  expect outcomes(reissued(bid, "Seal it.", "Bids must fit 8 pages. Seal it."))
    == ["1.1 and 1.2: no_conflict", "1.1 and 1.3: unsettled", "1.1 and 1.4: ask"]
  expect outcomes(
    reissued(ruled(request, [:no_conflict, none]), "1.2 Bids must fit 8 pages.\n", "")
  ) == ["1.1 and 1.4: unsettled"]
}

test "a ruling outlasts new numbers and line breaks, even if its clause has the figure twice" {
  source = "1.1 Bids must fit 9 pages.\n1.2 Bids must fit 8 pages, and bids of 8 pages are best."
  bid = reissued(ruled(source, [:ask, :first_governs]), "1.2 Bids must", "1.12 Bids\nmust")
  expect outcomes(bid) == ["1.1 and 1.12: ask", "1.1 and 1.12: first_governs"]
}

test "a ruling lapses for good once either clause is reworded" {
  (from, to) = each(("1.1 Bids", "1.1 All bids"), ("1.2 Bids", "1.2 All bids"))
  reworded = reissued(ruled(request, [:no_conflict, none]), from, to)
  expect outcomes(reworded)[0] == "1.1 and 1.2: unsettled"
  expect outcomes(reissued(reworded, to, from))[0] == "1.1 and 1.2: unsettled"
}

test "a pair that she dismissed is unsettled again if a lead-in or a heading changes what it's for" {
  source = each(
    "1.1 For Lot 1:\n(a) bids must fit 20 pages.\n1.2 For Lot 2:\n(a) bids must fit 30 pages.",
    "1.1 Lot 1\nBids must fit 20 pages.\n1.2 Lot 2\nBids must fit 30 pages.",
    "1. Lot 1\n1.1 Size\nBids must fit 20 pages.\n2. Lot 2\n2.1 Size\nBids must fit 30 pages.",
  )
  expect outcomes(reissued(ruled(source, [:no_conflict]), "Lot 2", "Lots 1 and 2"))[0]
    .ends_with("unsettled")
}
