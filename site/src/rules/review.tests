import ../testing/bids { decide, find, open_wordings, review_of }

const request = """
  1. Format
  Bids must be signed. We like paper.
  Bids shall include:
  (a) a plan;
  (b) a price.

  We also read:
  (a) maps;
  (b) charts.

  Sign your bid.
  """

test "likely obligations are queued, with each item of a mandatory list by itself" {
  review = review_of(request)
  expect open_wordings(review) == ["Bids must be signed.", "a plan;", "a price.", "Sign your bid."]
  expect review.unflagged().map(index => review.document.wording(index))
    == ["Format", "We like paper.", "Bids shall include:", "We also read:", "maps;", "charts."]
}

test "calling a lead-in mandatory queues its items" {
  var review = review_of(request)
  decide(edit review, "We also read", :mandatory)
  expect open_wordings(review).has("maps;") and open_wordings(review).has("charts.")
}

test "the queue goes on from a clause, and round to those that were skipped" {
  var review = review_of(request)
  decide(edit review, "a plan", :mandatory)
  expect review.next_open(find(review, "Bids must")) == find(review, "a price")
  expect review.next_open(find(review, "Sign your")) == find(review, "Bids must")
  for index in review.queue() { expect review.decide(index, :background) }
  expect review.next_open(0) is none
}

test "a repeat needs an original that's on the checklist, and is reopened if that leaves" {
  var review = review_of(request)
  (original, repeat) = (find(review, "Bids must"), find(review, "Sign your"))
  expect not review.decide(repeat, :repeat(original))
  expect review.decide(original, :mandatory) and review.decide(repeat, :repeat(original))
  expect not review.decide(original, :repeat(original))
  expect not review.decide(original, :repeat(repeat))
  expect review.decide(original, :scored) and not review.is_open(repeat)
  expect review.decide(original, :background) and review.is_open(repeat)
}
