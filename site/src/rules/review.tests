import ../reading/reader { read_request }

pub fn review_of(source: Str) -> Review {
  Review(read_request(source) else panic("it has no text"))
}

// The position of the clause that begins with these words.
pub fn find(review: Review, start: Str) -> Size {
  for index in 0..review.size() {
    if review.document.wording(index).starts_with(start) { return index }
  }

  panic("no clause begins with those words")
}

pub fn decide(edit review: Review, start: Str, verdict: Verdict) {
  expect review.decide(find(review, start), verdict)
}

pub fn open_wordings(review: Review) -> List<Text> {
  review.queue().filter(index => review.is_open(index)).map(index => review.document.wording(index))
}

// Each queued clause, as "section | lead-in > wording".
pub fn queue_lines(review: Review) -> List<Text> {
  review.queue().map(index => {
    clause = review.document.clauses[index]
    chain = (clause.lead_ins + [index]).map(it => review.document.wording(it))
    "{clause.place.title()} | {chain.join(" > ")}"
  })
}

const request = """
  1. Format
  Bids must be signed. We like paper.
  Bids shall include:
  (a) a plan;
  (b) a price.

  We also read:
  (a) maps;
  (b) charts.

  Sign your bid.
  """

test "likely obligations are queued, with each item of a mandatory list by itself" {
  review = review_of(request)
  expect open_wordings(review) == ["Bids must be signed.", "a plan;", "a price.", "Sign your bid."]
  expect review.unflagged().map(index => review.document.wording(index))
    == ["Format", "We like paper.", "Bids shall include:", "We also read:", "maps;", "charts."]
}

test "calling a lead-in mandatory queues its items" {
  var review = review_of(request)
  decide(edit review, "We also read", :mandatory)
  expect open_wordings(review).has("maps;") and open_wordings(review).has("charts.")
}

test "the queue goes on from a clause, and round to those that were skipped" {
  var review = review_of(request)
  decide(edit review, "a plan", :mandatory)
  expect review.next_open(find(review, "Bids must")) == find(review, "a price")
  expect review.next_open(find(review, "Sign your")) == find(review, "Bids must")
  for index in review.queue() { expect review.decide(index, :background) }
  expect review.next_open(0) is none
}

test "a repeat needs an original that's on the checklist, and is reopened if that leaves" {
  var review = review_of(request)
  (original, repeat) = (find(review, "Bids must"), find(review, "Sign your"))
  expect not review.decide(repeat, :repeat(original))
  expect review.decide(original, :mandatory) and review.decide(repeat, :repeat(original))
  expect not review.decide(original, :repeat(original))
  expect not review.decide(original, :repeat(repeat))
  expect review.decide(original, :scored) and not review.is_open(repeat)
  expect review.decide(original, :background) and review.is_open(repeat)
}
