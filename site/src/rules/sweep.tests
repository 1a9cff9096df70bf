import ./review { review_of }

pub fn swept_quotes(review: Review) -> List<Text> {
  stretches(review).flat_map(it => it.clauses).map(index => Text(review.document.quote(index)))
}

test "a lead-in with no list under it is swept" {
  expect swept_quotes(review_of("Bids must follow:\nSection 1 Terms\nWe pay."))
    .has("Bids must follow:")
}

test "a table's row that looks like a line of the contents page is swept" {
  source = "1.1 Work\t2\n1.2 Fees ..... 3\n\n1.1 WORK\n1.1.1 Bound copies\t10\n1.1.2 Sign it."
  expect swept_quotes(review_of(source)) == ["1.1 WORK", "1.1.1 Bound copies\t10"]
}
