pub fn swept_quotes(review: Review) -> List<Text> {
  stretches(review).flat_map(it => it.clauses).map(index => Text(review.document.quote(index)))
}
