import ./reader { read }

// Each figure as "topic: its words".
fn found(source: Str) -> List<Text> {
  document = read(source)
  figures_in(document).map(it => "{it.topic else "?"}: {document.quote(it.clause)[it.from..it.to]}")
}

fn values(source: Str) -> List<Value> { figures_in(read(source)).map(figure => figure.value) }

test "a page limit is read however it's written" {
  limit =
    each("25 pages", "twenty-five pages", "twenty-five (25) single-sided pages", "a 25-page cap")
  expect values("Keep to {limit}.") == [:pages(25)]
}

expect values("The page limit is 25.") == [:pages(25)]
expect values("The page limit is 25 pages.") == [:pages(25)]
expect values("Send at least 5 pages, and see page 4.") == []
expect values("(3) Pages must be numbered.") == []

test "a page limit is for the thing that's named nearest to it" {
  expect found("The Technical Volume, excluding résumés, must fit 30 pages.")
    == ["technical proposal: 30 pages"]
  expect found("The proposal needs a two-page executive summary and a plan of 9 pages.")
    == ["executive summary: two-page", "plan: 9 pages"]
  expect found("Bids need:\n(a) A cover letter from an officer. It must fit one page.")
    == ["cover letter: one page"]
  expect found("1. Price Proposal\nIt must fit 5 pages.") == ["cost proposal: 5 pages"]
}

test "a date is for the event that its clause is about" {
  expect found("Questions about proposals are due March 1, and bids are due March 9.")
    == ["deadline for questions: March 1", "proposal deadline: March 9"]
  expect found("Proposals must stay valid until June 1.") == ["validity of the offer: June 1"]
  expect found("Request for Proposals issued May 2") == ["date of issue: May 2"]
  expect found("The final report is due May 2.") == ["final report: May 2"]
  expect found("We were founded on May 2, 1901.") == ["?: May 2, 1901"]
}

test "a time goes with its date" {
  expect found("Bids are due at 2 p.m. on May 2.") == ["proposal deadline: 2 p.m. on May 2"]
}

test "a date in digits is read as the document's other dates are" {
  expect values("We met on 9 June. Reply by 3/5/2027.")[1]
    == :date(Day { year: 2027, month: 5, day: 3 })
}

test "no text stops the search" (source: Text) {
  _ = found("{source} 5 pages {source} May {source}.")
}
