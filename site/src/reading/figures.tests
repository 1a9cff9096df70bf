import ../testing/bids { read }
import ../testing/requests { Scrap, text_from }

// Each figure as "topic: its words".
fn found(source: Str) -> List<Text> {
  document = read(source)
  figures_in(document).map(it => "{it.topic else "?"}: {document.quote(it.clause)[it.from..it.to]}")
}

fn values(source: Str) -> List<Value> { figures_in(read(source)).map(figure => figure.value) }

test "a page limit is read however it's written" {
  limit =
    each("25 pages", "twenty-five pages", "twenty-five (25) single-sided pages", "a 25-page cap")
  expect values("Keep to {limit}.") == [:pages(25)]
}

expect values("The page limit is 25.") == [:pages(25)]
expect values("The page limit is 25 pages.") == [:pages(25)]
expect values("Send at least 5 pages, and see page 4.") == []
expect values("(3) Pages must be numbered.") == []

test "a page limit is for the thing that's named nearest to it" {
  expect found("The Technical Volume, excluding résumés, must fit 30 pages.")
    == ["technical proposal: 30 pages"]
  expect found("The proposal needs a two-page executive summary and a plan of 9 pages.")
    == ["executive summary: two-page", "plan: 9 pages"]
  expect found("Bids need:\n(a) A cover letter from an officer. It must fit one page.")
    == ["cover letter: one page"]
  expect found("1. Price Proposal\nIt must fit 5 pages.") == ["cost proposal: 5 pages"]
}

test "a date is for the event that its clause is about" {
  expect found("Questions about proposals are due March 1, and bids are due March 9.")
    == ["deadline for questions: March 1", "proposal deadline: March 9"]
  expect found("Proposals must stay valid until June 1.") == ["validity of the offer: June 1"]
  expect found("Request for Proposals issued May 2") == ["date of issue: May 2"]
  expect found("The final report is due May 2.") == ["final report: May 2"]
  expect found("We were founded on May 2, 1901.") == ["?: May 2, 1901"]
}

test "a time goes with its date" {
  expect found("Bids are due at 2 p.m. on May 2.") == ["proposal deadline: 2 p.m. on May 2"]
}

test "a date in digits is read as the document's other dates are" {
  expect values("We met on 9 June. Reply by 3/5/2027.")[1]
    == :date(Day { year: 2027, month: 5, day: 3 })
}

test "no text stops the search" (source: Text) {
  _ = found("{source} 5 pages {source} May {source}.")
}

test "nor does any run of a request's scraps" (picks: List<Scrap>) {
  expect found("{text_from(picks)}\n\nBids must fit 5 pages.").any(it => it.ends_with(": 5 pages"))
}

const under_twenty: List<Text> = [
  "", "one", "two", "three", "four", "five", "six", "seven", "eight", "nine", "ten", "eleven",
  "twelve", "thirteen", "fourteen", "fifteen", "sixteen", "seventeen", "eighteen", "nineteen",
]

const by_tens: List<Text> = [
  "", "", "twenty", "thirty", "forty", "fifty", "sixty", "seventy", "eighty", "ninety",
]

fn spelled(count: Int, after_hundred: Str) -> Text {
  (rest, units) = (count % 100, count % 10)
  if count >= 100 {
    hundreds = "{under_twenty[count / 100]} hundred"
    return if rest == 0 { hundreds } else { "{hundreds}{after_hundred}{spelled(rest, "")}" }
  }

  if count < 20 { return under_twenty[count] }
  if units == 0 { by_tens[count / 10] } else { "{by_tens[count / 10]}-{under_twenty[units]}" }
}

test "every page limit up to 300 is read from its words, and is marked whole" {
  count = each(1..=300)
  words = spelled(count, each(" ", " and "))
  for limit in ["{words} pages", "{words} ({count}) pages"] {
    expect values("Bids must fit {limit}.") == [:pages(count)]
    expect found("Bids must fit {limit}.") == ["proposal: {limit}"]
  }
}

expect values("Keep to a hundred pages.") == [:pages(100)]
expect values("Send part two five pages at a time.") == [:pages(5)]
expect found("Bids must have a map and five pages.") == ["proposal: five pages"]
expect values("The page limit covers 3 maps.") == []

test "a part of the proposal has one name, however it's written" {
  expect found("Volume II must fit 9 pages. Volume 2 must fit 8 pages. Volume I must fit 7 pages.")
    == ["volume 2: 9 pages", "volume 2: 8 pages", "volume 1: 7 pages"]
  expect found("The {each("cover", "covering", "transmittal")} letter must fit 2 pages.")
    == ["cover letter: 2 pages"]
}

type Count = Int where 1 <= it <= 1200

const page_kinds: List<Text> = [
  "one-sided", "two-sided", "double-spaced", "letter-size", "standard", "8.5 x 11", "8.5\" x 11\"",
  "8½ x 11 inch", "consecutively numbered", "A4",
]

type PageKind = Int where 0 <= it < page_kinds.size
type PageKinds = List<PageKind> where it.size <= 3

test "any limit on the proposal is read as its number, whatever's said of its pages" (
  count: Count,
  kinds: PageKinds,
) {
  number = count.with_commas()
  pages = "{kinds.map(kind => "{page_kinds[kind]} ").join("")}pages"
  sentence = each(
    "Proposals must not exceed {number} {pages}.",
    "Submittals are limited to {number} {pages}.",
    "The page limit for quotations is {number} {pages}.",
    "The page limit for the proposal is {number}.",
    "Proposal page limit: {number}",
    "Bids have a maximum of {number} {pages} of 12-point text.",
    "The {number} page limit is 5 more than last year's bids had.",
    "The maximum number of pages for a bid is {number}.",
    "Bids have a maximum page count of {number}.",
  )
  expect figures_in(read(sentence)).map(it => (it.topic, it.value)) == [("proposal", :pages(count))]
}

test "the number of a section or of a page is no limit" (count: Count) {
  expect values("Bids must meet the {each("Section", "Attachment")} {count} page limit.") == []
  expect values("Bids must follow rule {count}, page 12.") == []
}

expect values("The Volume 2 page limit is 30.") == [:pages(30)]
