// An invented request, with the usual traps in it, for trying the page.
import ../reading/reader { read_request }
import ../rules/bid { Bid }
import ../rules/review { Review }

pub const request: Str = embed "request.txt"

// The first page has been worked through, so that there's something for an amendment to reopen.
const head_start: List<(Text, Text)> = [
  ("Questions must be sent", "Priya"),
  ("Bidders must attend", "Tomás"),
  ("Proposals are due", "Priya"),
  ("Bidders shall not contact", "Ines"),
]

pub fn sample_bid() -> Bid {
  var review = Review(read_request(request) else panic("the sample has text"))
  for index in 0..review.size() {
    wording = review.document.wording(index)
    (_, owner) = head_start.first_where(((start, _)) => wording.starts_with(start)) else continue
    _ = review.decide(index, :mandatory)
    review.assign(index, owner)
  }

  Bid { name: "Tern Bay fare study (sample)", review }
}

// The client moves the deadline in one place and forgets the other, as clients do.
const amendment: List<(Text, Text)> = [
  ("2:00 p.m. on March 5, 2027", "2:00 p.m. on March 12, 2027"),
  (
    "Bidders must attend the site visit on February 5, 2027, aboard the 7:40 sailing to Skerry.\n",
    "",
  ),
  ("thirty (30) pages", "twenty-five (25) pages"),
  ("(ii) freight customers;", "(ii) freight customers;\n    (iii) school pupils;"),
]

// The sample's text with its amendment made, or none for any other text.
pub fn amended(source: Str) -> Text? {
  var text = Text(source)
  for (before, after) in amendment {
    if not text.contains(before) { return none }
    text = text.replace(before, after)
  }

  text
}
