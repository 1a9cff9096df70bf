import json
import ../reading/figures { figures_in }
import ../reading/reader { read }
import ./conflicts { conflicts_among }
import ./matrix { rows }
import ./questions { questions }
import ./review { open_wordings }

// The page saved this before it knew of page breaks. It has a page number inside a sentence, a
// header that was taken for a heading, and a sentence that was cut in two. All are marked as met.
pub const earlier_bid: Str = embed "earlier_bid.json"

fn entries(bid: Bid) -> List<Text> { rows(bid, []).map(it => "{it.status}, {it.owner}") }

fn asked(bid: Bid) -> List<Text> {
  document = bid.review.document
  questions(bid, conflicts_among(document, figures_in(document))).map(it => it.text)
}

test "a new page count reopens only the sentence that an earlier bid had cut in two" {
  bid = json.decode<Bid>(earlier_bid)
  amended = bid.amended(read(bid.review.document.source.replace("of 12", "of 13")))
  expect open_wordings(amended.review) == [
    "The Consultant shall deliver ten printed copies of the final report to the Clerk within 30 days.",
  ]
  expect entries(amended)
    == ["Met, No owner", "Met, Ana", "Reopened, No owner", "Met, No owner", "Met, No owner"]
  expect asked(bid).size == 2 and asked(amended) == asked(bid)
}

test "a real change to an earlier bid still reopens the clause and the one that cites it" {
  bid = json.decode<Bid>(earlier_bid)
  amended = bid.amended(read(bid.review.document.source.replace("thirty", "forty")))
  expect entries(amended) == [
    "Reopened, No owner", "Met, Ana", "Reopened, No owner", "Reopened, No owner", "Met, No owner",
  ]
  expect asked(amended) == ["Is tax included?"]
}
