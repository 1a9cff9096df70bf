import json
import ../testing/bids { noticed, open_wordings, read }
import ./conflicts { conflicts_in }
import ./matrix { rows }
import ./questions { questions }

// The page saved this before it knew of page breaks. It has a page number inside a sentence, a
// header that was taken for a heading, and a sentence that was cut in two. All are marked as met.
pub const earlier_bid: Str = embed "earlier_bid.json"

fn entries(bid: Bid) -> List<Text> { rows(bid, []).map(it => "{it.status}, {it.owner}") }

fn asked(bid: Bid) -> List<Text> {
  questions(bid, conflicts_in(bid.review.document)).map(it => it.text)
}

test "a new page count reopens only the sentence that an earlier bid had cut in two" {
  bid = json.decode<Bid>(earlier_bid)
  amended = bid.amended(read(bid.review.document.source.replace("of 12", "of 13")))
  expect open_wordings(amended.review) == [
    "The Consultant shall deliver ten printed copies of the final report to the Clerk within 30 days.",
  ]
  expect entries(amended)
    == ["Met, No owner", "Met, Ana", "Reopened, No owner", "Met, No owner", "Met, No owner"]
  expect asked(bid).size == 2 and asked(amended) == asked(bid)
}

test "a real change to an earlier bid still reopens the clause and the one that cites it" {
  bid = json.decode<Bid>(earlier_bid)
  amended = bid.amended(read(bid.review.document.source.replace("thirty", "forty")))
  expect entries(amended) == [
    "Reopened, No owner", "Met, Ana", "Reopened, No owner", "Reopened, No owner", "Met, No owner",
  ]
  expect asked(amended) == ["Is tax included?"]
}

// The page saved this before it named parts, or put text under an item. All are marked as met.
pub const bid_with_parts: Str = embed "bid_with_parts.json"

test "an amendment to an earlier bid reopens what the client changed, and not what's read anew" {
  bid = json.decode<Bid>(bid_with_parts)
  amended = bid.amended(read(bid.review.document.source.replace("six", "eight")))
  expect rows(amended, []).map(it => "{it.section}: {it.status}, {it.owner}") == [
    "Part 1, 1.1 Timetable: Met, No owner",
    "Part 1, 2.1 Submission: Met, No owner",
    "Part 1, 2.2 Content: Met, No owner",
    "Part 1, 2.2(A) Content: Met, Ana",
    "Part 2, 1.1 Staff: Met, No owner",
    "Part 2, 2.1 Services: Reopened, No owner",
    "Part 2, 2.2 Services: Reopened, No owner",
    "Part 2, 2.3 Services: Met, No owner",
  ]
  expect amended.amendments[0].changes.map(it => it.effect) == [:reworded, :cited_changed]
  expect asked(amended).size == 2 and asked(amended)[1] == "Which officer?"

  // The items that had been left out are queued now.
  expect open_wordings(amended.review).first_items(3)
    == ["Cover Letter", "References", "Three public clients, with telephone numbers."]
}

test "rewording an item of an earlier bid reopens what's under it" {
  bid = json.decode<Bid>(bid_with_parts)
  amended = bid.amended(read(bid.review.document.source.replace("Cover", "Short Cover")))
  expect entries(amended).filter(it => not it.starts_with("Met")) == ["Reopened, Ana"]
}

// The page saved this before outer headings counted. An amendment had reopened the clause in 3.2,
// and the rest are marked as met.
pub const bid_with_headings: Str = embed "bid_with_headings.json"

test "an earlier bid's outer headings reopen nothing until the client changes one" {
  bid = json.decode<Bid>(bid_with_headings)
  source = bid.review.document.source
  amended = bid.amended(read("{source}\n5. Law\n"))
  expect entries(amended) == entries(bid) and asked(amended) == asked(bid) and asked(bid).size == 2
  expect amended.amendments[1].changes.map(it => it.after) == ["Law"]
  expect open_wordings(amended.review)
    == ["The Consultant shall hold three workshops.", "The name of the firm.", "A work plan."]
  expect rows(bid.amended(read(source.replace("Optional", "Required"))), []).map(it => it.status)
    == ["Reopened", "Reopened", "Met", "Met", "Reopened", "Met"]
}

test "an earlier bid takes a notice, which reopens just what it changes" {
  bid = noticed(
    json.decode<Bid>(bid_with_parts),
    "In Section 2.1 of Part 2, replace “six” with “eight”.",
  )
  expect rows(bid, [])
      .filter(it => it.status != "Met")
      .map(it => "{it.section} {it.notes.join("")}")
    == ["Part 2, 2.1 Services Changed by Addendum 1.", "Part 2, 2.2 Services "]
}

// The page saved this before an entry could have a location. Only 2.2(a) is ticked.
pub const bid_with_tick: Str = embed "bid_with_tick.json"

test "an earlier bid has its tick, and no locations" {
  bid = json.decode<Bid>(bid_with_tick)
  expect rows(bid, []).filter(it => it.status == "Met").map(it => it.section) == ["2.2(a) Content"]
  expect bid.review.marks.all(it => it.location == "")
}

// The page saved this when each cell of a table was an item, and a ticked box was any bullet. All
// are marked as met, "10 pages" has a location, and she's asking about each of three pairs.
const bid_with_table: Str = embed "bid_with_table.json"

test "an earlier bid keeps its work on a table's cells, until an amendment joins them" {
  bid = json.decode<Bid>(bid_with_table)
  expect entries(bid) == List.filled(8, "Met, No owner") and asked(bid).size == 3
  expect rows(bid, [])[1].location == "Tab 2"
  amended = bid.amended(read("{bid.review.document.source}\n5. Law"))
  expect open_wordings(amended.review) == ["Work plan 10 pages", "Staffing plan 5 pages"]
  locations =
    rows(amended, []).map(it => it.location) + amended.amendments[0].changes.map(it => it.location)
  expect locations.filter(it => it != "") == ["Tab 2"]
}

test "an earlier bid's ticked boxes keep their verdicts and rulings, until the client empties one" {
  bid = json.decode<Bid>(bid_with_table)
  source = bid.review.document.source
  amended = bid.amended(read("{source}\n5. Law"))
  expect entries(amended).last_items(4) == List.filled(4, "Met, No owner")
  expect asked(amended) == asked(bid).filter(it => not it.contains("10 pages"))
  expect open_wordings(bid.amended(read(source.replace("☒ Bid", "☐ Bid"))).review).last()
    == "Bid bond"
}
