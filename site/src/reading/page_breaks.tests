import ../rules/bid { Bid }
import ../rules/conflicts { conflicts_among, figure_text }
import ../rules/matrix { rows }
import ../rules/review { open_wordings, queue_lines, review_of }
import ../rules/sweep { swept_quotes }
import ./figures { figures_in }
import ./reader { read }

// A bid in which all that's queued is mandatory, and has been met.
fn met(source: Str) -> Bid {
  var review = review_of(source)
  for index in review.queue() {
    expect review.decide(index, :mandatory)
    review.set_done(index, true)
  }

  Bid { name: "Ferries", review }
}

fn amended(bid: Bid, from: Str, to: Str) -> Bid {
  bid.amended(read(bid.review.document.source.replace(from, to)))
}

fn statuses(bid: Bid) -> List<Text> { rows(bid, []).map(row => row.status) }

test "a list carries on past a running header, which is swept" {
  page_break = each("Page # of 12\nCity of Alder Creek", "City of Alder Creek\nPage # of 12")
  is_lettered = each(true, false)
  markers: List<Text> = if is_lettered { ["(a)", "(b)", "(c)", "(d)"] } else { List.filled(4, "•") }
  review = review_of("""
    4.1 Format
    Proposals must be typed.
    {page_break.replace("#", "3")}
    4.2 Content
    Each proposal must include:
    {markers[0]} A cover letter
    {markers[1]} A work plan
    {page_break.replace("#", "4")}
    {markers[2]} A fee form
    {markers[3]} Three references
    """)
  letters = markers.map(it => Text(if is_lettered { it } else { "" }))
  expect queue_lines(review) == [
    "4.1 Format | Proposals must be typed.",
    "4.2{letters[0]} Content | Each proposal must include: > A cover letter",
    "4.2{letters[1]} Content | Each proposal must include: > A work plan",
    "4.2{letters[2]} Content | Each proposal must include: > A fee form",
    "4.2{letters[3]} Content | Each proposal must include: > Three references",
  ]
  expect swept_quotes(review).has("City of Alder Creek")
}

test "a sentence that goes on with a capital on the next page is quoted and reopened whole" {
  sentence = """
    The Consultant shall deliver the final report, with all of its appendices, to the
    Page 3 of 12
    City Clerk within 30 days of the hearing.
    """
  bid = met("4.1 Reports\n{sentence}")
  expect rows(bid, []).map(row => row.quote) == [sentence]
  expect rows(amended(bid, "30 days", "10 days"), []).map(row => "{row.status}: {row.quote}")
    == ["Reopened: {sentence.replace("30 days", "10 days")}"]
}

const copies = """
  4.2 Copies
  The Consultant shall deliver ten printed copies of the final report and shall not
  Page 4 of 12
  charge for them.
  4.3 Price
  The fee must cover the copies in Section 4.2.
  """

test "renumbering or removing a page number reopens nothing" {
  renumbered = amended(met(copies), "of 12", "of 13")
  for bid in [renumbered, amended(renumbered, "Page 4 of 13\n", "")] {
    expect statuses(bid) == ["Met", "Met"] and open_wordings(bid.review) == []
  }
}

test "a page number isn't a page limit" {
  document = read("""
    4.1 Length
    The technical proposal, with all of its charts and tables, must not exceed 25
    Page 4 of 12
    pages.
    6.2 Review
    The technical proposal is limited to 25 pages.
    """)
  figures = figures_in(document)
  expect figures.map(it => "{it.topic else "?"}: {figure_text(document, it)}")
    == ["technical proposal: 25 pages", "technical proposal: 25 pages"]
  expect conflicts_among(document, figures) == []
}
