import unicode/wrapping
import ../rules/conflicts { conflicts_among, figure_text }
import ../rules/matrix { rows }
import ../sample/sample
import ../testing/bids {
  met, open_wordings, queue_lines, read, reading_of, reissued, review_of, statuses, swept_quotes,
}
import ./figures { figures_in }

test "a list carries on past a running header, which is swept" {
  page_break = each("Page # of 12\nCity of Alder Creek", "City of Alder Creek\nPage # of 12")
  is_lettered = each(true, false)
  markers: List<Text> = if is_lettered { ["(a)", "(b)", "(c)", "(d)"] } else { List.filled(4, "•") }
  review = review_of("""
    4.1 Format
    Proposals must be typed.
    {page_break.replace("#", "3")}
    4.2 Content
    Each proposal must include:
    {markers[0]} A cover letter
    {markers[1]} A work plan
    {page_break.replace("#", "4")}
    {markers[2]} A fee form
    {markers[3]} Three references
    """)
  letters = markers.map(it => Text(if is_lettered { it } else { "" }))
  expect queue_lines(review) == [
    "4.1 Format | Proposals must be typed.",
    "4.2{letters[0]} Content | Each proposal must include: > A cover letter",
    "4.2{letters[1]} Content | Each proposal must include: > A work plan",
    "4.2{letters[2]} Content | Each proposal must include: > A fee form",
    "4.2{letters[3]} Content | Each proposal must include: > Three references",
  ]
  expect swept_quotes(review).has("City of Alder Creek")
}

test "a sentence that goes on with a capital on the next page is quoted and reopened whole" {
  sentence = """
    The Consultant shall deliver the final report, with all of its appendices, to the
    Page 3 of 12
    City Clerk within 30 days of the hearing.
    """
  bid = met("4.1 Reports\n{sentence}")
  expect rows(bid, []).map(row => row.quote) == [sentence]
  expect rows(reissued(bid, "30 days", "10 days"), []).map(row => "{row.status}: {row.quote}")
    == ["Reopened: {sentence.replace("30 days", "10 days")}"]
}

const copies = """
  4.2 Copies
  The Consultant shall deliver ten printed copies of the final report and shall not
  Page 4 of 12
  charge for them.
  4.3 Price
  The fee must cover the copies in Section 4.2.
  """

test "renumbering or removing a page number reopens nothing" {
  renumbered = reissued(met(copies), "of 12", "of 13")
  for bid in [renumbered, reissued(renumbered, "Page 4 of 13\n", "")] {
    expect statuses(bid) == ["Met", "Met"] and open_wordings(bid.review) == []
  }
}

test "a page number isn't a page limit" {
  document = read("""
    4.1 Length
    The technical proposal, with all of its charts and tables, must not exceed 25
    Page 4 of 12
    pages.
    6.2 Review
    The technical proposal is limited to 25 pages.
    """)
  figures = figures_in(document)
  expect figures.map(it => "{it.topic else "?"}: {figure_text(document, it)}")
    == ["technical proposal: 25 pages", "technical proposal: 25 pages"]
  expect conflicts_among(document, figures) == []
}

fn quotes(source: Str) -> List<Text> {
  document = read(source)
  List.filled_by(document.size(), index => Text(document.quote(index)))
}

test "a page number doesn't cut a sentence in two" {
  source = "Bids must not\n\nRFP 12 Page 3 of 9\n\nexceed ten pages."
  expect quotes(source) == [source, "RFP 12"]
  expect quotes("Sign it.\nPage 3\nSend it.") == ["Sign it.", "Send it."]
}

test "a line is a running one only if it's beside the numbers of two pages" {
  expect quotes("Sign it.\nPage 1\nSeal it.\nPage 2\nSend it.")
    == ["Sign it.", "Seal it.", "Send it."]
  expect quotes("Sign it.\nPage 1\nDRAFT\nSeal it.\nDRAFT\nPage 2")
    == ["Sign it.", "Seal it.", "DRAFT"]
  expect quotes("Send:\nPage 1\n•\nA plan\nPage 2\n•\nA map") == ["Send:", "•\nA plan", "•\nA map"]
}

expect quotes("Page 1\nDRAFT\nPage 2\nDRAFT").last() == "DRAFT"

test "blank lines around a page break end no sentence or list, and still set off a heading" {
  (above, below) = each(
    ("The Consultant shall deliver the final report to the Harbor\n", "Authority."),
    ("(a) A copy of the final report, as it was sent to the Harbor\n", "Authority."),
    ("Bids shall include:\nA plan\n", "A price\nA map"),
    ("Required Forms\nTax Certificate\n", "Bank Letter"),
    ("You must:\nHold a license.\n", "Carry insurance."),
    ("You must:\n\nHold a license.\n\n", "Carry insurance.\n\nPay tax."),
    ("You must send:\n\na plan\n\na price\n\n", "a map"),
    ("Bids must be sealed.\n\n", "Late bids\nThey must go back."),
    ("Bids shall include:\nA plan\n\n", "FEES\nThey must be paid."),
  )
  expect reading_of("{above.trim()}\n\nPage 3\n\n{below}") == reading_of(above + below)
}

test "a blank line on one side of a page break counts, unless it's in the middle of a sentence" {
  page_break = each("\n\nPage 3\n", "\nPage 3\n\n")
  (above, gap, below) = each(
    ("You must:\nHold a license.", "\n\n", "We may check."),
    ("• A copy of the final report, which has to be printed and bound", "\n\n", "We pay for it."),
    ("The Consultant shall deliver the final report to the Harbor", "\n", "Authority."),
    ("• A copy for the", "\n", "City Clerk."),
  )
  expect reading_of("{above}{page_break}{below}") == reading_of("{above}{gap}{below}")
}

test "a footer keeps its verdict when it moves, and is unread again when it's reworded" {
  footer = "Page 1\nNo faxes\n"
  var bid = met("1. Work\nMow it.\n{footer}2. Fees\nNone.\n{footer}")
  index = bid.review.size() - 1
  bid.review.set_swept(index, true)
  expect not reissued(bid, "faxes", "emails").review.marks[index].is_swept
  expect bid.review.decide(index, :mandatory)
  expect statuses(bid.amended(read("1. Work\nMow it.\n2. Fees\n{footer}None.\n{footer}")))
    == ["To do"]
  expect statuses(reissued(bid, "faxes", "faxes or emails")) == ["Reopened"]
}

// The lines of a page break, with # for the page's number, and those of them that need reading.
table Style    | text: Str                                      | running: List<Text> {
  number       | "Page # of 12"                                 | []
  dashes       | "- # -"                                        | []
  header_below | "Page # of 12\nCity of Alder Creek"            | ["City of Alder Creek"]
  footer_above | "Bids must be in by May 9.\r\n\r\nPage #"      | ["Bids must be in by May 9."]
  shared_line  | "No faxes Page # of 12"                        | ["No faxes"]
  several      | "7.1 Roads\nPage #\n\n\u{c}3 May 2027\nForms:" | ["7.1 Roads", "3 May 2027", "Forms:"]
}

// The lines, with a page break above each of the chosen ones, and at both ends of the request.
fn paginated(lines: [Text], chosen: [Int], style: Style, margin: Str = "") -> Text {
  var text = ""
  for at in 0..=lines.size {
    if at == 0 or at == lines.size or chosen.has(at) {
      text.add("{margin}{style.text.replace("#", "{at + 1}")}\n{margin}")
    }

    if at < lines.size { text.add("{lines[at]}\n") }
  }

  text
}

fn expect_no_difference(plain: Str, broken: Str, style: Style) {
  expect reading_of(broken, running: style.running) == reading_of(plain, running: style.running)
  swept = swept_quotes(review_of(broken))
  expect style.running.all(line => swept.has(line))
  for (before, after) in [(plain, broken), (broken, plain)] {
    bid = met(before).amended(read(after))
    expect bid.review.open_count() == 0 and statuses(bid) == statuses(met(before))
    expect bid.amendments[0].changes == []
  }
}

const stock_lines: List<Text> = [
  "4.1 Format",
  "4.2 Content",
  "FEES",
  "Required Forms",
  "Each proposal must include:",
  "1. Work",
  "(a) A cover letter",
  "(b) A work plan, as in Sections 4.1 to 4.2.",
  "• A map",
  "• a chart",
  "•",
  "The technical proposal, with all of its charts and tables, must not exceed 25",
  "pages.",
  "The Consultant shall deliver the final report, with its appendices, to the Harbor",
  "Authority by 2 p.m. on March",
  "5, 2027.",
  "Bids are due 3/6/2027.",
  "It must fit 9 pages.",
  "Whoever signs the offer shall follow all of the steps that are in Section",
  "4.2 or (b) and",
  "Tax Certificate",
  "    We like boats.",
  "Send (a) a plan;",
  "Attachment A",
  "Résumés",
]

type StockLine = Int where 0 <= it < stock_lines.size

test "any request reads the same wherever its pages break" (
  picks: List<(StockLine, Bool)>,
  style: Style,
) {
  // A line that came twice could be a running header itself.
  var lines: List<Text> = ["Bids must be signed."], chosen = List<Int>()
  for (pick, begins_page) in picks {
    if begins_page { chosen.push(lines.size) }
    lines.push_unique(stock_lines[pick])
  }

  expect_no_difference(lines.join("\n"), paginated(lines, chosen, style), style)
}

test "the sample reads the same wherever its pages break, with or without margins" {
  set_time_limit(2m)
  (style, margin) = each((Style.header_below, ""), (Style.several, "\n"))
  lines = sample.request.lines().flat_map(line => {
    if line.is_blank() { [""] } else { wrapping.at_spaces(line, 68.0, word => F64(word.size)) }
  })

  lines_a_page = 11
  first = each(0..lines_a_page)
  chosen = List.filled_by(lines.size / lines_a_page + 1, page => first + page * lines_a_page)
  expect_no_difference(lines.join("\n"), paginated(lines, chosen, style, margin: margin), style)
}

const figure_lines: List<Text> = [
  "Proposals due March 3, 2027",
  "Bids close at noon on 5 March",
  "Submit copies by March 9, 2027.",
  "Questions are due March 1.",
  "Proposal page limit: 30",
  "Maximum 20 pages",
  "Résumés must fit 2 pages.",
  "Issued January 4, 2027",
]

type FigureLine = Int where 0 <= it < figure_lines.size
type PageCount = Int where 2 <= it <= 5

fn figures_and_pairs(source: Str) -> (List<Text>, List<Text>) {
  document = read(source)
  figures = figures_in(document)
  pairs = conflicts_among(document, figures).map(it => {
    [it.first, it.second].map(side => figure_text(document, side)).sorted().join(" / ")
  })

  (figures.map(it => "{it.topic else "?"}: {figure_text(document, it)}").sorted(), pairs.sorted())
}

test "a header's or a footer's figure is listed and paired as one clause's would be" (
  pick: FigureLine,
  page_count: PageCount,
) {
  line = figure_lines[pick]
  layout = each("{line}\n@\nPage # of 12\n", "@\n{line}\nPage #\n", "- # -\n{line}\n@\n")
  pages = List.filled_by(page_count, at => {
    "{at + 1}.1 Bids are due March {at + 4}, 2027. Bids must fit {at + 19} pages."
  })

  broken = List.filled_by(page_count, at => layout.replace("@", pages[at]).replace("#", "{at + 1}"))

  // A header is a running one only if it's beside two page numbers.
  last = if layout.starts_with(line) { "{line}\n" } else { "" }
  expect figures_and_pairs("{broken.join("")}{last}")
    == figures_and_pairs("{pages.join("\n")}\n9.1 We add this. {line}")
}

test "a page number is never a figure, whatever stands beside it" (page_count: PageCount) {
  footer = each(
    "Page # of 12",
    "PAGE # OF 12 PAGES",
    "RFP 2027-14 Page # of 12",
    "RFP 2027-14 Page #",
    "Bids must cite RFP 14 Page # of 12",
    "Addendum of May\nPage #",
  )
  pages = List.filled_by(page_count, at => "{at + 1}.1 We sail.\n{footer.replace("#", "{at + 1}")}")
  expect figures_in(read(pages.join("\n"))) == []
}

test "a footer's figure takes nothing from the text, and gives it nothing" {
  footer = "Maximum 20 pages\n28/02/2027\nPage #\n"
  source = ["We met on 05/03/2027.\n", "Send a résumé.\n"].map(it => "{it}{footer}").join("")
  figures = figures_in(read(source.replace("#", "1")))
  expect figures.map(it => it.topic) == [none, none, none]
  expect figures[0].value == figures_in(read("We met on 05/03/2027."))[0].value
}
