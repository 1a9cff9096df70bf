import ../rules/checklist { checklist }
import ../rules/conflicts { conflicts_in, figure_text }
import ../rules/matrix { rows }
import ../testing/bids { met, noticed, queue_lines, read, review_of, statuses }

fn limits(work: Int, staffing: Int) -> Text {
  """
    4. Format
    The following page limits shall apply:
    Work plan
    {work} pages
    Staffing plan
    {staffing} pages
    """
}

fn quotes(source: Str) -> List<Text> { checklist(met(source).review).map(it => it.quote) }

test "a limit is one card with its plan, and both rows are reopened when the limits swap" {
  expect quotes(limits(10, 5)) == ["Work plan\n10 pages", "Staffing plan\n5 pages"]
  expect statuses(met(limits(10, 5)).amended(read(limits(5, 10)))) == ["Reopened", "Reopened"]
}

test "a notice that changes one row's figure reopens just that row" {
  bid = noticed(met(limits(10, 5)), `In Section 4, replace "10 pages" with "8 pages".`)
  expect rows(bid, []).map(it => "{it.quote} | {it.status} | {it.notes.join(" ")}")
    == ["Work plan\n8 pages | Reopened | Changed by Addendum 1.", "Staffing plan\n5 pages | Met | "]
}

fn timetable(questions: Str, proposals: Str) -> Text {
  "1. Timetable\nThe schedule is as follows:\nQuestions due\n{questions}\nProposals due\n{proposals}"
}

test "a date that moves to another row of a timetable is reopened, and says what's due" {
  bid = met(timetable("March 5, 2027", "March 12, 2027"))
    .amended(read(timetable("February 26, 2027", "March 5, 2027")))
  expect checklist(bid.review).map(it => (it.quote, it.is_reopened))
    == [("Questions due\nFebruary 26, 2027", true), ("Proposals due\nMarch 5, 2027", true)]
}

test "a list of nothing but dates keeps its items, whatever comes after it" {
  dates: List<Text> = ["March 5, 2027", "April 5, 2027", "May 5, 2027"]
  after = each("", "\nThe City reads them.", "\n\nPayment", "\nPayment", "\n2. Fees", "\nWe hold:")
  expect quotes("Reports must be sent on:\n{dates.join("\n")}{after}").first_items(3) == dates
}

const row_names: List<Text> = [
  "Work plan",
  "Site Visit",
  "Year 1",
  "Questions due",
  "A cover letter signed by an officer who can bind the firm",
]

const row_figures: List<Text> = [
  "10 pages",
  "5 Pages",
  "Ten (10) pages",
  "March 5, 2027",
  "5 March 2027",
  "3/5/2027",
  "5 March",
  "Friday, March 12, 2027 at 2:00 p.m. EST",
  "10:00 a.m.",
  "14:30",
  "Noon",
  "$5,000",
  "£1.5 million",
  "60 points",
  "40%",
  "60",
  "2.5 days",
  "March 1, 2027\n9:00 a.m.",
]

type FigurePick = Int where 0 <= it < row_figures.size

// Each row's figure, before and after a reissue.
type Column = List<(FigurePick, FigurePick)> where 2 <= it.size <= 5

fn table_rows(picks: [FigurePick], is_figure_first: Bool, gap: Str) -> List<Text> {
  List.filled_by(picks.size, at => {
    (name, figure) = (row_names[at], row_figures[picks[at]].replace("\n", gap))
    if is_figure_first { "{figure}{gap}{name}" } else { "{name}{gap}{figure}" }
  })
}

test "any table with a cell on each line reads as it would with tabs, and a new figure reopens its row" (
  column: Column,
  is_figure_first: Bool,
) {
  set_time_limit(2m)
  line_end = each("\n", "\r\n", "\n\n")
  source = ["4. Format", "These limits shall apply:", "#", "5. Fees", "We pay."].join(line_end)
  (was, now) = (column.map(it => it.0), column.map(it => it.1))
  rows = table_rows(was, is_figure_first, line_end)
  pasted = source.replace("#", rows.join(line_end))
  with_tabs = source.replace("#", table_rows(was, is_figure_first, "\t").join(line_end))
  expect quotes(pasted) == rows
  expect queue_lines(review_of(pasted)) == queue_lines(review_of(with_tabs))
  expect queue_lines(review_of(pasted)).all(it => it.starts_with("4 Format | These limits"))

  reissued = table_rows(now, is_figure_first, line_end)
  bid = met(pasted).amended(read(source.replace("#", reissued.join(line_end))))
  expect bid.review.queue().map(it => bid.review.is_open(it)) == column.map(it => it.0 != it.1)
}

test "a table needs no colon above it, under a heading that sounds binding or as a timetable" {
  (heading, rows): (Str, List<Text>) = each(
    ("5. Evaluation criteria", ["Technical approach\n60 points", "Price\n40 points", "Interview"]),
    ("1. Timetable", ["Site visit\nMarch 1, 2027", "Proposals due\nMarch 12, 2027"]),
    ("1. Timetable", ["1 March 2027\nSite visit", "12 March 2027\nProposals due"]),
  )
  expect quotes("{heading}\n{rows.join("\n")}\n6. Law") == rows
}

test "a row's name may end in a colon or a full stop" {
  rows: List<Text> = each(
    ["Work plan:\n10 pages", "Staffing plan:\n5 pages"],
    ["Questions are due.\nMarch 5, 2027", "Proposals are due.\nMarch 12, 2027"],
    ["March 5, 2027\nQuestions are due.", "March 12, 2027\nProposals are due."],
  )
  expect quotes("These must be met:\n{rows.join("\n")}") == rows
}

test "a row is one card across a page break" {
  source = limits(10, 5).replace("Work plan\n", "Work plan\n\nPage 1 of 2\n\n")
  expect queue_lines(review_of(source)) == queue_lines(review_of(limits(10, 5)))
}

test "a figure joins nothing outside such a list, and an item that only has a number in it is no figure" {
  (source, cards): (Str, List<Text>) = each(
    ("Send:\nA map\n3 references\nA key", ["A map", "3 references", "A key"]),
    ("Send:\nA map\n\nMarch 5, 2027", ["A map", "March 5, 2027"]),
    ("Send:\nA map\nWe read it.\nMarch 5, 2027", ["A map", "March 5, 2027"]),
    ("3 Content\nSend:\nA map\n4 Copies\nWe keep them.", ["A map"]),
    ("Bids are due on:\nMarch 5, 2027\nWe will read them.", ["March 5, 2027"]),
    ("Our Town\nMarch 5, 2027", ["March 5, 2027"]),
  )
  expect quotes(source) == cards
}

test "a timetable's row is paired with a deadline that differs" {
  terms = "2. Terms\nProposals must be received by March 19, 2027."
  document = read("{timetable("March 5, 2027", "March 12, 2027")}\n{terms}")
  expect conflicts_in(document).map(it => figure_text(document, it.first)) == ["March 12, 2027"]
}

test "a long row that ends in a month doesn't take in the next section" {
  row = "{row_names[4]}\n5 March"
  expect quotes("4. Dates\nSend:\n{row}\n5. Fees\nWe pay.") == [row]
}
