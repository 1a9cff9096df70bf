import ../rules/checklist { checklist }
import ../rules/review { open_wordings, queue_lines, review_of }
import ./page_breaks { met, statuses }
import ./reader { read }

fn limits(work: Int, staffing: Int) -> Text {
  """
    4. Format
    The following page limits shall apply:
    Work plan
    {work} pages
    Staffing plan
    {staffing} pages
    """
}

fn quotes(source: Str) -> List<Text> { checklist(met(source).review).map(it => it.quote) }

test "a limit is one card with its plan, and both rows are reopened when the limits swap" {
  expect quotes(limits(10, 5)) == ["Work plan\n10 pages", "Staffing plan\n5 pages"]
  expect statuses(met(limits(10, 5)).amended(read(limits(5, 10)))) == ["Reopened", "Reopened"]
}

fn timetable(questions: Str, proposals: Str) -> Text {
  "1. Timetable\nThe schedule is as follows:\nQuestions due\n{questions}\nProposals due\n{proposals}"
}

test "a date that moves to another row of a timetable is reopened, and says what's due" {
  bid = met(timetable("March 5, 2027", "March 12, 2027"))
    .amended(read(timetable("February 26, 2027", "March 5, 2027")))
  expect checklist(bid.review).map(it => (it.quote, it.is_reopened))
    == [("Questions due\nFebruary 26, 2027", true), ("Proposals due\nMarch 5, 2027", true)]
}

test "a list of nothing but dates keeps its items, whatever comes after it" {
  dates: List<Text> = ["March 5, 2027", "April 5, 2027", "May 5, 2027"]
  after = each("", "\nThe City reads them.", "\n\nPayment", "\nPayment", "\n2. Fees", "\nWe hold:")
  expect quotes("Reports must be sent on:\n{dates.join("\n")}{after}").first_items(3) == dates
}
