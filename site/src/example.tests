// The example in README.md, step by step. Change the two together.
import test_tabs { BrowserTab, css, in_row, open_tab }
import ./testing/tabs { clause, count_on }

with test_tabs

const request = """
  1. Timetable
  Proposals are due by March 5, 2027.
  2. Proposals
  2.1 Format
  Proposals must not exceed 20 pages.
  2.2 Content
  Each proposal must include:
  (a) A cover letter.
  (b) A work plan.
  3. Scoring
  Pages beyond the limit in Section 2.1 will not be read.
  The ferries run all year.
  """

const quotes: List<Text> = [
  "Proposals are due by March 5, 2027.",
  "Proposals must not exceed 20 pages.",
  "(a) A cover letter.",
  "(b) A work plan.",
  "Pages beyond the limit in Section 2.1 will not be read.",
]

fn statuses(tab: BrowserTab) -> List<Text> { tab.texts(css("tbody td:nth-child(5)")) }

test "the example in README.md runs as shown" {
  set_time_limit(3m)
  tab = open_tab("/")
  tab.paste("The client's request", request)
  tab.click("Find the obligations")
  for quote in quotes {
    expect clause(tab) == quote
    is_item = quote.starts_with("(")
    expect tab.texts(css(".lead-in")) == if is_item { ["Each proposal must include:"] } else { [] }
    expect tab.has_text(css("article"), "Refers to Section 2.1") == quote.contains("Section 2.1")
    tab.press("m")
  }

  expect count_on(tab, :queue) == ""
  tab.click("Sweep")
  expect tab.screen().contains("The ferries run all year.")
  tab.click("Checklist")
  expect tab.texts(css(".exact")) == quotes and statuses(tab) == List.filled(5, "To do")
  expect tab.texts(css("tbody tr > :first-child"))
    == ["1 Timetable", "2.1 Format", "2.2(a) Content", "2.2(b) Content", "3 Scoring"]
  for at, quote in quotes { tab.click(in_row(quote, css("input[type=checkbox]"))) }
  expect statuses(tab) == List.filled(5, "Met")

  tab.click("Amendments")
  tab.click("Paste a notice")
  tab.paste("The notice", `In Section 2.1, replace "20 pages" with "25 pages".`)
  tab.click("See what changes")
  expect tab.texts(css(".effect")) == ["Reworded", "Cites a changed clause"]
  tab.click("Apply it")
  expect clause(tab) == "Proposals must not exceed 25 pages." and count_on(tab, :queue) == "2"
  tab.click("Checklist")
  expect statuses(tab) == ["Met", "Reopened", "Met", "Met", "Reopened"]
  expect tab.texts(css("tbody small")) == ["Changed by Addendum 1."]
}
