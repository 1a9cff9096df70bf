import test_tabs { BrowserTab, css }
import ../reading/dates { months }
import ../testing/tabs { begin, clause, count_on }

with test_tabs

const request = """
  1.1 Bids must fit in thirty (30) pages.
  1.2 Questions are due May 1.
  1.3 The work plan must fit in 5 pages.
  1.4 Bids must fit in 25 pages.
  """

test "two limits on one thing come up as a pair, beside every figure that was found" {
  tab = begin(request)
  expect tab.has_text(css(".note"), "Section 1.4 says")
    and tab.texts(css(".note q")) == ["25 pages"]
  expect tab.texts(css(".count[data-screen=conflicts]")) == ["1"]
  tab.click("Settle it")
  expect tab.texts(css(".pair mark")) == ["thirty (30) pages", "25 pages"]
  expect tab.texts(css(".pair a")) == ["1.1", "1.4"]
  expect tab.texts(css(".figures b")) == ["May 1", "thirty (30) pages", "25 pages", "5 pages"]
  tab.click(css(".pair a", text: "1.4"))
  expect clause(tab) == "1.4 Bids must fit in 25 pages."
}

test "a ruling strikes out the other figure, and can be taken back" {
  tab = begin(request)
  tab.click("Conflicts")
  tab.click("Work to 25 pages")
  expect tab.texts(css(".overruled mark")) == ["thirty (30) pages"]
  expect tab.count(css(".count[data-screen=conflicts]")) == 0
  tab.click("Work to 25 pages")
  expect tab.is_visible("To settle") and tab.count(css(".overruled")) == 0
}

test "a clause that conflicts with another isn't offered as its repeat" {
  tab = begin(request)
  for key in ["m", "b", "b"] { tab.press(key) }
  expect clause(tab) == "1.4 Bids must fit in 25 pages." and not tab.is_visible("It's a repeat")
}

test "with no conflicts, the screen says so" {
  tab = begin("Sign it.")
  tab.click("Conflicts")
  expect tab.is_visible("No page limits or dates were found to disagree.")
}

test "a deadline that doesn't name the proposal comes up with the proposal's, and can be asked about" {
  tab = begin("1.1 Offers must be received by May 1.\n1.2 Proposals are due May 3.")
  tab.click("Conflicts")
  expect tab.has_text(css(".pair h2"), "Proposal deadline")
  expect tab.texts(css(".pair mark")) == ["May 1", "May 3"]
  tab.click("Ask the client")
  tab.click("Questions")
  expect tab.screen()
    .contains("Section 1.1 gives “May 1”, but Section 1.2 gives “May 3” for the proposal deadline.")
}

test "every pair is shown, and a ruling on one leaves another with the same words to settle" {
  tab = begin("1.1 Bids must fit 9 pages.\n1.2 Bids must fit 8 pages.\n1.3 Bids must fit 8 pages.")
  expect tab.count(css(".note q")) == 2
  tab.click("Conflicts")
  expect tab.texts(css(".pair a")) == ["1.1", "1.2", "1.1", "1.3"]
  tab.click(css(".pair:nth-of-type(2) button", text: "Work to 8 pages"))
  expect tab.count(css(".pair:nth-of-type(2) .overruled")) == 1
    and tab.count(css(".overruled")) == 1
  expect tab.texts(css(".count[data-screen=conflicts]")) == ["1"]
}

test "two limits for no known thing come up as a pair, and can be asked about" {
  tab = begin("1. Format\nThe page limit is 25.\n2. Checklist\nThe page limit is 30.")
  tab.click("Conflicts")
  expect tab.texts(css(".pair a")) == ["1 Format", "2 Checklist"]
  tab.click("Ask the client")
  expect tab.texts(css(".pair h2")) == ["Page limit"]
  tab.click("Questions")
  expect tab.screen()
    .contains("Section 1 gives “page limit is 25”, but Section 2 gives “page limit is 30”.")
}

const with_footer = """
  1. Timetable
  Proposals are due by March 5, 2027.
  Proposals due March 3, 2027
  Page 1 of 2
  2. Format
  Proposals must be typed.
  Proposals due March 3, 2027
  Page 2 of 2
  """

fn amend(tab: BrowserTab, text: Str) {
  tab.click("Amendments")
  tab.type("The amended text", text)
  tab.click("See what changes")
  tab.click("Apply it")
}

test "a deadline in a footer is listed and paired once, and its ruling outlasts a new page" {
  set_time_limit(2m)
  tab = begin(with_footer)
  expect count_on(tab, :queue) == "2"
  tab.click("Sweep")
  expect tab.count(css("li p", text: "Proposals due March 3, 2027")) == 1
  tab.click("Conflicts")
  expect tab.texts(css(".pair a")) == ["1 Timetable", "Page header or footer"]
  expect tab.texts(css(".pair mark")) == ["March 5, 2027", "March 3, 2027"]
  expect tab.texts(css(".figures b")) == ["March 5, 2027", "March 3, 2027"]
  tab.click("Ask the client")
  longer = "{with_footer}\nWe thank you.\nProposals due March 3, 2027\nPage 3 of 2"
  amend(tab, longer.replace("of 2", "of 3"))
  expect count_on(tab, :conflicts) == "" and count_on(tab, :questions) == "1"
  amend(tab, with_footer.replace("March 3", "March 5"))
  tab.click("Conflicts")
  expect tab.is_visible("No page limits or dates were found to disagree.")
}

fn monthly_reports() -> Text {
  reports = months.map(it => "A progress report is due by {capitalized(it)} 15, 2028.")
  """
    2. Timetable
    Proposals are due by March 5, 2027.
    4. Submission
    Proposals must be received by March 3, 2027.
    5. Reports
    {reports.join("\n")}
    """
}

test "one press dismisses the pairs to settle for one thing, and no others, and one Undo is enough" {
  set_time_limit(2m)
  tab = begin(monthly_reports())
  tab.click("Conflicts")
  expect count_on(tab, :conflicts) == "67"
  expect tab.texts(css(".pair mark"))[2..4] == ["January 15, 2028", "February 15, 2028"]
  tab.click(css(".pair:nth-of-type(2) button", text: "Ask the client"))
  expect tab.texts(css(".dismiss-all button")) == ["Mark all 65 “Not a conflict”"]
  tab.click(css(".dismiss-all button"))
  expect count_on(tab, :conflicts) == "1" and count_on(tab, :questions) == "1"
  expect tab.has_text(css(".pair:nth-of-type(1) h2"), "To settle")
    and tab.count(css(".dismiss-all")) == 0
  tab.press("control+z")
  expect count_on(tab, :conflicts) == "66" and count_on(tab, :questions) == "1"
  tab.click(css(".dismiss-all button"))
  tab.reload()
  amend(tab, "{monthly_reports()}\nA progress report is due by January 15, 2029.")
  tab.click("Conflicts")
  expect count_on(tab, :conflicts) == "13" and count_on(tab, :questions) == "1"
  expect tab.texts(css(".dismiss-all button")) == ["Mark all 12 “Not a conflict”"]
}

test "a double click doesn't dismiss the next thing's pairs too" {
  set_time_limit(2m)
  lines =
    List.filled_by(4, at => "The final report is due May {at + 1}. Bids are due May {at + 1}.")
  tab = begin(lines.join("\n"))
  tab.click("Conflicts")
  expect count_on(tab, :conflicts) == "12"
  tab.double_click("Mark all 6 “Not a conflict”: final report")
  expect count_on(tab, :conflicts) == "6"
  expect tab.texts(css(".dismiss-all b")) == ["Proposal deadline"]
}
