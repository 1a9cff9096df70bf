import time
import ../reading/dates { months }
import ../testing/bids { read }

fn conflicts(source: Str) -> List<Conflict> { conflicts_in(read(source)) }

fn pairs(source: Str) -> List<Text> {
  document = read(source)
  conflicts(source).map(conflict => {
    "{figure_text(document, conflict.first)} / {figure_text(document, conflict.second)}"
  })
}

test "limits on the same thing are paired, and limits on different things aren't" {
  source = """
    The technical proposal must fit 30 pages. The price proposal must fit 5 pages.
    The Technical Volume is limited to twenty-five pages. The technical response has 30 pages.
    """
  expect pairs(source) == ["30 pages / twenty-five pages", "twenty-five pages / 30 pages"]
}

test "a part can't be allowed more pages than the whole" {
  expect pairs("Bids must fit 20 pages. The work plan must fit 25 pages.").size == 1
  expect pairs("Bids must fit 20 pages. The work plan must fit 5 pages.") == []
}

test "dates are compared by the day that they mean, and by the time if both give one" {
  expect pairs("Bids are due March 5, 2027. Proposals must arrive by 5 March at 2 pm.") == []
  expect pairs("Bids are due March 5, 2027. Bids close March 5, 2028.").size == 1
  expect pairs("Bids are due March 5 at 4 pm. Bids close March 5 at noon.").size == 1
  expect pairs("Bids are due March 5. Questions are due March 1.") == []
}

test "two pairs with the same words have different ids" {
  found = conflicts("Bids must fit 9 pages. Bids must fit 8 pages. Bids must fit 8 pages.")
  expect found.size == 2 and found[0].id != found[1].id
}

test "a deadline that doesn't name the proposal is paired with one that does" {
  source = """
    2.1 Proposals are due by 3:00 PM on February 19, 2027.
    4.3 Submit one original to the City Clerk no later than 2:00 PM on February 19, 2027.
    4.4 Offers must be received by February 17, 2027.
    7.1 Invoices must be submitted by June 30, 2027.
    """
  expect pairs(source) == [
    "3:00 PM on February 19, 2027 / 2:00 PM on February 19, 2027",
    "3:00 PM on February 19, 2027 / February 17, 2027",
  ]
}

// What a clause says before its date, and whether that's a deadline for nobody knows what.
table Saying | text: Str                                    | is_stray: Bool {
  due        | "The original is due on"                     | true
  submit     | "Submit two copies by"                       | true
  submitted  | "Copies must be submitted by"                | true
  received   | "Offers must be received by"                 | true
  listed     | "These must be received:\n(a) two copies by" | true
  closed     | "The office is shut on"                      | false
  repairs    | "Due to repairs, the office is shut on"      | false
  questions  | "Questions are due by"                       | false
}

type Days = Int where -20 <= it <= 20
type DayOfCycle = Int where 0 <= it < 4 * 365
type Hour = Int where 2 <= it <= 3

fn written(date: time.Date, hour: Hour?, has_year: Bool) -> Text {
  month = months[date.month - 1]
  year = if has_year { ", {date.year}" } else { "" }
  time_of_day = if hour is some(it) { " at {it}:00 PM" } else { "" }
  "{month[..1].upper_ascii()}{month[1..]} {date.day}{year}{time_of_day}"
}

test "a stray deadline is paired just when it's off the proposal's by 14 days or less" (
  start: DayOfCycle,
  apart: Days,
  hours: (Hour?, Hour?),
) {
  (saying, has_year) = (each(0..Saying.all.size), each(true, false))
  date = time.Date.of(2026, 12, 25)?.plus_days(start) else panic("that's a date")
  other = date.plus_days(apart) else panic("that's a date")
  deadline = "2.1 Proposals are due by {written(date, hours.0, true)}."
  stray = "2.2 {Saying.all[saying].text} {written(other, hours.1, has_year)}."
  is_off = apart != 0 or (hours is (some(first), some(second)) and first != second)
  count = if Saying.all[saying].is_stray and is_off and apart.abs() <= 14 { 1 } else { 0 }
  expect pairs("{deadline}\n{stray}").size == count and pairs("{stray}\n{deadline}").size == count
}

test "deadlines with no years are compared across New Year, and one that's a year out isn't paired" {
  expect pairs("Bids are due January 3. Submit copies by December 28.").size == 1
  expect pairs("Bids are due March 1, 2027. Submit copies by February 29.").size == 1
  expect pairs("Bids are due March 1, 2027. Submit copies by March 1, 2028.") == []
  expect pairs("Submit copies by March 1. Submit forms by March 2.") == []
}

test "a limit on the proposal is paired with any other on the technical proposal" {
  expect pairs("Bids must fit 30 pages. The technical proposal must fit 20 pages.").size == 1
  expect pairs("The technical proposal must fit 20 pages. Bids must fit 30 pages.").size == 1
  expect pairs("Bids must fit 20 pages. The technical proposal must fit 20 pages.") == []
}

test "a second page limit is paired with the first, and is read as it's written" {
  expect pairs("Bids must fit 20 pages.\nBid page limit: 25") == ["20 pages / page limit: 25"]
  expect pairs("Submittals must fit 20 pages. Submittals must fit 25 pages.").size == 1
  expect pairs("Bids must fit 20 one-sided pages. Bids must fit 25 one-sided pages.")
    == ["20 one-sided pages / 25 one-sided pages"]
}

test "an earlier deadline is paired, though its sentence speaks of the award or of validity" {
  other = each(
    "To be considered for award, proposals must be received by March 3, 2027.",
    "Proposals must be received by March 3, 2027 and remain valid for 90 days.",
    "Proposals must be received by the 3rd day of March, 2027.",
    "Proposals must be received by midnight on March 5, 2027.",
  )
  expect pairs("Proposals are due at 2 p.m. on March 5, 2027. {other}").size == 1
}

const openings: List<Text> = [
  "",
  "To be considered for award, ",
  "To be valid, ",
  "In order to be invited to interview, ",
  "For work to start in May, ",
]

const closings: List<Text> = ["", " and remain valid for 90 days", " to be considered for award"]

type Opening = Int where 0 <= it < openings.size
type Closing = Int where 0 <= it < closings.size

// The ways to write a time, with its minute of the day.
const times: List<(Text, Int)> = [
  ("2 p.m.", 840), ("2 o'clock p.m.", 840), ("1400 hours", 840), ("noon", 720), ("12:00 noon", 720),
  ("midnight", 1440), ("12:00 midnight", 1440), ("0930 hrs", 570),
]

type Time = Int where 0 <= it < times.size

test "two proposal deadlines are paired just when they differ, however each is worded" (
  start: DayOfCycle,
  is_same_day: Bool,
  picks: (Time, Time),
  opening: Opening,
  closing: Closing,
) {
  date = time.Date.of(2026, 12, 25)?.plus_days(start) else panic("that's a date")
  other = date.plus_days(if is_same_day { 0 } else { -2 }) else panic("that's a date")
  month = written(other, none, false).cut(' ').0
  day = each(
    written(other, none, true),
    "the {other.day}th day of {month}, {other.year}",
    "{other.month.zero_pad(2)}.{other.day.zero_pad(2)}.{other.year}",
  )
  ((first, first_minute), (second, second_minute)) = (times[picks.0], times[picks.1])
  deadline = "2.1 Proposals are due by {first} on {written(date, none, true)}."
  sentence =
    "{openings[opening]}Proposals must be received by {second} on {day}{closings[closing]}."
  expect pairs("{deadline}\n2.2 {sentence}").size
    == if is_same_day and first_minute == second_minute { 0 } else { 1 }
}

test "a date in digits is read as those are that can be read only one way" {
  expect pairs("Bids are due 05/03/2027. Submit copies by 28/02/2027.").size == 1
  expect pairs("Bids are due 03/05/2027. Submit copies by 02/28/2027.").size == 1
}

test "a limit of ten pages or more for no known thing is paired with one on the proposal" {
  (limit, count) = each((20, 1), (10, 1), (40, 1), (9, 0), (25, 0))
  source = """
    1. Format
    Proposals must not exceed 25 pages.
    2. Evaluation
    Evaluators will not read beyond {limit} pages.
    """
  expect pairs(source) == List.filled(count, "25 pages / {limit} pages")
}

test "two such limits are paired with each other" {
  expect pairs("1. Format\nThe page limit is 25.\n2. Checklist\nThe page limit is 30.")
    == ["page limit is 25 / page limit is 30"]
}

test "a limit for no known thing is paired with no small one, and with none on a named part" {
  expect pairs("It must fit 10 pages. It must fit 9 pages. It must fit 8 pages.") == []
  expect pairs("1.1 It must fit 20 pages.\n1.2 The technical proposal must fit 25 pages.") == []
  expect pairs("1.1 It must fit 10 pages.\n1.2 Bids must fit 5 pages.") == ["10 pages / 5 pages"]
}

test "a ruling that was saved before such limits were paired stays on its own pair" {
  source =
    "1. Review\nIt must fit 20 pages.\n2. Proposal\nIt must fit 20 pages.\nIt must fit 9 pages."
  saved = "proposal\n20 pages: It must fit 20 pages.\n9 pages: It must fit 9 pages.\n1"
  expect conflicts(source).map(it => (it.first.clause, it.id == saved)) == [(1, false), (3, true)]
}
