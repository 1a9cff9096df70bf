import ./words { words_of }

fn date(text: Str, is_day_first: Bool = false) -> Day? {
  date_at(text, words_of(text), 0, is_day_first)?.0
}

fn minute(text: Str) -> Int? { time_at(words_of(text), 0)?.0 }

test "a date is the same however it's written" {
  text =
    each("March 5, 2027", "5 March 2027", "5th of Mar. 2027", "2027-03-05", "3/5/2027", "3/5/27")
  expect date(text) == Day { year: 2027, month: 3, day: 5 }
}

expect date("3/5/2027", is_day_first: true) == Day { year: 2027, month: 5, day: 3 }
expect date("13/5/2027") == Day { year: 2027, month: 5, day: 13 }
expect date("MARCH 5") == Day { year: none, month: 3, day: 5 }
expect date("5 may change") is none and date("March 2027") is none and date("June 31") is none
expect date("2 March 5") is none and date("555-12-3456") is none

test "a time is the same however it's written" {
  expect minute(each("2:30 p.m.", "2:30PM", "2.30 pm", "14:30")) == 14 * 60 + 30
}

expect minute("12 p.m.") == minute("noon") and minute("12am") == 0
expect minute("2 pages") is none and minute("1:5") is none and minute("team") is none

type DayOfCycle = Int where 0 <= it < 4 * 365 + 1
type Apart = Int where -40 <= it <= 40

fn day_in_cycle(days: Int) -> time.Date {
  time.Date.of(2026, 12, 25)?.plus_days(days) else panic("that's a date")
}

test "any day is read back from each way of writing it" (days: DayOfCycle) {
  it = day_in_cycle(days)
  (day, month) = (Day { year: it.year, month: it.month, day: it.day }, months[it.month - 1])
  name = "{month[..1].upper_ascii()}{month[1..]}"
  for text in ["{name} {it.day}, {it.year}", "{it.day} {name[..3]} {it.year}", "{it}"] {
    expect date(text) == day and date(text, is_day_first: true) == day
  }

  expect date("{it.month}/{it.day}/{it.year}") == day
  expect date("{it.day}/{it.month}/{it.year}", is_day_first: true) == day
}

test "each time of day is read back from either clock" {
  (hour, past) = (each(0..24), each(0, 5, 59))
  half = if hour < 12 { "a.m." } else { "p.m." }
  expect minute("{(hour + 11) % 12 + 1}:{past.zero_pad(2)} {half}") == hour * 60 + past
  expect minute("{hour.zero_pad(2)}:{past.zero_pad(2)}") == hour * 60 + past
}

// The claims on pairs take this count as given.
test "days are counted on the calendar, whichever date has no year" (
  days: DayOfCycle,
  apart: Apart,
) {
  (from, to) = (day_in_cycle(days), day_in_cycle(days + apart))
  first = Day { year: from.year, month: from.month, day: from.day }
  second = Day { year: each(some(to.year), none), month: to.month, day: to.day }
  expect are_within(14, first, second) == (apart.abs() <= 14)
  expect are_within(14, second, first) == (apart.abs() <= 14)
}

expect minute("1400 hrs") == 14 * 60 and minute("1400 hours of work") is none
