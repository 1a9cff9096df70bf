import ./words { words_of }

fn date(text: Str, is_day_first: Bool = false) -> Day? {
  date_at(text, words_of(text), 0, is_day_first)?.0
}

fn minute(text: Str) -> Int? { time_at(words_of(text), 0)?.0 }

test "a date is the same however it's written" {
  text =
    each("March 5, 2027", "5 March 2027", "5th of Mar. 2027", "2027-03-05", "3/5/2027", "3/5/27")
  expect date(text) == Day { year: 2027, month: 3, day: 5 }
}

expect date("3/5/2027", is_day_first: true) == Day { year: 2027, month: 5, day: 3 }
expect date("13/5/2027") == Day { year: 2027, month: 5, day: 13 }
expect date("MARCH 5") == Day { year: none, month: 3, day: 5 }
expect date("5 may change") is none and date("March 2027") is none and date("June 31") is none
expect date("2 March 5") is none and date("555-12-3456") is none

test "a time is the same however it's written" {
  expect minute(each("2:30 p.m.", "2:30PM", "2.30 pm", "14:30")) == 14 * 60 + 30
}

expect minute("12 p.m.") == minute("noon") and minute("12am") == 0
expect minute("2 pages") is none and minute("1:5") is none and minute("team") is none
