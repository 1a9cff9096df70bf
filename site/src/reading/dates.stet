// Reads dates and times of day as people write them in a sentence.
import time
import ./words { Match, Word, gap_at, word_at }

// `minute` counts from midnight.
pub data Day { year: Int?, month: Int, day: Int, minute: Int? = none }

pub const months: List<Text> = [
  "january", "february", "march", "april", "may", "june", "july", "august", "september", "october",
  "november", "december",
]

// Whether two dates are at most so many days apart. One with no year is put in the nearest.
pub fn are_within(days: Int, a: Day, b: Day) -> Bool {
  // If neither has a year, a common one puts them closest.
  year = a.year else b.year else 2027
  [year - 1, year, year + 1].any(guess => {
    (first, second) = if a.year is none { (guess, year) } else { (year, guess) }
    a.number_in(a.year else first) is some(from)
      and b.number_in(b.year else second) is some(to)
      and (from - to).abs() <= days
  })
}

// February 29 is counted as March 1 in a year that hasn't one.
fn Day.number_in(self, year: Int) -> Int? {
  (try time.Date.of(year, @month, 1)).day_number() + @day - 1
}

// The capital tells May from "Section 5 may change".
fn month_at(text: Str, words: [Word], at: Int) -> Int? {
  word = try words.get(at)
  if word.text.size < 3 or text[word.from] is not 'A'..='Z' { return none }
  try months.find_where(month => month.starts_with(word.text)) + 1
}

fn number_at(words: [Word], at: Int) -> Int? { word_at(words, at).parse_digits(10) }

fn day_at(words: [Word], at: Int) -> Int? {
  word = word_at(words, at)
  digits =
    ["st", "nd", "rd", "th"].filter_map(ending => word.strip_suffix(ending)).first() else word
  if digits.size > 2 { none } else { digits.parse_digits(10) }
}

fn year_at(words: [Word], at: Int) -> Int? {
  if word_at(words, at).size == 4 { number_at(words, at) } else { none }
}

// Whether the day comes before the month's name here, or none if no such date begins here.
pub fn is_day_first_at(text: Str, words: [Word], at: Size) -> Bool? {
  _ = try named_date(text, words, at)
  month_at(text, words, at) is none
}

// `is_day_first` says how to read a date such as 3/5/2027.
pub fn date_at(text: Str, words: [Word], at: Size, is_day_first: Bool) -> (Day, Match)? {
  (date, end) = named_date(text, words, at) else try numeric_date(words, at, is_day_first)

  // With no year given, February 29 may exist.
  _ = try time.Date.of(date.year else 2028, date.month, date.day)
  (date, Match { first: at, end })
}

fn named_date(text: Str, words: [Word], at: Size) -> (Day, Size)? {
  (month, day, end) = if month_at(text, words, at) is some(month) {
    (month, try day_at(words, at + 1), at + 2)
  } else {
    name = if word_at(words, at + 1) == "of" { at + 2 } else { at + 1 }

    // In "Phase 2 March 5", the day is the 5.
    if day_at(words, name + 1) is not none and gap_at(words, name + 1) == " " { return none }
    (try month_at(text, words, name), try day_at(words, at), name + 1)
  }

  year = year_at(words, end)
  (Day { year, month, day }, if year is none { end } else { end + 1 })
}

fn numeric_date(words: [Word], at: Size, is_day_first: Bool) -> (Day, Size)? {
  separator = gap_at(words, at + 1)
  if separator is not "/" | "-" or gap_at(words, at + 2) != separator { return none }
  first = try number_at(words, at)
  second = try number_at(words, at + 1)
  last = try number_at(words, at + 2)
  if year_at(words, at) is not none {
    return (Day { year: first, month: second, day: last }, at + 3)
  }

  year = if word_at(words, at + 2).size == 2 { 2000 + last } else { try year_at(words, at + 2) }
  if first > 12 or (is_day_first and second <= 12) {
    (Day { year, month: second, day: first }, at + 3)
  } else {
    (Day { year, month: first, day: second }, at + 3)
  }
}

// Reads "2:30 p.m.", "2pm", "14:30" or "noon", as minutes from midnight.
pub fn time_at(words: [Word], at: Size) -> (Int, Match)? {
  if word_at(words, at) == "noon" { return (12 * 60, Match { first: at, end: at + 1 }) }
  last = if gap_at(words, at + 1) == ":" { at + 1 } else { at }
  clock = words[at..=last].map(word => word.text).join(".")
  digits = clock.trim_suffix("am").trim_suffix("pm")
  (half, end) = if digits.size < clock.size {
    (Text(clock[digits.size..]), last + 1)
  } else if word_at(words, last + 1) is "am" | "pm" {
    (Text(word_at(words, last + 1)), last + 2)
  } else if word_at(words, last + 1) is "a" | "p" and word_at(words, last + 2) == "m" {
    ("{word_at(words, last + 1)}m", last + 3)
  } else if last > at {
    (Text(""), last + 1)
  } else {
    return none
  }

  (hours, minutes) = digits.cut('.')
  (hour, minute) = (try hours.parse_digits(10), try (minutes else "00").parse_digits(10))
  if hour > 24 or minute > 59 or (minutes else "00").size != 2 { return none }
  full_hour = match half {
    "am" => hour % 12
    "pm" => hour % 12 + 12
    else => hour
  }

  (full_hour * 60 + minute, Match { first: at, end })
}
