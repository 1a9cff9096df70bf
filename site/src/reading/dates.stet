// Reads dates and times of day as people write them in a sentence.
import time
import ./words { Match, Word, gap_at, match_at, phrase_end, word_at }

// `minute` counts from midnight.
pub data Day { year: Int?, month: Int, day: Int, minute: Int? = none }

pub const months: List<Text> = [
  "january", "february", "march", "april", "may", "june", "july", "august", "september", "october",
  "november", "december",
]

// Whether two dates are at most so many days apart. One with no year is put in the nearest.
pub fn are_within(days: Int, a: Day, b: Day) -> Bool {
  // If neither has a year, a common one puts them closest.
  year = a.year else b.year else 2027
  [year - 1, year, year + 1].any(guess => {
    (first, second) = if a.year is none { (guess, year) } else { (year, guess) }
    a.number_in(a.year else first) is some(from)
      and b.number_in(b.year else second) is some(to)
      and (from - to).abs() <= days
  })
}

// February 29 is counted as March 1 in a year that hasn't one.
fn Day.number_in(self, year: Int) -> Int? {
  (try time.Date.of(year, @month, 1)).day_number() + @day - 1
}

// The capital tells May from "Section 5 may change".
fn month_at(text: Str, words: [Word], at: Int) -> Int? {
  word = try words.get(at)
  if word.text.size < 3 or text[word.from] is not 'A'..='Z' { return none }
  try months.find_where(month => month.starts_with(word.text)) + 1
}

fn number_at(words: [Word], at: Int) -> Int? { word_at(words, at).parse_digits(10) }

fn day_at(words: [Word], at: Int) -> Int? {
  word = word_at(words, at)
  digits =
    ["st", "nd", "rd", "th"].filter_map(ending => word.strip_suffix(ending)).first() else word
  if digits.size > 2 { none } else { digits.parse_digits(10) }
}

fn year_at(words: [Word], at: Int) -> Int? {
  if word_at(words, at).size == 4 { number_at(words, at) } else { none }
}

// Whether the day comes before the month here, or none if no date that shows that begins here.
pub fn is_day_first_at(text: Str, words: [Word], at: Size) -> Bool? {
  if numbers_at(words, at) is some((first, second, _, _))
      and max(first, second) <= 31
      and (first > 12) != (second > 12) {
    return first > 12
  }

  _ = try named_date(text, words, at)
  month_at(text, words, at) is none
}

// `is_day_first` says how to read a date such as 3/5/2027.
pub fn date_at(text: Str, words: [Word], at: Size, is_day_first: Bool) -> (Day, Match)? {
  (date, end) = named_date(text, words, at) else try numeric_date(words, at, is_day_first)

  // With no year given, February 29 may exist.
  _ = try time.Date.of(date.year else 2028, date.month, date.day)
  (date, Match { first: at, end })
}

fn named_date(text: Str, words: [Word], at: Size) -> (Day, Size)? {
  (month, day, end) = if month_at(text, words, at) is some(month) {
    (month, try day_at(words, at + 1), at + 2)
  } else {
    name = phrase_end(words, at + 1, "day of") else phrase_end(words, at + 1, "of") else at + 1

    // In "Phase 2 March 5", the day is the 5.
    if day_at(words, name + 1) is not none and gap_at(words, name + 1) == " " { return none }
    (try month_at(text, words, name), try day_at(words, at), name + 1)
  }

  year = year_at(words, end)
  (Day { year, month, day }, if year is none { end } else { end + 1 })
}

// The numbers of "3/5/27" or "3.5.2027", with the last as it was written, and where they end.
fn numbers_at(words: [Word], at: Size) -> (Int, Int, Str, Size)? {
  if word_at(words, at).split('.').list() is [first, second, last] and last.size == 4 {
    return (try first.parse_digits(10), try second.parse_digits(10), last, at + 1)
  }

  separator = gap_at(words, at + 1)
  if separator is not "/" | "-" or gap_at(words, at + 2) != separator { return none }
  (try number_at(words, at), try number_at(words, at + 1), word_at(words, at + 2), at + 3)
}

fn numeric_date(words: [Word], at: Size, is_day_first: Bool) -> (Day, Size)? {
  (first, second, digits, end) = try numbers_at(words, at)
  last = try digits.parse_digits(10)
  if year_at(words, at) is not none { return (Day { year: first, month: second, day: last }, end) }
  year = match digits.size {
    2 => 2000 + last
    4 => last
    else => return none
  }

  if first > 12 or (is_day_first and second <= 12) {
    (Day { year, month: second, day: first }, end)
  } else {
    (Day { year, month: first, day: second }, end)
  }
}

// Reads "2:30 p.m.", "2pm", "14:30", "1430 hours" or "noon", as minutes from the start of the day.
// Midnight is the end of it.
pub fn time_at(words: [Word], at: Size) -> (Int, Match)? {
  if word_at(words, at) == "noon" { return (12 * 60, Match { first: at, end: at + 1 }) }
  if match_at(words, at, ["midnight", "12 00 midnight"]) is some(found) { return (24 * 60, found) }

  // "1400 hours" by itself may be an amount of work.
  is_pointed_to = word_at(words, at - 1) is "at" | "by" | "before" | "than" | "until"
  unit = word_at(words, at + 1)
  if word_at(words, at).size == 4 and (unit == "hrs" or (unit == "hours" and is_pointed_to)) {
    number = try number_at(words, at)
    if number > 2400 or number % 100 > 59 { return none }
    return (number / 100 * 60 + number % 100, Match { first: at, end: at + 2 })
  }

  figure_end = if gap_at(words, at + 1) == ":" { at + 2 } else { at + 1 }
  clock = words[at..figure_end].map(word => word.text).join(".")
  last = (phrase_end(words, figure_end, "o clock") else figure_end) - 1
  digits = clock.trim_suffix("am").trim_suffix("pm")
  (half, end) = if digits.size < clock.size {
    (Text(clock[digits.size..]), last + 1)
  } else if word_at(words, last + 1) is "am" | "pm" {
    (Text(word_at(words, last + 1)), last + 2)
  } else if word_at(words, last + 1) is "a" | "p" and word_at(words, last + 2) == "m" {
    ("{word_at(words, last + 1)}m", last + 3)
  } else if figure_end > at + 1 {
    (Text(""), figure_end)
  } else {
    return none
  }

  (hours, minutes) = digits.cut('.')
  (hour, minute) = (try hours.parse_digits(10), try (minutes else "00").parse_digits(10))
  if hour > 24 or minute > 59 or (minutes else "00").size != 2 { return none }
  full_hour = match half {
    "am" => hour % 12
    "pm" => hour % 12 + 12
    else => hour
  }

  (full_hour * 60 + minute, Match { first: at, end })
}
