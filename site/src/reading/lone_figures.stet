// Tells a table's cell that's only a date, a time or an amount from one that names something.
import ./dates { months }
import ./words { spelled_number, word_at, words_of }

const longest_figure = 80

const weekdays: List<Text> = [
  "monday", "tuesday", "wednesday", "thursday", "friday", "saturday", "sunday",
]

const currencies: List<Text> = ["usd", "us", "cad", "gbp", "eur", "aud", "nzd"]

// These count only after a number, since "Year 1" is a name. Each may end in "s".
const units: List<Text> = [
  "page", "side", "word", "copy", "copie", "slide", "point", "pt", "mark", "percent", "minute",
  "hour", "hr", "day", "week", "month", "year", "business", "working", "calendar", "dollar",
  "pound", "euro", "thousand", "million", "billion", "k", "kb", "mb", "gb", "fte",
]

// So do these.
const date_and_time_words: List<Text> = [
  "st", "nd", "rd", "th", "of", "at", "to", "through", "per", "a", "p", "m", "am", "pm", "o",
  "clock", "local", "time", "standard", "daylight", "eastern", "central", "mountain", "pacific",
  "et", "est", "edt", "ct", "cst", "cdt", "mt", "mst", "mdt", "pt", "pst", "pdt", "gmt", "bst",
  "cet", "utc",
]

pub fn is_lone_figure(text: Str) -> Bool {
  // "March 5;" is written as an item.
  if text.size > longest_figure or text.bytes.last() is some(';' | ',' | ':') { return false }
  var has_number = false
  words = words_of(text)
  for at, word in words {
    if has_number and word_at(words, at - 1) == "per" { continue }

    // A unit may be joined to its number, as in "2pm".
    letters = word.text.trim_start_chars(ascii_set("0123456789."))
    if letters.size < word.text.size { has_number = true }
    if spelled_number(letters) is not none or letters is "noon" | "midnight" {
      has_number = true
    } else if not (letters.is_empty()
        or may_open(letters)
        or (has_number and may_follow(letters))) {
      return false
    }
  }

  has_number
}

fn may_open(word: Str) -> Bool {
  currencies.has(word) or (word.size >= 3 and (months + weekdays).any(it => it.starts_with(word)))
}

fn may_follow(word: Str) -> Bool {
  units.has(word.trim_suffix("s")) or date_and_time_words.has(word)
}

// A row without its cells that are only figures.
pub fn name_in(row: Str) -> Text {
  row.split('\t').list().filter(it => not is_lone_figure(it.trim())).join(" ").trim()
}

expect is_lone_figure("Thursday, 4th of March") and is_lone_figure("$1,000,000 per occurrence")
expect not is_lone_figure("3 references") and not is_lone_figure("Maximum 5 pages")
expect not is_lone_figure("Week 3") and not is_lone_figure("March") and not is_lone_figure("")
