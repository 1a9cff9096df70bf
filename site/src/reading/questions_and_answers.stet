// Reads the labels of a notice's questions and answers, such as "Q1." and "Response:".
import unicode
import ./plain_text { is_space, starts_in_upper_case }

// `size` counts the bytes that it takes. Its number is "" if it has none.
pub data Label { number: Text, size: Size }

pub fn question_label(line: Str) -> Label? {
  label = try label_of(line, ["q", "question"])

  // "Q3 Report" may be a quarter's.
  has_mark = not line[label.size - 1].is_digit()
  if has_mark or line.has('?') or line.size == label.size { label } else { none }
}

pub fn answer_label(line: Str) -> Label? { label_of(line, ["a", "answer", "r", "response"]) }

fn label_of(line: Str, names: [Text]) -> Label? {
  (name, rest) = unicode.split_prefix_where(line, unicode.is_letter)
  if not starts_in_upper_case(name) or not names.has(name.lower_ascii()) { return none }
  numbered = [" No. ", " #", "#", " ", ".", "-", ""]
    .filter_map(it => rest.strip_prefix(it))
    .first_where(it => it.get(0)?.is_digit() == true)
  run = unicode.split_prefix_where(numbered else "", it => it == '.' or unicode.is_word_char(it)).0
  number = run.trim_suffix(".")
  tail = (numbered else rest)[number.size..]
  mark = [":", ".", ")", " -", " –", " —"].first_where(it => tail.starts_with(it)) else ""
  (spaces, body) = unicode.split_prefix_where(tail[mark.size..], is_space)
  is_label = match (number, mark) {
    (_, ":") => true
    ("", "") => false
    ("", ".") if name.size > 1 => false
    (_, "") => body.is_empty() or starts_in_upper_case(body)
    else => not spaces.is_empty() or body.is_empty()
  }

  if is_label { Label { number, size: line.size - tail.size + mark.size } } else { none }
}

fn number_of(line: Str) -> Text? { (question_label(line) else try answer_label(line)).number }

expect [
  "Q1. Why?", "Question 1: Why?", "QUESTION #1 – Why?", "Q.1 Why?", "Question 1", "A1) No.",
].all(line => number_of(line) == "1")

expect ["Q: Why?", "Q. Why?", "Answer: No.", "RESPONSE:"].all(line => number_of(line) == "")

expect [
  "Q3 Report",
  "Question 2 asks why.",
  "A plan.",
  "A4 paper",
  "Response. It",
  "answer: No.",
].all(line => number_of(line) is none)
