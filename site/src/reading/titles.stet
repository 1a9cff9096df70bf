// Tells a title from a sentence. A heading isn't queued, so any doubt goes to the sentence.
import unicode
import ../rules/document { on_one_line }
import ./cues { cue_of, starts_with_command }
import ./lone_figures { name_in }
import ./plain_text { ends_in_join, ends_in_stop, has_digit, is_in_capitals, starts_in_lower_case }
import ./sentences { later_sentences }
import ./words { has_phrase, words_of }

const longest_title = 10

const sentence_words: List<Text> = [
  "shall", "must", "should", "will", "may", "cannot", "is", "are", "do",
]

pub fn is_title(text: Str) -> Bool {
  words = words_of(text)
  if words.size > longest_title or has_phrase(words, sentence_words) { return false }
  if starts_in_lower_case(text) or ends_in_join(text) { return false }
  if text.bytes.last() is some('.' | '?' | '!' | ',') { return false }
  if has_digit(text) and cue_of(text) is not none { return false }
  not starts_with_command(words) or words.size <= 2
}

// Whether a line is written as a title is, whatever its words.
pub fn may_be_title(text: Str) -> Bool {
  if starts_in_lower_case(text) or ends_in_join(text) or text.ends_with(",") { return false }
  is_bare = words_of(text).size <= longest_title and not (ends_in_stop(text) or text.ends_with(":"))
  is_bare or (is_capitalized(text) and later_sentences(text).is_empty())
}

// Whether a text has a main verb, as "Bids must be signed" has and "Bids that are signed" hasn't.
pub fn is_sentence(text: Str) -> Bool {
  for word in words_of(text) {
    if word.text is "that" | "which" | "who" | "how" { return false }
    if sentence_words.has(word.text) { return true }
  }

  false
}

// Under "Required forms", a line such as "Tax certificate" is an item, and not another heading.
pub fn heads_a_list(heading: Str, line: Str) -> Bool {
  name = if line.has('\t') { name_in(line) } else { Text(line) }
  is_title(heading)
    and not has_digit(heading)
    and cue_of(heading) is not none
    and is_title(name)
    and not is_in_capitals(name)
}

// The title of a group of items may give its limit, as "Cost Volume (5 pages)" does.
pub fn is_group_title(text: Str) -> Bool {
  is_title(text)
    or (text.ends_with(")") and text.cut('(').0 is not "" and is_title(text.cut('(').0.trim()))
}

// Whether a line with no number stands out enough to be a heading.
pub fn is_unnumbered_title(text: Str, follows_blank: Bool) -> Bool {
  if not is_title(text) or text.has('\t') or text.has(':') or text.has('\n') { return false }
  if words_of(text).is_empty() or has_digit(text) { return false }
  follows_blank or is_capitalized(text)
}

pub fn is_capitalized(text: Str) -> Bool {
  unicode.words(text).all(word => word.size <= 3 or not starts_in_lower_case(word))
}

// Whether a paragraph's first sentence is only its title, as in "Page limits. The proposal…".
pub fn is_run_in_title(sentence: Str) -> Bool {
  title = sentence.trim().trim_suffix(".")
  words = words_of(title)
  words.size <= 4
    and not has_phrase(words, ["we", "you", "it", "they", "a", "an", "the"])
    and is_title(title)
    and cue_of(title) is none
}

// Whether what follows a number is a title, or begins with one, as a section's first line does.
pub fn looks_titled(body: Str) -> Bool {
  is_title(body)
    or is_contents_line(body)
    or (later_sentences(body).first() is some(second) and is_run_in_title(body[..second]))
}

// Whether a line is from a table of contents, as in "Scope ........ 4".
pub fn is_contents_line(text: Str) -> Bool {
  (title, leader, page) = contents_parts(text)
  not page.is_empty() and (leader.has('\t') or leader.size > 3) and is_title(title)
}

fn contents_parts(text: Str) -> (Str, Str, Str) {
  (before, page) = unicode.split_suffix_where(text, unicode.is_digit)
  (title, leader) = unicode.split_suffix_where(before, char => char is '.' | '…' | ' ' | '\t')
  (title, leader, page)
}

// Whether dots lead to the number at the end of such a line.
pub fn has_dots(text: Str) -> Bool {
  leader = contents_parts(text).1
  leader.contains("..") or leader.contains("…") or leader.contains(". .")
}

// A title without the punctuation that sets it off from its number and its text.
pub fn bare_title(text: Str) -> Text {
  unicode.trim_where(on_one_line(text), char => char is ' ' | '-' | '–' | '—' | ':' | '.')
}

expect is_title("Page limits") and is_title("Mandatory Requirements") and is_title("Phase 1")
expect not is_title("Bids must be signed") and not is_title("Describe your approach")
expect not is_title("Maximum 5 pages") and not is_title("a staffing plan")
expect is_contents_line("Scope ...... 4") and not is_contents_line("Phase 1")
expect bare_title("– Price form.") == "Price form" and bare_title("Fees .\r\n:") == "Fees"
