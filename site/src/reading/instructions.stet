// Reads an instruction in a notice, such as "Section 2.3 is deleted.", as far as its new text.
import unicode
import ../rules/document { Span, on_one_line }
import ./line_ends { carries_on_sentence }
import ./names { Name, begins_name, name_of }
import ./plain_text { is_space, starts_in_lower_case }
import ./quotation { opens_quotation, quotation_at }
import ./sentences { ends_in_abbreviation }

pub type Action = delete | replace | append | swap

// In a pattern, @ is the place's name and " is a quotation. A word that ends in ? may be left out,
// and | parts the words that may stand for each other.
data Form { action: Action, pattern: Text }

const following = "the? following? text|wording|words|sentence|paragraph|item|section?"

const forms: List<Form> = [
  Form { action: :replace, pattern: "@ is|are deleted and is? replaced with|by {following}" },
  Form { action: :replace, pattern: "@ is|are replaced with|by {following}" },
  Form { action: :replace, pattern: "@ is|are amended|revised|changed to read as? follows?" },
  Form { action: :replace, pattern: "delete @ and replace it? with {following}" },
  Form { action: :replace, pattern: "replace @ with {following}" },
  Form { action: :replace, pattern: "amend|revise @ to read as? follows?" },
  Form { action: :append, pattern: "add|insert {following} to|at the end of @" },
  Form { action: :swap, pattern: `in @ replace|change " with|to|by "?` },
  Form { action: :swap, pattern: `in @ " is replaced with|by "?` },
  Form { action: :swap, pattern: `replace|change " with|to " in @` },
  Form { action: :delete, pattern: "@ is|are deleted|removed" },
  Form { action: :delete, pattern: "delete|remove @" },
]

const fillers: List<Text> = ["hereby", "in its entirety", "in their entirety"]

// A name with its title is no longer than this many words.
const longest_name = 20

// `written` is the name as the notice has it, and `end` is the byte after the instruction's words.
// Only a swap has `quoted`: its old words, and then its new ones if it gives any.
pub data Head { action: Action, name: Name, written: Text, quoted: List<Text> = [], end: Size }

// What a pattern has matched so far.
data Found { at: Size, name: Span? = none, old_words: Span? = none, new_words: Span? = none }

pub fn head_at(text: Str, from: Size) -> Head? {
  for form in forms {
    found = matched(text, form.pattern, Found { at: from }, form.action) else continue
    span = found.name else panic("each form has a name")
    written = on_one_line(text[span.from..span.to])
    var quoted = [found.old_words, found.new_words]
      .filter_map(it => it)
      .map(it => on_one_line(text[it.from..it.to]))

    // The instruction's own full stop may be inside the quotation marks.
    if quoted is [old_words, new_words]
        and has_stop_inside(text[..found.at])
        and not old_words.ends_with(".")
        and not ends_in_abbreviation(new_words) {
      quoted[1] = Text(new_words.trim_suffix("."))
    }

    return Head {
      action: form.action,
      name: name_of(written) else panic("a name was matched"),
      written,
      quoted,
      end: found.at,
    }
  }

  none
}

fn has_stop_inside(text: Str) -> Bool { [`."`, ".”", ".’", ".'"].any(it => text.ends_with(it)) }

// Whether some words begin as an instruction does, though perhaps not in a form that's known.
pub fn sounds_like_instruction(text: Str, from: Size) -> Bool {
  [
    "@ is|are amended|revised|deleted|replaced",
    "delete @",
    "in @ replace|change|delete|insert|add",
  ].any(pattern => matched(text, pattern, Found { at: from }, none) is not none)
}

// With no action, anything may come after the pattern.
fn matched(text: Str, pattern: Str, found: Found, action: Action?) -> Found? {
  at = past_fillers(text, found.at)
  if pattern.is_empty() {
    return Found { ..found, at: try end_at(text, at, action else return found) }
  }

  (step, later) = pattern.cut(' ')
  (wanted, rest) = (step.trim_suffix("?"), later else "")
  if wanted == "@" {
    from = try next_at(text, at)
    for to in name_ends(text, from) {
      if name_of(text[from..to]) is none { continue }
      named = Found { ..found, at: to, name: Span { from, to } }
      if matched(text, rest, named, action) is some(all) { return all }
    }
  } else if wanted == `"` {
    if next_at(text, if text.get(at) == ':' { at + 1 } else { at }) is some(from)
        and quotation_at(text, from) is some(it) {
      var quoted = Found { ..found, at: it.end }
      if found.old_words is none {
        quoted.old_words = it.inside
      } else {
        quoted.new_words = it.inside
      }

      return matched(text, rest, quoted, action)
    }
  } else if word_after(text, at) is some((word, end)) and wanted.split_text("|").has(word) {
    if matched(text, rest, Found { ..found, at: end }, action) is some(all) { return all }
  }

  if step.ends_with("?") { matched(text, rest, found, action) } else { none }
}

// Where the next word or mark begins, past any comma, unless a blank line or the end comes first.
fn next_at(text: Str, at: Size) -> Size? {
  (spaces, rest) = unicode.split_prefix_where(text[at..].trim_prefix(","), is_space)
  if rest.is_empty() or spaces.count("\n") > 1 { none } else { text.size - rest.size }
}

fn word_after(text: Str, at: Size) -> (Text, Size)? {
  from = try next_at(text, at)
  word = unicode.split_prefix_where(text[from..], unicode.is_word_char).0
  (word.lower_ascii(), from + word.size)
}

fn past_fillers(text: Str, from: Size) -> Size {
  var at = from
  while fillers.filter_map(it => past_phrase(text, at, it)).first() is some(end) { at = end }
  at
}

fn past_phrase(text: Str, from: Size, phrase: Str) -> Size? {
  var at = from
  for wanted in phrase.split(' ') {
    (word, end) = try word_after(text, at)
    if word != wanted { return none }
    at = end
  }

  at
}

// Each place where a name that begins here could end, nearest first.
fn name_ends(text: Str, from: Size) -> List<Size> {
  if not begins_name(text[from..]) { return [] }
  var ends = List<Size>(), at = from
  while ends.size < longest_name {
    run = unicode.split_prefix_where(text[at..], it => not is_space(it) and it is not ':' | ',').0
    word = run.trim_suffix(".").trim_suffix(";")
    ends.push(at + word.size)
    if run.is_empty() or (word != run and not ends_in_abbreviation(run)) { break }
    next = next_at(text, at + run.size) else break

    // A heading such as "Section 2.3 Price" is no part of a name on the line below.
    is_open = text.get(at + run.size) == ',' or name_of(text[from..at + run.size]) is none
    if text[at..next].has('\n') and not is_open and not carries_on_sentence(text[next..]) { break }
    at = next
  }

  ends
}

// Where an instruction ends, if its sentence ends here. "Section 2.3 is deleted from the scoring."
// says something else.
fn end_at(text: Str, at: Size, action: Action) -> Size? {
  (line, has_text) = (text[at..].cut('\n').0, action is :replace | :append)
  mark = line.trim_start().first_chars(1)
  if mark is "." | ";" or (mark == ":" and action != :delete) {
    after = line.trim_start()[1..]
    if not has_text and after.trim().lower_ascii() == "and" { return at + line.size }
    return if after.get(0)?.is_digit() == true { none } else { at + line.size - after.size }
  }

  next = next_at(text, at) else return if line.is_blank() { at } else { none }
  if has_text and opens_quotation(text[next..]) { return at }

  if action == :swap and has_stop_inside(text[..at]) and not starts_in_lower_case(text[next..]) {
    return at
  }

  // After "replaced with", the next line may only name what replaces it.
  last_word = unicode.split_suffix_where(text[..at], unicode.is_letter).1.lower_ascii()
  awaits_more = action == :replace and last_word is "with" | "by" | "the" | "as"
  if line.is_blank() and not carries_on_sentence(text[next..]) and not awaits_more {
    at
  } else {
    none
  }
}
