// Guesses what a page limit or a date is for, so that two which are for the same thing can be
// compared.
import ./words { Word, gap_at, has_phrase, match_at, word_at }

pub const whole_proposal = "proposal"
pub const technical_proposal = "technical proposal"

table noun_for(word: Str) -> Str? {
  "proposal" or "proposals" or "response" or "responses" or "submission" => "proposal"
  "submissions" or "bid" or "bids" or "tender" or "tenders" or "volume" => "proposal"
  "submittal" or "submittals" or "quotation" or "quotations" => "proposal"
  "resume" or "resumes" or "résumé" or "résumés" or "cv" or "cvs" => "résumé"
  "summary" or "summaries"    => "summary"
  "letter" or "letters"       => "letter"
  "plan" or "plans"           => "plan"
  "report" or "reports"       => "report"
  "study" or "studies"        => "study"
  "statement" or "statements" => "statement"
  "narrative" or "narratives" => "narrative"
  "approach" or "methodology" => "approach"
  "reference" or "references" => "reference"
  "appendix" or "appendices"  => "appendix"
  else                        => none
}

const qualifiers: List<Text> = [
  "case", "cover", "draft", "final", "inception", "interim", "management", "method", "performance",
  "progress", "project", "quality", "risk", "staffing", "technical", "transition", "work",
]

fn qualifier_for(word: Str) -> Str? {
  match word {
    "cost" | "price" | "pricing" | "financial" | "commercial" | "fee" => "cost"
    "covering" | "transmittal" => "cover"
    else => if qualifiers.has(word) { word } else { none }
  }
}

// The thing that a word names, such as "technical proposal" for the end of "Technical Volume".
pub fn subject_at(words: [Word], at: Size) -> Text? {
  noun = try noun_for(word_at(words, at))
  if is_left_out(words, at) or word_at(words, at - 2) == "request" { return none }
  if qualifier_for(word_at(words, at - 1)) is some(qualifier) { return "{qualifier} {noun}" }
  number = word_at(words, at + 1)
  if word_at(words, at) == "volume" and number is "1" | "2" | "3" | "i" | "ii" | "iii" {
    return "volume {if number.to_int() is some(digit) { digit } else { number.size }}"
  }

  if noun == "summary" { "executive summary" } else { noun }
}

// Whether a word is in an aside, as "résumés" is in "the proposal, excluding résumés, is limited".
fn is_left_out(words: [Word], at: Size) -> Bool {
  for before in reverse 0..at {
    if gap_at(words, before + 1).bytes.any(byte => byte is ',' | ')' | ';') { return false }
    if word_at(words, before) is "excluding" | "including" | "counting" | "exclusive" {
      return true
    }
  }

  false
}

pub fn first_subject(words: [Word]) -> Text? {
  for at in 0..words.size {
    if subject_at(words, at) is some(subject) { return subject }
  }

  none
}

pub fn last_subject(words: [Word]) -> Text? {
  for at in reverse 0..words.size {
    if subject_at(words, at) is some(subject) { return subject }
  }

  none
}

data Event { topic: Text, phrases: List<Text> }

pub const proposal_deadline = "proposal deadline"

const events: List<Event> = [
  Event { topic: "date for answers", phrases: ["answers", "responses to questions"] },
  Event {
    topic: "deadline for questions",
    phrases: ["questions", "question", "inquiries", "enquiries", "clarification", "clarifications"],
  },
  Event { topic: "site visit", phrases: ["site visit", "site tour", "walkthrough"] },
  Event { topic: "briefing", phrases: ["conference", "briefing", "pre proposal", "pre bid"] },
  Event { topic: "notice of intent", phrases: ["intent to bid", "intent to propose", "of intent"] },
  Event { topic: "interviews", phrases: ["interview", "interviews", "presentations"] },
  Event { topic: "award", phrases: ["award", "awarded"] },
  Event { topic: "start of work", phrases: ["start", "starts", "begin", "begins", "commence"] },
  Event { topic: "date of issue", phrases: ["issued", "issue date", "release", "released"] },
  Event {
    topic: proposal_deadline,
    phrases: ["closing date", "closes", "submission deadline", "submission date"],
  },
]

const due_words: List<Text> = [
  "due", "deadline", "received", "receipt", "submit", "submitted", "delivered", "arrive", "reach",
  "later", "close", "by", "accepted", "uploaded",
]

const handing_in_words: List<Text> = [
  "deadline", "submit", "submits", "submitted", "submitting", "submission", "submissions",
  "submittal", "submittals", "receive", "receives", "received", "receipt",
]

// Whether some words say that something is due, submitted or received. "Due to rain" doesn't.
pub fn says_due(words: [Word]) -> Bool {
  for at, word in words {
    next = word_at(words, at + 1)
    if word.text == "due" and next != "diligence" and not (at == 0 and next == "to") { return true }
  }

  has_phrase(words, handing_in_words)
}

// What some words say will happen. The first thing that they name is usually their subject.
pub fn event_in(words: [Word]) -> Text? {
  if has_phrase(words, ["valid", "validity"]) { return "validity of the offer" }
  for at in 0..words.size {
    if events.first_where(it => match_at(words, at, it.phrases) is not none) is some(event) {
      return event.topic
    }

    subject = subject_at(words, at) else continue
    if subject.ends_with(whole_proposal)
        and has_phrase(words, due_words)
        and not has_phrase(words[at + 1..].first_items(2), ["questions"]) {
      return proposal_deadline
    }
  }

  none
}

// Whether the words before a date make it the proposal's deadline, whatever else the sentence says.
// An opening such as "To be considered for award," gives only the purpose.
pub fn sets_proposal_deadline(before: [Word]) -> Bool {
  has_purpose = match_at(before, 0, ["to", "in order", "for"]) is not none
  first = if has_purpose { before.find_where(it => it.gap.has(',')) else 0 } else { 0 }
  event_in(before[first..]) == proposal_deadline
}
