// Finds the words that make a clause a likely obligation. The lists lean toward flagging too much,
// since a false alarm costs one key and a miss can cost the bid.
import ../rules/document { Cue }
import ./dates { date_at }
import ./page_counts { page_count_at }
import ./words { Match, Word, has_phrase, match_at, word_at, words_of }

const mandatory_phrases: List<Text> = [
  "shall not", "shall", "must not", "must", "may not", "may only", "cannot", "required", "requires",
  "require", "mandatory", "compulsory", "prohibited", "not permitted", "not allowed", "obliged",
  "obligated", "responsible for", "agrees to", "is to", "are to", "has to", "have to", "needs to",
  "need to", "no later than", "not later than", "is due", "are due", "due by", "due date", "due on",
  "deadline", "not exceed", "not to exceed", "no more than", "no longer than", "limited to",
  "page limit", "maximum", "minimum", "at least", "rejected", "rejection", "disqualified",
  "disqualification", "non responsive", "nonresponsive", "ineligible", "not be accepted",
  "not be considered", "not be read", "not be evaluated", "failure to", "contractor will",
  "consultant will", "supplier will", "vendor will", "offeror will", "offerors will", "bidder will",
  "bidders will", "proposer will", "proposers will", "firm will", "you will",
]

const scored_phrases: List<Text> = [
  "evaluated", "evaluate", "evaluation criteria", "award criteria", "scored", "score", "scoring",
  "points", "marks", "weighted", "weighting", "assessed", "rated", "preference", "more favorably",
  "more favourably",
]

const expected_phrases: List<Text> = [
  "should not", "should", "expected to", "expects", "encouraged", "requested to", "asked to",
  "preferred", "desirable", "essential", "requirement", "requirements", "deliverables", "please",
]

const commands: List<Text> = [
  "attach", "complete", "confirm", "demonstrate", "describe", "detail", "discuss", "do not",
  "ensure", "explain", "identify", "include", "indicate", "limit", "list", "outline", "provide",
  "send", "show", "sign", "specify", "state", "submit", "summarise", "summarize", "tell", "use",
]

// The bytes of a text that suggest an obligation.
pub data Signal { cue: Cue, from: Size, to: Size }

pub fn signals_in(text: Str) -> List<Signal> {
  words = words_of(text)
  var signals = List<Signal>(), at: Size = 0
  while at < words.size {
    if signal_at(words, at) is some((cue, found)) {
      signals.push(Signal { cue, from: words[at].from, to: words[found.end - 1].to })
      at = found.end
    } else {
      at += 1
    }
  }

  signals
}

fn signal_at(words: [Word], at: Size) -> (Cue, Match)? {
  // "Including but not limited to" sets no limit.
  if word_at(words, at) == "limited" and word_at(words, at - 1) == "not" { return none }
  if match_at(words, at, mandatory_phrases) is some(found) { return (:mandatory, found) }
  if match_at(words, at, scored_phrases) is some(found) { return (:scored, found) }
  if match_at(words, at, expected_phrases) is some(found) { return (:expected, found) }
  (:mandatory, try command_at(words, at))
}

// A verb is a command only where a sentence begins, or after an opening phrase such as "If so,".
fn command_at(words: [Word], at: Size) -> Match? {
  if at > 0 and not words[at].gap.bytes.any(byte => byte is '.' | ',' | ':') { return none }
  if word_at(words, at + 1) == "of" { return none }
  match_at(words, at, commands)
}

pub fn starts_with_command(words: [Word]) -> Bool { command_at(words, 0) is not none }

// The strongest cue in a text. A question from the client expects an answer.
pub fn cue_of(text: Str) -> Cue? {
  signals = signals_in(text)
  for cue in Cue.all {
    if signals.any(signal => signal.cue == cue) { return cue }
  }

  if text.trim_end().ends_with("?") or has_figure(text) { :expected } else { none }
}

const pointing_phrases: List<Text> = ["the following", "as follows", "below"]

pub fn has_pointing_words(text: Str) -> Bool { has_phrase(words_of(text), pointing_phrases) }

// Whether a sentence makes what comes after it mandatory, though it may end in a full stop.
pub fn points_ahead(sentence: Str) -> Bool {
  has_pointing_words(sentence) and cue_of(sentence) == :mandatory
}

// A row of a timetable, or of a table of page limits, has no verb to give it away.
pub fn has_figure(text: Str) -> Bool {
  words = words_of(text)
  for at in 0..words.size {
    if date_at(text, words, at, false) is not none or page_count_at(words, at) is not none {
      return true
    }
  }

  false
}
