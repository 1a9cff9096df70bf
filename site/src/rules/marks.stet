// What the coordinator has made of one clause.
import ./basis { Basis }

// A repeat names the clause that it repeats.
pub type Verdict = mandatory | scored | background | repeat(Size)

pub table Kind | label: Str {
  mandatory    | "Mandatory"
  scored       | "Scored"
  background   | "Background"
  repeat       | "Repeat"
}

pub fn Verdict.kind(self) -> Kind {
  match self {
    :mandatory => :mandatory
    :scored => :scored
    :background => :background
    :repeat(_) => :repeat
  }
}

pub type Cause =
  | added(amendment: Int)
  | amended(amendment: Int, before: Basis)
  | remarked_on(amendment: Int)  // A notice's kept text cites it, or cites what it cites.
  | in_doubt(amendment: Int)  // It may be another clause with the same words.
  | original_changed  // It was a repeat of a clause that has changed, or has left the checklist.

// Why a clause is back in the queue, and the verdict that it had, if any.
pub data Reopening { cause: Cause, was: Kind? }

pub data Mark {
  verdict: Verdict? = none,
  owner: Text = "",
  question: Text = "",
  // Whether the proposal has met it.
  is_done: Bool = false,
  // Where the proposal answers it, or "".
  location: Text = "",
  // Whether the coordinator put it in the queue herself.
  is_raised: Bool = false,
  is_swept: Bool = false,
  reopening: Reopening? = none,
}

pub fn Mark.is_obligation(self) -> Bool { @verdict is some(:mandatory | :scored) }

// The verdict that it has, or else the one that it had before it was reopened.
pub fn Mark.latest_kind(self) -> Kind? {
  if @verdict is some(verdict) { verdict.kind() } else { @reopening?.was }
}

// Whether she has done more with the clause than read it.
pub fn Mark.has_work(self) -> Bool {
  @latest_kind() is not none
    or @is_raised
    or not @owner.is_empty()
    or not @question.is_blank()
    or not @location.is_empty()
}

// The owner, the question and the location stay, but work that met the old wording may not meet the
// new.
pub fn Mark.reopened(self, take cause: Cause) -> Mark {
  reopening = Reopening { cause, was: @latest_kind() }
  Mark { ..self, verdict: none, is_done: false, is_swept: false, reopening }
}

// Whether a mark, if it's a repeat, repeats an obligation.
pub fn has_original(mark: Mark, marks: [Mark]) -> Bool {
  some(:repeat(original)) = mark.verdict else return true
  original < marks.size and marks[original].is_obligation()
}

// Reopens each repeat whose original is no longer an obligation, so that none is lost behind it.
pub fn without_orphans(marks: [Mark]) -> List<Mark> {
  claim every mark in result { has_original(mark, result) }

  marks.map(mark => if has_original(mark, marks) { mark } else { mark.reopened(:original_changed) })
}
