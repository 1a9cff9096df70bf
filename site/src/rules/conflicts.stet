// Pairs the page limits and the dates that disagree.
import ../reading/dates { are_within }
import ../reading/figures { Figure, Value }
import ../reading/topics { proposal_deadline, technical_proposal, whole_proposal }
import ./document { Document, on_one_line }

const nearby_days = 14

// What the coordinator means to do about a pair.
pub type Ruling = ask | first_governs | second_governs | no_conflict

// The id is made of the pair's wording. So a ruling outlasts an amendment only if both clauses do.
pub data Conflict { key id: Text, topic: Text, first: Figure, second: Figure }

fn differs(a: Int?, b: Int?) -> Bool { a is not none and b is not none and a != b }

// A date that leaves out its year or its time agrees with any.
fn values_differ(a: Value, b: Value) -> Bool {
  match (a, b) {
    (:pages(first), :pages(second)) => first != second
    (:date(first), :date(second)) => first.month != second.month
      or first.day != second.day
      or differs(first.year, second.year)
      or differs(first.minute, second.minute)
    else => false
  }
}

// A limit on "the proposal" often means the technical one, and can't be less than one on any part.
fn undercuts(whole: Figure, part: Figure) -> Bool {
  (:pages(whole_limit), :pages(part_limit)) = (whole.value, part.value) else return false
  whole.topic == whole_proposal
    and part.topic is some(topic)
    and (whole_limit < part_limit or (topic == technical_proposal and whole_limit != part_limit))
}

fn is_near_miss(a: Value, b: Value) -> Bool {
  (:date(first), :date(second)) = (a, b) else return false
  values_differ(a, b) and are_within(nearby_days, first, second)
}

// Something that's due close to the proposal's deadline, and isn't named, may well be the proposal.
fn strays_from(deadline: Figure, other: Figure) -> Bool {
  deadline.topic == proposal_deadline
    and other.topic is none
    and other.is_due
    and is_near_miss(deadline.value, other.value)
}

fn disagree(a: Figure, b: Figure) -> Bool {
  if a.clause == b.clause { return false }
  (a.topic is not none and a.topic == b.topic and values_differ(a.value, b.value))
    or undercuts(a, b)
    or undercuts(b, a)
    or strays_from(a, b)
    or strays_from(b, a)
}

// The positions of each two figures that disagree.
fn pairs_among(figures: [Figure]) -> List<(Size, Size)> {
  claim every second in 0..figures.size {
    every first in 0..second {
      (a, b) = (figures[first], figures[second])
      if a.clause != b.clause
          and a.topic is not none
          and a.topic == b.topic
          and values_differ(a.value, b.value) {
        result.has((first, second))
      }
    }
  }

  // A date that's due for no known thing is paired with each proposal deadline that's near it.
  claim every i, deadline in figures {
    every j, other in figures {
      if deadline.clause != other.clause
          and deadline.topic == proposal_deadline
          and other.topic is none
          and other.is_due
          and is_near_miss(deadline.value, other.value) {
        if i < j { result.has((i, j)) } else { result.has((j, i)) }
      }
    }
  }

  // She's never asked to choose between two statements of the same figure.
  claim every (first, second) in result {
    first < second < figures.size and figures[first].value != figures[second].value
  }

  var pairs = List<(Size, Size)>()
  for second in 0..figures.size {
    for first in 0..second {
      invariant every later in 0..=second {
        every earlier in 0..(if later == second { first } else { later }) {
          if disagree(figures[earlier], figures[later]) { pairs.has((earlier, later)) }
        }
      }

      if disagree(figures[first], figures[second]) { pairs.push((first, second)) }
    }
  }

  pairs
}

pub fn conflicts_among(document: Document, figures: [Figure]) -> List<Conflict> {
  var conflicts = List<Conflict>(), seen = Map<Text, Int>()
  for (first_at, second_at) in pairs_among(figures) {
    (first, second) = (figures[first_at], figures[second_at])
    topic = first.topic else second.topic else panic("two figures with no topic were paired")
    wording = "{topic}\n{describe(document, first)}\n{describe(document, second)}"

    // A document may say the same thing twice, and each of its pairs needs a ruling.
    edit count = seen.get_or_insert(wording, 0)
    count += 1
    conflicts.push(Conflict { id: "{wording}\n{count}", topic, first, second })
  }

  conflicts
}

fn describe(document: Document, figure: Figure) -> Text {
  "{figure_text(document, figure)}: {document.wording(figure.clause)}"
}

// The figure in the client's own words, such as "thirty (30) pages".
pub fn figure_text(document: Document, figure: Figure) -> Text {
  on_one_line(document.unbroken_quote(figure.clause)[figure.from..figure.to])
}

// What a figure is for, as in "page limit for the technical proposal".
pub fn subject_of(figure: Figure) -> Text {
  match (figure.value, figure.topic) {
    (:pages(_), some(topic)) => "page limit for the {topic}"
    (:pages(_), none) => "page limit"
    (:date(_), some(topic)) => topic
    (:date(_), none) => "date"
  }
}

pub fn Conflict.subject(self) -> Text {
  subject_of(if @first.topic is none { @second } else { @first })
}

pub fn Conflict.involves(self, clause: Size) -> Bool {
  @first.clause == clause or @second.clause == clause
}

pub fn Conflict.other_than(self, clause: Size) -> Figure {
  if @first.clause == clause { @second } else { @first }
}

pub fn ruling_label(document: Document, conflict: Conflict, ruling: Ruling) -> Text {
  match ruling {
    :ask => "Ask the client"
    :first_governs => "Work to {figure_text(document, conflict.first)}"
    :second_governs => "Work to {figure_text(document, conflict.second)}"
    :no_conflict => "Not a conflict"
  }
}
