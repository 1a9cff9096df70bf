// Pairs the page limits and the dates that disagree.
import ../reading/dates { are_within }
import ../reading/figures { Figure, Value, figures_in }
import ../reading/topics { proposal_deadline, technical_proposal, whole_proposal }
import ./document { Document, on_one_line }

const nearby_days = 14

// A smaller limit for no known thing is likely to be for the answer to one question.
const least_unnamed_limit = 10

// What the coordinator means to do about a pair.
pub type Ruling = ask | first_governs | second_governs | no_conflict

// The id is made of the pair's wording, and a count of the pairs with that wording.
pub data Conflict { key id: Text, topic: Text, first: Figure, second: Figure }

fn differs(a: Int?, b: Int?) -> Bool { a is not none and b is not none and a != b }

// A date that leaves out its year or its time agrees with any.
fn values_differ(a: Value, b: Value) -> Bool {
  match (a, b) {
    (:pages(first), :pages(second)) => first != second
    (:date(first), :date(second)) => first.month != second.month
      or first.day != second.day
      or differs(first.year, second.year)
      or differs(first.minute, second.minute)
    else => false
  }
}

// A limit on "the proposal" often means the technical one, and can't be less than one on any part.
fn undercuts(whole: Figure, part: Figure) -> Bool {
  (:pages(whole_limit), :pages(part_limit)) = (whole.value, part.value) else return false
  whole.topic == whole_proposal
    and part.topic is some(topic)
    and (whole_limit < part_limit or (topic == technical_proposal and whole_limit != part_limit))
}

// A limit that's large enough, and isn't for anything named, may well be the proposal's.
fn is_unnamed_limit(figure: Figure) -> Bool {
  figure.topic is none and figure.value is :pages(count) and count >= least_unnamed_limit
}

fn rivals(unnamed: Figure, other: Figure) -> Bool {
  is_unnamed_limit(unnamed)
    and (other.topic == whole_proposal or is_unnamed_limit(other))
    and values_differ(unnamed.value, other.value)
}

fn is_near_miss(a: Value, b: Value) -> Bool {
  (:date(first), :date(second)) = (a, b) else return false
  values_differ(a, b) and are_within(nearby_days, first, second)
}

// Something that's due close to the proposal's deadline, and isn't named, may well be the proposal.
fn strays_from(deadline: Figure, other: Figure) -> Bool {
  deadline.topic == proposal_deadline
    and other.topic is none
    and other.is_due
    and is_near_miss(deadline.value, other.value)
}

fn disagree(a: Figure, b: Figure) -> Bool {
  if a.clause == b.clause { return false }
  (a.topic is not none and a.topic == b.topic and values_differ(a.value, b.value))
    or undercuts(a, b)
    or undercuts(b, a)
    or rivals(a, b)
    or rivals(b, a)
    or strays_from(a, b)
    or strays_from(b, a)
}

// The positions of each two figures that disagree.
fn pairs_among(figures: [Figure]) -> List<(Size, Size)> {
  // She's never asked to choose between two statements of the same figure.
  claim every (first, second) in result {
    first < second < figures.size and figures[first].value != figures[second].value
  }

  claim every (first, second) in result { disagree(figures[first], figures[second]) }
  claim every second in 0..figures.size {
    every first in 0..second {
      if disagree(figures[first], figures[second]) { result.has((first, second)) }
    }
  }

  var pairs = List<(Size, Size)>()
  for second in 0..figures.size {
    for first in 0..second {
      invariant every later in 0..=second {
        every earlier in 0..(if later == second { first } else { later }) {
          if disagree(figures[earlier], figures[later]) { pairs.has((earlier, later)) }
        }
      }

      if disagree(figures[first], figures[second]) { pairs.push((first, second)) }
    }
  }

  pairs
}

// Whether no one number of pages, or no one moment, could meet both figures.
spec fn cannot_both_hold(a: Value, b: Value) -> Bool {
  match (a, b) {
    (:pages(first), :pages(second)) => first != second
    (:date(first), :date(second)) => (first.month, first.day) != (second.month, second.day)
      or (first.year is some(one) and second.year is some(other) and one != other)
      or (first.minute is some(one) and second.minute is some(other) and one != other)
    else => false
  }
}

// The rule as README.md gives it, for the claims. It shares only the counting of days with the
// code.
spec fn calls_for_a_pair(a: Figure, b: Figure) -> Bool {
  is_one_thing = match (a.value, b.value) {
    (:pages(whole), :pages(part)) => if b.topic is none {
      part >= 10 and (a.topic == whole_proposal or (a.topic is none and whole >= 10))
    } else {
      a.topic == whole_proposal and (b.topic == technical_proposal or whole < part)
    }
    (:date(deadline), :date(stray)) => a.topic == proposal_deadline
      and b.topic is none
      and b.is_due
      and are_within(14, deadline, stray)
    else => false
  }

  a.clause != b.clause
    and cannot_both_hold(a.value, b.value)
    and (is_one_thing or (a.topic is not none and a.topic == b.topic))
}

spec fn may_cap_the_bid(figure: Figure) -> Bool {
  figure.value is :pages(count)
    and count >= 10
    and (figure.topic is none or figure.topic == whole_proposal)
}

pub fn conflicts_among(document: Document, figures: [Figure]) -> List<Conflict> {
  // Each two figures that call for a pair come up as one, whichever is first.
  claim every second in 0..figures.size {
    every first in 0..second {
      (a, b) = (figures[first], figures[second])
      if calls_for_a_pair(a, b) or calls_for_a_pair(b, a) {
        result.any(it => it.first == a and it.second == b)
      }
    }
  }

  // No others do.
  claim every it in result {
    figures.has(it.first)
      and figures.has(it.second)
      and (calls_for_a_pair(it.first, it.second) or calls_for_a_pair(it.second, it.first))
  }

  // She's never told that nothing disagrees while two clauses may set different limits of ten pages
  // or more on the proposal.
  claim every a in figures {
    every b in figures {
      if a.clause != b.clause and a.value != b.value and may_cap_the_bid(a) and may_cap_the_bid(b) {
        not result.is_empty()
      }
    }
  }

  // A ruling on one pair can't settle another that she hasn't seen.
  claim every later in 0..result.size {
    every earlier in 0..later { result[earlier].id != result[later].id }
  }

  var conflicts = List<Conflict>(), seen = Map<Text, Int>()
  for (first_at, second_at) in pairs_among(figures) {
    invariant every it in conflicts { is_counted(it.id, seen) }

    (first, second) = (figures[first_at], figures[second_at])
    topic = first.topic else second.topic else "page limit"

    // A saved bid's rulings may be from before these were paired, so they're counted apart.
    group = if is_unnamed_limit(first) or is_unnamed_limit(second) { "unnamed" } else { topic }
    wording = "{group}\n{describe(document, first)}\n{describe(document, second)}"

    // A document may say the same thing twice, and each of its pairs needs a ruling.
    edit count = seen.get_or_insert(wording, 0)
    count += 1
    conflicts.push(Conflict { id: id_of(wording, count), topic, first, second })
  }

  conflicts
}

pub fn conflicts_in(document: Document) -> List<Conflict> {
  conflicts_among(document, figures_in(document))
}

fn id_of(wording: Str, count: Int) -> Text {
  claim result.bytes.cut_last('\n').0 == wording.bytes
  claim result.bytes.cut_last('\n').1 is some(digits) and parsed_int(digits) == count

  "{wording}\n{count}"
}

// Whether an id's wording has been seen at least as often as the id says.
spec fn is_counted(id: Str, seen: Map<Text, Int>) -> Bool {
  (wording, digits) = id.cut_last('\n')
  digits is some(it)
    and parsed_int(it) is some(count)
    and seen.get(wording) is some(latest)
    and count <= latest
}

// Saved rulings are kept by this, so it leaves out a box's tick as it always has.
fn describe(document: Document, figure: Figure) -> Text {
  "{figure_text(document, figure)}: {document.body(figure.clause)}"
}

// The figure in the client's own words, such as "thirty (30) pages".
pub fn figure_text(document: Document, figure: Figure) -> Text {
  on_one_line(document.unbroken_quote(figure.clause)[figure.from..figure.to])
}

// What a figure is for, as in "page limit for the technical proposal".
pub fn subject_of(figure: Figure) -> Text {
  match (figure.value, figure.topic) {
    (:pages(_), some(topic)) => "page limit for the {topic}"
    (:pages(_), none) => "page limit"
    (:date(_), some(topic)) => topic
    (:date(_), none) => "date"
  }
}

pub fn Conflict.subject(self) -> Text {
  subject_of(if @first.topic is none { @second } else { @first })
}

pub fn Conflict.involves(self, clause: Size) -> Bool {
  @first.clause == clause or @second.clause == clause
}

pub fn Conflict.other_than(self, clause: Size) -> Figure {
  if @first.clause == clause { @second } else { @first }
}

pub fn ruling_label(document: Document, conflict: Conflict, ruling: Ruling) -> Text {
  match ruling {
    :ask => "Ask the client"
    :first_governs => "Work to {figure_text(document, conflict.first)}"
    :second_governs => "Work to {figure_text(document, conflict.second)}"
    :no_conflict => "Not a conflict"
  }
}
