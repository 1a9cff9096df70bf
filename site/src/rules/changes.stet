// Lists what an amendment does, to show before it's applied and to keep as a record afterward.
import ./basis { basis_of }
import ./marks { Kind }
import ./review { Review }

pub table Effect   | label: Str {
  reworded         | "Reworded"
  added            | "New"
  removed          | "Removed"
  lead_in_changed  | "Its lead-in changed"
  cited_changed    | "Cites a changed clause"
  heading_changed  | "Its heading changed"
  original_changed | "Repeats a changed clause"
  remarked_on      | "The notice refers to it, or to what it cites"
  in_doubt         | "It may be another clause with the same words"
}

// `before` is empty for a new clause, and `after` for one that was removed. `was` is the verdict
// that the amendment took away, and `question` and `location` went with a removed clause.
pub data Change {
  effect: Effect,
  section: Text,
  before: Text = "",
  after: Text = "",
  was: Kind? = none,
  owner: Text = "",
  question: Text = "",
  location: Text = "",
}

// `notice` is the name of the notice that it came in, or "".
pub data Amendment { number: Int, changes: List<Change>, notice: Text = "" }

pub fn Amendment.title(self) -> Text {
  if @notice.is_empty() { "Amendment {@number}" } else { @notice }
}

// Whether a change tells her that a clause has gone, and what of hers went with it.
pub spec fn reports_removal(change: Change, before: Review, from: Size) -> Bool {
  mark = before.marks[from]
  change.effect == :removed
    and change.before == before.document.wording(from)
    and change.was == mark.latest_kind()
    and change.owner == mark.owner
    and change.question == mark.question
    and change.location == mark.location
}

spec fn is_lost(before: Review, after: Review, from: Size, index: Size) -> Bool {
  before.marks.get(from)?.verdict is not none and after.marks.get(index)?.verdict is none
}

// Whether a change tells her that a clause which stays has lost a verdict.
spec fn reports_reopening(change: Change, after: Review, index: Size, was: Kind?) -> Bool {
  change.effect != :removed and change.after == after.document.wording(index) and change.was == was
}

pub fn changes_between(before: Review, after: Review, origins: [Size?]) -> List<Change> {
  // No verdict, question or location vanishes without a word, even from a reopened clause.
  claim every from, mark in before.marks {
    if not origins.has(from)
        and (mark.latest_kind() is not none
          or not mark.question.is_blank()
          or not mark.location.is_empty()) {
      result.any(it => reports_removal(it, before, from))
    }
  }

  // Each verdict that's taken from a clause that stays is in the record too.
  claim every index, origin in origins {
    if origin is some(from) and is_lost(before, after, from, index) {
      result.any(it => reports_reopening(it, after, index, before.marks[from].latest_kind()))
    }
  }

  var changes = List<Change>()
  for index, origin in origins {
    invariant every done in 0..index {
      if origins[done] is some(from) and is_lost(before, after, from, done) {
        changes.any(it => reports_reopening(it, after, done, before.marks[from].latest_kind()))
      }
    }

    if change_to(before, after, origin, index) is some(change) { changes.push(change) }
  }

  changes + removals(before, origins)
}

fn change_to(before: Review, after: Review, origin: Size?, index: Size) -> Change? {
  claim if origin is some(from) and is_lost(before, after, from, index) {
    result is some(change)
      and reports_reopening(change, after, index, before.marks[from].latest_kind())
  }

  clause = after.document.clauses[index]
  has_work = origin is some(earlier) and before.marks[earlier].has_work()
  if (clause.is_page_furniture() or clause.role == :applied) and not has_work { return none }
  (section, now) = (clause.place.title(), basis_of(after.document, index))
  from = origin else return Change { effect: :added, section, after: now.wording }
  (mark, was) = (before.marks[from], basis_of(before.document, from))
  lost_verdict = mark.verdict is not none and after.marks[index].verdict is none
  effect: Effect = if was.wording != now.wording {
    :reworded
  } else if was.lead_ins != now.lead_ins {
    :lead_in_changed
  } else if not was.cites_as(now) {
    :cited_changed
  } else if not lost_verdict {
    return none
  } else if was.heading != now.heading or was.outer_headings != now.outer_headings {
    :heading_changed
  } else if after.marks[index].reopening?.cause is some(:remarked_on(_)) {
    :remarked_on
  } else if after.marks[index].reopening?.cause is some(:in_doubt(_)) {
    :in_doubt
  } else {
    :original_changed
  }

  Change {
    effect,
    section,
    before: was.wording,
    after: now.wording,
    was: mark.verdict?.kind(),
    owner: mark.owner,
  }
}

fn removals(before: Review, origins: [Size?]) -> List<Change> {
  claim every from, mark in before.marks {
    if not origins.has(from) and mark.has_work() {
      result.any(it => reports_removal(it, before, from))
    }
  }

  kept = Set.of(origins)
  var changes = List<Change>()
  for from, mark in before.marks {
    is_noise = before.document.clauses[from].is_page_furniture() and not mark.has_work()
    if not kept.has(from) and not is_noise { changes.push(removal(before, from)) }
  }

  changes
}

fn removal(before: Review, from: Size) -> Change {
  mark = before.marks[from]
  Change {
    effect: :removed,
    section: before.document.clauses[from].place.title(),
    before: before.document.wording(from),
    was: mark.latest_kind(),
    owner: mark.owner,
    question: mark.question,
    location: mark.location,
  }
}

pub fn Amendment.reopened_count(self) -> Int {
  @changes.count(change => change.was is not none and change.effect != :removed)
}

pub fn Amendment.count(self, effect: Effect) -> Int { @changes.count(it => it.effect == effect) }
