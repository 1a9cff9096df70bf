// Lists what an amendment does, to show before it's applied and to keep as a record afterward.
import ./basis { basis_of }
import ./marks { Kind }
import ./review { Review }

pub table Effect   | label: Str {
  reworded         | "Reworded"
  added            | "New"
  removed          | "Removed"
  lead_in_changed  | "Its lead-in changed"
  cited_changed    | "Cites a changed clause"
  heading_changed  | "Its heading changed"
  original_changed | "Repeats a changed clause"
}

// `before` is empty for a new clause, and `after` for one that was removed. `was` is the verdict
// that the amendment took away, and `question` is one that went with a removed clause.
pub data Change {
  effect: Effect,
  section: Text,
  before: Text = "",
  after: Text = "",
  was: Kind? = none,
  owner: Text = "",
  question: Text = "",
}

pub data Amendment { number: Int, changes: List<Change> }

pub fn changes_between(before: Review, after: Review, origins: [Size?]) -> List<Change> {
  // An obligation never vanishes without a word.
  claim every from, mark in before.marks {
    if mark.is_obligation() and not origins.has(from) {
      result.any(it => it.effect == :removed and it.before == before.document.wording(from))
    }
  }

  var changes = List<Change>()
  for index, origin in origins {
    if change_to(before, after, origin, index) is some(change) { changes.push(change) }
  }

  changes + removals(before, origins)
}

fn change_to(before: Review, after: Review, origin: Size?, index: Size) -> Change? {
  clause = after.document.clauses[index]
  had_verdict = origin is some(earlier) and before.marks[earlier].verdict is not none
  if clause.is_page_furniture() and not had_verdict { return none }
  (section, now) = (clause.place.title(), basis_of(after.document, index))
  from = origin else return Change { effect: :added, section, after: now.wording }
  (mark, was) = (before.marks[from], basis_of(before.document, from))
  lost_verdict = mark.verdict is not none and after.marks[index].verdict is none
  effect: Effect = if was.wording != now.wording {
    :reworded
  } else if was.lead_ins != now.lead_ins {
    :lead_in_changed
  } else if was.cited != now.cited {
    :cited_changed
  } else if not lost_verdict {
    return none
  } else if was.heading != now.heading {
    :heading_changed
  } else {
    :original_changed
  }

  Change {
    effect,
    section,
    before: was.wording,
    after: now.wording,
    was: mark.verdict?.kind(),
    owner: mark.owner,
  }
}

fn removals(before: Review, origins: [Size?]) -> List<Change> {
  kept = Set.of(origins)
  var changes = List<Change>()
  for from, mark in before.marks {
    is_noise = before.document.clauses[from].is_page_furniture() and mark.verdict is none
    if not kept.has(from) and not is_noise { changes.push(removal(before, from)) }
  }

  changes
}

fn removal(before: Review, from: Size) -> Change {
  mark = before.marks[from]
  Change {
    effect: :removed,
    section: before.document.clauses[from].place.title(),
    before: before.document.wording(from),
    was: mark.latest_kind(),
    owner: mark.owner,
    question: mark.question,
  }
}

pub fn Amendment.reopened_count(self) -> Int {
  @changes.count(change => change.was is not none and change.effect != :removed)
}

pub fn Amendment.count(self, effect: Effect) -> Int { @changes.count(it => it.effect == effect) }
