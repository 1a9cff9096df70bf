// The compliance checklist.
import ./marks { Kind, Mark }
import ./review { Review }

// An entry that `is_reopened` keeps its place, with its old kind, until it's been looked at again.
pub data Entry {
  key clause: Size,
  section: Text,
  lead_ins: List<Text>,
  quote: Text,
  kind: Kind,
  is_reopened: Bool,
  owner: Text,
  is_done: Bool,
  location: Text,
  // The sections that repeat it.
  repeats: List<Text>,
}

fn listed_kind(mark: Mark) -> Kind? {
  kind = try mark.latest_kind()
  if kind is :mandatory | :scored or (kind == :repeat and mark.verdict is none) {
    kind
  } else {
    none
  }
}

pub fn checklist(review: Review) -> List<Entry> {
  // Each entry quotes the source exactly, and gives its section.
  claim every entry in result {
    entry.quote == review.document.quote(entry.clause)
      and review.document.source.contains(entry.quote)
      and entry.lead_ins.all(lead_in => review.document.source.contains(lead_in))
      and entry.section == review.document.clauses[entry.clause].place.title()
      and not entry.section.is_empty()
  }

  // It quotes the request or one notice, and a notice's section begins with its name.
  claim every entry in result {
    review.document.has_written(entry.clause, entry.quote)
      and entry.section.starts_with(review.document.clauses[entry.clause].place.notice)
  }

  // It has each of its lead-ins, whole and in order.
  claim every entry in result {
    lead_ins = review.document.clauses[entry.clause].lead_ins
    entry.lead_ins.size == lead_ins.size
      and every at, lead_in in lead_ins { entry.lead_ins[at] == review.document.quote(lead_in) }
  }

  // No obligation is left off, even while an amendment has it back in the queue. A reopened
  // repeat counts as one, since its original may have gone.
  claim every index, mark in review.marks {
    was_obligation =
      mark.verdict is none and mark.reopening?.was is some(:mandatory | :scored | :repeat)
    if mark.is_obligation() or was_obligation { result.any(entry => entry.clause == index) }
  }

  claim every entry in result {
    mark = review.marks[entry.clause]
    entry.owner == mark.owner
      and entry.kind == mark.latest_kind()
      and entry.is_reopened == (mark.verdict is none)
      and (entry.is_reopened or mark.is_obligation())
      and entry.kind != :background
      and entry.is_done == mark.is_done
      and entry.location == mark.location
  }

  // Each is there once, in the document's order.
  claim every at in 1..result.size { result[at - 1].clause < result[at].clause }

  // Each repeat is named in its original's entry.
  claim every entry in result {
    every index, mark in review.marks {
      if mark.verdict == :repeat(entry.clause) {
        entry.repeats.has(review.document.clauses[index].place.label())
      }
    }
  }

  repeats = repeats_by_original(review)
  var entries = List<Entry>()
  for index, mark in review.marks {
    kind = listed_kind(mark) else continue
    clause = review.document.clauses[index]
    entries.push(Entry {
      clause: index,
      section: clause.place.title(),
      lead_ins: clause.lead_ins.map(lead_in => Text(review.document.quote(lead_in))),
      quote: review.document.quote(index),
      kind,
      is_reopened: mark.verdict is none,
      owner: mark.owner,
      is_done: mark.is_done,
      location: mark.location,
      repeats: repeats.get(index) else [],
    })
  }

  entries
}

fn repeats_by_original(review: Review) -> Map<Size, List<Text>> {
  claim every index, mark in review.marks {
    if mark.verdict is some(:repeat(original)) {
      result.get(original) is some(labels)
        and labels.has(review.document.clauses[index].place.label())
    }
  }

  var repeats = Map<Size, List<Text>>()
  for index, mark in review.marks {
    some(:repeat(original)) = mark.verdict else continue
    repeats.get_or_insert(original, []).push(review.document.clauses[index].place.label())
  }

  repeats
}
