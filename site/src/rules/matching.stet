// Guesses which clause of the old document each clause of the new one came from. A wrong guess may
// reopen a clause needlessly, but can't keep a stale verdict, since amendment.stet checks each.
import diff
import ./basis { wordings }
import ./document { Document, Notice }
import ./likeness { Terms }

// How far a reworded clause is looked for from where its neighbors put it.
const reach = 40

const least_likeness = 45

// Standing at the same number counts for this much likeness.
const same_place_bonus = 30

type Pairing { origins: List<Size?>, is_taken: List<Bool> }
  claim every origin in @origins {
    if origin is some(from) { @is_taken.get(from) == true }
  }
  claim are_distinct(@origins)

pub spec fn are_distinct(origins: [Size?]) -> Bool {
  every later in 0..origins.size {
    every earlier in 0..later { origins[later] is none or origins[earlier] != origins[later] }
  }
}

fn Pairing.pair(edit self, before: Size, after: Size) {
  if @is_taken[before] or @origins[after] is not none { return }
  @origins[after] = before
  @is_taken[before] = true
}

// For each new clause, the old one that it came from.
pub fn origins_of(before: Document, after: Document) -> List<Size?> {
  claim result.size == after.size()
  claim every origin in result {
    if origin is some(from) { from < before.size() }
  }

  // No old clause is given twice, so one verdict can't pass for two.
  claim are_distinct(result)

  var pairing = Pairing {
    origins: List.filled(after.size(), none),
    is_taken: List.filled(before.size(), false),
  }

  // Kept text is never changed, and is never taken for the request's.
  (old_kept, new_kept) = (kept_from(before, before.notices), kept_from(after, before.notices))
  for at in 0..min(old_kept.size, new_kept.size) { pairing.pair(old_kept[at], new_kept[at]) }

  // The same words can stand in several places, so their surroundings are tried first.
  (old_context, new_context) = (in_context(before), in_context(after))
  (old_keys, new_keys) = (under_headings(before, old_context), under_headings(after, new_context))
  for change in diff.items(old_keys, new_keys) {
    if change is :same(from, to) { pairing.pair(from, to) }
  }

  pairing.pair_equal(old_keys, new_keys)
  pairing.pair_equal(old_context, new_context)
  pairing.pair_equal(by_wording(before), by_wording(after))
  pairing.pair_alike(before, after)
  pairing.origins
}

fn kept_from(document: Document, notices: [Notice]) -> List<Size> {
  var found = List<Size>()
  for index, clause in document.clauses {
    if notices.any(it => it.name == clause.place.notice) { found.push(index) }
  }

  found
}

fn by_wording(document: Document) -> List<Text> {
  List.filled_by(
    document.size(),
    index => "{document.clauses[index].place.notice}\n{document.wording(index)}",
  )
}

fn in_context(document: Document) -> List<Text> {
  List.filled_by(document.size(), index => {
    clause = document.clauses[index]
    words = wordings(document, clause.lead_ins + [index]).join("\n")
    "{clause.place.notice}\n{clause.place.heading}\n{words}"
  })
}

fn under_headings(document: Document, keys: [Text]) -> List<Text> {
  List.filled_by(keys.size, index => {
    "{document.clauses[index].place.outer_headings.join("\n")}\n{keys[index]}"
  })
}

fn Pairing.pair_equal(edit self, old_keys: [Text], new_keys: [Text]) {
  var spare = Map<Text, List<Size>>()
  for from, key in reverse old_keys {
    if not @is_taken[from] { spare.get_or_insert(key, []).push(from) }
  }

  for to, key in new_keys {
    if @origins[to] is none and edit spare.get(key) is some(same) and same.pop() is some(from) {
      @pair(from, to)
    }
  }
}

fn Pairing.pair_alike(edit self, before: Document, after: Document) {
  old_terms = List.filled_by(before.size(), from => {
    Terms(if @is_taken[from] { "" } else { before.wording(from) })
  })

  var candidates = List<(Int, Size, Size)>(), expected = 0
  for to, clause in after.clauses {
    expected = (@origins[to] else expected) + 1
    if @origins[to] is not none or clause.is_in_notice() { continue }
    terms = Terms(after.wording(to))
    for from in max(expected - reach, 0)..min(expected + reach, before.size()) {
      old_clause = before.clauses[from]
      if @is_taken[from] or (old_clause.role == :heading) != (clause.role == :heading) { continue }
      if old_clause.is_page_furniture() != clause.is_page_furniture() { continue }
      bonus = if old_clause.place.path == clause.place.path { same_place_bonus } else { 0 }
      score = terms.likeness(old_terms[from]) + bonus
      if score >= least_likeness { candidates.push((score, from, to)) }
    }
  }

  for (_, from, to) in candidates.sorted_by(candidate => -candidate.0) { @pair(from, to) }
}
