// Guesses which clause of the old document each clause of the new one came from. The same words can
// stand in several paragraphs, so each paragraph is followed first, and then the clauses inside it.
// amendment.stet checks that no verdict is kept for other words, but not that the guess is right.
import ../reading/kept_text { may_renumber }
import ./copies { only_copies }
import ./document { Document, Notice }
import ./likeness { Terms, are_alike, reach }
import ./lineup { Link, Tally, line_up }
import ./paragraphs { Unit, key_of, sections_of }

// `origins` has the old clause that each new one came from. A new one is `in_doubt` if it may well
// be another clause with the same words.
pub data Matching { origins: List<Size?>, in_doubt: Set<Size> }

pub fn Matching.sure_origins(self) -> List<Size?> {
  claim result.size == @origins.size
  claim every index, origin in result {
    origin == if @in_doubt.has(index) { none } else { @origins[index] }
  }

  List.filled_by(@origins.size, index => if @in_doubt.has(index) { none } else { @origins[index] })
}

type Pairing { origins: List<Size?>, is_taken: List<Bool> }
  claim every origin in @origins {
    if origin is some(from) { @is_taken.get(from) == true }
  }
  claim are_distinct(@origins)

pub spec fn are_distinct(origins: [Size?]) -> Bool {
  every later in 0..origins.size {
    every earlier in 0..later { origins[later] is none or origins[earlier] != origins[later] }
  }
}

fn Pairing.pair(edit self, before: Size, after: Size) {
  if @is_taken[before] or @origins[after] is not none { return }
  @origins[after] = before
  @is_taken[before] = true
}

pub fn matching_of(before: Document, after: Document) -> Matching {
  claim result.origins.size == after.size()
  claim every origin in result.origins {
    if origin is some(from) { from < before.size() }
  }

  // No old clause is given twice, so one verdict can't pass for two.
  claim are_distinct(result.origins)

  var pairing = Pairing {
    origins: List.filled(after.size(), none),
    is_taken: List.filled(before.size(), false),
  }

  // Kept text is never changed, and is never taken for the request's.
  (old_kept, new_kept) = (kept_from(before, before.notices), kept_from(after, before.notices))
  for at in 0..min(old_kept.size, new_kept.size) { pairing.pair(old_kept[at], new_kept[at]) }

  tally = tally_of(before, after)
  keeps_numbers = after.notices.get(before.notices.size) is some(it) and not may_renumber(it.text)
  var in_doubt = Set<Size>()
  for link in links_within(sections_of(before), sections_of(after), keeps_numbers, tally) {
    pairing.pair(link.from, link.to)
    if not link.is_sure { in_doubt.add(link.to) }
  }

  followed = copy pairing.origins
  for (from, to) in only_copies(keys_of(before), keys_of(after)) { pairing.pair(from, to) }
  for (from, to) in only_copies(by_words(before), by_words(after)) { pairing.pair(from, to) }
  pairing.pair_next_sentences(before, after, tally.twins)
  in_doubt = with_moved(in_doubt, followed, pairing.origins, after)
  pairing.pair_alike(before, after, tally.twins)
  Matching { origins: pairing.origins, in_doubt }
}

fn tally_of(before: Document, after: Document) -> Tally {
  var counts = Map<Text, [Int; 2]>()
  for side, document in [before, after] {
    for index, clause in document.clauses {
      if clause.is_in_notice() or clause.is_page_furniture() { continue }
      counts.get_or_insert(document.body(index), [0, 0])[side] += 1
    }
  }

  Tally {
    singles: Set.of(counts.keys().filter(it => counts[it] == [1, 1])),
    twins: Set.of(counts.keys().filter(it => counts[it].any(count => count > 1))),
  }
}

// Links the clauses of each pair of units. They're no surer than the units are.
fn links_within(before: [Unit], after: [Unit], keeps_numbers: Bool, tally: Tally) -> List<Link> {
  line_up(before, after, keeps_numbers, tally).flat_map(link => {
    (was, now) = (before[link.from], after[link.to])
    if was.members is [old] and now.members is [new] and old.body == new.body
        or (was.level == :clause and now.level == :clause) {
      return [Link { ..link, from: was.members[0].index, to: now.members[0].index }]
    }

    links_within(was.parts(), now.parts(), keeps_numbers, tally)
      .map(it => Link { ..it, is_sure: it.is_sure and link.is_sure })
  })
}

// A clause that has left its paragraph is in doubt, unless it still follows the same clause, as
// when a paragraph is split or two are joined.
fn with_moved(
  take in_doubt: Set<Size>,
  followed: [Size?],
  origins: [Size?],
  after: Document,
) -> Set<Size> {
  for to, origin in origins {
    from = origin else continue
    if followed[to] is not none or after.clauses[to].is_page_furniture() { continue }
    is_in_turn = if to == 0 {
      from == 0
    } else {
      origins[to - 1] is some(it) and it + 1 == from and not in_doubt.has(to - 1)
    }

    if not is_in_turn { in_doubt.add(to) }
  }

  in_doubt
}

fn kept_from(document: Document, notices: [Notice]) -> List<Size> {
  var found = List<Size>()
  for index, clause in document.clauses {
    if notices.any(it => it.name == clause.place.notice) { found.push(index) }
  }

  found
}

fn by_words(document: Document) -> List<Text> {
  List.filled_by(
    document.size(),
    index => "{document.clauses[index].place.notice}\n{document.body(index)}",
  )
}

fn keys_of(document: Document) -> List<Text> {
  List.filled_by(document.size(), index => key_of(document, index))
}

// A twin that has no number of its own stays with the clause that it follows, even if that's now
// read as being in another list or paragraph.
fn Pairing.pair_next_sentences(edit self, before: Document, after: Document, twins: Set<Text>) {
  for to in 1..after.size() {
    from = (@origins[to - 1] else continue) + 1
    if @origins[to] is not none or from == before.size() { continue }
    (was, now) = (before.clauses[from], after.clauses[to])
    if was.marker != "" or now.marker != "" or was.place.notice != now.place.notice { continue }
    (old, new) = (before.body(from), after.body(to))
    is_alike = old == new or are_alike(old, new)
    if is_alike and (twins.has(old) or twins.has(new)) { @pair(from, to) }
  }
}

// A clause that has both moved and been reworded. `twins` have no say here, and where one has gone,
// what stood around it is taken to have gone too.
fn Pairing.pair_alike(edit self, before: Document, after: Document, twins: Set<Text>) {
  var emptied = Set<List<Text>>()
  for from, clause in before.clauses {
    if @is_taken[from] or clause.is_page_furniture() or not twins.has(before.body(from)) {
      continue
    }

    for size in 0..=clause.place.path.size { emptied.add(clause.place.path[..size]) }
  }

  old_terms = List.filled_by(before.size(), from => {
    Terms(if @is_taken[from] { "" } else { before.body(from) })
  })

  var candidates = List<(Int, Size, Size)>(), expected = 0
  for to, clause in after.clauses {
    expected = (@origins[to] else expected) + 1
    if @origins[to] is not none or clause.is_in_notice() { continue }
    if twins.has(after.body(to)) { continue }
    terms = Terms(after.body(to))
    for from in max(expected - reach, 0)..min(expected + reach, before.size()) {
      old_clause = before.clauses[from]
      if @is_taken[from] or (old_clause.role == :heading) != (clause.role == :heading) { continue }
      if old_clause.is_page_furniture() != clause.is_page_furniture() { continue }
      if emptied.has(old_clause.place.path) { continue }
      is_in_place = old_clause.place.path == clause.place.path
      found =
        terms.compared_with(old_terms[from], if is_in_place { :same_place } else { :elsewhere })
      if found.may_be_rewording() { candidates.push((found.score, from, to)) }
    }
  }

  for (_, from, to) in candidates.sorted_by(candidate => -candidate.0) { @pair(from, to) }
}
