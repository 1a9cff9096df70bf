// Guesses which clause of the old document each clause of the new one came from, in three rounds.
//
// 1. The kept text of earlier notices never changes, so it's paired in order.
// 2. The same words can stand in several paragraphs, so lineup.stet follows each paragraph first,
//    and then the clauses inside it. That pairs whatever has stayed in its paragraph.
// 3. leftovers.stet looks further afield for the rest, and doubts what it finds out of turn.
//
// amendment.stet checks that no verdict is kept for other words, but not that the guess is right.
import ../reading/kept_text { may_renumber }
import ./document { Document, Notice }
import ./leftovers { pair_leftovers }
import ./lineup { clause_links }
import ./pairing { Pairing, are_distinct }
import ./paragraphs { census_of, members_of, sections_of }

// `origins` has the old clause that each new one came from. A new one is `in_doubt` if it may well
// be another clause with the same words.
pub data Matching { origins: List<Size?>, in_doubt: Set<Size> }

pub fn Matching.sure_origins(self) -> List<Size?> {
  claim result.size == @origins.size
  claim every index, origin in result {
    origin == if @in_doubt.has(index) { none } else { @origins[index] }
  }

  List.filled_by(@origins.size, index => if @in_doubt.has(index) { none } else { @origins[index] })
}

pub fn matching_of(before: Document, after: Document) -> Matching {
  claim result.origins.size == after.size()
  claim every origin in result.origins {
    if origin is some(from) { from < before.size() }
  }

  // No old clause is given twice, so one verdict can't pass for two.
  claim are_distinct(result.origins)

  var pairing = Pairing(before.size(), after.size())
  (old_kept, new_kept) = (kept_from(before, before.notices), kept_from(after, before.notices))
  for at in 0..min(old_kept.size, new_kept.size) { pairing.pair(old_kept[at], new_kept[at]) }

  (was, now) = (members_of(before), members_of(after))
  census = census_of(was, now)
  keeps_numbers = after.notices.get(before.notices.size) is some(it) and not may_renumber(it.text)
  for link in clause_links(sections_of(was), sections_of(now), keeps_numbers, census) {
    pairing.pair(link.from, link.to)
    if not link.is_sure { pairing.in_doubt.add(link.to) }
  }

  pair_leftovers(edit pairing, was, now, census.stock)
  Matching { origins: pairing.origins, in_doubt: pairing.in_doubt }
}

fn kept_from(document: Document, notices: [Notice]) -> List<Size> {
  var found = List<Size>()
  for index, clause in document.clauses {
    if notices.any(it => it.name == clause.place.notice) { found.push(index) }
  }

  found
}
