// Pairs the clauses that lineup.stet has left over. It looks for a clause only in the paragraph
// that it was in, so these are the ones that have left theirs, or whose paragraphs weren't
// followed, and the headers, footers and page marks, which are in none. Here each is sought by
// itself.
import ./copies { only_copies }
import ./likeness { Standing, Terms, are_alike, reach }
import ./pairing { Pairing }
import ./paragraphs { Member }

// `stock` has the bodies that either request has more than once.
pub fn pair_leftovers(edit pairing: Pairing, before: [Member], after: [Member], stock: Set<Text>) {
  followed = copy pairing.origins
  pair_by(edit pairing, before, after, member => member.key)
  pair_by(edit pairing, before, after, member => "{member.clause.place.notice}\n{member.body}")
  pair_next_sentences(edit pairing, before, after, stock)
  doubt_moved(edit pairing, followed, after)

  // A reworded clause is reopened anyway, so this comes after the doubting.
  pair_reworded(edit pairing, before, after, stock)
}

// Pairs the clauses whose key is in each document just once.
fn pair_by(edit pairing: Pairing, before: [Member], after: [Member], key_of: fn(Member) -> Text) {
  for (from, to) in only_copies(before.map(key_of), after.map(key_of)) { pairing.pair(from, to) }
}

// A stock sentence that has no number of its own stays with the clause that it follows, even if
// that's now read as being in another list or paragraph.
fn pair_next_sentences(edit pairing: Pairing, before: [Member], after: [Member], stock: Set<Text>) {
  for to in 1..after.size {
    from = (pairing.origins[to - 1] else continue) + 1
    if pairing.origins[to] is not none or from == before.size { continue }
    (was, now) = (before[from].clause, after[to].clause)
    if was.marker != "" or now.marker != "" or was.place.notice != now.place.notice { continue }
    (old, new) = (before[from].body, after[to].body)
    if (stock.has(old) or stock.has(new)) and (old == new or are_alike(old, new)) {
      pairing.pair(from, to)
    }
  }
}

// A clause that has left its paragraph is in doubt, unless it still follows the same clause, as
// when a paragraph is split or two are joined. `followed` has the origins of those that stayed.
fn doubt_moved(edit pairing: Pairing, followed: [Size?], after: [Member]) {
  for to, member in after {
    from = pairing.origins[to] else continue
    if followed[to] is not none or member.clause.is_page_furniture() { continue }
    is_in_turn = if to == 0 {
      from == 0
    } else {
      pairing.origins[to - 1] is some(it) and it + 1 == from and not pairing.in_doubt.has(to - 1)
    }

    if not is_in_turn { pairing.in_doubt.add(to) }
  }
}

// A clause may have both moved and been reworded. Stock sentences have no say here, and where one
// has gone, what stood around it is taken to have gone too.
fn pair_reworded(edit pairing: Pairing, before: [Member], after: [Member], stock: Set<Text>) {
  var emptied = Set<List<Text>>()
  for from, old in before {
    if pairing.is_taken[from] or old.clause.is_page_furniture() or not stock.has(old.body) {
      continue
    }

    path = old.clause.place.path
    for size in 0..=path.size { emptied.add(path[..size]) }
  }

  old_terms = before.map(old => Terms(if pairing.is_taken[old.index] { "" } else { old.body }))
  var candidates = List<(Int, Size, Size)>(), expected = 0
  for to, new in after {
    expected = (pairing.origins[to] else expected) + 1
    if pairing.origins[to] is not none or new.clause.is_in_notice() or stock.has(new.body) {
      continue
    }

    terms = Terms(new.body)
    for from in max(expected - reach, 0)..min(expected + reach, before.size) {
      (was, now) = (before[from].clause, new.clause)
      if pairing.is_taken[from] or (was.role == :heading) != (now.role == :heading) { continue }
      if was.is_page_furniture() != now.is_page_furniture() or emptied.has(was.place.path) {
        continue
      }

      standing: Standing = if was.place.path == now.place.path { :same_place } else { :elsewhere }
      found = terms.compared_with(old_terms[from], standing)
      if found.may_be_rewording() { candidates.push((found.score, from, to)) }
    }
  }

  for (_, from, to) in candidates.sorted_by(candidate => -candidate.0) { pairing.pair(from, to) }
}
