// Carries the rulings on conflicts over to an amended document. Pairs with the same words have ids
// that differ only by a count, so a ruling has to follow its clauses, and not its id.
import ../reading/figures { Figure }
import ./basis { Basis, basis_of }
import ./conflicts { Conflict, Ruling, conflicts_in }
import ./document { Document, on_one_line }
import ./remarks { is_remarked_on, remarked_on }

// One figure of a pair. `clause` is its place in the old document, if it has one. `rest` runs from
// the figure to the end of its clause, which tells it from any other figure there.
data Side { clause: Size?, basis: Basis, rest: Text }

data Pair { topic: Text, first: Side, second: Side }

fn side_of(document: Document, figure: Figure, clause: Size?) -> Side {
  rest = on_one_line(document.unbroken_quote(figure.clause)[figure.from..])
  Side { clause, basis: basis_of(document, figure.clause), rest }
}

fn pair_of(document: Document, conflict: Conflict, clauses: (Size?, Size?)) -> Pair {
  Pair {
    topic: conflict.topic,
    first: side_of(document, conflict.first, clauses.0),
    second: side_of(document, conflict.second, clauses.1),
  }
}

// Whether a figure's clause came from another figure's, and all that a verdict on it would rest on
// reads as it did, with no new remark on it.
spec fn is_unchanged(
  before: Document,
  was: Figure,
  after: Document,
  now: Figure,
  origins: [Size?],
) -> Bool {
  origins.get(now.clause) == some(some(was.clause))
    and basis_of(before, was.clause) == basis_of(after, now.clause)
    and not is_remarked_on(after, origins, now.clause)
}

pub fn carried_rulings(
  rulings: Map<Text, Ruling>,
  before: Document,
  after: Document,
  origins: [Size?],
) -> Map<Text, Ruling> {
  // A pair is settled only as she settled it, for those two clauses in those words.
  claim every id, ruling in result {
    any now in conflicts_in(after) {
      now.id == id and any was in conflicts_in(before) {
        rulings.get(was.id) == ruling
          and is_unchanged(before, was.first, after, now.first, origins)
          and is_unchanged(before, was.second, after, now.second, origins)
      }
    }
  }

  var carried = Map<Text, Ruling>(), made = Map<Pair, Ruling>()
  if rulings.is_empty() { return carried }
  (old_conflicts, new_conflicts) = (conflicts_in(before), conflicts_in(after))
  for was in old_conflicts {
    invariant every pair, ruling in made {
      any it in old_conflicts {
        rulings.get(it.id) == ruling
          and is_side(pair.first, before, it.first)
          and is_side(pair.second, before, it.second)
      }
    }

    ruling = rulings.get(was.id) else continue
    made[pair_of(before, was, (was.first.clause, was.second.clause))] = ruling
  }

  is_remarked = remarked_on(after, origins)
  for now in new_conflicts {
    invariant every id, ruling in carried {
      any it in new_conflicts {
        it.id == id and any was in old_conflicts {
          rulings.get(was.id) == ruling
            and is_unchanged(before, was.first, after, it.first, origins)
            and is_unchanged(before, was.second, after, it.second, origins)
        }
      }
    }

    if is_remarked[now.first.clause] or is_remarked[now.second.clause] { continue }
    pair = pair_of(after, now, (origins[now.first.clause], origins[now.second.clause]))
    carried[now.id] = made.get(pair) else continue
  }

  carried
}

spec fn is_side(side: Side, document: Document, figure: Figure) -> Bool {
  side.clause == figure.clause and side.basis == basis_of(document, figure.clause)
}
