// The pairs that are still to settle for one thing, which she can dismiss together.
import ./conflicts { Conflict, Ruling }

// This many pairs are few enough to settle one by one.
const few_pairs = 3

pub data Group { key subject: Text, count: Int }

spec fn count_for(subject: Str, conflicts: [Conflict], rulings: Map<Text, Ruling>) -> Int {
  conflicts.count(it => it.subject() == subject and not rulings.has(it.id))
}

pub fn large_groups(conflicts: [Conflict], rulings: Map<Text, Ruling>) -> List<Group> {
  // A press is offered just where one thing has more than three pairs to settle, and says how many.
  claim every group in result {
    group.count == count_for(group.subject, conflicts, rulings) and group.count > 3
  }

  claim every subject: Text {
    if count_for(subject, conflicts, rulings) > 3 { result.any(it => it.subject == subject) }
  }

  var counts = Map<Text, Int>()
  for done, conflict in conflicts {
    invariant every subject: Text {
      (counts.get(subject) else 0) == count_for(subject, conflicts[..done], rulings)
    }

    if not rulings.has(conflict.id) { counts.get_or_insert(conflict.subject(), 0) += 1 }
  }

  counts.map((subject, count) => Group { subject, count }).filter(it => it.count > few_pairs)
}

pub fn dismiss_group(edit rulings: Map<Text, Ruling>, conflicts: [Conflict], subject: Str) {
  claim every conflict in conflicts {
    if conflict.subject() == subject { rulings.has(conflict.id) }
  }

  // No ruling of hers is changed, so no question is dropped.
  claim every id, ruling in old rulings { rulings.get(id) == ruling }

  // Nothing else is settled: no pair for another thing, and none that's yet to come up.
  claim every id, ruling in rulings {
    (old rulings).has(id)
      or (ruling == :no_conflict and conflicts.any(it => it.id == id and it.subject() == subject))
  }

  for conflict in conflicts {
    if conflict.subject() == subject and not rulings.has(conflict.id) {
      rulings[conflict.id] = :no_conflict
    }
  }
}
