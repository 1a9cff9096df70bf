// Pairs the old and the new sections of a request, and then the items and clauses inside each pair.
// At each level, what's told by its own words goes first, then what's told by its number, and last
// the twins: units at that level with the same text, which are told only by what's beside them.
import ../reading/counting { steps_between }
import ./copies { counts_of, only_copies }
import ./likeness { Comparison, Standing, Terms, are_alike, reach }
import ./paragraphs { Census, Member, Unit }
import ./paths { step_label }

// A paragraph whose own words are less alike than this may be about something else.
const least_sure_likeness = 66

// It isn't sure if another unit could as well have been picked.
pub data Link { from: Size, to: Size, is_sure: Bool }

// `partner` is its position on the other side. It `is_closed` if it's known to have none.
data Slot { unit: Unit, text: Text, partner: Size? = none, is_closed: Bool = false }

fn Slot.is_free(self) -> Bool { @partner is none and not @is_closed }

// Positions of units that are still free, and have something in common.
data Group { before: List<Size> = [], after: List<Size> = [] }

type Lineup {
  before: List<Slot>,
  after: List<Slot>,
  // The old units whose partners aren't sure.
  in_doubt: Set<Size> = Set(),
}

// Links the clauses of each pair of units, by their positions in the documents. They're no surer
// than the units are. With `keeps_numbers`, nothing is taken to be renumbered unless its words show
// that it was.
pub fn clause_links(
  before: [Unit],
  after: [Unit],
  keeps_numbers: Bool,
  census: Census,
) -> List<Link> {
  line_up(before, after, keeps_numbers, census).flat_map(link => {
    (was, now) = (before[link.from], after[link.to])
    if was.members is [old] and now.members is [new] and old.body == new.body
        or (was.level == :clause and now.level == :clause) {
      return [Link { ..link, from: was.members[0].index, to: now.members[0].index }]
    }

    clause_links(was.parts(), now.parts(), keeps_numbers, census)
      .map(it => Link { ..it, is_sure: it.is_sure and link.is_sure })
  })
}

fn line_up(before: [Unit], after: [Unit], keeps_numbers: Bool, census: Census) -> List<Link> {
  var lineup = Lineup { before: slots_of(before), after: slots_of(after) }
  lineup.pair_by_own_words(member => member.key)
  lineup.pair_by_own_words(member => member.body)
  lineup.pair_by_whole_text()
  lineup.pair_by_number(keeps_numbers)
  for side in Side.all { lineup.pair_reworded(side, census.singles) }
  lineup.doubt_rewritten(census)
  twins = lineup.twins()
  lineup.pair_twins_by_what_they_follow(twins)
  lineup.pair_reworded_twins(twins)
  for side in Side.all { lineup.pair_twins(side, only_if_even: true) }
  for side in Side.all { lineup.pair_twins(side, only_if_even: false) }
  lineup.doubt_strays(census)
  lineup.links()
}

fn slots_of(units: [Unit]) -> List<Slot> { units.map(unit => Slot { unit, text: unit.text() }) }

fn Lineup.links(self) -> List<Link> {
  var links = List<Link>()
  for to, slot in @after {
    from = slot.partner else continue
    links.push(Link { from, to, is_sure: not @in_doubt.has(from) })
  }

  links
}

fn Lineup.pair(edit self, from: Size, to: Size, is_sure: Bool = true) {
  if not (@before[from].is_free() and @after[to].is_free()) { return }
  (@before[from].partner, @after[to].partner) = (to, from)
  if not is_sure { @in_doubt.add(from) }
}

// Gathers the free units by their keys.
fn Lineup.groups<K: Key + Copy + Owned>(self, old_keys: [K?], new_keys: [K?]) -> Map<K, Group> {
  var groups = Map<K, Group>()
  for from, key in old_keys {
    if @before[from].is_free() and key is some(it) {
      groups.get_or_insert(it, Group {}).before.push(from)
    }
  }

  for to, key in new_keys {
    if @after[to].is_free() and key is some(it) {
      groups.get_or_insert(it, Group {}).after.push(to)
    }
  }

  groups
}

// The position of each unit that has a clause with this key, once for each such clause.
fn homes_of(slots: [Slot], key_of: fn(Member) -> Text) -> Map<Text, List<Size>> {
  var homes = Map<Text, List<Size>>()
  for at, slot in slots {
    for member in slot.unit.members { homes.get_or_insert(key_of(member), []).push(at) }
  }

  homes
}

// A unit goes where the first clause that only it has went, if most such clauses went there too, or
// if it has only been split from others or joined to them.
fn Lineup.pair_by_own_words(edit self, key_of: fn(Member) -> Text) {
  (old_homes, new_homes) = (homes_of(@before, key_of), homes_of(@after, key_of))
  for from in 0..@before.size {
    gone = moves_of(@before[from].unit, old_homes, new_homes, key_of)
    [some(to), ..] = gone else continue
    come = moves_of(@after[to].unit, new_homes, old_homes, key_of)
    shared = gone.count(it => it == to)
    (left, arrived) = (gone.count(it => it is not none), come.count(it => it is not none))
    is_split_or_joined = come[0] == from and shared == min(left, arrived)
    if shared * 2 > max(left, arrived) or is_split_or_joined { @pair(from, to) }
  }
}

// Where each of a unit's clauses is on the other side, leaving out any key that comes twice.
fn moves_of(
  unit: Unit,
  own: Map<Text, List<Size>>,
  other: Map<Text, List<Size>>,
  key_of: fn(Member) -> Text,
) -> List<Size?> {
  unit.members.map(key_of)
    .filter(key => own[key].size == 1 and (other.get(key)?.size else 0) <= 1)
    .map(key => other.get(key)?.first())
}

fn texts_of(slots: [Slot]) -> List<Text> { slots.map(it => it.text) }

// Each of a unit's clauses may be in another unit too, though no other has them all.
fn Lineup.pair_by_whole_text(edit self) {
  for (from, to) in only_copies(texts_of(@before), texts_of(@after)) { @pair(from, to) }
}

fn outer_of(number: [Text]) -> List<Text> { number[..max(number.size - 1, 0)] }

// The position of the section that each unit's number is inside, as 2.1 is inside 2.
fn parents_of(slots: [Slot]) -> List<Size?> {
  var latest = Map<List<Text>, Size>(), parents = List<Size?>()
  for at, slot in slots {
    number = slot.unit.number
    parents.push(if number.size > 1 { latest.get(outer_of(number)) } else { none })
    latest[number] = at
  }

  parents
}

// The new numbers as they'd have been before, so that 3.2 is 2.2 if section 3 was section 2.
fn Lineup.new_numbers(self) -> List<List<Text>> {
  parents = parents_of(@after)
  List.filled_by(@after.size, to => {
    number = @after[to].unit.number
    from = @after[parents[to] else return copy number].partner else return copy number
    @before[from].unit.number + number.last_items(1)
  })
}

// A client who leaves a gap in a run of numbers hasn't renumbered it. There, a number that has gone
// was deleted, and one that has come was added.
fn Lineup.pair_by_number(edit self, keeps_numbers: Bool) {
  (was, now) = (@before.map(it => it.unit.number), @new_numbers())
  var firm = if keeps_numbers { Set.of(was.map(outer_of)) } else { runs_with_gaps(was, now) }
  for link in @links() {
    if was[link.from] == now[link.to] { continue }
    for number in [was[link.from], now[link.to]] { _ = firm.swap_remove(outer_of(number)) }
  }

  (old_keys, new_keys) = (firm_numbers(was, firm), firm_numbers(now, firm))
  shared = repeated(was) + repeated(now)
  for number, group in @groups(old_keys, new_keys) {
    if shared.has(number) { continue }
    if group is Group { before: [from], after: [to] } {
      @pair(from, to)
    } else {
      for from in group.before { @before[from].is_closed = true }
      for to in group.after { @after[to].is_closed = true }
    }
  }
}

// What each run of numbers is inside, if it has lost one and has a later one.
fn runs_with_gaps(was: [List<Text>], now: [List<Text>]) -> Set<List<Text>> {
  (kept, last) =
    (Set.of(now), Map.of(now.filter(it => not it.is_empty()), it => (outer_of(it), last_label(it))))
  Set.of(
    was
      .filter(number => {
        not (number.is_empty() or kept.has(number))
          and last.get(outer_of(number)) is some(label)
          and steps_between(last_label(number), label) is not none
      })
      .map(outer_of)
  )
}

fn last_label(number: [Text]) -> Text { step_label(number[number.size - 1]) }

fn firm_numbers(numbers: [List<Text>], firm: Set<List<Text>>) -> List<List<Text>?> {
  numbers.map(it => if not it.is_empty() and firm.has(outer_of(it)) { some(it) } else { none })
}

// Two lists in one section may each have an (a).
fn repeated(numbers: [List<Text>]) -> List<List<Text>> {
  var seen = Set<List<Text>>(), again = Set<List<Text>>()
  for number in numbers {
    if seen.has(number) { again.add(number) } else { seen.add(number) }
  }

  again.into_list()
}

type Side = above | below

// For each unit, the nearest to one side that's paired, by its old position. It's -1 if there's
// none.
fn Lineup.neighbors(self, side: Side) -> (List<Int>, List<Int>) {
  old_ids = List.filled_by(@before.size, from => @before[from].partner.map(_ => Size(from)))
  (nearest(old_ids, side), nearest(@after.map(it => it.partner), side))
}

fn nearest(ids: [Size?], side: Side) -> List<Int> {
  if side == :below { return nearest(ids.reversed(), :above).reversed() }
  var found = List<Int>(), latest = -1
  for id in ids {
    found.push(latest)
    latest = id else latest
  }

  found
}

// A unit may be reworded where it stands. One that has moved as well can't be told from a new one.
fn Lineup.pair_reworded(edit self, side: Side, singles: Set<Text>) {
  ((old_gaps, new_gaps), numbers) = (@neighbors(side), @new_numbers())
  for _, gap in @groups(old_gaps.map(it => some(it)), new_gaps.map(it => some(it))) {
    if gap.before.is_empty() or gap.after.is_empty() { continue }
    old_counts = counts_of(gap.before.map(it => @before[it].text))
    new_counts = counts_of(gap.after.map(it => @after[it].text))
    was = gap.before.map(it => changed_terms(@before[it], old_counts, new_counts, singles))
    now = gap.after.map(it => changed_terms(@after[it], new_counts, old_counts, singles))
    for link in @likeliest_in(gap, was, now, numbers) {
      @pair(gap.before[link.from], gap.after[link.to], is_sure: link.is_sure)
    }
  }
}

// Returns none if the other side has as many units with the same text.
fn changed_terms(
  slot: Slot,
  own: Map<Text, Int>,
  other: Map<Text, Int>,
  singles: Set<Text>,
) -> Terms? {
  is_unchanged = own[slot.text] <= (other.get(slot.text) else 0)
    or (slot.unit.level == :clause and singles.has(slot.text))
  if is_unchanged { none } else { Terms(slot.text) }
}

// `from` and `to` count within a gap. It `is_in_place` if the gap's size and its position there
// are as they were.
data Candidate { from: Size, to: Size, found: Comparison, is_in_place: Bool }

// The links keep their order. One is sure if it's in place, or shares more words than any rival.
fn Lineup.likeliest_in(
  self,
  gap: Group,
  was: [Terms?],
  now: [Terms?],
  numbers: [List<Text>],
) -> List<Link> {
  var candidates = List<Candidate>()
  for to, new_terms in now {
    for from in max(to - reach, 0)..min(to + reach, was.size) {
      (some(old), some(new)) = (was[from], new_terms) else continue
      standing = standing_of(
        @before[gap.before[from]].unit,
        @after[gap.after[to]].unit,
        numbers[gap.after[to]],
      )
      found = old.compared_with(new, standing else continue)
      is_in_place = was.size == now.size and from == to
      candidates.push(Candidate { from, to, found, is_in_place })
    }
  }

  var of_old = List.filled(was.size, List<Candidate>())
  var of_new = List.filled(now.size, List<Candidate>())
  for it in candidates {
    of_old[it.from].push(it)
    of_new[it.to].push(it)
  }

  var links = List<Link>(), old_taken = Set<Size>(), new_taken = Set<Size>()
  for it in candidates.sorted_by(it => (-it.found.shared, not it.is_in_place, -it.found.score)) {
    if not it.found.may_be_rewording() or old_taken.has(it.from) or new_taken.has(it.to) {
      continue
    }

    if links.any(link => (link.from < it.from) != (link.to < it.to)) { continue }
    is_sure = it.is_in_place or not (of_old[it.from] + of_new[it.to]).any(rival => {
      rival != it
        and rival.found.shared >= it.found.shared
        and not (old_taken.has(rival.from) or new_taken.has(rival.to))
    })

    links.push(Link { from: it.from, to: it.to, is_sure })
    old_taken.add(it.from)
    new_taken.add(it.to)
  }

  links
}

// Where a new unit stands beside an old one in its gap, or none if it can't be that one. A heading
// is never taken for a sentence, nor a sentence for an item that has several.
fn standing_of(was: Unit, now: Unit, new_number: [Text]) -> Standing? {
  if was.level != now.level and was.members.size + now.members.size > 2 { return none }
  if was.level == :clause and now.level == :clause {
    return if was.is_headed() == now.is_headed() { :same_place } else { none }
  }

  is_numbered = was.level == :section or not new_number.is_empty()
  if is_numbered and was.number == new_number { :same_number } else { :elsewhere }
}

fn own_words(unit: Unit, census: Census) -> List<Text> {
  unit.members.map(it => it.body).filter(it => not census.stock.has(it))
}

// A paragraph about a surveyor isn't the one about a manager, just because both ask for a resume.
fn Lineup.doubt_rewritten(edit self, census: Census) {
  for link in @links() {
    was = own_words(@before[link.from].unit, census)
    now = own_words(@after[link.to].unit, census)
    if was.is_empty() or now.is_empty() or was.any(it => census.singles.has(it)) { continue }
    if Terms(was.join(" ")).likeness(Terms(now.join(" "))) < least_sure_likeness {
      @in_doubt.add(link.from)
    }
  }
}

// The texts that both sides have, and that either has more than once.
fn Lineup.twins(self) -> Set<Text> {
  (old_counts, new_counts) = (counts_of(texts_of(@before)), counts_of(texts_of(@after)))
  Set.of(old_counts.keys().filter(it => {
    new_counts.get(it) is some(count) and max(count, old_counts[it]) > 1
  }))
}

// Twins go with the unit above them that has words of its own, if it has as many as it had.
fn Lineup.pair_twins_by_what_they_follow(edit self, twins: Set<Text>) {
  (old_ids, new_ids) = @neighbors(:above)
  @pair_groups(
    @groups(followers(@before, old_ids, twins), followers(@after, new_ids, twins)),
    only_if_even: true,
  )
}

// Each unit's paired neighbor and its own text, unless one that's no twin stands between.
fn followers(slots: [Slot], neighbors: [Int], twins: Set<Text>) -> List<(Int, Text)?> {
  var keys = List<(Int, Text)?>(), is_next = true
  for at, slot in slots {
    is_next = slot.partner is not none or (is_next and twins.has(slot.text))
    keys.push(if is_next { (neighbors[at], slot.text) } else { none })
  }

  keys
}

// A twin may have been reworded where it stood, though something new below it has its old words.
fn Lineup.pair_reworded_twins(edit self, twins: Set<Text>) {
  for from in 1..@before.size {
    (text, to) = (copy @before[from].text, (@before[from - 1].partner else continue) + 1)
    [now, next, ..] = @after[to..] else continue
    if not twins.has(text) or now.text == text or next.text == text or next.partner is not none {
      continue
    }

    if are_alike(text, now.text) { @pair(from, to) }
  }
}

// The other twins go with their nearest paired neighbor.
fn Lineup.pair_twins(edit self, side: Side, only_if_even: Bool) {
  (old_ids, new_ids) = @neighbors(side)
  old_keys = List.filled_by(old_ids.size, from => some((old_ids[from], @before[from].text)))
  new_keys = List.filled_by(new_ids.size, to => some((new_ids[to], @after[to].text)))
  @pair_groups(@groups(old_keys, new_keys), only_if_even)
}

// A group is even if it has as many twins as it had. If one has come or gone, there's no telling
// which.
fn Lineup.pair_groups(edit self, groups: Map<(Int, Text), Group>, only_if_even: Bool) {
  for (neighbor, _), group in groups {
    is_even = group.before.size == group.after.size
    if only_if_even and not is_even { continue }
    is_sure = is_even and not (Size.of(neighbor) is some(it) and @in_doubt.has(it))
    for at in 0..min(group.before.size, group.after.size) {
      @pair(group.before[at], group.after[at], is_sure: is_sure)
    }
  }
}

// A subsection that's now inside another paragraph may be that one's own. Under another heading,
// it has changed anyway.
fn Lineup.doubt_strays(edit self, census: Census) {
  (old_parents, new_parents) = (parents_of(@before), parents_of(@after))
  for link in @links() {
    (some(was), some(now)) = (old_parents[link.from], new_parents[link.to]) else continue
    if @before[was].unit.is_headed() or @after[now].unit.is_headed() { continue }
    is_all_stock = own_words(@before[link.from].unit, census).is_empty()
    if @after[now].partner != was or (is_all_stock and @in_doubt.has(was)) {
      @in_doubt.add(link.from)
    }
  }
}
