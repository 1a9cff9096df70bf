// The page's state: the saved bids, the one that's open, and the clause that's in hand. Every
// change to a bid goes through `change`, which saves it and lets it be undone.
import json { Json }
import page
import router
import storage
import text_search
import extra/undo
import ./rules/bid { Bid }
import ./rules/conflicts { Conflict, Ruling }
import ./rules/document { Document }
import ./rules/drafts { Draft }
import ./rules/groups { dismiss_group }
import ./rules/marks { Verdict }

pub table Screen | label: Str {
  queue          | "Queue"
  conflicts      | "Conflicts"
  sweep          | "Sweep"
  checklist      | "Checklist"
  questions      | "Questions"
  amendments     | "Amendments"
}

live saved = storage.records<Bid>("bids", on.outside_change: forget_history())

pub live is_loading = @saved.is_loading
pub live is_incomplete = @saved.is_unavailable or not @saved.unreadable.is_empty()
pub live bids = @saved.all
pub live bid_id = router.query("bid") else ""
pub live bid: Bid? = @saved.all.get(@bid_id)
pub live screen = Screen.from_name(router.query("screen") else "") else :queue

// Each bid's draft of an amendment is kept apart from it, so that Undo leaves it alone.
live drafts = storage.records<Draft>("drafts")

pub live draft = @drafts.all.get(@bid_id) else Draft {}

pub fn set_draft(take edited: Draft) { @drafts.set(@bid_id, edited) }

pub live team: List<Text> = @bid?.review.owners() else []

// The clause that she went to. Until she goes to one, it's the first that needs a verdict.
var chosen: Size? = none

pub live current: Size? = clause_in_hand(@bid, @chosen)

fn clause_in_hand(open: read Bid?, chosen: Size?) -> Size? {
  review = (try open).review
  if chosen is some(index) and index < review.size() { return index }
  try review.queue().first_where(index => review.is_open(index))
}

// The clause that she has just given a verdict, and left.
pub var last_decided: Size? = none

pub fn choose(index: Size?) { @chosen = index }

// Goes to the next or the previous clause in the queue, whether or not it has a verdict.
pub fn step(is_forward: Bool) {
  queue = (@bid else return).review.queue()
  here = @current
  @chosen = if is_forward {
    queue.first_where(index => here is some(at) and index > at) else (queue.first() else return)
  } else {
    queue.last_where(index => here is some(at) and index < at) else (queue.last() else return)
  }
}

pub fn add(take bid: Bid) {
  id = page.uuid()
  @saved.set(id, bid)
  router.push("?bid={id}")
}

pub fn remove(id: Str) {
  @saved.remove(id)
  @drafts.remove(id)
}

// Undo brings back the clause that she was on, along with the bid.
data Step { bid: Bid, clause: Size? }

var history = undo.History<Step>.new(max_steps: 100)

pub live can_undo = @history.can_undo()
pub live can_redo = @history.can_redo()

fn forget_history() {
  @history.clear()
  (@typing_at, @last_decided) = (none, none)
}

task start_afresh {
  restart on @bid_id

  forget_history()
  @chosen = none
}

// The clause whose question was the last thing to change.
var typing_at: Size? = none

fn change(make_change: fn(edit Bid)) {
  @typing_at = none
  before = Step { bid: copy (@bid else return), clause: @current }
  @saved.change(@bid_id, make_change)
  if @bid != before.bid { @history.record(before) }
}

pub fn undo() { travel(is_forward: false) }

pub fn redo() { travel(is_forward: true) }

fn travel(is_forward: Bool) {
  var step = Step { bid: @bid else return, clause: @current }
  has_moved = if is_forward { @history.redo(edit step) } else { @history.undo(edit step) }
  if not has_moved { return }
  (@chosen, @typing_at, @last_decided) = (step.clause, none, none)
  @saved.set(@bid_id, step.bid)
}

// Gives a clause its verdict, and goes on to the next that needs one.
pub fn decide(index: Size, verdict: Verdict) {
  change(bid => _ = bid.review.decide(index, verdict))
  (@chosen, @last_decided) = (@bid?.review.next_open(index), index)
}

// "ana" and "Ana " are taken for the Ana who's on the team already.
pub fn assign(index: Size, name: Str) {
  known = @team.first_where(member => text_search.equals_no_case(member, name.trim()))
  owner = Text(known else name.trim())
  change(bid => bid.review.assign(index, owner))
}

pub fn rule(conflict_id: Str, ruling: Ruling?) {
  change(bid => {
    if ruling is some(made) {
      bid.rulings[conflict_id] = made
    } else {
      _ = bid.rulings.swap_remove(conflict_id)
    }
  })
}

pub fn dismiss_all(conflicts: [Conflict], subject: Str) {
  change(bid => dismiss_group(edit bid.rulings, conflicts, subject))
}

pub fn set_raised(index: Size, is_raised: Bool) {
  change(bid => bid.review.set_raised(index, is_raised))
}

pub fn set_swept(clauses: [Size], is_swept: Bool) {
  change(bid => for index in clauses { bid.review.set_swept(index, is_swept) })
}

pub fn set_done(index: Size, is_done: Bool) { change(bid => bid.review.set_done(index, is_done)) }

// A location doesn't go into the bid at each key, since a filter, a search or a sort would then
// move its row while she types. It waits in a slot, as a reload or Back leaves its field with no
// blur.
pub data TypedLocation { bid_id: Text, amendment_count: Size, clause: Size, text: Text }

pub TypedLocation is Json

live waiting = storage.slot<TypedLocation?>("typed-location", none)

// After an amendment, its position may be another clause's.
pub live typed_location: TypedLocation? = if @waiting.value is some(typed)
    and typed.bid_id == @bid_id
    and typed.amendment_count == @bid?.amendments.size {
  typed
} else {
  none
}

pub fn type_location(clause: Size, text: Str) {
  if @typed_location?.clause != clause { keep_location() }
  amendment_count = (@bid else return).amendments.size
  @waiting.set(TypedLocation { bid_id: @bid_id, amendment_count, clause, text })
}

pub fn drop_location() { @waiting.set(none) }

pub fn keep_location() {
  typed = copy (@typed_location else return)
  change(bid => bid.review.locate(typed.clause, typed.text))
  drop_location()
}

task keep_waiting_location {
  restart on @is_loading, @bid_id, @screen

  loop {
    keep_location()
    await Window.wait_for(["beforeprint"])
  }
}

pub fn ask(index: Size, question: Str) { change(bid => bid.review.ask(index, question)) }

// Each key is saved, but a run of them is one step to undo.
pub fn type_question(index: Size, question: Str) {
  if @typing_at == index {
    @saved.change(@bid_id, bid => bid.review.ask(index, question))
  } else {
    ask(index, question)
    @typing_at = index
  }
}

pub fn amend(document: Document) {
  change(bid => bid = bid.amended(document))
  @drafts.remove(@bid_id)
  (@chosen, @last_decided) = (none, none)
}
