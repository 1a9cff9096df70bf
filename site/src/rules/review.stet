// A document with the coordinator's marks on it, and the queue and the sweep that follow from them.
import json { Json }
import unicode
import ./document { Document }
import ./marks { Mark, Verdict, has_original, without_orphans }

pub type Review { pub readonly document: Frozen<Document>, pub readonly marks: List<Mark> }
  claim @marks.size == @document.clauses.size
  // Calling a clause a repeat never takes its obligation off the checklist.
  claim every mark in @marks { has_original(mark, @marks) }

pub Review is Json

pub fn Review.new(take document: Document) -> Review {
  Review.with_marks(document, List.filled(document.size(), Mark {}))
}

pub fn Review.with_marks(take document: Document, take marks: List<Mark>) -> Review {
  proved require marks.size == document.clauses.size
  proved require every mark in marks { has_original(mark, marks) }

  Review { document: Frozen.of(document), marks }
}

pub fn Review.size(self) -> Size { @marks.size }

pub fn Review.is_queued(self, index: Size) -> Bool {
  (clause, mark) = (@document.clauses[index], @marks[index])
  mark.verdict is not none
    or mark.reopening is not none
    or mark.is_raised
    or (clause.cue is not none and clause.role is :sentence | :item)
    or clause.lead_ins.any(lead_in => @binds_its_items(lead_in))
}

pub fn Review.binds_its_items(self, lead_in: Size) -> Bool {
  @document.clauses[lead_in].cue is not none
    or @marks[lead_in].latest_kind() is some(:mandatory | :scored)
}

// Whether it's waiting for a verdict.
pub fn Review.is_open(self, index: Size) -> Bool {
  @is_queued(index) and @marks[index].verdict is none
}

pub fn Review.open_count(self) -> Int {
  // The page says that all is decided just when nothing in the queue lacks a verdict.
  claim (result == 0) == every index in @queue() { @marks[index].verdict is not none }

  @queue().count(index => @is_open(index))
}

// The clauses that have a verdict or need one, in the document's order.
pub fn Review.queue(self) -> List<Size> {
  // Each item under a mandatory lead-in is queued, whether the words or the coordinator made it so.
  claim every index, clause in @document.clauses {
    every lead_in in clause.lead_ins {
      if @document.clauses[lead_in].cue == :mandatory or @marks[lead_in].verdict == :mandatory {
        result.has(index)
      }
    }
  }

  claim every index, clause in @document.clauses {
    if clause.cue is not none and clause.role is :sentence | :item { result.has(index) }
  }

  // What she has queued, judged or had reopened is there too, and so are the items of a mandatory
  // lead-in that's reopened.
  claim every index, mark in @marks {
    if mark.is_raised or mark.verdict is not none or mark.reopening is not none {
      result.has(index)
    }
  }

  claim every index, clause in @document.clauses {
    every lead_in in clause.lead_ins {
      if @marks[lead_in].verdict is none and @marks[lead_in].reopening?.was == :mandatory {
        result.has(index)
      }
    }
  }

  claim every index in 0..@size() { result.has(index) == @is_queued(index) }
  claim every at in 1..result.size { result[at - 1] < result[at] }

  @clauses_where(is_queued: true)
}

// The rest of the document, for the final sweep.
pub fn Review.unflagged(self) -> List<Size> {
  claim every index in 0..@size() { result.has(index) != @queue().has(index) }

  @clauses_where(is_queued: false)
}

fn Review.clauses_where(self, is_queued: Bool) -> List<Size> {
  var found = List<Size>()
  for index in 0..@size() {
    if @is_queued(index) == is_queued { found.push(index) }
  }

  found
}

// The next clause that's waiting for a verdict, going round to the top if need be.
pub fn Review.next_open(self, after: Size) -> Size? {
  claim if result is some(index) {
    @is_open(index)
  } else {
    every index in 0..@size() { not @is_open(index) }
  }

  open = @queue().filter(index => @is_open(index))
  open.first_where(index => index > after) else try open.first()
}

// Returns false for a repeat of anything but another clause that's mandatory or scored.
pub fn Review.decide(edit self, index: Size, verdict: Verdict) -> Bool {
  claim result
    == (verdict is not :repeat(_)
      or (verdict is :repeat(original)
        and original != index
        and original < old @size()
        and (old @marks)[original].is_obligation()))
  claim if result { @marks[index].verdict == verdict } else { identical(self, old self) }

  // The clause keeps its owner, its question, its location and its ticks.
  claim @document == old @document
  claim if result {
    @marks[index] == Mark { ..(old @marks)[index], verdict, reopening: none }
  }

  // No other mark changes, except that a repeat of this clause may go back in the queue.
  claim every other, mark in old @marks {
    other == index
      or identical(@marks[other], mark)
      or (mark.verdict == :repeat(index) and @is_open(other))
  }

  if verdict is :repeat(original) {
    if original == index or original >= @size() or not @marks[original].is_obligation() {
      return false
    }
  }

  var marks = @marks
  marks[index].verdict = verdict
  marks[index].reopening = none
  @marks = without_orphans(marks)
  true
}

// Whether one clause has been given a new mark, and nothing else has changed.
spec fn is_only_change(before: Review, after: Review, index: Size, mark: Mark) -> Bool {
  after.document == before.document and after.marks == before.marks.with_item_at(index, mark)
}

pub fn Review.assign(edit self, index: Size, owner: Str) {
  claim is_only_change(old self, self, index, Mark { ..(old @marks)[index], owner })

  @marks[index].owner = owner
}

pub fn Review.ask(edit self, index: Size, question: Str) {
  claim is_only_change(old self, self, index, Mark { ..(old @marks)[index], question })

  @marks[index].question = question
}

// Unticking a clause takes its location away too.
pub fn Review.set_done(edit self, index: Size, is_done: Bool) {
  spec was = (old @marks)[index]
  claim if is_done {
    is_only_change(old self, self, index, Mark { ..was, is_done })
  } else {
    is_only_change(old self, self, index, Mark { ..was, is_done, location: "" })
  }

  @marks[index].is_done = is_done
  if not is_done { @marks[index].location = "" }
}

// Giving a location ticks the clause, and clearing one unticks it.
pub fn Review.locate(edit self, index: Size, typed: Str) {
  spec was = (old @marks)[index]
  spec given = unicode.trim(typed)
  claim @marks[index].location == given
  claim if not given.is_empty() { @marks[index].is_done }
  claim if given.is_empty() and not was.location.is_empty() { not @marks[index].is_done }

  // Stray spaces neither tick a clause nor take away a tick that she gave by hand.
  claim if given.is_empty() and was.location.is_empty() { @marks[index].is_done == was.is_done }

  // Nothing else changes, in this clause or in any other.
  claim is_only_change(old self, self, index, Mark {
    ..was,
    location: @marks[index].location,
    is_done: @marks[index].is_done,
  })

  location = unicode.trim(typed)
  edit mark = @marks[index]
  mark.is_done = not location.is_empty() or (mark.is_done and mark.location.is_empty())
  mark.location = location
}

pub fn Review.set_swept(edit self, index: Size, is_swept: Bool) {
  claim is_only_change(old self, self, index, Mark { ..(old @marks)[index], is_swept })

  @marks[index].is_swept = is_swept
}

pub fn Review.set_raised(edit self, index: Size, is_raised: Bool) {
  claim is_only_change(old self, self, index, Mark { ..(old @marks)[index], is_raised })
  claim if is_raised { @is_queued(index) }

  @marks[index].is_raised = is_raised
}

// Everyone who owns a clause, in alphabetical order.
pub fn Review.owners(self) -> List<Text> {
  var owners = List<Text>()
  for mark in @marks {
    if not mark.owner.is_empty() { owners.push_unique(mark.owner) }
  }

  owners.sorted()
}
