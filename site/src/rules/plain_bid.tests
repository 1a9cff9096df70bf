// Runs drawn work and amendments on a bid, and on a plain model that's written from README.md. The
// model knows which clause is which, so this tests the reading and the matching, which no claim
// does.
import json
import ../testing/bids { bid_of, read, review_of }
import ./bid { Bid }
import ./checklist { checklist }
import ./marks { Kind }
import ./questions { questions }
import ./review { Review }

// A sentence or an item. `kind` is its latest verdict, and `original` the id of what it repeats.
data Line {
  id: Int,
  version: Int = 0,
  kind: Kind? = none,
  original: Int? = none,
  is_reopened: Bool = false,
  owner: Text = "",
  question: Text = "",
  is_done: Bool = false,
  location: Text = "",
}

// The lines after the first are its items. It may cite a number, whatever has come to stand there.
data Paragraph { lines: List<Line>, is_flagged: Bool, cites: Pick? }

type Pick = Int where 0 <= it < 6
type Items = Int where 0 <= it <= 2
data Shape { items: Items, is_flagged: Bool, cites: Pick? }

type Work =
  | judge(Kind, original: Pick)
  | assign
  | ask
  | tick
  | untick
  | locate(page: Pick)
  | clear_location

type Edit =
  | reword
  | insert(Shape)
  | add_item
  | remove
  | remove_item
  | move_to(Pick)
  | wrap
  | break_page
  | retitle(is_outer: Bool)

type Action = work(Work) | amend(Edit) | reload
data Step { paragraph: Pick, line: Items, action: Action }
type Steps = List<Step> where it.size <= 12

// The paragraphs are in one section, which is in an annex. `titles` counts the changes to each.
data Model {
  paragraphs: List<Paragraph> = [],
  next_id: Int = 0,
  gap: Text = " ",
  titles: (Int, Int) = (0, 0),
}

fn Model.headings(self) -> List<Text> {
  ["North Lot X{"x".repeat(@titles.0)}", "Deck Work Y{"y".repeat(@titles.1)}"]
}

fn Model.new_line(edit self) -> Line {
  @next_id += 1
  Line { id: @next_id }
}

fn Model.insert(edit self, at: Int, shape: Shape) {
  var lines = List<Line>()
  for _ in 0..=shape.items { lines.push(@new_line()) }
  @paragraphs.insert(at, Paragraph { lines, is_flagged: shape.is_flagged, cites: shape.cites })
}

fn Paragraph.wording(self, at: Int) -> Text {
  (id, version) = (@lines[at].id, @lines[at].version)

  // No two lines share these words, so none that's beside a page number is a running header.
  words = "deck{id}, hull{id}, mast{id} and keel{id} in shade{id}x{version}"
  if at > 0 { return "the {words}." }

  // The figure keeps it from being a bare lead-in, which would have no card of its own.
  opening = if @is_flagged { "The crew shall put 2 coats on" } else { "We put 2 coats on" }
  citation = if @cites is some(number) { " of Section 1.{number + 1}" } else { "" }
  "{opening} {words}{citation}{if @lines.size > 1 { ":" } else { "." }}"
}

fn Model.source(self) -> Text {
  var source = "Annex A {@headings()[0]}\n1. {@headings()[1]}\n"
  for number, paragraph in @paragraphs {
    for at in 0..paragraph.lines.size {
      marker = if at == 0 { "1.{number + 1}" } else { "({Char(u8('a' + at - 1))})" }
      source.add("{marker} {paragraph.wording(at).replace(" in ", "{@gap}in ")}\n")
    }
  }

  source
}

fn Model.cited_by(self, number: Int) -> List<Text> {
  target = @paragraphs[number].cites else return []
  other = @paragraphs.get(target) else return []
  if target == number and other.lines.size == 1 { return [] }
  List.filled_by(other.lines.size, at => other.wording(at))
}

fn Model.unjudged_and_citing_nothing(self) -> List<Int> {
  var ids = List<Int>()
  for number, paragraph in @paragraphs {
    if not @cited_by(number).is_empty() { continue }
    ids.append(paragraph.lines.filter(it => it.kind is none).map(it => it.id))
  }

  ids
}

// All the words that each line's verdict rests on, by its id.
fn Model.grounds(self) -> Map<Int, List<Text>> {
  var grounds = Map<Int, List<Text>>()
  for number, paragraph in @paragraphs {
    cited = @cited_by(number)
    for at, line in paragraph.lines {
      grounds[line.id] = [paragraph.wording(0), paragraph.wording(at)] + cited + @headings()
    }
  }

  grounds
}

fn Model.lines(self) -> List<Line> { @paragraphs.flat_map(it => it.lines) }

fn Line.is_obligation(self) -> Bool { not @is_reopened and @kind is some(:mandatory | :scored) }

fn Line.is_listed(self) -> Bool {
  @kind is some(:mandatory | :scored) or (@kind == :repeat and @is_reopened)
}

fn Model.reopen(edit self, should_reopen: fn(Line) -> Bool) {
  for edit paragraph in @paragraphs {
    for edit line in paragraph.lines {
      if should_reopen(line) {
        (line.is_reopened, line.is_done, line.original) = (true, false, none)
      }
    }
  }
}

fn Model.reopen_orphans(edit self) {
  obligations = @lines().filter(it => it.is_obligation()).map(it => it.id)
  @reopen(line => line.original is some(id) and not obligations.has(id))
}

// The headings are clauses 0 and 1.
fn Model.clause_of(self, id: Int) -> Size {
  (@lines().find_where(it => it.id == id) else panic("there's no such line")) + 2
}

fn work(edit model: Model, edit review: Review, number: Int, at: Int, task: Work) {
  lines = model.lines()
  var line = model.paragraphs[number].lines[at]
  index = model.clause_of(line.id)
  match task {
    :judge(kind, pick) => {
      original = lines[pick % lines.size]
      is_allowed = kind != :repeat or (original.id != line.id and original.is_obligation())
      expect is_allowed == review.decide(index, match kind {
        :mandatory => :mandatory
        :scored => :scored
        :background => :background
        :repeat => :repeat(model.clause_of(original.id))
      })

      if not is_allowed { return }
      (line.kind, line.is_reopened) = (kind, false)
      line.original = if kind == :repeat { original.id } else { none }
    }
    :assign => {
      line.owner = "Owner {line.id}"
      review.assign(index, line.owner)
    }
    :ask => {
      line.question = "Why {line.id}?"
      review.ask(index, line.question)
    }
    :tick => if line.is_obligation() {
      line.is_done = true
      review.set_done(index, true)
    }
    :untick => if line.is_obligation() and line.is_done {
      (line.is_done, line.location) = (false, "")
      review.set_done(index, false)
    }
    :locate(page) => if line.is_listed() {
      (line.is_done, line.location) = (true, "Tab {line.id},  p. {page}")
      review.locate(index, " {line.location}  ")
    }
    :clear_location => if line.is_listed() {
      if line.location != "" { (line.is_done, line.location) = (false, "") }
      review.locate(index, "   ")
    }
  }

  model.paragraphs[number].lines[at] = line
  model.reopen_orphans()
}

fn Model.amend(edit self, number: Int, at: Int, change: Edit) {
  before = @grounds()
  match change {
    :reword => @paragraphs[number].lines[at].version += 1
    :insert(shape) => @insert(number, shape)
    :add_item => if @paragraphs[number].lines.size < 5 {
      item = @new_line()
      @paragraphs[number].lines.insert(at + 1, item)
    }
    :remove => if @paragraphs.size > 1 { @paragraphs.remove(number) }
    :remove_item => if at > 0 { @paragraphs[number].lines.remove(at) }
    :move_to(pick) => {
      moved = @paragraphs.remove(number)
      @paragraphs.insert(pick % (@paragraphs.size + 1), moved)
    }
    :wrap => @gap = "\r\n"
    :break_page => @gap = "\n\nPage 2 of 9\n\n"
    :retitle(is_outer) => if is_outer { @titles.0 += 1 } else { @titles.1 += 1 }
  }

  // A new title alone queues no line that had no verdict, unless it cites text under that title.
  after = @grounds()
  untouched = if change is :retitle(_) { @unjudged_and_citing_nothing() } else { [] }
  @reopen(line => before.get(line.id) != after.get(line.id) and not untouched.has(line.id))
  @reopen_orphans()
}

fn expect_agreement(model: Model, bid: Bid) {
  var open = List<Text>(), listed = List<(Text, Text, Kind?, Bool, Text, Bool)>()
  for number, paragraph in model.paragraphs {
    binds = paragraph.is_flagged or paragraph.lines[0].kind is some(:mandatory | :scored)
    for at, line in paragraph.lines {
      is_flagged = if at == 0 { paragraph.is_flagged } else { binds }
      if line.is_reopened or (is_flagged and line.kind is none) { open.push(paragraph.wording(at)) }
      if line.is_listed() {
        letter = if at == 0 { "" } else { "({Char(u8('a' + at - 1))})" }
        section = "Annex A, 1.{number + 1}{letter} {model.headings()[1]}"
        listed.push(
          (section, paragraph.wording(at), line.kind, line.is_reopened, line.owner, line.is_done)
        )
      }
    }
  }

  (review, document) = (bid.review, bid.review.document)
  expect review.queue().filter(it => review.is_open(it)).map(it => document.wording(it)) == open
  expect listed == checklist(review).map(it => {
    (it.section, document.wording(it.clause), some(it.kind), it.is_reopened, it.owner, it.is_done)
  })

  expect checklist(review).map(it => it.location)
    == model.lines().filter(it => it.is_listed()).map(it => it.location)
  expect questions(bid, []).map(it => (it.clauses[0], it.text))
    == model.lines()
      .filter(it => it.question != "")
      .map(it => (model.clause_of(it.id), it.question))
}

test "a bid agrees with a plain model through any work and any amendments" (
  shapes: (Shape, Shape, Shape),
  first_verdicts: [Kind],
  steps: Steps,
) {
  set_time_limit(2m)
  var model = Model {}
  for shape in [shapes.0, shapes.1, shapes.2] { model.insert(0, shape) }
  var bid = bid_of(review_of(model.source()))
  for at, kind in first_verdicts.first_items(9) {
    work(
      edit model,
      edit bid.review,
      at % 3,
      at / 3 % model.paragraphs[at % 3].lines.size,
      :judge(kind, 0),
    )
  }

  expect_agreement(model, bid)
  for step in steps {
    number = step.paragraph % model.paragraphs.size
    at = step.line % model.paragraphs[number].lines.size
    match step.action {
      :work(task) => work(edit model, edit bid.review, number, at, task)
      :reload => bid = json.decode<Bid>(json.encode(bid))
      :amend(change) => {
        before = model.lines()
        model.amend(number, at, change)
        bid = bid.amended(read(model.source()))
        gone = before.filter(line => not model.lines().any(it => it.id == line.id))
        changes = bid.amendments[bid.amendments.size - 1].changes
        expect changes
            .filter(it => it.effect == :removed)
            .map(it => (it.was, it.owner, it.question, it.location))
          == gone.map(it => (it.kind, it.owner, it.question, it.location))
      }
    }

    expect_agreement(model, bid)
  }
}
