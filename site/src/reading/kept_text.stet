// Makes clauses of a notice. Its prose is read as a request is, but an instruction, a question and
// an answer are each kept in one piece.
import unicode
import ../rules/document { Clause, Notice, Place, Span, span_of }
import ../rules/paths { is_item, item_step }
import ./blocks { Margins }
import ./cells { listed_blocks }
import ./cues { cue_of }
import ./named_items { with_named_items }
import ./notice_lines { pages_of_notice }
import ./outline { clauses_of }
import ./page_breaks { Pages }
import ./passages { Instruction, Passage, passages_of }
import ./plain_text { is_space }
import ./prefaces { prefaces_in }
import ./questions_and_answers { Label }

// A notice in its passages. `text` and `margins` are the notice without its page breaks, and
// `spans` has the bytes that each passage takes in the notice as it was pasted.
data Divided {
  pages: Pages,
  text: Text,
  margins: Map<Size, Margins>,
  passages: List<Passage>,
  spans: List<Span>,
}

fn Divided.new(notice: Str) -> Divided {
  pages = pages_of_notice(notice)
  (text, margins) = pages.unbroken()
  passages = passages_of(text, margins)
  clauses = in_source(passages.map(it => Clause { start: it.start }), pages)
  spans = List.filled_by(clauses.size, at => span_of(notice, clauses, at))
  Divided { pages, text, margins, passages, spans }
}

// The bytes that a passage takes in `text`.
fn Divided.unbroken_span(self, at: Size) -> Span {
  Span { from: @passages[at].start, to: @passages.get(at + 1)?.start else @text.size }
}

// An instruction, and the bytes of the notice that it takes. `words` are those before its new text.
pub data Written { instruction: Instruction, span: Span, words: Text }

pub fn instructions_in(notice: Str) -> List<Written> {
  divided = Divided(notice)
  var found = List<Written>(), prefaces = List<Text>()
  for at, passage in divided.passages {
    span = divided.unbroken_span(at)
    if passage.kind is :instruction(instruction) {
      found.push(Written {
        instruction: Instruction { ..instruction, prefaces },
        span: divided.spans[at],
        words: divided.text[span.from..instruction.head.end],
      })
    }

    prefaces.append(prefaces_in(divided.text[span.from..span.to], passage.kind))
  }

  found
}

// Deleting and adding renumber nothing, but a section's new text may bring numbers of its own.
pub fn may_renumber(notice: Str) -> Bool {
  instructions_in(notice).any(written => {
    written.instruction.head.action == :replace
      and listed_blocks(written.instruction.text, Map()).any(it => it.marker is not none)
  })
}

// Any blank lines at the top belong to the first clause.
fn in_source(take clauses: List<Clause>, pages: Pages) -> List<Clause> {
  pages.move_to_source(edit clauses)
  if edit clauses.first() is some(first) { first.start = 0 }
  clauses
}

// `text` and `margins` are the notice without its page breaks.
type Keeper {
  text: Text,
  margins: Map<Size, Margins>,
  clauses: List<Clause> = [],
  // What each question so far is called, such as "Q2".
  questions: Set<Text> = Set(),
}

pub fn clauses_of_notice(notice: Notice) -> List<Clause> {
  divided = Divided(notice.text)
  (pages, passages) = (divided.pages, divided.passages)
  var keeper = Keeper { text: divided.text, margins: divided.margins }
  for at, passage in passages {
    span = divided.unbroken_span(at)
    match passage.kind {
      :instruction(_) if notice.applied.has(divided.spans[at]) =>
        keeper.clauses.push(Clause { start: span.from, role: :applied, is_first: true })
      :instruction(instruction) => keeper.add_instruction(passage, instruction, span)
      :question(label) =>
        keeper.add_question(label, span, has_answer: passages.get(at + 1)?.kind is some(:answer(_)))
      :answer(label) => keeper.add_answer(label, span)
      :prose => keeper.add_under([], keeper.read(span, has_margins: true), none)
    }
  }

  // There may be nothing but page breaks.
  if keeper.clauses.is_empty() { keeper.clauses.push(Clause { start: 0, is_first: true }) }
  var clauses = in_source(keeper.clauses, pages) + pages.running_lines
  for index in 0..clauses.size {
    span = span_of(notice.text, clauses, index)
    clauses[index].place.notice = notice.name
    if not pages.covers(span) { clauses[index].page_breaks = pages.breaks_in(span) }
  }

  clauses
}

// Some of the notice as a request would be read, except that no line is taken for a contents page.
// Inside an answer or an instruction, the blank lines beside a page break are known to end nothing.
fn Keeper.read(self, span: Span, has_margins: Bool = false) -> List<Clause> {
  from = unicode.split_suffix_where(@text[..span.from], it => it != '\n' and is_space(it)).0.size
  var margins = Map<Size, Margins>()
  for at, sides in @margins {
    if has_margins and at > from { margins[at - from] = sides }
  }

  blocks = listed_blocks(@text[from..span.to], margins)
  var clauses = clauses_of(with_named_items(blocks))
  for edit clause in clauses {
    clause.start += from
    if clause.role == :page_mark { clause.role = :sentence }
  }

  clauses
}

// `place` is that of the lead-ins, if there are any.
fn Keeper.add_under(edit self, lead_ins: [Size], clauses: [Clause], place: read Place?) {
  first = @clauses.size
  for clause in clauses {
    @clauses.push(Clause {
      ..clause,
      place: if place is some(outer) { inside(outer, clause.place) } else { clause.place },
      lead_ins: lead_ins + clause.lead_ins.map(it => first + it),
    })
  }
}

fn inside(outer: Place, own: Place) -> Place {
  Place { path: outer.path + own.path.filter(is_item) }
}

fn Keeper.whole(self, span: Span, marker_size: Size, path: [Text]) -> Clause {
  Clause {
    start: span.from,
    place: Place { path },
    marker: @text[span.from..span.from + marker_size],
    is_first: true,
    cue: cue_of(@text[span.from + marker_size..span.to]),
  }
}

// One that wasn't applied leads in to its new text.
fn Keeper.add_instruction(edit self, passage: Passage, instruction: Instruction, span: Span) {
  label = passage.number?.label else ""
  end = if instruction.text.is_empty() { span.to } else { instruction.head.end }
  head = @whole(
    Span { from: span.from, to: end },
    passage.number?.size else 0,
    if label.is_empty() { [] } else { [item_step(label)] },
  )
  @clauses.push(head)
  text = @read(Span { from: end, to: span.to })
  if instruction.setting == :may_be_own { return @add_under([], text, none) }
  @add_under([@clauses.size - 1], text, head.place)
}

// As a flagged lead-in, a question is shown above its answer, and has no card.
fn Keeper.add_question(edit self, label: Label, span: Span, has_answer: Bool) {
  var name = "Q{if label.number.is_empty() { "{@questions.size + 1}" } else { label.number }}"
  if @questions.has(name) { name = "{name}-{@questions.size + 1}" }
  @questions.add(name)
  question = @whole(span, label.size, [name])
  @clauses.push(
    if has_answer { Clause { ..question, role: :lead_in, cue: :expected } } else { question }
  )
}

// Its sentences are one clause, as far as any list.
fn Keeper.add_answer(edit self, label: Label, span: Span) {
  question = @clauses.size - 1
  place = copy @clauses[question].place
  parts = @read(Span { from: span.from + label.size, to: span.to })
  is_listed = parts.map(it => it.role == :item or not it.lead_ins.is_empty())
  first_item = is_listed.find(true) else parts.size
  opening = Span { from: span.from, to: parts.get(first_item)?.start else span.to }
  has_opening = first_item > 0 or parts.is_empty()
  if has_opening {
    @clauses.push(Clause { ..@whole(opening, label.size, place.path), lead_ins: [question] })
  }

  outer: List<Size> = if has_opening { [question, question + 1] } else { [question] }

  // Which clause each part has gone into.
  var homes: List<Size> = List.filled(first_item, question + 1)
  for at in first_item..parts.size {
    if is_listed[at] or is_listed[at - 1] {
      var clause = Clause { ..parts[at], place: inside(place, parts[at].place), lead_ins: outer }
      for lead_in in parts[at].lead_ins { clause.lead_ins.push_unique(homes[lead_in]) }
      if not is_listed[at] { clause.role = :sentence }
      if at == 0 {
        (clause.start, clause.marker) =
          (span.from, @text[span.from..clause.start + clause.marker.size])
      }

      @clauses.push(clause)
    }

    homes.push(@clauses.size - 1)
  }
}
