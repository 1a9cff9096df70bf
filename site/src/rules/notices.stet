// Takes in a notice of changes: carries out its instructions on the request, and keeps the rest.
import unicode
import ../reading/kept_text { clauses_of_notice, instructions_in }
import ../reading/reader { are_same_notices, with_kept_text, with_request }
import ./document { Document, Notice, Span, on_one_line }
import ./edits { Edited, Refusal, edited_by }

pub type Outcome = edit(before: Text, after: Text, is_ticked: Bool) | refused(Refusal)

// One instruction. `from` is the byte of the notice where it begins, and `place` is what it names.
pub data Step { key from: Size, to: Size, words: Text, place: Text, outcome: Outcome }

pub fn Step.is_applied(self) -> Bool { @outcome is :edit(_, _, true) }

// `request` is the request once the steps are taken.
pub data Plan { notice: Text, steps: List<Step>, request: Text }

// `unticked` has the `from` of each instruction that she doesn't want applied.
pub fn plan_for(request: Str, notice: Str, unticked: [Size]) -> Plan {
  claim result.notice == notice

  // An instruction that she has unticked isn't applied, and only one that's applied changes
  // anything.
  claim every step in result.steps { not (step.is_applied() and unticked.has(step.from)) }
  claim result.steps.any(step => step.is_applied()) or result.request == request

  var edited = Edited(request), steps = List<Step>()
  for written in instructions_in(notice) {
    is_ticked = not unticked.has(written.span.from)
    outcome: Outcome = {
      made = edited_by(edited, written.instruction)
      if is_ticked { edited = made.request }
      :edit(made.before, made.after, is_ticked)
    } catch refusal {
      :refused(refusal)
    }

    steps.push(Step {
      from: written.span.from,
      to: written.span.to,
      words: on_one_line(written.words),
      place: written.instruction.head.written,
      outcome,
    })
  }

  Plan { notice, steps, request: edited.source }
}

pub fn is_name_used(document: Document, name: Str) -> Bool {
  document.notices.any(it => unicode.name_key(it.name) == unicode.name_key(name))
}

pub fn offered_name(document: Document) -> Text {
  var number = document.notices.size + 1
  while is_name_used(document, "Addendum {number}") { number += 1 }
  "Addendum {number}"
}

pub type Objection = no_text | no_name | used_name

pub fn objection_to(document: Document, name: Str, notice: Str) -> Objection? {
  if on_one_line(notice).is_empty() { return :no_text }
  if unicode.name_key(on_one_line(name)).is_empty() { return :no_name }
  if is_name_used(document, on_one_line(name)) { :used_name } else { none }
}

// Returns none if there's an objection to it.
pub fn with_notice(document: Document, name: Str, plan: Plan) -> Document? {
  claim if objection_to(document, name, plan.notice) is not none { result is none }

  // The earlier notices stay, and this one is kept whole, with what was applied.
  claim if result is some(after) {
    after.request() == plan.request
      and after.notices.size == document.notices.size + 1
      and are_same_notices(after.notices[..document.notices.size], document.notices)
      and after.notices[document.notices.size].text == plan.notice
      and after.notices[document.notices.size].applied == applied_in(plan)
  }

  if objection_to(document, name, plan.notice) is not none { return none }
  notice = Notice { name: on_one_line(name), text: plan.notice, applied: applied_in(plan) }
  with_request(with_kept_text(document, notice, clauses_of_notice(notice)), plan.request)
}

fn applied_in(plan: Plan) -> List<Span> {
  plan.steps.filter(it => it.is_applied()).map(it => Span { from: it.from, to: it.to })
}
