import ../rules/document { Document }
import ../rules/notices { plan_for, with_notice }
import ../testing/bids { line_for, read }
import ../testing/requests { request }
import ./reader { with_request }

fn taken(notice: Str) -> Document {
  with_notice(read(request), "Addendum 1", plan_for(request, notice, []))
    else panic("it was refused")
}

// Each of the notice's clauses, as "role section | lead-in > wording".
fn kept(notice: Str) -> List<Text> {
  document = taken(notice)
  var lines = List<Text>()
  for index, clause in document.clauses {
    if clause.is_in_notice() { lines.push("{clause.role.name} {line_for(document, index)}") }
  }

  lines
}

// What the notice cites, as "label: section of the first target".
fn cited(notice: Str) -> List<Text> {
  document = taken(notice)
  document.clauses.filter(it => it.is_in_notice()).flat_map(it => it.citations).map(it => {
    "{it.label}: {if it.targets.first() is some(first) { document.clauses[first].place.title() } else { "missing" }}"
  })
}

test "an answer is one clause under its question, and a list in it is item by item" {
  expect kept(
    "Q1. Why? And how?\nA1. Tides. Also wind.\nQ: What?\nAnswer: These. Send:\n(a) A map.\n(b) A key.\nSign them. Date them."
  )
    == [
      "lead_in Addendum 1, Q1 | Why? And how?",
      "sentence Addendum 1, Q1 | Why? And how? > Tides. Also wind.",
      "lead_in Addendum 1, Q2 | What?",
      "sentence Addendum 1, Q2 | What? > These. Send:",
      "item Addendum 1, Q2(a) | What? > These. Send: > A map.",
      "item Addendum 1, Q2(b) | What? > These. Send: > A key.",
      "sentence Addendum 1, Q2 | What? > These. Send: > Sign them. Date them.",
    ]
}

test "an answer may be only a list, and a question may have no answer or a number that's used" {
  expect kept("Q1. What?\nAnswer:\n(a) A map.\n(b) A key.\nQ1. Why? Say.") == [
    "lead_in Addendum 1, Q1 | What?",
    "item Addendum 1, Q1(a) | What? > A map.",
    "item Addendum 1, Q1(b) | What? > A key.",
    "sentence Addendum 1, Q1-2 | Why? Say.",
  ]
}

test "an instruction that isn't applied leads in to its new text" {
  expect kept("1. Delete Section 3.\n2. Section 9 is amended to read:\nPay us. Pay soon.") == [
    "applied Addendum 1 | 1. Delete Section 3.",
    "sentence Addendum 1 (2) | Section 9 is amended to read:",
    "sentence Addendum 1 (2) | Section 9 is amended to read: > Pay us.",
    "sentence Addendum 1 (2) | Section 9 is amended to read: > Pay soon.",
  ]
}

test "a notice's header and a line like a contents page's are kept" {
  expect kept("Draft\n1. Fees ..... 4\nPage 1\nDraft\n1. Fees\nPage 2").map(it => it.cut(' ').0)
    == ["sentence", "heading", "running_line"]
}

test "a notice's citations mean the request's clauses, never its own" {
  expect cited("1. Changes\nSee Section 1.\n4. Law\nSee Section 4.")
    == ["Section 1: 1 Timetable", "Section 4: missing"]
  expect cited("Section 1 – Changes\nSection 2.3: Tax is extra.\nSection 3 – Scoring")
    == ["Section 2.3: 2.3 Price", "Section 3: 3 Scoring"]
  expect cited("NOTE THAT SECTION 2.2(A) STANDS.") == ["Section 2.2(a): 2.2(a) Content"]
}

test "the request's citations don't reach a notice, and a notice may delete all the request" {
  document = taken("2.3 Fees\nPay.\n\nDelete Section 2.3.")
  expect document.clauses.flat_map(it => it.citations).map(it => it.targets) == [[]]
  emptied = taken("Delete Section 1.\nDelete Section 2.\nDelete Section 3.")
  expect emptied.request() == ""
    and with_request(emptied, request)?.size() == read(request).size() + 3
}
