import ../rules/document { on_one_line }
import ./notice_lines { pages_of_notice }

// Each passage as "kind: text", where an instruction's text is its new text.
fn division(notice: Str) -> List<Text> {
  (text, margins) = pages_of_notice(notice).unbroken()
  passages = passages_of(text, margins)
  List.filled_by(passages.size, at => {
    own = on_one_line(text[passages[at].start..passages.get(at + 1)?.start else text.size])
    match passages[at].kind {
      :prose => "prose: {own}"
      :question(_) => "question: {own}"
      :answer(_) => "answer: {own}"
      :instruction(it) => "{it.head.action.name}: {it.text}"
    }
  })
}

test "an instruction may come after any number or bullet" {
  number =
    each("", "1. ", "(a) ", "A. ", "iv) ", "2.1 ", "• ", "- ", "Item 3: ", "7 ", "1.\n", "  ")
  expect division("Hello.\n{number}Section 2.3 is deleted.\nThanks.")
    == ["prose: Hello.", "delete: ", "prose: Thanks."]
}

test "plain new text runs to a blank line, an instruction, a question or the notice's number" {
  (next, kind) = each(
    ("\nAll else stands.", "prose"),
    ("Delete Section 3.", "delete"),
    ("Q1. Why?", "question"),
    ("2. All else stands.", "prose"),
    ("Section 3 is amended by striking its last word.", "prose"),
  )
  found = division("1. Section 2.3 is amended to read:\n\nPay us.\nPay soon.\n{next}")
  expect found.size == 2
    and found[0] == "replace: Pay us.\nPay soon."
    and found[1].starts_with(kind)
}

test "a list in new text isn't taken for the notice's numbers" {
  (head, list) = ("Section 2.2 is amended to read:", "Send:\n1. A map.\n2. A key.")
  expect division("1. {head}\n{list}") == ["replace: {list}"]
  expect division("1. {head}\n{list}\n2. Thanks.") == ["replace: {list}", "prose: 2. Thanks."]
  expect division("2. {head}\n{list}\n3. Thanks.\n4. Delete Section 3.")
    == ["replace: {list}", "prose: 3. Thanks.", "delete: "]
  expect division("- {head}\nSend:\n- A map.\n- A key.") == ["replace: Send:\n- A map.\n- A key."]
  expect division("- {head}\nPay us.\n- Thanks.") == ["replace: Pay us.", "prose: - Thanks."]
  expect division("2. Section 3 is amended to read:\n3. Fees\nPay.") == ["replace: 3. Fees\nPay."]
  expect division("2. Section 3 is amended to read:\n3. We thank you.")
    == ["replace: ", "prose: 3. We thank you."]
}

test "quoted new text runs to its closing mark, past anything" {
  text = "Pay the \"Owner\".\n\nDelete Section 3.\nQ1. Why?"
  (open, close) = each(("\"", "\""), ("“", "”"))
  expect division("Section 2.3 is amended to read:{each(" ", "\n")}{open}{text}{close}.\nThanks.")
    == ["replace: {text}", "prose: Thanks."]
}

test "words after the closing mark stay with the quotation, and nothing inside it is an instruction" {
  text = "“Pay us.\n\nDelete Section 3.\nQ1. Why?”. Thanks\nfor asking."
  expect division("Section 2.3 is amended to read:{each(" ", "\n")}{text}\nDelete Section 4.")
    == ["replace: {text}", "delete: "]
}

test "new text keeps its own indents, and loses the notice's" {
  expect division("  Section 2 is amended to read:\n    Send:\n      - A map.\n    Sign it.")
    == ["replace: Send:\n  - A map.\nSign it."]
}

test "a line that only carries on a sentence or a question is no instruction" {
  expect division("The last sentence of\nSection 2.1 is deleted.").size == 1
  expect division("Question: You wrote:\nSection 2.1 is deleted.\nIs that so?\nAnswer: No.").size
    == 2
}

test "an answer runs to a blank line, an instruction or a question" {
  (question, answer) =
    each(("Q1.", "A1."), ("Question 1:", "Answer:"), ("1. Q:", "Response:"), ("Q.", "A."))
  (next, kind) =
    each(("\nThanks.", "prose"), ("Delete Section 3.", "delete"), ("Q2. How?", "question"))
  found = division(
    "{question} Why?{each(" ", "\n", "\n\n")}{answer}{each(" ", "\n\n")}Tides.\nAnd wind.\n{next}"
  )
  expect found[..2] == ["question: {question} Why?", "answer: {answer} Tides. And wind."]
  expect found.size == 3 and found[2].starts_with(kind)
}

test "an answer to another question, or an item of this one, isn't its answer" {
  expect division("Q1. Why?\nQ2. How?\n\nA1. Tides.")
    == ["question: Q1. Why?", "question: Q2. How?", "prose: A1. Tides."]
  expect division("Q1. Which?\nA. Maps\nB. Keys\nA1. Both.")[1] == "answer: A1. Both."
}

const long_notice = """
  Tern Bay Ferries
  1. In Section 2.1, replace "20
  pages" with "25 pages".
  2. Section 2.2 is deleted and replaced
  with the following:
  Each bid must have:
  (a) A map.
  (b) A key.
  3. Section 2.3 is deleted and replaced
  with the following:
  "Fees must
  be capped."
  Q1. Is it
  so?
  Answer: Yes.
  It is.

  We thank you.

  Q2. Really?
  Answer: Yes.
  """

test "page breaks change nothing, wherever two of them fall" {
  set_time_limit(2m)
  lines = long_notice.lines()
  (first, second) = (each(1..lines.size), each(1..=lines.size))
  page_break = each("Page #", "\nPage # of 3\n", "Page # of 3\n\u{c}Draft")
  if lines[first..max(first, second)].count(it => it != "") < 2 { return }
  parts = [
    lines[..first],
    [page_break.replace("#", "1")],
    lines[first..second],
    [page_break.replace("#", "2")],
    lines[second..],
  ]
  expect division(parts.map(it => it.join("\n")).join("\n")) == division(long_notice)
}

test "a header is known by its copy at the top, though only one page number has it below" {
  expect division(
    "Addendum\nSection 2 is amended to read:\nPay\nPage 1 of 2\nAddendum\nus.\nPage 2 of 2"
  ) == ["replace: Pay\nus."]
}
