import ../testing/bids { read, shape }
import ../testing/requests { Scrap, text_from }
import ./words

test "each sentence is a clause, in the section that it stands in" {
  expect shape("Hello.\n\n4. Format\n4.1 Limits. Be brief. Be clear.\n4.2 Bids must be signed.")
    == [
      "Opening text | Hello.",
      "4.1 Limits | Be brief.",
      "4.1 Limits | Be clear.",
      "4.2 Format | Bids must be signed.",
    ]
}

test "a short sentence isn't taken for a title" {
  expect shape("1.1 Parking costs more.\n1.2 Wear a hat. It rains.")
    == ["1.1 | Parking costs more.", "1.2 | Wear a hat.", "1.2 | It rains."]
}

test "items are joined to their lead-ins, at every level" {
  expect shape("1 Work\nYou must send:\n(a) a plan for:\n(i) May;\n(ii) June;\n(b) a price.") == [
    "1 Work | You must send:",
    "1(a) Work | You must send: > a plan for:",
    "1(a)(i) Work | You must send: > a plan for: > May;",
    "1(a)(ii) Work | You must send: > a plan for: > June;",
    "1(b) Work | You must send: > a price.",
  ]
}

test "a numbered list doesn't pass for sections, and the next section still does" {
  source =
    "1. Work\nSend:\n1. A plan\n\n2. Fees\nNone apply.\n\nSend:\n1. One\n2. Two\n3. Three\n4. Four"
  expect shape(source) == [
    "1 Work | Send:",
    "1(1) Work | Send: > A plan",
    "2 Fees | None apply.",
    "2 Fees | Send:",
    "2(1) Fees | Send: > One",
    "2(2) Fees | Send: > Two",
    "2(3) Fees | Send: > Three",
    "2(4) Fees | Send: > Four",
  ]
}

test "numbered paragraphs under a lead-in are its items" {
  expect shape("3.1 The supplier shall:\n3.1.1 mow;\n3.1.2 Weed\n3.2 We pay monthly.") == [
    "3.1 | The supplier shall:",
    "3.1.1 | The supplier shall: > mow;",
    "3.1.2 Weed | The supplier shall: > Weed",
    "3.2 | We pay monthly.",
  ]
}

test "a heading leads in to the bullets under it, which may nest" {
  expect shape("MANDATORY FORMS\n- Tax\n    - Federal\n- Bank") == [
    "MANDATORY FORMS | MANDATORY FORMS > Tax",
    "MANDATORY FORMS | MANDATORY FORMS > Tax > Federal",
    "MANDATORY FORMS | MANDATORY FORMS > Bank",
  ]
}

test "a list carries on past a page number or a stray sentence" {
  expect shape("Send:\n• A plan.\nIt helps us.\nPage 2 of 9\n• A price.").last()
    == "Opening text | Send: > A price."
  expect shape("Send:\n(a) A plan.\n\nIt must be new.\n\n(b) A price.").last()
    == "Opening text (b) | Send: > A price."
}

test "an earlier sentence that makes a list binding is a lead-in too" {
  expect shape("Forms must be signed. We thank you. They are:\n- Tax").last()
    == "Opening text | Forms must be signed. > They are: > Tax"
}

test "a table of contents and a date don't begin sections" {
  expect shape("1. Work ..... 2\nAttachment A – Fees ..... 9\n\n1. Work\n2 March 2027\nWe sail.")
    == ["1 Work | 2 March 2027", "1 Work | We sail."]
}

test "only a lead-in that says nothing else is a bare one" {
  expect read("Bids must include:\n- A plan").clauses[0].role == :lead_in
  expect read("Bids must fit 9 pages and include:\n- A plan").clauses[0].role == :sentence
  expect read("Bids must be signed.\n- A plan").clauses[0].role == :sentence
}

test "page numbers neither swallow a sentence nor part a list from its lead-in" {
  expect shape("Page 1 of 2\nPage 1 of 2\nsee that bids shall be signed.")
    == ["Opening text | see that bids shall be signed."]
  expect shape("Send:\nPage 1 of 2\na plan").last() == "Opening text | Send: > a plan"
}

// A footer can land on the end of a line of text.
expect read("Bids shall Page 1 of 2").clauses[0].cue == :mandatory

expect read_request("") is none and read_request(" \n\u{a0}\r\n") is none

fn plain_words(text: Str) -> Text { words.words_of(text).map(word => word.text).join(" ") }

// Text that isn't quoted where it stands is a page number, or is quoted once as a running line.
fn expect_only_page_breaks(document: Document, text: Str) {
  running = document.clauses.filter_map(it => plain_words(document.source[it.start..try it.end]))
  for line in text.lines() {
    expect words.words_of(line)
        .all(word => word.text is "page" | "of" or word.text.to_int() is not none)
      or running.any(it => plain_words(line).starts_with(it))
  }
}

test "any text is read whole, with a clause for each 'shall'" (picks: List<Scrap>) {
  source = "{text_from(picks)} Bids shall be signed."
  document = read(source)
  var done: Size = 0
  for index, clause in document.clauses {
    if clause.role == :running_line { continue }
    expect clause.start == done
    done = document.end(index)
    quoted = document.quoted(index)
    expect_only_page_breaks(document, source[clause.start..quoted.from])
    expect_only_page_breaks(document, source[quoted.to..document.end(index)])
  }

  expect done == source.size
  for index, clause in document.clauses {
    if clause.role == :running_line { continue }
    if not words.words_of(document.wording(index)).any(word => word.text == "shall") { continue }
    expect clause.cue == :mandatory and clause.role is not :heading
  }
}

test "the running lines are just the clauses with that role" (picks: List<Scrap>) {
  footer = "\nNo faxes\nPage 1 of 2\n"
  document = read("We row.{footer}{text_from(picks)}\nWe pay.{footer}")
  running = document.running_lines()
  expect running.any(index => document.wording(index) == "No faxes")
  for index, clause in document.clauses {
    expect running.has(index) == (clause.role == :running_line)
  }
}

test "no text stops the reader" (source: Text) { _ = read_request(source) }
