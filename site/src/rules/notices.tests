import json
import unicode/wrapping
import ../reading/places { parts }
import ../testing/bids {
  all_mandatory, find, line_for, met, noticed, open_wordings, reissued, shape, statuses,
  swept_quotes,
}
import ../testing/requests { numbered_request, request }
import ./basis { with_lead_ins }
import ./bid { Bid }
import ./conflicts { conflicts_in, figure_text }
import ./matrix { as_csv, rows }

fn open_lines(bid: Bid) -> List<Text> {
  bid.review.queue()
    .filter(it => bid.review.is_open(it))
    .map(it => line_for(bid.review.document, it))
}

fn met_count(bid: Bid) -> Int { statuses(bid).count(it => it == "Met") }

fn pairs(bid: Bid) -> List<Text> {
  document = bid.review.document
  conflicts_in(document)
    .map(it => "{figure_text(document, it.first)} / {figure_text(document, it.second)}")
}

// The kept text that a clause's card shows.
fn shown_with(bid: Bid, start: Str) -> List<Text> {
  document = bid.review.document
  with_lead_ins(document, bid.remarks_for(find(bid.review, start)))
    .map(it => Text(document.quote(it)))
}

fn changed(bid: Bid) -> List<Text> {
  rows(bid, []).filter(it => not it.notes.is_empty()).map(it => "{it.quote} {it.notes.join(" ")}")
}

fn outcomes(notice: Str, source: Str = request, unticked: [Size] = []) -> List<Refusal?> {
  plan_for(source, notice, unticked).steps
    .map(it => if it.outcome is :refused(why) { why } else { none })
}

pub const three_changes = """
  1. In Section 2.1, replace “20 pages” with “25 pages”.
  2. Section 2.3 is hereby deleted in its entirety and replaced
  with the following:
  Fees must be hourly.
  3. Add the following to the end of Section 2.2:
  (d) A safety record.
  """

const fee_clause = "3 Scoring | The fee in Section 2.3 must be in dollars."

test "three instructions reopen four clauses, and three of those say who changed them" {
  bid = noticed(met(request), three_changes)
  expect outcomes(three_changes) == [none, none, none]
  expect open_lines(bid) == [
    "2.1 Format | Proposals must not exceed 25 pages.",
    "2.2(d) Content | Each proposal must include: > A safety record.",
    "2.3 Price | Fees must be hourly.",
    fee_clause,
  ]
  expect met_count(bid) == 5
    and pairs(bid) == []
    and bid.amendments.map(it => it.title()) == ["Addendum 1"]
  expect swept_quotes(bid.review) == swept_quotes(met(request).review)
  done = all_mandatory(bid)
  expect rows(done, []).size == 9 and as_csv(rows(done, [])).count("Changed by Addendum 1") == 3
  expect changed(done)
    == ["Proposals must not exceed 25 pages.", "(d) A safety record.", "Fees must be hourly."].map(
      it => "{it} Changed by Addendum 1."
    )
}

test "a deletion reopens only what cites it, and a list goes on past the gap" {
  bid = noticed(met(request), "Section 2.2(a) is deleted.\nDELETE SECTION 2.3.")
  expect open_lines(bid) == [fee_clause]
  expect bid.review.document.clauses[find(bid.review, "The fee")].citations.map(it => it.targets)
    == [[]]
  expect rows(bid, []).map(it => "{it.section}: {it.status}")[3..5]
    == ["2.2(b) Content: Met", "2.2(c) Content: Met"]
  expect bid.amendments[0].changes.filter(it => it.effect == :removed).map(it => it.before)
    == ["A cover letter.", "Price", "Fees must be fixed."]
  numbered = noticed(met(numbered_request), "Section 2.2(2) is deleted.")
  row = rows(numbered, [])[4]
  expect open_lines(numbered) == [] and row.lead_in == "Each proposal must include:"
  expect (row.section, row.quote, row.status) == ("2.2(3) Content", "3. Three references.", "Met")
}

pub const three_refusals = """
  1. Section 7.4 is deleted.
  2. In Section 2.1, replace "must" with "should".
  3. In Section 2.3, replace "fix" with "cap".
  """

test "instructions that can't be applied are queued, and reopen what they cite" {
  (bid, lines) = (noticed(met(request), three_refusals), three_refusals.lines())
  expect outcomes(three_refusals) == [:no_place, :repeated_old_words(2), :no_old_words]
  expect bid.review.document.request() == request
  expect open_lines(bid)
    == [
      "2.1 Format | Proposals must not exceed 20 pages.",
      "2.1 Format | Pages must be numbered.",
      "2.3 Price | Fees must be fixed.",
      fee_clause,
    ] + List.filled_by(3, at => "Addendum 1 ({at + 1}) | {lines[at][3..]}")
  expect shown_with(bid, each("Proposals must", "Pages must")) == [lines[1]]
  expect shown_with(bid, "Fees must") == [lines[2]] and met_count(bid) == 4
}

test "a section that two parts have is deleted only if its part is named" {
  expect outcomes("Section 1.1 is deleted.", source: parts) == [:several_places(2)]
  expect open_wordings(noticed(met(parts), "Section 1.1 is deleted.").review) == [
    "Bidders must send two copies.",
    "The Consultant shall survey 400 residents.",
    "Section 1.1 is deleted.",
  ]
  bid = noticed(met(parts), "Section 1.1 of Part 2 is deleted.")
  expect open_lines(bid) == [] and met_count(bid) == 3
  expect not bid.review.document.request().contains("survey")
}

pub const two_answers = """
  Q1. Must the references in Section 2.2(c) be public bodies?
  A1. No. One may be a private firm.
  Question 2: Is a redacted copy needed?
  Answer: Yes. It must be a PDF.
  """

test "an answer is one card under its question, and reopens the clause that they cite" {
  bid = noticed(met(request), two_answers)
  expect open_lines(bid) == [
    "2.2(c) Content | Each proposal must include: > Three references.",
    "Addendum 1, Q1 | Must the references in Section 2.2(c) be public bodies? > No. One may be a private firm.",
    "Addendum 1, Q2 | Is a redacted copy needed? > Yes. It must be a PDF.",
  ]
  expect two_answers.starts_with(shown_with(bid, "Three").join("\n") + "\nQuestion 2")
    and met_count(bid) == 7
  expect swept_quotes(bid.review) == swept_quotes(met(request).review)
  expect rows(all_mandatory(bid), []).size == 10 and changed(all_mandatory(bid)) == []
}

test "a reissue replaces only the request, and reopens nothing a second time" {
  answered = all_mandatory(noticed(met(request), two_answers))
  bid = json.decode<Bid>(json.encode(reissued(answered, "20 pages", "25 pages")))
  expect open_wordings(bid.review) == ["Proposals must not exceed 25 pages."]
  expect rows(bid, []).count(it => it.status == "Reopened") == 1 and rows(bid, []).size == 10
  expect two_answers.starts_with(shown_with(bid, "Three").join("\n") + "\nQuestion 2")
  document = bid.review.document
  expect offered_name(document) == "Addendum 2"
    and objection_to(document, "Addendum 2", "Hi.") is none
  expect objection_to(document, each("Addendum 1", " ADDENDUM  1"), "Hi.") == :used_name
  expect objection_to(document, each("", " \u{a0}"), "Hi.") == :no_name
}

pub const new_date = """
  CHANGES TO THE REQUEST
  The proposal due date is extended to March 12, 2027.
  Each proposal must also include:
  (a) A bid bond.
  (b) A signed copy of this notice.
  """

test "a notice with no instruction is queued, swept and paired" {
  bid = noticed(met(request), new_date, name: "Clarification A")
  expect outcomes(new_date) == [] and met_count(bid) == 8
  expect open_lines(bid) == [
    "Clarification A CHANGES TO THE REQUEST | The proposal due date is extended to March 12, 2027.",
    "Clarification A (a) CHANGES TO THE REQUEST | Each proposal must also include: > A bid bond.",
    "Clarification A (b) CHANGES TO THE REQUEST | Each proposal must also include: > A signed copy of this notice.",
  ]
  expect swept_quotes(bid.review).last() == "CHANGES TO THE REQUEST"
  expect pairs(bid) == ["March 5, 2027 / March 12, 2027"]
}

pub const two_pages = """
  1. In Section 2.1, replace "20 pages" with "25 pages".
  2. In Section 2.1, replace "25 pages" with "30 pages".
  3. Section 2.3 is amended to read:
  Page 1 of 2
  "Fees must be capped."
  All other terms stand.
  Page 2 of 2
  """

test "instructions apply in order, so unticking one may stop the next" {
  bid = noticed(met(request), two_pages)
  expect bid.review.document.request() == request.replace("20 p", "30 p").replace("fixed", "capped")
  expect open_lines(bid) == [
    "2.1 Format | Proposals must not exceed 30 pages.",
    "2.3 Price | Fees must be capped.",
    fee_clause,
    "Addendum 1 | All other terms stand.",
  ]
  expect pairs(bid) == [] and outcomes(two_pages, unticked: [0]) == [none, :no_old_words, none]
  other = noticed(met(request), two_pages, unticked: [0])
  expect other.review.document.request() == request.replace("fixed", "capped")
  expect two_pages.lines()[..2].all(line => open_wordings(other.review).has(line[3..]))
}

test "an answer follows its clause to a new number, and is reopened since its number has moved" {
  answered = all_mandatory(noticed(met(request), two_answers))
  bid = reissued(
    answered,
    "(b) A work plan.\n(c) Three references.",
    "(b) Three references.\n(c) A work plan.",
  )
  expect open_wordings(bid.review) == ["No. One may be a private firm."]
  expect shown_with(bid, "Three").size == 2 and shown_with(bid, "A work plan") == []
}

test "a second notice reopens the first one's answer on the same clause, and no other" {
  bid = noticed(all_mandatory(noticed(met(request), two_answers)), "Section 2.2(c) means clients.")
  expect open_wordings(bid.review)
    == ["Three references.", "No. One may be a private firm.", "Section 2.2(c) means clients."]
  expect shown_with(bid, "Three").size == 3
}

test "kept text isn't taken for a clause of the request that reads the same" {
  bid = noticed(met(request), "Delete Section 2.3.\nFees must be fixed.")
  expect bid.review.marks[find(bid.review, "Fees must")].latest_kind() is none
  back = reissued(all_mandatory(bid), "3. Scoring", "2.4 Fees must be fixed.\n3. Scoring")
  expect open_lines(back) == ["2.4 Proposals | Fees must be fixed."]
}

test "a clause says who changed it until a reissue rewords it" {
  first = noticed(met(request), three_changes)
  second = noticed(first, `In Section 2.1, replace "25" with "30".`)
  bid = all_mandatory(reissued(second, "hourly", "daily"))
  expect changed(bid) == [
    "Proposals must not exceed 30 pages. Changed by Addendum 1. Changed by Addendum 2.",
    "(d) A safety record. Changed by Addendum 1.",
  ]
}

test "a ruling lapses when kept text cites one of its clauses, and otherwise stands" {
  var bid = noticed(met(request), new_date)
  document = copy bid.review.document
  bid.rulings[conflicts_in(document)[0].id] = :second_governs
  expect noticed(bid, "See Section 2.3.").rulings.size == 1
  expect reissued(bid, "fixed", "firm").rulings.size == 1
  expect noticed(bid, "See Section 1.").rulings.is_empty()
}

pub const with_contract = """
  1. Timetable
  Proposals are due by March 5, 2027.
  2. Proposals
  Proposals must not exceed 20 pages.

  Attachment B - Draft Contract
  1. Term
  The contractor shall serve for two years.
  2. Insurance
  The contractor shall carry insurance.
  """

test "an instruction below an attachment's name is kept, if it could mean either section" {
  above = each("Attachment B is amended as follows:", "In Attachment B,", "CHANGES TO ATTACHMENT B")
  bid = noticed(met(with_contract), "{above}\nSection 2 is deleted.")
  expect bid.review.document.request() == with_contract
  expect open_wordings(bid.review).last() == "Section 2 is deleted."
}

test "one that says which is applied, and so is one with no such line above it" {
  (notice, gone, kept) = each(
    (
      "Attachment B is amended as follows:\nSection 2 of Attachment B is deleted.",
      "insurance",
      "20 pages",
    ),
    (
      "Attachment B is amended as follows:\nSection 2 of the RFP is deleted.",
      "20 pages",
      "insurance",
    ),
    ("Section 2 is deleted.", "20 pages", "insurance"),
  )
  after = plan_for(with_contract, notice, []).request
  expect not after.contains(gone) and after.contains(kept)
}

test "below an attachment's name, only the title of the request's own section settles which is meant" {
  source = """
    1. Timetable
    Bids are due by March 5, 2027.

    Attachment B - Draft Contract
    1. Term
    The contractor shall serve for two years.
    """
  found = ["Section 1 (Timetable)", "Section 1 (Term)", "Section 1"].flat_map(place => {
    plan_for(source, "Changes to the Draft Contract\n{place} is deleted.", []).steps
  })

  expect found.map(it => it.outcome) == [
    :edit("1. Timetable\nBids are due by March 5, 2027.", "", true),
    :refused(:unclear_place),
    :refused(:may_be_in("Attachment B")),
  ]
}

// README.md gives this as a limit.
test "a title that's just Proposals settles nothing" {
  notice = "Changes to the Draft Contract\nSection 2 (Proposals) is deleted."
  expect outcomes(notice, source: with_contract) == [:may_be_in("Attachment B")]
}

// What a notice may say above an instruction, with # for an attachment, and whether that leaves the
// instruction open to meaning the attachment.
table Preface    | text: Str                                     | is_open: Bool {
  lead_in        | "# is amended as follows:"                    | true
  wrapped        | "The City makes these changes, which concern only the\n# of it:" | true
  pointing       | "The following changes apply to #."           | true
  unfinished     | "In #,"                                       | true
  heading        | "Changes to #"                                | true
  stopped        | "Changes to #."                               | true
  numbered       | "II. #"                                       | true
  long_heading   | "Changes That the City Has Made to the Terms and Forms of #\nWe thank you." | true
  after_answer   | "Q1. Is it final?\nA1. No.\n# is changed in these ways:" | true
  after_new_text | "Section 3 is amended to read:\nWe pay.\nChanges to #" | true
  no_new_text    | "# is revised to read as follows:"            | true
  sentence       | "The City thanks all those who have already read and signed\n# and have returned it." | false
  answered       | "Q1. Must we sign #?\nA1. Yes."               | false
  new_text       | "Section 3 is amended to read:\nSend:\n(a) #" | false
  quoted         | "Section 3 is amended to read: “Sign the following: #”" | false
}

// How the notice names an attachment, and whether that has a section 2.
table Named | text: Str             | has_section: Bool {
  plain     | "Attachment B"        | true
  capitals  | "ATTACHMENT B"        | true
  several   | "Attachments C and B" | true
  by_title  | "Draft Contract"      | true
  other     | "Attachment C"        | false
  missing   | "Attachment D"        | false
}

const section_orders: List<Text> = [
  "Section 2@ is deleted.",
  "Section 2@ is amended to read: “We row.”",
  "Add the following to the end of Section 2@: “We row.”",
]

test "an instruction changes nothing just when the lines above it let it mean two places" (
  preface: Preface,
  named: Named,
  is_spaced: Bool,
  has_another_between: Bool,
) {
  set_time_limit(2m)
  source = with_contract.replace("\n\n", "\n3. Fees\nWe pay late.\n\n")
    + "\n\nAttachment C - Maps\n1. North"
  (order, which) = (section_orders[each(0..3)], each("", " of the RFP", " of Attachment B"))
  between = if has_another_between { ["Delete Section 9."] } else { [] }
  above = [preface.text.replace("#", named.text)] + between.map(it => Text(it))
  gap = if is_spaced { "\n\n" } else { "\n" }
  plan = plan_for(source, (above + [order.replace("@", which)]).join(gap), [])

  // Straight below a longer unfinished line, it's no instruction at all.
  if preface == :unfinished and named == :several and not (is_spaced or has_another_between) {
    expect plan.steps.is_empty() and plan.request == source
    return
  }

  is_unclear = preface.is_open and named.has_section and which == ""
  expect plan.steps.last()?.is_applied() == not is_unclear
  expect (plan.request == plan_for(source, above.join(gap), []).request) == is_unclear
}

test "a sentence stays whole when an instruction shortens its wrapped line" {
  source = """
    1. Reports
    The Consultant shall send the quarterly financial and operational report to the City
    Manager within ten days of the end of each quarter.
    2. Price
    Fees must be fixed.
    """
  notice = `In Section 1, replace "quarterly financial and operational report" with "report".`
  expect rows(noticed(met(source), notice), []).map(it => "{it.status}: {on_one_line(it.quote)}")
    == [
      "Reopened: The Consultant shall send the report to the City Manager within ten days of the end of each quarter.",
      "Met: Fees must be fixed.",
    ]
}

// Paragraphs that are full of capitals, so that many a line begins with one. # is the words that an
// instruction changes, and `place` names them.
table Wordy | place: Str | text: Str {
  sentence  | "1"        | "The Consultant shall send # to the Deputy City Manager, Harbor District Office, Tern Bay Ferry Authority, Main Street Annex Building."
  two       | "1"        | "Send #. The Deputy City Manager, Harbor District Office, Tern Bay Ferry Authority must sign for it. We keep it."
  late      | "1"        | "The Deputy City Manager of the Harbor District Office must get # Tuesday Morning At Main Street Annex Building."
  item      | "1(a)"     | "Send:\n(a) A copy of # for the Deputy City Manager, Harbor District Office, Tern Bay Ferry Authority\n(b) A map"
  run_on    | "1(a)"     | "Bids must have (a) #; (b) a letter to the Deputy City Manager, Harbor District Office, Tern Bay; and (c) a map."
}

type Width = Int where 70 <= it <= 110

fn wrapped(text: Str, width: Width) -> Text {
  text.lines()
    .flat_map(
      line => wrapping
        .at_spaces(line, F64(width), word => F64(word.char_count()))
        .map(it => Text(it))
    )
    .join("\n")
}

test "an instruction does to wrapped text just what it does to the same text on one line" (
  wordy: Wordy,
  width: Width,
  has_page_break: Bool,
) {
  set_time_limit(2m)
  old = "the quarterly financial and operational report"
  whole = "1. Reports\n{wordy.text.replace("#", old)}\n2. Price\nFees must be fixed."
  notice = each(
    `In Section @, replace "#" with "it".`,
    `In Section @, replace "#" with "Form Q".`,
    `In Section @, replace "#" with "# and all of the papers that go with it".`,
    "Section @ is amended to read: Send it to the Deputy City Manager, Harbor District Office, Tern Bay Ferry Authority, Main Street Annex Building.",
    "Add the following to the end of Section @: Send it to the Deputy City Manager, Harbor District Office, Tern Bay Ferry Authority.",
  )
    .replace("@", wordy.place)
    .replace("#", old)
  var lines = wrapped(whole, width).lines().map(it => Text(it))
  if has_page_break { lines.insert(lines.size - 3, "Page 1 of 2") }
  plan = plan_for(lines.join("\n"), wrapped(notice, width), [])
  expect plan.steps.map(it => it.is_applied()) == [true]
  expect shape(plan.request) == shape(plan_for(whole, notice, []).request)
  expect plan.request.contains("\nPage 1 of 2\n") == has_page_break
}
