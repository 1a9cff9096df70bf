import ../rules/checklist { checklist }
import ../testing/bids {
  met, open_wordings, queue_lines, reissued, review_of, shape, statuses, swept_quotes,
}
import ./outline { Marking, cut_item, sections_below, services }

test "the sentence under each bullet is queued with the lead-in and the bullet" {
  review = review_of(services)
  expect queue_lines(review)
    == [
      "Stakeholder engagement",
      "Stakeholder engagement > Twelve interviews, held in person.",
      "Community survey",
      "Community survey > A survey in English and Spanish.",
      "Final plan",
      "Final plan > Twenty bound copies.",
    ].map(it => "2 Scope | The Consultant shall provide the following services: > {it}")
  expect swept_quotes(review) == ["2. Scope", "3. Background", "The County has nine departments."]
}

test "the end of an item that a page cut off is queued under it" {
  first = "A cover letter that is addressed to the City's Project"
  expect queue_lines(review_of(cut_item))
    == [first, "{first} > Manager and signed by an officer.", "A work plan.", "A fee form."].map(
      it => "4.2 Content | Each proposal must include: > {it}"
    )
}

test "the sentence under a letter is in that letter's section" {
  review = review_of(sections_below)
  rest = "PROPOSAL CONTENT | Proposals must include each of the sections below."
  expect queue_lines(review) == [
    "III(A) {rest} > Letter of Transmittal",
    "III(A) {rest} > Letter of Transmittal > A letter signed by an officer.",
    "III(B) {rest} > References",
    "III(B) {rest} > References > Three public clients, with telephone numbers.",
  ]
  expect swept_quotes(review).last() == "The Board meets monthly."
}

pub const content = """
  4.2 Content
  Each proposal must include:
  A. Cover Letter
  A letter signed by an officer.
  B. References
  Three public clients, with telephone numbers.
  4.3 Price
  Fees must be fixed.
  """

test "what's under an item is on the checklist, and is reopened with it or by itself" {
  bid = met(content)
  entries = checklist(bid.review)
  expect entries.map(it => it.section)
    == ["4.2(A) Content", "4.2(A) Content", "4.2(B) Content", "4.2(B) Content", "4.3 Price"]
  expect entries[3].quote == "Three public clients, with telephone numbers."
  expect entries[3].lead_ins == ["Each proposal must include:", "B. References"]
  expect statuses(reissued(bid, "Three", "Five")) == ["Met", "Met", "Met", "Reopened", "Met"]
  expect statuses(reissued(bid, "B. References", "B. Local References"))
    == ["Met", "Met", "Reopened", "Reopened", "Met"]
}

// What may be written under an item, and the cards that it should get below the item's own.
table Note   | text: Str                         | cards: List<Text> {
  nothing    | ""                                | []
  number     | "7"                               | []
  sentence   | "Twelve copies, all bound."       | ["Twelve copies, all bound."]
  sentences  | "It must be new. We keep it."     | ["It must be new.", "We keep it."]
  indented   | "    Twelve copies, all bound."   | ["Twelve copies, all bound."]
  paragraphs | "We read it.\n\n8\n\nWe keep it." | ["We read it.", "We keep it."]
  inner_list | "It has:\n* a map;\n* a key."     | ["It has:", "It has: > a map;", "It has: > a key."]
}

const item_names: List<Text> = ["Work Plan", "Cover letter.", "A map of the bay.", "Fee Form"]

test "in any list, just the text that's under an item has it as a lead-in, and is reopened with it" (
  marking: Marking,
  first_note: Note,
  other_notes: List<Note>,
  is_spaced: Bool,
  ends_at_heading: Bool,
) {
  notes = [first_note] + other_notes.first_items(item_names.size - 1)
  var lines: List<Text> = ["9.1 Scope", "Bids must include:"], expected = List<Text>()
  for at, note in notes {
    name = item_names[at]
    lines.append(["{marking.marker(at)} {name}", note.text])
    card = "9.1{marking.suffix(at)} Scope | Bids must include: > {name}"
    expected.push(card)

    // A line that's indented straight below a full stop goes on with the item, as it always has.
    goes_on = note == :indented and name.ends_with(".") and not is_spaced
    if at + 1 < notes.size or goes_on or (at > 0 and notes[at - 1].cards != []) {
      expected.append(note.cards.map(it => "{card} > {it}"))
    }
  }

  lines.append([if ends_at_heading { "OUR TOWN" } else { "9.2 Our town" }, "It's small."])
  bid = met(lines.filter(it => it != "").join(if is_spaced { "\n\n" } else { "\n" }))
  queue = queue_lines(bid.review)
  expect queue.filter(it => it.contains("Bids must include:")) == expected
  expect not queue.any(it => it.ends_with("7") or it.ends_with("8") or it.ends_with("small."))
  for (words, reworded) in [
    ("Work Plan", "Work Plan Outline"), ("must include", "must all include"),
  ] {
    expect statuses(reissued(bid, words, reworded))
      == queue.map(it => Text(if it.contains(words) { "Reopened" } else { "Met" }))
  }
}

test "text after an inner list is under its last item, or else under the outer one" {
  opening = "1. Work\nSend:\n(a) a plan for:\n(i) May;\n"
  ending = "(ii) June.\nWe read it.\n(b) a price.\n\nFEES\nWe pay."
  expect shape("{opening}{ending}").has("1(a) Work | Send: > a plan for: > We read it.")
  expect shape("{opening}We sail then.\n{ending}").last_items(3) == [
    "1(a)(ii) Work | Send: > a plan for: > June. > We read it.",
    "1(b) Work | Send: > a price.",
    "1 FEES | We pay.",
  ]
}

test "an inner list's items aren't text, and its letters go after the item's" {
  expect shape("1. Work\nSend:\n(a) a plan for:\n(i) May;\n(b) a price.\nWe pay.").last()
    == "1 Work | We pay."
  expect shape("1. Work\nSend:\nA. Plan\nIt covers:\n(i) May.\nB. Price")
    .has("1(A)(i) Work | Send: > Plan > It covers: > May.")
}

test "numbered paragraphs that are items have text under them too" {
  source = "3.1 You must send:\n3.1.1 Plan\nTwo copies.\n3.1.2 Map\nOne copy.\n3.2 Fees\nWe pay."
  expect queue_lines(review_of(source)) == [
    "3.1.1 Plan | You must send: > Plan",
    "3.1.1 Plan | You must send: > Plan > Two copies.",
    "3.1.2 Map | You must send: > Map",
    "3.1.2 Map | You must send: > Map > One copy.",
  ]
}

test "text under an item is reopened by any of the item's sentences, and reopens what cites the item" {
  bid = met(
    "1. Work\nSend:\n(a) A plan. We read it.\nTwo copies.\n(b) A map.\n2. Fees\nPrice item 1(a), please."
  )
  expect statuses(reissued(bid, "We read", "We all read"))
    == ["Met", "Reopened", "Reopened", "Met", "Reopened"]
  expect statuses(reissued(bid, "Two", "Ten")) == ["Met", "Met", "Reopened", "Met", "Reopened"]
}

test "an indented lead-in after the last item is under it, but hundreds of them don't pile up" {
  list = "  Send:\n(a) A plan.\nOne copy.\n(b) A map.\nTwo copies.\n"
  expect shape(list.repeat(2)).last()
    == "Opening text (b)(b) | Send: > A map. > Send: > A map. > Two copies."
  review = review_of(list.repeat(300))
  expect review.document.clauses.all(it => it.lead_ins.size <= 21)
  expect review.document.clauses.count(it => it.lead_ins.is_empty()) <= 1
}

test "hundreds of headings that are all numbered 1 don't nest without end" {
  review = review_of("1. Fees\nWe pay.\n".repeat(200))
  expect review.document.clauses.all(it => it.place.path.size <= 21)
}

test "however often any run of lines comes again, nothing nests more than about 20 deep" (
  markings: (Marking, Marking),
  is_titled: Bool,
) {
  set_time_limit(2m)
  text = if is_titled { "Fees\nWe pay." } else { each("A fee is due.", "Send:") }
  lines = "{markings.0.marker(0)} {text}\n{markings.1.marker(0)} {text}\n"
  review = review_of("Bids must include:\n{lines.repeat(40)}")
  expect review.document.clauses.all(it => it.place.path.size <= 25 and it.lead_ins.size <= 25)

  // A title with a number may begin a section, which ends the list, and is swept with its items.
  queued = review.queue().count(it => review.document.clauses[it].marker != "")
  swept = if is_titled { swept_quotes(review).count(it => it.ends_with("Fees")) } else { 0 }
  expect queued + swept == 80
}

const described_items = """
  4.2 Content
  Each proposal must include:
  (a) A cover letter.
  It is signed by an officer.
  (b) A work plan.
  It has a schedule.
  """

test "a second list with the same letters isn't under the first list's last item" {
  source =
    "{described_items}\nThe City already holds:\n(a) A staff survey.\n(b) A map of its offices."
  review = review_of(source)
  expect open_wordings(review)
    == ["A cover letter.", "It is signed by an officer.", "A work plan.", "It has a schedule."]
  expect shape(source).last_items(2) == [
    "4.2(a) Content | The City already holds: > A staff survey.",
    "4.2(b) Content | The City already holds: > A map of its offices.",
  ]
  expect swept_quotes(review).last_items(2) == ["(a) A staff survey.", "(b) A map of its offices."]
}

test "a second list with other markers is under the first list's last item" {
  review = review_of("{described_items}\nThe plan shows:\n(1) Each task.\n(2) Each date.")
  lead_ins = "Each proposal must include: > A work plan. > The plan shows:"
  expect queue_lines(review).last_items(2) == [
    "4.2(b)(1) Content | {lead_ins} > Each task.",
    "4.2(b)(2) Content | {lead_ins} > Each date.",
  ]
}

type ItemCount = Int where 2 <= it <= 4

test "a later list is under a last item just when it's of another kind or its lead-in is indented" (
  markings: (Marking, Marking),
  count: ItemCount,
  is_spaced: Bool,
) {
  set_time_limit(2m)
  (margin, indent) = each(("", ""), ("", "\t"), ("", "    "), ("    ", ""))

  // Bullets go on past a sentence with a full stop, unless it sounds mandatory.
  ending = if markings.1.labels.is_empty() { ":" } else { each(":", " the following.") }
  lead_in = "The City holds{ending}"
  var lines: List<Text> = ["9.1 Scope", "Bids must include:"]
  for at in 0..count {
    lines.append(["{markings.0.marker(at)} A plan.", "We read it."])
  }

  lines.append(["{indent}{lead_in}", "{indent}{markings.1.marker(0)} A survey."])
  lines.append(["{indent}{markings.1.marker(1)} A map.", "9.2 Our town"])
  source = lines.map(it => "{margin}{it}").join(if is_spaced { "\n\n" } else { "\n" })
  is_under = markings.0 != markings.1 or indent != ""
  second = if is_under { "{lead_in} A survey. A map." } else { "" }
  expect open_wordings(review_of(source)).join(" ")
    == "{"A plan. We read it. ".repeat(count)}{second}".trim()
}

test "a second list ends nothing if the first goes on after it" {
  source = "{described_items}\nIt shows:\n(a) Each task.\n(c) A fee.\nIt is fixed."
  expect open_wordings(review_of(source)).last_items(4)
    == ["It shows:", "Each task.", "A fee.", "It is fixed."]
}

test "a second list ends the lists inside the one that it's like, and no list outside that" {
  inner = "{described_items}\nIt has:\n(i) May.\nWe sail.\n(ii) June.\nWe row.\nWe hold:\n"
  expect shape("{inner}(a) A map.").last() == "4.2(a) Content | We hold: > A map."
  expect shape("{inner}(i) A map.").last()
    == "4.2(b)(i) Content | Each proposal must include: > A work plan. > We hold: > A map."
}

test "hundreds of lists of one kind each keep to their own lead-in" {
  review = review_of("Send:\n(a) A plan.\nOne copy.\n(b) A map.\nTwo copies.\n".repeat(300))
  expect review.document.clauses.all(it => it.lead_ins.size <= 2) and review.queue().size == 1200
}

test "a lead-in to inner items ends nothing" {
  source = "4.2 Content\nSend:\n1. A plan.\n1.1 May.\nWe sail.\n1.2 June.\nIt has:\n1.2.1 A map."
  expect shape(source).last()
    == "4.2(1)(1.2)(1.2.1) Content | Send: > A plan. > June. > It has: > A map."
}
