import ../rules/document { on_one_line }
import ../testing/bids { open_wordings, queue_lines, review_of }
import ./blocks { blocks_of }

// Each block's text, with a star before those that have a marker.
fn outline(source: Str) -> List<Text> {
  with_hidden_lists(blocks_of(source))
    .map(it => if it.marker is none { it.text } else { "*{it.text}" })
}

test "a lettered list inside a sentence is cut into its items" {
  expect outline("Send (a) a plan, (b) two (2) prices and (c) a map. Then wait.")
    == ["Send", "*(a) a plan,", "*(b) two (2) prices and", "*(c) a map.", "Then wait."]
}

test "such a list may wrap so that one of its letters begins a line" {
  expect outline("Send (a) a plan;\n(b) a price; and (c) a map.")
    == ["Send", "*(a) a plan;", "*(b) a price; and", "*(c) a map."]
}

test "counts and references aren't lists" {
  source = each(
    "Send one (1) original and two (2) copies.",
    "Follow paragraphs (a) and (b) closely.",
    "Meet both (a) and (b) above.",
    "See 4.2(a) and 4.2(b) first.",
    "Note: bids close at 2:00.",
  )
  expect outline(source) == [source]
}

test "semicolons after a colon divide a list" {
  expect outline("Send: a plan; a price; and a map. Then wait; or call.")
    == ["Send:", "*a plan;", "*a price; and", "*a map.", "Then wait; or call."]
}

test "lines under a colon are items, until the list plainly ends" {
  expect outline("Send:\nA plan\nA price\nWe will read them.")
    == ["Send:", "*A plan", "*A price", "We will read them."]
  expect outline("You must:\n\nHold a license.\n\nCarry insurance.\n\nFEES\n\nNone.")
    == ["You must:", "*Hold a license.", "*Carry insurance.", "FEES", "None."]
  expect outline("You must:\nHold a license.\nCarry insurance.\n\nWe may check.")
    == ["You must:", "*Hold a license.", "*Carry insurance.", "We may check."]
}

test "short lines under a heading that sounds binding are items" {
  expect outline("Required Forms\nTax Certificate\nBank Letter\nWe check them.")
    == ["Required Forms", "*Tax Certificate", "*Bank Letter", "We check them."]
  expect outline("Our Town\nIts History") == ["Our Town", "Its History"]
}

test "long items that have lost their bullets are queued one by one" {
  review = review_of("""
    4.2 Content
    Each proposal must include:
    A cover letter signed by an officer who can bind the firm
    Three references from public clients of a similar size
    A certificate of insurance, in the amounts that are set by the
    City Attorney
    A completed fee form
    """)
  expect queue_lines(review)
    == [
      "A cover letter signed by an officer who can bind the firm",
      "Three references from public clients of a similar size",
      "A certificate of insurance, in the amounts that are set by the City Attorney",
      "A completed fee form",
    ].map(item => "4.2 Content | Each proposal must include: > {item}")
}

test "a timetable's long rows are queued one by one, with or without a lead-in" {
  opening = each("These dates must be met:", "2.1 Timetable")
  rows: List<Text> = [
    "Written questions to the Purchasing Division   February 1, 2027",
    "Site visit   5 February",
    "Proposals to the office of the City Clerk   February 19, 2027, 3:00 p.m.",
    "Interviews with the three firms that score highest   March 2, 2027",
    "Award   March 9, 2027",
  ]
  expect open_wordings(review_of("{opening}\n{rows.join("\n")}")) == rows.map(it => on_one_line(it))
}

const long_item = "A cover letter signed by an officer who can bind the firm"

test "a paragraph after such a list isn't an item, and isn't cut at its capitals" {
  paragraph = "The City will send each bid that it gets to the Evaluation\nCommittee."
  expect outline("Send:\nA plan\n{paragraph}") == ["Send:", "*A plan", paragraph]
  expect outline("Send:\nA plan\n{long_item}\nWe will read them.")
    == ["Send:", "*A plan", "*{long_item}", "We will read them."]
  expect outline("Send:\nA plan\n{long_item}\nA map.")
    == ["Send:", "*A plan", "*{long_item}", "*A map."]
}

test "a paragraph with two dates isn't a timetable" {
  source = "Bids are due on February 19, 2027 at the office of the City\nClerk, and open on March 1 at 2 p.m."
  expect outline(source) == [source]
}

expect outline("Send:\nA plan; and\nA map") == ["Send:", "*A plan; and", "*A map"]

test "an item that has a list of its own doesn't take in the next" {
  expect outline("Send:\nRésumés for (a) the project manager and (b) the lead engineer\nA map")
    == ["Send:", "*Résumés for", "*(a) the project manager and", "*(b) the lead engineer", "*A map"]
}

const beginnings: List<Text> = [
  "A map",
  "Évaluation notes",
  "A cover letter signed by an officer who can bind the firm",
  "Three references from public clients of a similar size, in Plan A",
  "A sample of a report that was finished on or before 5 March",
]

// The ways that an item can go on to another line.
const wraps: List<Text> = [
  " for the\nCity Attorney",
  " and\nForm W",
  ",\nSigned",
  " or\r\nTwo copies",
  " from\nOregon",
  ", which has to be bound in one volume and printed double\nsided",
]

type Beginning = Int where 0 <= it < beginnings.size
type Wrap = Int where 0 <= it < wraps.size

test "any list with no bullets has one card for each item, however long" (
  picks: List<(Beginning, List<Wrap>)>,
) {
  opening = each("Bids must include:\nTax Form", "Required Forms\nTax Form", "Bids must include:")
  ending = if opening.has('\n') { "" } else { each("", ".", ";") }
  items = picks.map(((beginning, wrapped)) => {
    "{beginnings[beginning]}{wrapped.map(it => wraps[it]).join("")}{ending}"
  })

  review = review_of("{opening}\n{items.join("\n")}\n4.3 Price\nWe pay.")
  cards = review.queue().filter(index => not review.document.clauses[index].lead_ins.is_empty())
  expect cards.map(index => Text(review.document.quote(index)))
    == opening.lines()[1..].map(it => Text(it)) + items
}

test "a stray full stop doesn't end such a list, though a sentence or a heading does" {
  expect outline("Send:\nA plan\nProof of insurance.")
    == ["Send:", "*A plan", "*Proof of insurance."]
  expect outline("Send:\nA plan.\nProof of insurance")
    == ["Send:", "*A plan.", "*Proof of insurance"]
  after = each("The City reads them.", "Late bids will fail.", "Staff read them. It takes a day.")
  expect outline("Send:\nA plan\n{after}") == ["Send:", "*A plan", after]
  expect outline("Send:\nA plan.\nOur Town") == ["Send:", "*A plan.", "Our Town"]
}

const contents: List<Text> = [
  "A cover letter signed by an officer who can bind the firm",
  "Three references from public clients of a similar size",
  "A fee form",
]

test "items with Word's arrows for bullets are queued one by one" {
  items = contents.map(item => "\u{f0d8} {item}")
  expect open_wordings(review_of("Each proposal must include:\n{items.join("\n")}")) == contents
}

// The ways to mark an item, with # for its letter and @ for its number.
const markings: List<Text> = [
  "(#) ", "(#)", "#) ", "#)", "#.) ", "(@)", "@) ", "@.) ", "4.1(#) ", "4.1.# ", "-", "–", "[ ] ",
  "Ø\t", "ü\t",
]

// Any arrow, shape, dingbat or character of a symbol font.
type Symbol = Int where 0x2190 <= it < 0x2200 or 0x25a0 <= it < 0x27c0 or 0xf020 <= it < 0xf100

type Content = Int where 0 <= it < contents.size
type Contents = List<Content> where 2 <= it.size <= 6

fn expect_cards(marking: Str, picks: [Content], lead_in: Str, gap: Str) {
  items = List.filled_by(picks.size, at => {
    marker = marking.replace("#", "{Char(u8('a' + at))}").replace("@", "{at + 1}")
    "{marker}{contents[picks[at]]}"
  })

  review = review_of("4.1 Content\n{lead_in}{gap}{items.join(gap)}\n4.2 Price\nWe pay.")
  document = review.document
  cards = review.queue().filter(index => not document.clauses[index].lead_ins.is_empty())
  expect cards.map(index => Text(document.quote(index))) == items
  is_ticked = ["☑", "☒", "✅", "❎", "\u{f078}", "\u{f0fd}", "\u{f0fe}"].has(marking.trim())
  tick = if is_ticked { "☒ " } else { "" }
  expect cards.map(index => document.wording(index)) == picks.map(pick => "{tick}{contents[pick]}")
}

test "a list has one card for each item, however its items are marked" (
  picks: Contents,
  symbol: Symbol,
) {
  bullet = "{Char.of(symbol) else panic("it's a character")}"
  lead_in = each("Bids must include:", "Bids must include the following.")
  for marking in markings + [bullet, "{bullet} ", "{bullet}\t"] {
    expect_cards(marking, picks, lead_in, "\n")
  }
}

test "so has a list that runs on in its sentence" (picks: Contents) {
  expect_cards(each("(#) ", "#) ", "@) ", "• ", "➤ "), picks, "Bids must include:", " ")
}

test "letters go on from (z) to (aa)" {
  letters = List.filled_by(26, at => "{Char(u8('a' + at))}") + ["aa", "bb"]
  items = letters.map(letter => "({letter}) {contents[0]}")
  expect open_wordings(review_of("Send:\n{items.join("\n")}")).size == 28
}

test "brackets that close, and a footer with dots between its parts, aren't lists" {
  source = each(
    "Price the survey (Phase 1) and the plan (Phase 2) apart.",
    "Harbor Road • Skerry • Tern Bay",
  )
  expect outline(source) == [source]
}
