import ../testing/bids { met, queue_lines, reissued, review_of, shape, statuses, swept_quotes }

const sub_numbered = """
  4.2 Content
  Each proposal must include:
  1. A cover letter.
  1.1 The name of the firm.
  1.2 The signature of an officer.
  2. A work plan.
  3. Three references.
  4.3 Award
  The Board meets monthly.
  """

test "a list goes on after the sub-numbers of an item, with or without full stops" {
  stop = each(".", "")
  source = sub_numbered.replace(".\n", "{stop}\n")
  review = review_of(source)
  lead_in = "Content | Each proposal must include:"
  expect queue_lines(review) == [
    "4.2(1) {lead_in} > A cover letter{stop}",
    "4.2(1)(1.1) {lead_in} > A cover letter{stop} > The name of the firm{stop}",
    "4.2(1)(1.2) {lead_in} > A cover letter{stop} > The signature of an officer{stop}",
    "4.2(2) {lead_in} > A work plan{stop}",
    "4.2(3) {lead_in} > Three references{stop}",
  ]
  expect swept_quotes(review) == ["4.2 Content", "4.3 Award", "The Board meets monthly."]
  expect shape(source).last() == "4.3 Award | The Board meets monthly."
}

// The ways to word an item. The last is long enough to have wrapped, and has no full stop.
table Wording | text: Str {
  sentence    | "A plan of the work."
  title       | "Work Plan"
  joined      | "a plan of the work;"
  long        | "A plan of all the work that has to be done in the first year, with its dates"
}

type Few = Int where 0 <= it <= 2
type Chapter = Int where 1 <= it <= 6

// How many inner items each of an item's own inner items has.
type Inner = List<Few> where it.size <= 3
type Items = List<Inner> where 1 <= it.size <= 5

// The number of each line of a list, in order.
fn numbers_of(items: [Inner]) -> List<List<Int>> {
  var numbers = List<List<Int>>()
  for item, inner in items {
    numbers.push([item + 1])
    for at, count in inner {
      numbers.push([item + 1, at + 1])
      for innermost in 1..=count { numbers.push([item + 1, at + 1, innermost]) }
    }
  }

  numbers
}

fn dotted(number: [Int]) -> Text { number.map(it => "{it}").join(".") }

test "each item of a numbered list is queued under the items that its number extends" (
  drawn: Items,
  chapter: Chapter,
  wording: Wording,
  is_spaced: Bool,
) {
  set_time_limit(2m)
  pattern = each("#.", "(#)")
  (section, next) = each(("{chapter}", "Section {chapter + 1}"), ("{chapter}.2", "{chapter}.3"))

  // Under the last item, a number that could be the next section is that section.
  var items: List<Inner> = copy drawn
  if items.size == chapter { items[chapter - 1] = [] }
  var lines: List<Text> = ["Section {section} Scope", "Bids must include:"], expected = List<Text>()
  for number in numbers_of(items) {
    marker = if number.size == 1 { pattern.replace("#", dotted(number)) } else { dotted(number) }
    lines.push("{marker} {wording.text}")
    labels = List.filled_by(number.size, depth => "({dotted(number[..=depth])})").join("")
    chain = " > {wording.text}".repeat(number.size)
    expected.push("{section}{labels} Scope | Bids must include:{chain}")
  }

  source = (lines + ["{next} Fees", "We pay."]).join(if is_spaced { "\n\n" } else { "\n" })
  expect queue_lines(review_of(source)) == expected
  expect shape(source).last() == "{next.trim_prefix("Section ")} Fees | We pay."
}

test "the request's own sections after a list are still sections, however long the list is" (
  chapter: Chapter,
  count: Chapter,
  wording: Wording,
) {
  (own, next) = (chapter, chapter + 1)
  (heading, following) = each(
    ("{own}. Scope", "{own}.1 Fees"),
    ("{own}. Scope", "{own}.1 We pay fees."),
    ("{own}.1 Scope", "{own}.2 Fees"),
    ("{own}.1 Scope", "{own}.4 Fees"),
    ("{own}.1 Scope", "{next}.1 Fees"),
    ("{own}.1 Scope", "{next}. Terms\n{next}.1 Fees"),
    ("{own}.1 Scope", "{next + 1}. Terms\n{next + 1}.1 Fees"),
  )
  list = List.filled_by(count, at => "{at + 1}. {wording.text}").join("\n")
  source = "{heading}\nBids must include:\n{list}\n\n{following}\nWe pay.\n\n9. Law\n9.1 Ours."

  // "2. Work Plan" just above the request's 2.1 is the heading of section 2.
  is_heading = wording == :title and count == next and following == "{next}.1 Fees"
  expect queue_lines(review_of(source)).size == if is_heading { count - 1 } else { count }
}

fn sections(source: Str) -> List<Text> { shape(source).map(it => Text(it.cut(' ').0)) }

test "a number that could be the next section is that section, unless the list goes on" {
  opening = "1. Content\nSend:\n1. A letter.\n1.1 Our Name\nIt helps.\n"
  expect sections("{opening}2. A plan.") == ["1", "1(1)", "1(1)(1.1)", "1(1)", "1(2)"]
  expect sections("{opening}2. Plan\n2.1 Tasks\n\n2. Law\nOurs.").last_items(3)
    == ["1(2)", "1(2)(2.1)", "2"]
  expect sections("{opening}2. Law\nOurs.") == ["1", "1(1)", "1.1", "2"]
}

test "a list with sub-numbers needs no heading above it, or else no lead-in" {
  items = "1. A letter.\n1.1 Its name.\n2. A plan.\n2.1 Its tasks."
  expect queue_lines(review_of("Bids must include:\n{items}")).size == 4
  expect sections("4.2 Files\n{items}\n4.3 Award")
    == ["4.2(1)", "4.2(1)(1.1)", "4.2(2)", "4.2(2)(2.1)"]
  expect sections("Section 1 Files\n{items}\nSection 2 Award") == ["1.1", "1.1", "2", "2.1"]
}

test "an inner item is under its item, whatever stands between them and whichever it skips" {
  opening = "4.2 Content\nSend:\n1. A letter.\n"
  expect queue_lines(review_of("{opening}It's short.\nIt has:\n1.2 A name.")).last_items(3) == [
    "4.2(1) Content | Send: > A letter. > It's short.",
    "4.2(1) Content | Send: > A letter. > It has:",
    "4.2(1)(1.2) Content | Send: > A letter. > It has: > A name.",
  ]
  expect sections("{opening}(a) Signed.\n1.1 A name.\n(a) In full.\n1.2 A date.\n2. A plan.")
    == ["4.2", "4.2(1)", "4.2(1)(a)", "4.2(1)(1.1)", "4.2(1)(1.1)(a)", "4.2(1)(1.2)", "4.2(2)"]
}

test "an amendment to an inner item reopens what cites it, and not what cites a section" {
  citing = "\n4.4 Sign item 1.1.\n4.5 Sign Section 1.1.\n4.6 Sign Section 1.2."
  bid = met("1.1 We sail.\n{sub_numbered}{citing}")
  expect statuses(reissued(bid, "The name", "The full name")).last_items(3)
    == ["Reopened", "Met", "Met"]
  expect statuses(reissued(bid, "an officer", "a director")).last_items(3)
    == ["Met", "Met", "Reopened"]
}

test "lists with sub-numbers don't nest without end" {
  review = review_of("4.2 Content\nSend:\n{"1. A fee for:\n1.1 A map of:\n".repeat(60)}")
  expect review.document.clauses.all(it => it.place.path.size <= 25 and it.lead_ins.size <= 25)
  expect review.queue().size == 120
}

const list_lines: List<Text> = [
  "1. Work",
  "2. Fees",
  "1. A plan.",
  "2. A map for:",
  "3. A fee",
  "(1) A bond",
  "(2) A key",
  "1.1 A name.",
  "1.2 Our Name",
  "2.1 It has:",
  "1.1.1 A date.",
  "1.1(a) A day.",
  "3.1",
  "4.2 Terms",
  "(a) A tax.",
  "(b) A toll.",
  "• A chart",
  "Bids must include:",
  "  It has:",
  "We read it.",
  "7",
  "OUR TOWN",
  "Send (1) a plan and (2) a map.",
  "Part 2",
  "Attachment A",
  "Section 2 Law",
  "",
]

type ListLine = Int where 0 <= it < list_lines.size

test "no run of lists and headings stops the reader, or gives a clause a lead-in twice" (
  picks: List<ListLine>,
) {
  set_time_limit(2m)
  document = review_of("{picks.map(it => list_lines[it]).join("\n")}\nThe end.").document
  expect document.clauses.all(it => Set.of(it.lead_ins).size == it.lead_ins.size)
}

test "a list goes on past an item that wraps before a citation, below a part's heading" {
  source = """
    1.1 Insurance
    The Consultant must be insured.
    1.2 Content
    Each proposal must include:
    (1) A cover letter.
    (2) A work plan.
    (3) The insurance certificate under Part 1,
    Section 1.1.
    (4) A budget.
    (5) Three references.
    1.3 Price
    Fees must be fixed.
    """
  queue = queue_lines(review_of("PART 1 – INSTRUCTIONS\n{source}"))
  expect queue.map(it => Text(it.cut(' ').0))
    == ["1.1", "1.2(1)", "1.2(2)", "1.2(3)", "1.2(4)", "1.2(5)", "1.3"]
  expect queue == queue_lines(review_of(source))
}

test "a list with an inner item goes on, though another list comes before the next section" {
  lead_in = "Content | Each proposal must include:"
  expect queue_lines(review_of("""
    1.1 Content
    Each proposal must include:
    1. Cover letter
    2. Work plan
    2.1 Tasks
    3. Staffing
    The City already holds:
    1. Maps
    2. Surveys
    1.2 Price
    Fees must be fixed.
    """))
    == [
      "1.1(1) {lead_in} > Cover letter",
      "1.1(2) {lead_in} > Work plan",
      "1.1(2)(2.1) {lead_in} > Work plan > Tasks",
      "1.1(3) {lead_in} > Staffing",
      "1.2 Price | Fees must be fixed.",
    ]
}

const outer_headings: List<Text> = [
  "PART # – TERMS", "Chapter # – Terms", "ARTICLE #", "Section # – Terms", "#. Terms",
]

// How an item may wrap just before a citation.
const wrapped_items: List<Text> = [
  "The certificate under Part #,\n@.",
  "The certificate under\n@. It is signed.",
  "A certificate of insurance, signed by the broker of the firm, that meets\n@.",
]

const citations: List<Text> = ["Section #.1", "Section #.3", "Section ^.1", "Clause ^", "Part ^"]

test "an item that wraps before any citation reads as it does on one line, under any heading" (
  chapter: Chapter,
) {
  set_time_limit(2m)
  (heading, citation) = (outer_headings[each(0..5)], citations[each(0..5)])
  item = wrapped_items[each(0..3)].replace("@", citation)

  // Below a line that may be whole, the next part's number begins that part.
  if heading.starts_with("PART") and item.ends_with("meets\nPart ^.") { return }
  source = "{heading}\n#.1 Insurance\nWe are insured.\n#.2 Content\nBids must include:\n(1) A plan.\n(2) ~\n(3) A budget.\n#.3 Price\nWe pay."
  [wrapped, whole] = [item, item.replace("\n", " ")].map(it => {
    shape(source.replace("~", it).replace("#", "{chapter}").replace("^", "{chapter + 1}"))
  }) else panic("there are two")

  expect wrapped == whole
}

type LaterLists = List<Items> where it.size <= 2

fn list_of(items: [Inner], wording: Wording) -> List<Text> {
  numbers_of(items).map(it => "{dotted(it)}{if it.size == 1 { "." } else { "" }} {wording.text}")
}

test "the lists that come after a numbered list in its section change nothing in how it's read" (
  items: Items,
  later: LaterLists,
  chapter: Chapter,
  wording: Wording,
) {
  set_time_limit(2m)
  first = ["{chapter}.1 Content", "Bids must include:"] + list_of(items, wording)
  others = later.flat_map(it => ["\nWe hold:"] + list_of(it.map(_ => []), :title))
  last: List<Text> = ["{chapter}.2 Fees", "We pay."]
  expect queue_lines(review_of((first + others + last).join("\n")))
    == queue_lines(review_of((first + last).join("\n")))
}

test "items that are called sections are still items, though each ends in a comma" {
  items = "Section 1 – Cover Letter,\nSection 2 – Approach,\nSection 3 – Price."
  expect review_of("4. Content\nEach proposal must include:\n{items}").queue().size == 3
}
