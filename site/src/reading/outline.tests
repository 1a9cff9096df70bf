import ../testing/bids { queue_lines, review_of, shape, swept_quotes }

// The queue's lines for the clauses that begin with a number, a letter or a bullet.
fn queued_items(source: Str) -> List<Text> {
  review = review_of(source)
  lines = queue_lines(review)
  var items = List<Text>()
  for at, index in review.queue() {
    if not review.document.clauses[index].marker.is_empty() { items.push(lines[at]) }
  }

  items
}

pub const services = """
  2. Scope
  The Consultant shall provide the following services:

  • Stakeholder engagement

  Twelve interviews, held in person.

  • Community survey

  A survey in English and Spanish.

  • Final plan

  Twenty bound copies.

  3. Background
  The County has nine departments.
  """

test "bullets go on past the paragraphs between them" {
  expect queued_items(services)
    == ["Stakeholder engagement", "Community survey", "Final plan"].map(item => {
      "2 Scope | The Consultant shall provide the following services: > {item}"
    })
}

fn submission(markers: [Text], stray: Str) -> Text {
  """
    4. Submission
    Each proposal must be accompanied by:
    {markers[0]} The signed addenda.
    {markers[1]} The affidavit.

    {stray}

    {markers[2]} A completed W-9.
    {markers[3]} Proof of insurance.

    The County thanks all who reply.
    """
}

const accompanied = "Each proposal must be accompanied by:"

test "bullets go on past a line that's only a number, which is swept" {
  review = review_of(submission(["•", "•", "•", "•"], "7"))
  expect queue_lines(review)
    == ["The signed addenda.", "The affidavit.", "A completed W-9.", "Proof of insurance."].map(
      item => "4 Submission | {accompanied} > {item}"
    )
  expect swept_quotes(review) == ["4. Submission", "7", "The County thanks all who reply."]
}

test "letters go on past a line that looks like a heading" {
  source = submission(["(a)", "(b)", "(c)", "(d)"], "7\nCity of Alder Creek")
  expect queued_items(source) == [
    "4(a) Submission | {accompanied} > The signed addenda.",
    "4(b) Submission | {accompanied} > The affidavit.",
    "4(c) Submission | {accompanied} > A completed W-9.",
    "4(d) Submission | {accompanied} > Proof of insurance.",
  ]
  review = review_of(source)
  expect queue_lines(review)
    .has("4(b) Submission | {accompanied} > The affidavit. > City of Alder Creek")
  expect swept_quotes(review) == ["4. Submission", "7", "The County thanks all who reply."]
}

pub const cut_item = """
  4.2 Content
  Each proposal must include:
  • A cover letter that is addressed to the City's Project
  Page 3 of 9

  Manager and signed by an officer.
  • A work plan.
  • A fee form.

  The City already holds:

  • A staff survey.
  • A map of its offices.
  """

test "bullets go on past the end of an item that a page cut off, but not past a new lead-in" {
  expect queued_items(cut_item)
    == [
      "A cover letter that is addressed to the City's Project",
      "A work plan.",
      "A fee form.",
    ].map(item => "4.2 Content | Each proposal must include: > {item}")
  expect shape(cut_item).last_items(2) == [
    "4.2 Content | The City already holds: > A staff survey.",
    "4.2 Content | The City already holds: > A map of its offices.",
  ]
}

// The ways to mark a list, with # for each item's label.
pub table Marking | pattern: Str | labels: List<Text> {
  dots            | "•"          | []
  dashes          | "-"          | []
  letters         | "(#)"        | ["a", "b", "c", "d", "e", "f"]
  capitals        | "#."         | ["A", "B", "C", "D", "E", "F"]
  numerals        | "#)"         | ["i", "ii", "iii", "iv", "v", "vi"]
  numbers         | "#."         | ["1", "2", "3", "4", "5", "6"]
}

const longest_list = 6

pub fn Marking.marker(self, at: Size) -> Text { @pattern.replace("#", @labels.get(at) else "") }

pub fn Marking.suffix(self, at: Size) -> Text {
  if @labels.is_empty() { "" } else { "({@labels[at]})" }
}

// What may stand between two items. A heading or a new lead-in ends a list of bullets.
table Stray    | text: Str                               | ends_bullets: Bool {
  paragraph    | "Twelve interviews, held in person."    | false
  obligation   | "It must be signed. We thank you."      | false
  number       | "7"                                     | false
  run_on_list  | "It covers (a) the north and (b) the south." | false
  inner_dashes | "It covers:\n* the north\n* the south." | false
  indented     | "It covers:\n    (1) north;\n    (2) south." | false
  header       | "City of Alder Creek"                   | true
  attachment   | "Attachment A – Price Form"             | true
  markdown     | "## More forms"                         | true
  other_list   | "The City holds:\n(1) a survey;\n(2) a census." | true
}

type Chapter = Int where 1 <= it <= longest_list

test "each item of any list is queued with its lead-in, whatever stands between" (
  marking: Marking,
  strays: List<List<Stray>>,
  chapter: Chapter,
  is_spaced: Bool,
  is_titled: Bool,
) {
  // A list's number may be the one that the next section has.
  (number, next) = each(("{chapter}", "{chapter + 1}."), ("{chapter}.1", "{chapter}.2"))
  var lines: List<Text> = ["Section {number} Scope", "Bids must include:"], expected = List<Text>()
  for at, before in [[]] + strays.first_items(longest_list - 1) {
    fitting = before.first_items(3).filter(it => not (it.ends_bullets and marking.labels == []))
    item = if is_titled { "Work Plan" } else { "A plan of the work." }
    lines.append(fitting.map(it => Text(it.text)) + ["{marking.marker(at)} {item}"])
    expected.push("{number}{marking.suffix(at)} Scope | Bids must include: > {item}")
  }

  // After item 6, nothing but the word would show that "7." is a section.
  keyword = if marking == :numbers and next == "{expected.size + 1}." { "Section " } else { "" }
  lines.push("{keyword}{next} Fees\nWe pay.")
  source = lines.join(if is_spaced { "\n\n" } else { "\n" })
  expect queued_items(source).filter(it => it.ends_with("Plan") or it.ends_with("work."))
    == expected
  expect shape(source).last() == "{next.trim_suffix(".")} Fees | We pay."
}

fn last_lead_ins(source: Str) -> Text { shape(source).last()?.cut('|').1?.trim() else "" }

test "a heading or a new lead-in ends a list of bullets" {
  opening = "Bids must include:\n• A plan\n\n"
  expect last_lead_ins("{opening}OUR FILES\n• A map") == "OUR FILES > A map"
  expect last_lead_ins("{opening}We hold:\n1. Maps\n• Roads") == "We hold: > Maps > Roads"
}

test "flagged words above an item take over from a lead-in that wouldn't queue it" {
  (first, lead_in, second) = each(
    ("•", "Bidders must send these.", "•"),
    ("(a)", "Bidders must send:", "(b)"),
    ("(a)", "REQUIRED FORMS", "(b)"),
  )
  expect last_lead_ins("We hold:\n{first} A map\n\n{lead_in}\n{second} A bond")
    == "{lead_in} > A bond"
}

test "a number between a lead-in and its list is neither" {
  review = review_of("1. Work\nBids must include:\n\n7\n\nA. Cover Letter\nB. References")
  expect queue_lines(review) == [
    "1(A) Work | Bids must include: > Cover Letter",
    "1(B) Work | Bids must include: > References",
  ]
  expect swept_quotes(review).has("7")
}

test "a numbered section ends a list" {
  expect shape("1.1 Bids must include:\n(a) a plan.\n1.2 We hold these.\n(b) a map.").last()
    == "1.2(b) | We hold these. > a map."
}

test "paragraphs that are numbered straight through keep to their own headings" {
  expect shape("Welcome\n1. We sail.\n\nRequirements\n2. We row.\n\nFees\n3. We pay.") == [
    "Welcome (1) | Welcome > We sail.",
    "Requirements (2) | Requirements > We row.",
    "Fees (3) | Fees > We pay.",
  ]
}

test "a later section or list with the same number doesn't make an item of a section" {
  later = each("Section 2 Law", "Send:\n1. A map\n2. A bond")
  expect shape("Section 1 Terms\n1. Work\nSend:\n1. A plan\n\n2. Fees\nWe pay.\n{later}")
    .has("1.2 Fees | We pay.")
}

pub const sections_below = """
  SECTION III. PROPOSAL CONTENT
  Proposals must include each of the sections below.
  A. Letter of Transmittal
  A letter signed by an officer.
  B. References
  Three public clients, with telephone numbers.
  SECTION IV. AWARD
  The Board meets monthly.
  """

test "a lead-in that ends in a full stop has items, though they look like headings" {
  lead_in = "Proposals must include each of the sections below."
  expect queued_items(sections_below) == [
    "III(A) PROPOSAL CONTENT | {lead_in} > Letter of Transmittal",
    "III(B) PROPOSAL CONTENT | {lead_in} > References",
  ]
}

table Pointer | words: Str {
  following   | "Bids must include the following"
  as_follows  | "Bids shall be laid out as follows"
  below       | "Each bid must have every one of the parts below, in order and with a tab for each"
  after_more  | "We thank you. Submit the following"
}

// The first two markers of a series, and the heading that it's under.
table Series     | heading: Str           | first: Str | second: Str {
  capitals       | "SECTION III. CONTENT" | "A."       | "B."
  numbers        | "4.2 Content"          | "1."       | "2."
  numerals       | "Attachment A"         | "I."       | "II."
  letters        | "1. Content"           | "(a)"      | "(b)"
  subsections    | "4.2 Content"          | "4.2.1"    | "4.2.2"
  after_numeral  | "SECTION III. CONTENT" | "3.1"      | "3.2"
  dotted_letters | "SECTION III. CONTENT" | "III.A"    | "III.B"
  unnumbered     | "CONTENT"              | "1."       | "2."
  no_heading     | ""                     | "A."       | "B."
}

test "a mandatory sentence that points to any series is read as if it ended in a colon" (
  pointer: Pointer,
  series: Series,
  is_spaced: Bool,
  between: Stray?,
) {
  stray = between?.text else ""
  lines = [
    series.heading,
    "{pointer.words}#",
    "{series.first} Letter",
    stray,
    "{series.second} Map",
  ]
  source = lines.filter(it => it != "").join(if is_spaced { "\n\n" } else { "\n" })
  queue = queue_lines(review_of(source.replace("#\n", ".\n")))
  with_colon = queue_lines(review_of(source.replace("#\n", ":\n")))
  expect queue == with_colon.map(
    it => it.replace("{pointer.words.last_bytes(9)}:", "{pointer.words.last_bytes(9)}.")
  )
  for item in ["Letter", "Map"] {
    expect queue.any(it => it.ends_with("{pointer.words.last_bytes(9)}. > {item}"))
  }
}

test "other sentences lead in to no headings, and none leads in to the next section" {
  (above, heading) = each(
    ("4. Work\nWe describe it below.", "A."),
    ("4. Work\nBids must be signed.", "A."),
    ("4. Work\nBids must follow the rules below.\nWe thank you.", "A."),
    ("4. Work\nBids must follow the rules below.", "5."),
    ("3.4 Work\nBids must follow the rules below.", "4.1"),
    ("G. Tax\nNone.\nH. Work\nBids must follow the rules below.", "I."),
    ("Bids must follow the rules below.", "1."),
  )
  document = review_of("{above}\n{heading} Fees\nWe pay.").document
  expect document.clauses.all(clause => clause.lead_ins.is_empty() and clause.role != :lead_in)
  expect document.clauses.last()?.place.heading == "Fees"
}

test "such a sentence is still a lead-in if its paragraph goes on" {
  expect last_lead_ins("4. Work\nSend the following. Each must be new.\nA. Plan")
    == "Send the following. > Each must be new. > Plan"
}

test "such a sentence begins a new list of bullets, and keeps its card" {
  expect queue_lines(review_of("1. Work\nSend:\n• A plan\n\nSign the following.\n• A bond")) == [
    "1 Work | Send: > A plan",
    "1 Work | Sign the following.",
    "1 Work | Sign the following. > A bond",
  ]
}

test "letters go on past what looks like a subsection or an attachment" {
  between = each("1. Name\nThe firm's own.\n2. Address\nIts office.", "Attachment A – Price Form")
  items = queued_items("II. CONTENT\nBids must include:\nA. Letter\n{between}\nB. Map\nIII. AWARD")
  expect items.last() == "II(B) CONTENT | Bids must include: > Map"
}

test "a subsection or an attachment after the last item is one" {
  (line, title) = each(("A. Fees", "2.A Fees"), ("Attachment A – Fees", "Attachment A Fees"))
  expect shape("2. Work\nSend:\n1. A plan\n2. A map\n\n{line}\nWe pay.\n\n3. Law\nOurs.")
    .has("{title} | We pay.")
}

test "an attachment that numbers its paragraphs afresh isn't under the list before it" {
  opening = each("1. You must:\n1.1 mow.", "1. Work\nSend:\n1. A plan\n\n2. Law\nOurs.")
  expect shape("{opening}\nAttachment A – Fees\n1.1 We pay.").last()
    == "Attachment A, 1.1 Fees | We pay."
}

test "an attachment's own numbers don't make an item of a section before it" {
  attachment = "Attachment A\n1. Rates\nSend:\n1. A fee\n2. A tax\n3. A toll\n\n2. Terms"
  expect shape("1. Work\nSend:\n1. A plan\n\n2. Law\nOurs.\n{attachment}").has("2 Law | Ours.")
}

test "items that are called sections are queued under their lead-in, and begin no section" {
  lead_in = "4 Content | Each proposal must include:"
  expect queue_lines(review_of("""
    4. Content
    Each proposal must include:
    Section 1 – Cover Letter
    Section 2 – Approach
    4.1 Price
    Fees must be fixed.
    """))
    == [
      "{lead_in} > Section 1 – Cover Letter",
      "{lead_in} > Section 2 – Approach",
      "4.1 Price | Fees must be fixed.",
    ]
}

// The ways to name the parts of a proposal, and whether text between them leaves them a list.
table Called | keyword: Str | labels: List<Text> | may_have_text: Bool {
  sections   | "Section"    | ["1", "2", "3"]    | true
  parts      | "Part"       | ["A", "B", "C"]    | true
  chapters   | "Chapter"    | ["I", "II", "III"] | true
  cited      | "Section"    | ["7", "9", "12"]   | false
  attached   | "Attachment" | ["A", "C", "D"]    | false
}

type Listed = Int where 2 <= it <= 3

test "a list reads as it would with bullets, whatever its items are called" (
  called: Called,
  count: Listed,
  has_text: Bool,
  is_spaced: Bool,
) {
  lead_in = each("Bids must include:", "Bids must include the parts below.")

  // The request's own next section may have the number that the list would go on to.
  (own, next) = each(("5.", "6."), ("3.1", "3.2"), ("Section {count}", "Section {count + 1}"))
  var lines: List<Text> = ["{own} Content", lead_in]
  for label in called.labels[..count] {
    lines.push("#{called.keyword} {label} – Work Plan")
    if has_text and called.may_have_text { lines.push("Two copies, both bound.") }
  }

  source =
    (lines + ["{next} Fees", "Fees must be fixed."]).join(if is_spaced { "\n\n" } else { "\n" })
  expect queue_lines(review_of(source.replace("#", "")))
    == queue_lines(review_of(source.replace("#", "• ")))
}

test "a lead-in doesn't make items of the request's own parts or sections" {
  source = each(
    "Bids must follow:\nSection 1 Terms\nWe pay.\nSection 2 Fees",
    "1. Aims\nBids must follow:\nPart 1 Terms\n1.1 We pay.\nPart 2 Fees",
    "Section 1 Aims\nBids must follow:\nSection 2 Terms\nSection 3 Fees",
    "Contents\nSection 1 Terms\nSection 2 Fees\n\nYou must read all below.\nSection 1 Terms\nWe pay.\nSection 2 Fees",
    "1. Aims\nSign the forms below.\nAttachment A Terms\nWe pay.\nAttachment B Fees",
  )
  document = review_of("{source}\nWe row.").document
  expect document.clauses.all(it => it.lead_ins.is_empty())
    and document.clauses.last()?.place.heading == "Fees"
}

const volumes = """
  1. Contents
  Each proposal must include the following:
  Technical Volume
  (a) A cover letter.
  (b) A work plan.
  Cost Volume
  (a) A rate card.
  (b) A budget.
  2. Background
  The City already holds:
  (a) Maps.
  (b) Surveys.
  """

test "each titled group of a lead-in's items is queued, with its own title" {
  (first, second) = each(("(a)", "(b)"), ("•", "•"))
  review = review_of(volumes.replace("(a)", first).replace("(b)", second))
  expect queue_lines(review).map(it => Text(it.cut('>').1?.trim() else it)) == [
    "Technical Volume",
    "Technical Volume > A cover letter.",
    "Technical Volume > A work plan.",
    "Cost Volume",
    "Cost Volume > A rate card.",
    "Cost Volume > A budget.",
  ]
  expect queue_lines(review).all(it => it.contains("Contents | Each proposal must include"))
  expect swept_quotes(review).last_items(2) == ["{first} Maps.", "{second} Surveys."]
}

table Titles  | titles: List<Text> {
  capitalized | ["Technical Volume", "Cost Volume", "Other Forms"]
  capitals    | ["TECHNICAL VOLUME", "COST VOLUME", "OTHER FORMS"]
  plain       | ["Technical volume", "Cost volume", "Other forms"]
  counted     | ["Volume 1 – Technical", "Volume 2 – Cost", "Volume 3 – Forms"]
  with_limits | ["Technical Volume (20 pages)", "Cost Volume (5 pages)", "Other Forms"]
  with_colons | ["Technical Volume:", "Cost Volume:", "Other Forms:"]
}

// What ends the groups. Nothing in it is to be queued.
table Ending   | text: Str {
  nothing      | ""
  section      | "9.2 Background\nOur Files\n# Maps."
  below_title  | "OUR TOWN\n9.2 Background\n# Maps."
  lead_in      | "The City already holds:\n# Maps.\nOur Files\n# Surveys."
  titled_lists | "The City already holds:\nOur Maps\n# Maps.\nOur Files\n# Surveys."
  heading      | "Our Town\nIt is small.\n# Maps."
}

type GroupSize = Int where 1 <= it <= 3
type Groups = List<(Marking, GroupSize)> where 1 <= it.size <= 3

test "any titled groups are queued alike, as far as a numbered section or a new lead-in" (
  style: Titles,
  groups: Groups,
  ending: Ending,
  is_spaced: Bool,
) {
  set_time_limit(2m)
  var lines: List<Text> = ["9.1 Scope", "Bids must include:"], expected = List<Text>()
  for group, (marking, size) in groups {
    title = style.titles[group]
    lines.push(title)
    expected.push("9.1 Scope | Bids must include: > {title}")
    for at in 0..size {
      item = "A plan of lot {group}{at}."
      lines.push("{marking.marker(at)} {item}")
      expected.push("9.1{marking.suffix(at)} Scope | Bids must include: > {title} > {item}")
    }
  }

  lines.append(ending.text.replace("#", "(a)").lines().map(it => Text(it)))
  expect queue_lines(review_of(lines.join(if is_spaced { "\n\n" } else { "\n" }))) == expected
}

test "groups may follow a full stop, count on from each other, or have a number or a sentence between" {
  (from, to) = each(
    ("following:", "following."),
    ("(a) A rate card.\n(b)", "(c) A rate card.\n(d)"),
    ("Volume\n", "Volume\n7\n"),
    ("Cost Volume", "We read those first.\nCost Volume"),
  )
  expect queued_items(volumes.replace(from, to)).map(it => Text(it.cut('>').1 else it))
    == queued_items(volumes).map(it => Text(it.cut('>').1 else it))
}

test "a title above the request's next section is no group" {
  source = volumes.replace("2. Background", "PART TWO\n2. Background")
  expect queue_lines(review_of(source)) == queue_lines(review_of(volumes))
}
