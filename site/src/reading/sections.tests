import ../rules/basis { cited_by, wordings }
import ../rules/checklist { checklist }
import ../testing/bids { find, met, open_wordings, reissued, review_of }

fn sections_of(source: Str) -> List<Text> { checklist(met(source).review).map(it => it.section) }

// The wording of all that's cited by the clause which begins with these words.
fn cited(source: Str, start: Str) -> List<Text> {
  review = review_of(source)
  wordings(review.document, cited_by(review.document, find(review, start)))
}

const two_parts = """
  PART 1 – INSTRUCTIONS
  1. Timetable
  1.1 Tenders must arrive by noon.
  2. Submission
  2.1 Tenders must be signed.
  PART 2 – SPECIFICATION
  1. Staff
  1.1 The Supplier shall name a manager.
  2. Services
  2.1 The Supplier shall deliver six workshops.
  2.2 The Supplier shall report on the workshops in paragraph 2.1.
  2.3 Reports shall be signed as in paragraph 2.1 of Part 1.
  """

test "where two parts use the same number, every section names its part" {
  expect sections_of(two_parts) == [
    "Part 1, 1.1 Timetable",
    "Part 1, 2.1 Submission",
    "Part 2, 1.1 Staff",
    "Part 2, 2.1 Services",
    "Part 2, 2.2 Services",
    "Part 2, 2.3 Services",
  ]
}

test "a citation means the clause in the part that it names, or else in its own" {
  expect cited(two_parts, "The Supplier shall report")
    == ["The Supplier shall deliver six workshops."]
  expect cited(two_parts, "Reports") == ["Tenders must be signed."]
}

test "an amendment to one part reopens nothing in another that doesn't cite it" {
  bid = met(two_parts)
  expect open_wordings(reissued(bid, "six", "eight").review) == [
    "The Supplier shall deliver eight workshops.",
    "The Supplier shall report on the workshops in paragraph 2.1.",
  ]
  expect open_wordings(reissued(bid, "must be signed", "must be signed in ink").review)
    == ["Tenders must be signed in ink.", "Reports shall be signed as in paragraph 2.1 of Part 1."]
}

test "where no number is used in two parts, sections don't name them" {
  expect sections_of("""
    PART 1 – INSTRUCTIONS
    1.1 Tenders must arrive by noon.
    PART 2 – SPECIFICATION
    2.1 The Supplier shall deliver six workshops.
    """)
    == ["1.1 INSTRUCTIONS", "2.1 SPECIFICATION"]
}

table Naming | heading: Str     | labels: List<Text> {
  numbered   | "PART @ – TERMS" | ["1", "2", "3"]
  lettered   | "Part @: Terms"  | ["A", "B", "C"]
  roman      | "## Part @"      | ["I", "II", "III"]
}

// The ways to cite a paragraph, with # for its number and @ for its part.
table Citing   | text: Str {
  plain        | "paragraph #"
  bare         | "#"
  of_part      | "paragraph # of Part @"
  in_part      | "Section # in Part @"
  bracketed    | "clause # (Part @)"
  after_comma  | "paragraph #, Part @"
  with_title   | "paragraph # (Terms) of Part @"
  part_first   | "Part @, paragraph #"
  part_no_stop | "Part @ Section #"
  as_listed    | "Part @, #"
}

type PartIndex = Int where 0 <= it < 3
type Number = Int where 1 <= it <= 3

test "in any parts, no two clauses share a section, and a citation finds just what it means" (
  naming: Naming,
  used: List<(PartIndex, Number)>,
  citing: Citing,
  citing_part: PartIndex,
  named_part: PartIndex,
  cited_number: Number,
) {
  // The first two parts both have a 4.1.
  clauses = used.map(((part, number)) => (Int(part), Int(number))) + [(0, 4), (1, 4)]
  reference = citing.text.replace("#", "{cited_number}.1").replace("@", naming.labels[named_part])
  var source = "", sections = List<Text>(), meant = List<Text>()
  for part, label in naming.labels {
    source.add("{naming.heading.replace("@", label)}\n")
    for number in 1..=4 {
      if not clauses.has((part, number)) { continue }
      wording = "Crew {part}{number} shall row."
      source.add("{number}.1 {wording}\n")
      sections.push("Part {label}, {number}.1")
      is_meant = if citing.text.has('@') {
        part == named_part
      } else {
        part == citing_part or not clauses.has((citing_part, cited_number))
      }

      if number == cited_number and is_meant { meant.push(wording) }
    }

    if part == citing_part { source.add("5.1 We do as in {reference}.\n") }
  }

  review = review_of(source)
  expect review.queue().map(index => review.document.clauses[index].place.label()) == sections
  expect cited(source, "We do") == meant
}

test "parts are named whether they number headings, paragraphs or letters" {
  (text, number) = each(
    ("1. Work\nSign it.", ", 1 Work"),
    ("A. Work\nSign it.", ", A Work"),
    ("1. Sign it.", "(1) TERMS"),
  )
  expect sections_of("PART 1 TERMS\n{text}\nPART 2 TERMS\n{text}")
    == ["Part 1{number}", "Part 2{number}"]
}

test "two parts that only have lists with the same letters aren't named" {
  expect sections_of("PART 1\nSend:\n(a) a map.\n1.1 Sign it.\nPART 2\nSend:\n(a) a key.")
    == ["1(a)", "1.1", "2(a)"]
}

test "a list of the parts doesn't begin them" {
  listed = "Part 1 – Instructions\nPart 2 – Specification\n"
  source = each(
    "CONTENTS\n{listed}{two_parts}",
    "CONTENTS\n{listed.replace("\n", " ..... 3\n")}{two_parts}",
    two_parts.replace("2. Submission", "We have two parts.\n{listed}2. Submission"),
    two_parts.replace("2. Submission", "We have:\nPart A – Maps\nPart B – Keys\n2. Submission"),
  )
  expect sections_of(source) == sections_of(two_parts)
}

const with_exhibit = """
  PART 1
  1.1 Sign it.
  Exhibit A
  Part 1
  1.1 Send a map.
  Part 2
  1.1 Send a key.
  1.2 We mean paragraph 1.1 of Part 1.
  PART 3
  3.1 You see paragraph 1.1 of Part 2 of Exhibit A.
  """

test "an exhibit may have parts of its own" {
  expect sections_of(with_exhibit)
    == ["Part 1, 1.1", "Exhibit A, Part 1, 1.1", "Exhibit A, Part 2, 1.1"]
  expect cited(with_exhibit, "We mean") == ["Send a map."]
  expect cited(with_exhibit, "You see") == ["Send a key."]
}

// What a sentence in a third part cites, each as "label: how many clauses".
fn labels(sentence: Str) -> List<Text> {
  document = review_of("{two_parts}\nPART 3 – TERMS\n{sentence}").document
  document.clauses[document.size() - 1].citations.map(it => "{it.label}: {it.targets.size}")
}

test "a citation of several parts says which is which, and a range keeps to each" {
  expect labels("See paragraph 2.1.") == ["Part 1, Paragraph 2.1: 1", "Part 2, Paragraph 2.1: 1"]
  expect labels("See paragraphs 1.1 to 2.1.")
    == ["Part 1, Paragraph 1.1 to 2.1: 3", "Part 2, Paragraph 1.1 to 2.1: 3"]
  expect labels("See Part 1, Section 1, Part 2, Section 2.")
    == ["Part 1, Section 1: 2", "Part 2, Section 2: 4"]
}

test "a whole part can be cited, and a clause that its part doesn't have is missing" {
  expect labels("See Part 2.") == ["Part 2: 7"]
  expect labels("As in Part 2, 1.5 million come.") == ["Part 2: 7"]
  expect labels("See Parts 1 and 2.") == ["Part 1: 5", "Part 2: 7"]
  expect labels("See Part 1, Section 2 of Part 2.") == ["Part 1: 5", "Part 2, Section 2: 4"]
  expect labels("See paragraph 2.3 of Part 1.") == ["Part 1, Paragraph 2.3: 0"]
  expect labels("See Section 2 of Part 1 of the Housing Act.") == []
}

test "a citation that names a part means just that clause, even where sections don't name theirs" {
  opening = "PART 1\n1.1 Sign it.\n1.2 Seal it.\nPART 2\n2.1 We mean"
  reference = each("paragraph 1.1 of Part 1", "Part 1, paragraph 1.1")
  expect cited("{opening} {reference}.", "We mean") == ["Sign it."]
}

test "a contents page with no dots, or a list of the attachments, begins no section" {
  body = "1. Introduction\nBids must be signed.\n2. Scope\nYou must mow."
  source = each(
    "Contents\n1. Introduction\n2. Scope\nAttachment A – Price Form\n\n{body}",
    "Contents\n1. Introduction 3\n1.1 Aim 3\n2. Scope 4\n\n{body}",
    body.replace("2. Scope", "Attachment A – Price Form\nAttachment B – Terms\n2. Scope"),
  )
  expect sections_of(source) == ["1 Introduction", "2 Scope"]
}

// The ways to number a request's headings.
table Scheme | headings: List<Text> {
  points     | ["1. Aims", "1.1 Riders", "2. Scope", "2.1 Boats"]
  named      | ["Section 1 – Aims", "1.1 Riders", "Section 2 – Scope", "2.1 Boats"]
  numerals   | ["I. Aims", "A. Riders", "II. Scope", "A. Boats"]
  unpointed  | ["1 Aims", "1.1 Riders", "2 Scope", "2.1 Boats"]
}

const attachment_headings: List<Text> = [
  "Attachment A – Prices",
  "Attachment B – Terms",
  "Attachment C – Maps",
]

type Attached = Int where 0 <= it <= attachment_headings.size

fn attachments(count: Attached) -> List<Text> { attachment_headings[..count] }

fn with_text(headings: [Text]) -> Text { headings.map(it => "{it}\nYou must row.\n").join("") }

test "any contents page leaves every clause in the section that it would have without one" (
  scheme: Scheme,
  listed: Attached,
  pasted: Attached,
  is_spaced: Bool,
) {
  (title, page) = (each("Contents", "TABLE OF CONTENTS"), each("", " 7", " ....... 7", "\t7"))
  lines = [Text(title)] + (scheme.headings + attachments(listed)).map(it => it + page)
  body = with_text(scheme.headings + attachments(pasted))
  contents = lines.join(if is_spaced { "\n\n" } else { "\n" })
  expect sections_of("{contents}\n\n{body}") == sections_of(body)
}

test "so does a list of the attachments, after any section" (scheme: Scheme, pasted: Attached) {
  (after, listed) = (each(2, 4), attachments(each(2, 3)))
  above = with_text(scheme.headings[..after])
  below = with_text(scheme.headings[after..] + attachments(pasted))
  expect sections_of("{above}{listed.join("\n")}\n{below}") == sections_of(above + below)
}

test "an attachment begins, though it's below an empty one or is headed again on each page" {
  source = each("Attachment A – Reserved\n#", "#\nWe pay.\n#", "#\n#")
  expect sections_of("1. Work\nWe row.\n{source.replace("#", "Attachment B – Terms")}\n1. Sign it.")
    == ["Attachment B(1) Terms"]
}

test "Exhibit A-1 is a section, and an amendment to it reopens what cites it" {
  bid = met("1.1 You must sign Exhibit A-1.\n\nEXHIBIT A-1 – PRICES\nState a price.")
  expect checklist(bid.review).map(it => it.section) == ["1.1", "Exhibit A-1 PRICES"]
  expect open_wordings(reissued(bid, "a price", "a fee").review)
    == ["You must sign Exhibit A-1.", "State a fee."]
}

// The ways to write an attachment's label, with # for its letter and @ for its number.
table Label | text: Str | shown: Str {
  letter    | "#"       | "#"
  quoted    | "\"#\""   | "#"
  curly     | "“#”"     | "#"
  hyphened  | "A-@"     | "A-@"
  number    | "@"       | "@"
  number_no | "No. @"   | "@"
  hashed    | "%@"      | "@"
}

const partings: List<Text> = [" – ", " ", ": ", ". ", "—", "–", "-", ":", "\t"]

type Parting = Int where 0 <= it < partings.size

fn filled(label: Str, at: Int) -> Text {
  label.replace("#", ["A", "B"][at]).replace("@", "{at + 1}").replace("%", "#")
}

test "any attachment has its own section and is found, however it's headed and cited" (
  headed: Label,
  citing: Label,
  parting: Parting,
) {
  (keyword, at) = (each("EXHIBIT", "Exhibit"), each(0, 1))
  label = if citing.shown == headed.shown { citing } else { headed }
  headings =
    [0, 1].map(it => "{keyword} {filled(headed.text, it)}{partings[parting]}Terms\nSend form {it}.")
  source = "1.1 Sign Exhibit {filled(label.text, at)} in ink.\n\n{headings.join("\n\n")}"
  expect sections_of(source)
    == ["1.1"] + [0, 1].map(it => "Exhibit {filled(headed.shown, it)} Terms")
  expect cited(source, "Sign")[1..] == ["Send form {at}."]
}

test "so has any section, whatever parts its number from its title" (parting: Parting) {
  expect sections_of("1.1 Sign it.\nSection 2{partings[parting]}Fees\nSend it.")
    == ["1.1", "2 Fees"]
  expect sections_of("1.1 Sign it.\n1.2: Fees\nSend it.") == ["1.1", "1.2 Fees"]
}

test "Exhibit A takes in Exhibit A-1, and stands for it if there's no such heading" {
  expect cited("1.1 Sign Exhibit A.\nExhibit A-1\nWe pay.", "Sign").has("We pay.")
  expect cited("1.1 Sign Exhibit A-1.\nExhibit A\nWe pay.", "Sign").has("We pay.")
}
