import ../rules/basis { cited_by, wordings }
import ../testing/bids { met, reissued, review_of, statuses }
import ./reader { read_request }

const request = """
  1. Work
  1.1 Mow.
  1.2 Tasks:
  (a) weed;
  (b) water.
  1.3 Rake the leaves.
  1.10 Sweep the yard.
  2. Fees
  None apply.
  Attachment A – Prices
  1. Rates
  Hourly.
  Attachment B – Terms
  1. Notice
  """

// What a sentence at the end of the request cites, each as "label: first words of its targets".
fn cited(sentence: Str, at_top: Bool = false) -> List<Text> {
  source = if at_top { "{sentence}\n\n{request}" } else { "{request}\n{sentence}" }
  document = read_request(source) else panic("there's text")
  document.clauses[if at_top { 0 } else { document.size() - 1 }].citations.map(citation => {
    firsts = citation.targets.map(it => Text(document.wording(it).trim_prefix("– ").first_chars(3)))
    "{citation.label}: {firsts.join(" ")}"
  })
}

expect cited("See Section 1.2.") == ["Section 1.2: Tas wee wat"]
expect cited("See §1.2(b).") == ["Section 1.2(b): wat"]
expect cited("Do as in 1.3, for 1.1 million or at 7.5 each.") == ["Section 1.3: Rak"]
expect cited("Use Attachment A.") == ["Attachment A: Pri Rat Hou"]

test "section 1.1 doesn't take in section 1.10" {
  expect cited("See\nsection 1.1.") == ["Section 1.1: Mow"]
}

test "several sections can be cited together" {
  expect cited("See Sections 1.1, 1.3 and 1.10.")
    == ["Section 1.1: Mow", "Section 1.3: Rak", "Section 1.10: Swe"]
  expect cited("See Sections 1.1 through 1.3.") == ["Section 1.1 to 1.3: Mow Tas wee wat Rak"]
  expect cited("Follow Section 1.1 and 2 other rules.") == ["Section 1.1: Mow"]
}

test "an attachment has sections of its own" {
  expect cited("See Section 1 of Attachment A.", at_top: true)[0] == "Section 1: Rat Hou"
  expect cited("See Section 2.") == ["Section 2: Fee Non"]
}

test "a letter is looked for in the same section" {
  expect cited("(a) Tidy.\n(b) Repeat paragraph (a).") == ["Paragraph (a): Tid"]
}

test "a section that isn't there is kept as missing, unless it's in some other document" {
  expect cited("Sign Attachment D.") == ["Attachment D: "]
  expect cited("Meet Section 508 of the Rehabilitation Act.") == []
  expect cited("The schedule is tight, and this section is short.") == []
}

test "a clause that cites its own section cites the rest of it" {
  expect cited("Give a week. Obey all of Attachment B.") == ["Attachment B: Ter Not Giv"]
  expect cited("We schedule 3 meetings.") == []
}

test "a section is found with a zero after its number, or a remark straight after it" {
  expect cited("See Section 2.0.") == ["Section 2.0: Fee Non"]
  expect cited("See Section 1.3(as amended).") == ["Section 1.3: Rak"]
}

expect cited("Sign Annexes C and D.") == ["Annex C: ", "Annex D: "]

test "an amendment to the second of two cited items reopens the clause that cites them" {
  bid = met("Price Section 1.2(a) and (b), please.\n\n{request}")
  expect statuses(reissued(bid, "water", "water daily")) == ["Reopened"]
}

test "an amendment reopens a heading that cites it, if she has put that on the checklist" {
  var bid = met("3.3 Insurance\nWe like $1M.\n4.1 Certificate for Section 3.3")
  expect bid.review.decide(2, :mandatory)
  expect statuses(reissued(bid, "$1M", "$2M")) == ["Reopened"]
}

// Three sections, each with three subsections of three items. An item's words say where it is.
fn grid() -> Text {
  var source = ""
  for section in 1..=3 {
    source.add("{section}. Work\n")
    for subsection in 1..=3 {
      source.add("{section}.{subsection} We like:\n")
      for letter in ["a", "b", "c"] {
        source.add("({letter}) boat {section}{subsection}{letter}.\n")
      }
    }
  }

  source
}

// The places of the items that a line cites, where it stands in an attachment that's numbered too.
fn boats_for(line: Str) -> List<Text> {
  review = review_of("{grid()}Attachment A\n4.1 {line}")
  clauses = Set.of(cited_by(review.document, review.size() - 1)).into_list().sorted()
  wordings(review.document, clauses)
    .filter_map(it => Text((try it.strip_prefix("boat ")).trim_suffix(".")))
}

fn boats_under(places: [Text]) -> List<Text> {
  var boats = List<Text>()
  for at in 0..27 {
    boat = "{at / 9 + 1}{at / 3 % 3 + 1}{Char(u8('a' + at % 3))}"
    if places.any(place => boat.starts_with(place)) { boats.push(boat) }
  }

  boats
}

type Count = Int where 1 <= it <= 3

const listing_joins: List<Text> = [" and ", " or ", ", ", ", and ", " & ", " and/or "]
const reaching_joins: List<Text> = [" to ", " through ", "-", " - ", "–", " – ", "—"]

test "a clause cites just the places that it names, however it names them" (
  section: Count,
  subsection: Count,
  other: Count,
) {
  (number, place) = ("{section}.{subsection}", "{section}{subsection}")
  var ways: List<(Text, List<Text>)> = [
    ("Section {number}.b", ["{place}b"]),
    ("what's set by {number}", [place]),
    ("the limit ({number})", [place]),
    ("Sections {number} (Boats) and {other}.1 (Work)", [place, "{other}1"]),
    ("Sections {number} (Boats), {other}.1 (Work)", [place, "{other}1"]),
    ("Section {number} of the RFP and the Code", [place]),
  ]
  for keyword in ["Section", "Sec.", "para.", "Art.", "subclause", "§"] {
    ways.push(("{keyword} {number}", [place]))
  }

  for join in listing_joins {
    ways.push(("Section {number}(a){join}(c)", ["{place}a", "{place}c"]))
    ways.push(("Sections {number}{join}{other}.1", [place, "{other}1"]))
    ways.push(("Sections {number}{join}{other}", [place, "{other}"]))
  }

  for join in reaching_joins {
    ways.push(("Section {number}(a){join}(c)", [place]))
    ways.push(("Sections {section}.1{join}{section}.3", ["{section}"]))
  }

  (citation, places) = ways[each(0..ways.size)]
  expect boats_for("Obey {citation}.") == boats_under(places)
  expect boats_for("Forms for {citation}") == boats_under(places)
}

test "an attachment's own section gives way to the request's, if that's named" {
  expect cited("See Section 1.") == ["Section 1: Not"]
  expect cited("See Section 2 and Section 1 of {each("the RFP", "this Request for Proposals")}.")[1]
    .starts_with("Section 1: Wor Mow")
}
