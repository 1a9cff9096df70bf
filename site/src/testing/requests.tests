// Requests that tests of many subjects use. One that shows a single rule stays with its tests.

pub const request = """
  1. Timetable
  Proposals are due by March 5, 2027.
  2. Proposals
  2.1 Format
  Proposals must not exceed 20 pages. Pages must be numbered.
  2.2 Content
  Each proposal must include:
  (a) A cover letter.
  (b) A work plan.
  (c) Three references.
  2.3 Price
  Fees must be fixed.
  3. Scoring
  The fee in Section 2.3 must be in dollars.
  """

pub const numbered_request: Text =
  request.replace("(a)", "1.").replace("(b)", "2.").replace("(c)", "3.")

// Random text seldom looks like a request, so tests draw these and join them.
const scraps: List<Text> = [
  "\n", "\n", "\n\n", "\r\n", " ", " ", "\t", "\u{a0}", "(a) ", "(b) ", "(i) ", "(ii) ", "1. ",
  "2. ", "1.1 ", "1.1.1 ", "1 ", "A. ", "• ", "- ", "## ", "Section 1 ", "Attachment A",
  "Bids shall ", "send", "Scope", "résumé", ": ", ":", "; ", ". ", ".", " and ", "“", "”",
  "Page 1 of 2", " ..... 3", "see 1.1(a)", "—", "\nPART 1\n", "\nPART 2\n", "Part 1", " of Part 2",
  ", ", " (", "paragraph ", "§", " to ", "below.\n", "\n7\n", "\nB. ", ".\n    ", "\n1.1.2 ",
  "➤", "(a)", "1.1(a) ", "a) ", "Exhibit A-1", "No. ", "\"", "\nIndex\n", "\nSection 2 ", "Sec. ",
  "-", " of the RFP", "page limit ", "for ", "is 1,000 ", "x 11 pages", "3.5.2027 ", "2 o'clock ",
  "1400 hrs",
]

pub type Scrap = Int where 0 <= it < scraps.size

pub fn text_from(picks: [Scrap]) -> Text { picks.map(pick => scraps[pick]).join("") }
