// Helpers for any test that reads a request, works on a bid or amends one.
import ../reading/figures { figures_in }
import ../reading/reader { read_request, with_request }
import ../rules/basis { basis_of, cited_by, wordings }
import ../rules/bid { Bid }
import ../rules/checklist { checklist }
import ../rules/conflicts { conflicts_among, figure_text }
import ../rules/document { Document }
import ../rules/marks { Verdict }
import ../rules/matrix { rows }
import ../rules/notices { offered_name, plan_for, with_notice }
import ../rules/review { Review }
import ../rules/sweep { stretches }

pub fn read(source: Str) -> Document { read_request(source) else panic("there's no text") }

pub fn review_of(source: Str) -> Review { Review(read(source)) }

pub fn bid_of(take review: Review) -> Bid { Bid { name: "Ferries", review } }

// The position of the clause that begins with these words.
pub fn find(review: Review, start: Str) -> Size {
  for index in 0..review.size() {
    if review.document.wording(index).starts_with(start) { return index }
  }

  panic("no clause begins with those words")
}

pub fn decide(edit review: Review, start: Str, verdict: Verdict) {
  expect review.decide(find(review, start), verdict)
}

pub fn all_mandatory(take bid: Bid) -> Bid {
  for index in bid.review.queue() { expect bid.review.decide(index, :mandatory) }
  bid
}

// A bid in which all that's queued is mandatory, and has been met.
pub fn met(source: Str) -> Bid {
  var review = review_of(source)
  for index in review.queue() {
    expect review.decide(index, :mandatory)
    review.set_done(index, true)
  }

  bid_of(review)
}

// The bid once its request is reissued with `to` for each `from`.
pub fn reissued(bid: Bid, from: Str, to: Str) -> Bid {
  document = bid.review.document
  bid.amended(
    with_request(document, document.request().replace(from, to)) else panic("there's no text")
  )
}

pub fn noticed(bid: Bid, notice: Str, name: Text? = none, unticked: [Size] = []) -> Bid {
  document = bid.review.document
  plan = plan_for(document.request(), notice, unticked)
  bid.amended(
    with_notice(document, name else offered_name(document), plan) else panic("it was refused")
  )
}

pub fn statuses(bid: Bid) -> List<Text> { rows(bid, []).map(row => row.status) }

pub fn open_wordings(review: Review) -> List<Text> {
  review.queue().filter(index => review.is_open(index)).map(index => review.document.wording(index))
}

// A clause as "section | lead-in > wording".
pub fn line_for(document: Document, index: Size) -> Text {
  clause = document.clauses[index]
  chain = (clause.lead_ins + [index]).map(it => document.wording(it))
  "{clause.place.title()} | {chain.join(" > ")}"
}

pub fn queue_lines(review: Review) -> List<Text> {
  review.queue().map(index => line_for(review.document, index))
}

// The line for each clause but the headings and the page marks.
pub fn shape(source: Str) -> List<Text> {
  document = read(source)
  var lines = List<Text>()
  for index, clause in document.clauses {
    if clause.role is not :heading | :page_mark { lines.push(line_for(document, index)) }
  }

  lines
}

pub fn swept_quotes(review: Review) -> List<Text> {
  stretches(review).flat_map(it => it.clauses).map(index => Text(review.document.quote(index)))
}

// All that the page makes of a request, apart from its `running` headers and footers: its clauses,
// its queue, its figures and its conflicts.
pub fn reading_of(source: Str, running: [Text] = []) -> List<Text> {
  review = review_of(source)
  document = review.document
  var found = queue_lines(review)
  for index, clause in document.clauses {
    basis = basis_of(document, index)
    if clause.role == :page_mark or running.has(basis.wording) { continue }
    found.push("{clause.place.title()} | {clause.role.name} | {basis.wording}")
    found.append(basis.lead_ins + clause.citations.map(it => it.label) + basis.cited)
  }

  figures = figures_in(document).filter(it => document.clauses[it.clause].role != :running_line)
  found
    + figures.map(it => "{it.topic else "?"}: {figure_text(document, it)}")
    + conflicts_among(document, figures).map(it => it.id)
}

// The section of each entry, if all that's queued is mandatory.
pub fn entry_sections(source: Str) -> List<Text> {
  checklist(met(source).review).map(it => it.section)
}

// The wording of all that's cited by the clause which begins with these words.
pub fn cited_wordings(source: Str, start: Str) -> List<Text> {
  review = review_of(source)
  wordings(review.document, cited_by(review.document, find(review, start)))
}
