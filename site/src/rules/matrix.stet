// The checklist as rows of plain text, for the table and for a spreadsheet.
import csv
import fields
import ./bid { Bid }
import ./checklist { Entry, checklist }
import ./conflicts { Conflict, figure_text, ruling_label }

pub data Row {
  clause: Size,
  // The sections sort by this, which puts them as they are in the document.
  order: Text,
  section: Text,
  lead_in: Text,
  quote: Text,
  kind: Text,
  owner: Text,
  status: Text,
  notes: List<Text>,
  location: Text,
}

pub Row is fields.Fields

pub const no_owner = "No owner"

pub fn rows(bid: Bid, conflicts: [Conflict]) -> List<Row> {
  // The rows say just what the checklist does.
  claim result.map(row => (row.clause, row.section, row.quote))
    == checklist(bid.review).map(entry => (entry.clause, entry.section, entry.quote))
  claim every at, entry in checklist(bid.review) {
    row = result[at]
    row.lead_in == entry.lead_ins.join(" … ")
      and row.kind == entry.kind.label
      and row.owner == (if entry.owner.is_empty() { no_owner } else { entry.owner })
      and row.location == entry.location
      and (row.status == "Reopened") == entry.is_reopened
      and (row.status == "Met") == (entry.is_done and not entry.is_reopened)
      and row.status is "Reopened" | "Met" | "To do"
  }

  // Each names the notices that changed its clause.
  claim every row in result {
    every name in bid.traces.get(row.clause)?.changed_by else [] {
      row.notes.has("Changed by {name}.")
    }
  }

  checklist(bid.review).map(entry => Row {
    clause: entry.clause,
    order: entry.clause.zero_pad(7),
    section: entry.section,
    lead_in: entry.lead_ins.join(" … "),
    quote: entry.quote,
    kind: entry.kind.label,
    owner: if entry.owner.is_empty() { no_owner } else { entry.owner },
    status: if entry.is_reopened { "Reopened" } else if entry.is_done { "Met" } else { "To do" },
    notes: notes_on(entry, bid, conflicts),
    location: entry.location,
  })
}

fn notes_on(entry: Entry, bid: Bid, conflicts: [Conflict]) -> List<Text> {
  claim every name in bid.traces.get(entry.clause)?.changed_by else [] {
    result.has("Changed by {name}.")
  }

  document = bid.review.document
  var notes = (bid.traces.get(entry.clause)?.changed_by else []).map(name => "Changed by {name}.")
  for conflict in conflicts {
    ruling = bid.rulings.get(conflict.id)
    if not conflict.involves(entry.clause) or ruling == :no_conflict { continue }
    other = conflict.other_than(entry.clause)
    outcome = if ruling is some(made) {
      ruling_label(document, conflict, made)
    } else {
      "Not settled"
    }

    place = document.clauses[other.clause].place.name()
    notes.push("{place} says “{figure_text(document, other)}”. {outcome}.")
  }

  if not entry.repeats.is_empty() { notes.push("Repeated in {entry.repeats.join(", ")}.") }
  notes
}

pub fn as_csv(listed: [Row]) -> Text {
  // As :words, a section or a location such as 4.10 isn't turned into the number 4.1.
  var writer = csv.Writer.for_people(',', [
    :words, :general, :general, :general, :general, :general, :general, :words,
  ])
  writer.write_row([
    "Section", "Lead-in", "Requirement", "Verdict", "Owner", "Status", "Notes", "Answered in",
  ])
  for row in listed {
    notes = row.notes.join(" ")
    writer.write_row([
      row.section,
      row.lead_in,
      row.quote,
      row.kind,
      row.owner,
      row.status,
      notes,
      row.location,
    ])
  }

  // Without this mark, Excel misreads accents.
  "\u{feff}{writer.take_text()}"
}
