import csv
import test_tabs { BrowserTab, css, wait }
import ../app { begin }

with test_tabs

const request = """
  4. Format
  4.1 Bids shall include:
  (a) a "firm"  price,
  in écus;
  (b) a map.
  4.9 Bids must fit 9 pages.
  4.10 Bids of 8 pages are scored.
  4.11 We must thank you. Send a map. We like boats.
  """

// The map is scored and repeated, the thanks are background, and Ana owns the price.
fn decided() -> BrowserTab {
  tab = begin(request)
  tab.type("New owner", "Ana")
  tab.click("Mandatory")
  for key in ["s", "m", "s", "b", "r", "enter"] { tab.press(key) }
  tab.click("Checklist")
  tab
}

test "the checklist has each obligation in order, with its section, verdict and notes" {
  set_time_limit(2m)
  tab = decided()
  expect tab.texts(css("tbody a"))
    == ["4.1(a) Format", "4.1(b) Format", "4.9 Format", "4.10 Format"]
  expect tab.texts(css(".exact")) == [
    `(a) a "firm" price, in écus;`,
    "(b) a map.",
    "4.9 Bids must fit 9 pages.",
    "4.10 Bids of 8 pages are scored.",
  ]
  expect tab.texts(css("tbody .badge")) == ["Mandatory", "Scored", "Mandatory", "Scored"]
  expect tab.texts(css("tbody small")) == [
    "Repeated in 4.11.",
    "Section 4.10 says “8 pages”. Not settled.",
    "Section 4.9 says “9 pages”. Not settled.",
  ]
  expect tab.is_visible("4 requirements, 0 met, 3 with no owner")
}

test "the download quotes the source to the byte, with the owners and ticks from the table" {
  set_time_limit(2m)
  tab = decided()
  tab.click("Met 4.1(a)")
  tab.type("Owner of 4.1(b)", "Ana")
  expect tab.is_visible("4 requirements, 1 met, 2 with no owner")
  tab.click("Download for Excel")
  lines = csv.rows(tab.downloads()[0].text(), ',')
  lead_in = "4.1 Bids shall include:"
  expect lines.size == 5
  expect lines[1] == [
    "4.1(a) Format",
    lead_in,
    "(a) a \"firm\"  price,\nin écus;",
    "Mandatory",
    "Ana",
    "Met",
    "",
    "",
  ]
  expect lines[2]
    == ["4.1(b) Format", lead_in, "(b) a map.", "Scored", "Ana", "To do", "Repeated in 4.11.", ""]
}

test "the checklist says what's still to do, until nothing is" {
  set_time_limit(2m)
  tab = decided()
  expect tab.texts(css(".loose-ends a")) == ["Settle 1 conflict", "Sweep 2 sentences"]
  tab.click("Settle 1 conflict")
  tab.click("Work to 8 pages")
  tab.click("Sweep")
  tab.click("Read 4.11 Format")
  tab.click("Checklist")
  expect tab.count(css(".all-done")) == 1
  expect tab.is_visible("Section 4.10 says “8 pages”. Work to 8 pages.")
}

test "before any verdict, the checklist is empty and says why" {
  set_time_limit(2m)
  tab = begin(request)
  tab.click("Checklist")
  expect tab.is_visible("Decide 6 clauses") and not tab.is_visible("Download for Excel")
}

test "sections sort as the document has them, and a search doesn't shorten the download" {
  set_time_limit(2m)
  tab = decided()
  tab.click(css("th button", text: "Section"))
  expect tab.texts(css("tbody a"))
    == ["4.1(a) Format", "4.1(b) Format", "4.9 Format", "4.10 Format"]
  tab.type(css("input[type=search]"), "map")
  wait(1s)
  expect tab.texts(css(".exact")) == ["(b) a map."]
  tab.click("Download for Excel")
  expect csv.rows(tab.downloads()[0].text(), ',').size == 5
}

test "the checklist doesn't say that all is done while just a clause, or just a pair, is waiting" {
  set_time_limit(2m)
  tab = begin("Bids must fit 9 pages. Bids must fit 8 pages. Sign it.")
  for _ in 0..3 { tab.press("m") }
  tab.click("Checklist")
  expect tab.texts(css(".loose-ends a")) == ["Settle 1 conflict"]
  expect tab.count(css(".all-done")) == 0 and tab.count(css("tbody small")) == 2
  tab.click("Undo")
  tab.click("Conflicts")
  tab.click("Not a conflict")
  tab.click("Checklist")
  expect tab.texts(css(".loose-ends a")) == ["Decide 1 clause"]

  // A pair that she has dismissed leaves no note.
  expect tab.count(css(".all-done")) == 0 and tab.count(css("tbody small")) == 0
}

test "a printout has every row, though the screen draws only those in view" {
  set_time_limit(2m)
  clauses = List.filled_by(40, at => "1.{at + 1} Crew {at} shall wash the deck.")
  tab = begin(clauses.join("\n"))
  for _ in clauses { tab.press("m") }
  tab.click("Checklist")
  tab.set_printing(true)
  expect tab.texts(css(".exact")) == clauses
}
