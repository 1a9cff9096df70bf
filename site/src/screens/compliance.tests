import csv
import json
import test_tabs { BrowserTab, css, in_row, open_tab, wait }
import ../rules/earlier_bids { bid_with_tick }
import ../testing/bids { all_mandatory, bid_of, review_of }
import ../testing/requests
import ../testing/tabs { begin, opened }

with test_tabs

const request = """
  4. Format
  4.1 Bids shall include:
  (a) a "firm"  price,
  in écus;
  (b) a map.
  4.9 Bids must fit 9 pages.
  4.10 Bids of 8 pages are scored.
  4.11 We must thank you. Send a map. We like boats.
  """

// The map is scored and repeated, the thanks are background, and Ana owns the price.
fn decided() -> BrowserTab {
  tab = begin(request)
  tab.type("New owner", "Ana")
  tab.click("Mandatory")
  for key in ["s", "m", "s", "b", "r", "enter"] { tab.press(key) }
  tab.click("Checklist")
  tab
}

test "the checklist has each obligation in order, with its section, verdict and notes" {
  set_time_limit(2m)
  tab = decided()
  expect tab.texts(css("tbody a"))
    == ["4.1(a) Format", "4.1(b) Format", "4.9 Format", "4.10 Format"]
  expect tab.texts(css(".exact")) == [
    `(a) a "firm" price, in écus;`,
    "(b) a map.",
    "4.9 Bids must fit 9 pages.",
    "4.10 Bids of 8 pages are scored.",
  ]
  expect tab.texts(css("tbody .badge")) == ["Mandatory", "Scored", "Mandatory", "Scored"]
  expect tab.texts(css("tbody small")) == [
    "Repeated in 4.11.",
    "Section 4.10 says “8 pages”. Not settled.",
    "Section 4.9 says “9 pages”. Not settled.",
  ]
  expect tab.is_visible("4 requirements, 0 met, 3 with no owner")
}

test "the download quotes the source to the byte, with the owners and ticks from the table" {
  set_time_limit(2m)
  tab = decided()
  tab.click("Met 4.1(a)")
  tab.type("Owner of 4.1(b)", "Ana")
  expect tab.is_visible("4 requirements, 1 met, 2 with no owner")
  tab.click("Download for Excel")
  lines = csv.rows(tab.downloads()[0].text(), ',')
  lead_in = "4.1 Bids shall include:"
  expect lines.size == 5
  expect lines[1] == [
    "4.1(a) Format",
    lead_in,
    "(a) a \"firm\"  price,\nin écus;",
    "Mandatory",
    "Ana",
    "Met",
    "",
    "",
  ]
  expect lines[2]
    == ["4.1(b) Format", lead_in, "(b) a map.", "Scored", "Ana", "To do", "Repeated in 4.11.", ""]
}

test "the checklist says what's still to do, until nothing is" {
  set_time_limit(2m)
  tab = decided()
  expect tab.texts(css(".loose-ends a")) == ["Settle 1 conflict", "Sweep 2 sentences"]
  tab.click("Settle 1 conflict")
  tab.click("Work to 8 pages")
  tab.click("Sweep")
  tab.click("Read 4.11 Format")
  tab.click("Checklist")
  expect tab.count(css(".all-done")) == 1
  expect tab.is_visible("Section 4.10 says “8 pages”. Work to 8 pages.")
}

test "before any verdict, the checklist is empty and says why" {
  set_time_limit(2m)
  tab = begin(request)
  tab.click("Checklist")
  expect tab.is_visible("Decide 6 clauses") and not tab.is_visible("Download for Excel")
}

test "sections sort as the document has them, and a search doesn't shorten the download" {
  set_time_limit(2m)
  tab = decided()
  tab.click(css("th button", text: "Section"))
  expect tab.texts(css("tbody a"))
    == ["4.1(a) Format", "4.1(b) Format", "4.9 Format", "4.10 Format"]
  tab.type(css("input[type=search]"), "map")
  wait(1s)
  expect tab.texts(css(".exact")) == ["(b) a map."]
  tab.click("Download for Excel")
  expect csv.rows(tab.downloads()[0].text(), ',').size == 5
}

test "the checklist doesn't say that all is done while just a clause, or just a pair, is waiting" {
  set_time_limit(2m)
  tab = begin("Bids must fit 9 pages. Bids must fit 8 pages. Sign it.")
  for _ in 0..3 { tab.press("m") }
  tab.click("Checklist")
  expect tab.texts(css(".loose-ends a")) == ["Settle 1 conflict"]
  expect tab.count(css(".all-done")) == 0 and tab.count(css("tbody small")) == 2
  tab.click("Undo")
  tab.click("Conflicts")
  tab.click("Not a conflict")
  tab.click("Checklist")
  expect tab.texts(css(".loose-ends a")) == ["Decide 1 clause"]

  // A pair that she has dismissed leaves no note.
  expect tab.count(css(".all-done")) == 0 and tab.count(css("tbody small")) == 0
}

test "a printout has every row, though the screen draws only those in view" {
  set_time_limit(2m)
  clauses = List.filled_by(40, at => "1.{at + 1} Crew {at} shall wash the deck.")
  tab = begin(clauses.join("\n"))
  for _ in clauses { tab.press("m") }
  tab.click("Checklist")
  tab.set_printing(true)
  expect tab.texts(css(".exact")) == clauses
}

fn checklist_of(saved: Str, browser: Str = "hers") -> BrowserTab {
  tab = opened(saved, browser: browser)
  tab.click("Checklist")
  tab
}

// Each clause is mandatory, and none is met.
fn unmet(source: Str = requests.request) -> BrowserTab {
  checklist_of(json.encode(all_mandatory(bid_of(review_of(source)))))
}

fn field(label: Str) -> Text { "Answered in, for {label}" }

fn give(tab: BrowserTab, label: Str, location: Str) {
  tab.type(field(label), location)
  tab.press("enter")
}

// Each entry that isn't just To do, once the screen, the printout and the download are seen to
// agree.
fn progress(tab: BrowserTab) -> List<Text> {
  tab.click("Download for Excel")
  files = tab.downloads()
  lines = csv.rows(files[files.size - 1].text(), ',')[1..]
  statuses = lines.map(it => it[5])
  locations = lines.map(it => Text(csv.unescape_formula(it[7])))
  expect tab.texts(css("tbody td:nth-child(5)")) == statuses
  expect lines.map(it => tab.value(in_row(it[2], field(it[0].cut(' ').0)))) == locations
  expect tab.has_text(css("hgroup"), ", {statuses.count(it => it == "Met")} met,")
  tab.set_printing(true)
  expect tab.texts(css("tbody td:nth-child(5)")) == statuses
  expect tab.texts(css(".printed")) == locations
  tab.set_printing(false)
  lines.filter(it => it[5] != "To do" or it[7] != "").map(it => "{it[0]} | {it[5]} | {it[7]}")
}

fn reissue(tab: BrowserTab, from: Str, to: Str) {
  tab.click("Amendments")
  tab.paste("The amended text", requests.request.replace(from, to))
  tab.click("See what changes")
  tab.click("Apply it")
}

test "a location makes its entry met, and is one Undo" {
  set_time_limit(3m)
  tab = unmet()
  give(tab, "2.2(b)", "  Tab 3, p. 12 ")
  expect tab.is_visible("8 requirements, 1 met, 8 with no owner")
  expect progress(tab) == ["2.2(b) Content | Met | Tab 3, p. 12"]
  tab.click("Undo")
  expect progress(tab) == [] and tab.is_disabled("Undo")
  tab.click("Redo")
  expect progress(tab) == ["2.2(b) Content | Met | Tab 3, p. 12"]
  give(tab, "2.3", "Tab 5")
  tab.press("control+z")
  expect tab.is_visible("8 requirements, 1 met, 8 with no owner")
  expect progress(tab) == ["2.2(b) Content | Met | Tab 3, p. 12"]
}

test "a location can be changed, cleared or unticked, and an entry with none can be ticked" {
  set_time_limit(3m)
  tab = unmet()
  give(tab, "2.2(a)", "Tab 1")
  give(tab, "2.2(b)", "Tab 3")
  tab.click(in_row("Pages must be numbered.", "Met 2.1"))
  tab.click("Filter by Status")
  tab.click(css("[popover] label", text: "Met 3"))
  tab.press("escape")
  expect tab.texts(css(".exact"))
    == ["Pages must be numbered.", "(a) A cover letter.", "(b) A work plan."]
  tab.click("Reset")
  give(tab, "2.2(b)", "Tab 4")
  changed = progress(tab)
  expect changed
    == ["2.1 Format | Met | ", "2.2(a) Content | Met | Tab 1", "2.2(b) Content | Met | Tab 4"]
  give(tab, "2.2(b)", "")
  tab.click("Met 2.2(a)")
  give(tab, "2.2(c)", "   ")
  expect progress(tab) == ["2.1 Format | Met | "]

  // The spaces changed nothing, so there's nothing of theirs to undo.
  for _ in 0..2 { tab.click("Undo") }
  expect progress(tab) == changed
  tab.click("Undo")
  expect tab.value(field("2.2(b)")) == "Tab 3"
}

test "a location is searched, printed as it was typed, and guarded in the download" {
  set_time_limit(3m)
  tab = unmet()
  give(tab, "2.2(c)", "Annex Z")
  give(tab, "2.3", "=Fee form, “Total”")
  expect progress(tab)
    == ["2.2(c) Content | Met | Annex Z", "2.3 Price | Met | '=Fee form, “Total”"]
  tab.type(css("input[type=search]"), "annex z")
  wait(1s)
  expect tab.texts(css(".exact")) == ["(c) Three references."]
}

test "a location outlasts a renumbering, a reload and a saved copy" {
  set_time_limit(3m)
  tab = unmet()
  give(tab, "3", "Tab 6")
  reissue(tab, "3. Scoring", "4. Scoring")
  tab.click("Checklist")
  expect tab.count(css(".count[data-screen=queue]")) == 0
  expect progress(tab) == ["4 Scoring | Met | Tab 6"]
  tab.reload()
  expect progress(tab) == ["4 Scoring | Met | Tab 6"]
  tab.click("More")
  tab.click("Save a copy to a file")
  files = tab.downloads()
  other = checklist_of(files[files.size - 1].text(), browser: "colleague")
  expect progress(other) == ["4 Scoring | Met | Tab 6"]
}

fn judge_fees(tab: BrowserTab, verdict: Str) {
  tab.click("Queue")
  tab.click(css(".source [role=button]", text: "Fees must be fixed."))
  tab.click(verdict)
  tab.click("Checklist")
}

test "a location comes back with a clause that was background for a while" {
  set_time_limit(3m)
  tab = unmet()
  give(tab, "2.3", "Tab 5")
  judge_fees(tab, "Background")
  expect tab.is_visible("7 requirements, 0 met, 7 with no owner")
  judge_fees(tab, "Scored")
  expect progress(tab) == ["2.3 Price | Met | Tab 5"]
}

test "a bid that was saved before there were locations opens with its tick, and none of them" {
  set_time_limit(3m)
  tab = checklist_of(bid_with_tick)
  expect tab.is_visible("8 requirements, 1 met, 8 with no owner")
  expect progress(tab) == ["2.2(a) Content | Met | "]
}

test "a reopened entry shows its location, and isn't met until she ticks it or types it again" {
  set_time_limit(3m)
  tab = unmet()
  give(tab, "2.3", "Tab 5")
  give(tab, "3", "Tab 6")
  reissue(tab, "fixed", "hourly")
  tab.click("Checklist")
  expect progress(tab) == ["2.3 Price | Reopened | Tab 5", "3 Scoring | Reopened | Tab 6"]
  tab.click("Queue")
  for _ in 0..2 { tab.press("m") }
  tab.click("Checklist")

  // Passing through the field isn't giving a location.
  tab.focus(field("2.3"))
  expect progress(tab) == ["2.3 Price | To do | Tab 5", "3 Scoring | To do | Tab 6"]
  expect tab.count(css(".location small")) == 2
  tab.click("Met 2.3")
  give(tab, "3", "Tab 6")
  expect progress(tab) == ["2.3 Price | Met | Tab 5", "3 Scoring | Met | Tab 6"]
  expect tab.count(css(".location small")) == 0
}

test "the record has the location of a clause that's removed" {
  set_time_limit(3m)
  tab = unmet()
  give(tab, "2.2(c)", "Annex Z")
  reissue(tab, "(c) Three references.\n", "")
  tab.click("Amendments")
  expect tab.texts(css(".change small")) == ["It was answered in: Annex Z"]
}

test "what she has typed is taken however she leaves the field, except by Escape" {
  set_time_limit(3m)
  tab = unmet()
  tab.type(field("1"), "Tab 1")
  tab.type(field("2.2(a)"), "Tab 2")
  tab.press("escape")
  tab.type(field("2.2(b)"), "Tab 3")
  tab.back()
  tab.forward()
  tab.type(field("2.2(c)"), "Tab 4")
  tab.set_printing(true)
  expect tab.texts(css(".printed")).has("Tab 4")
  tab.set_printing(false)
  tab.type(field("2.3"), "Tab 5")
  tab.reload()
  tab.type(field("3"), "Tab 6")
  expect progress(tab) == [
    "1 Timetable | Met | Tab 1",
    "2.2(b) Content | Met | Tab 3",
    "2.2(c) Content | Met | Tab 4",
    "2.3 Price | Met | Tab 5",
    "3 Scoring | Met | Tab 6",
  ]
}

test "ticking straight after typing a location keeps it" {
  set_time_limit(3m)
  tab = unmet()
  tab.type(field("2.3"), "Tab 5")
  tab.click("Met 2.3")
  expect tab.is_checked("Met 2.3") and progress(tab) == ["2.3 Price | Met | Tab 5"]
  tab.press_in("Met 2.3", "space")
  expect not tab.is_checked("Met 2.3") and progress(tab) == []
}

test "a row stays under a search while she types in it" {
  set_time_limit(3m)
  tab = unmet()
  give(tab, "2.3", "Annex Z")
  tab.type(css("input[type=search]"), "annex")
  wait(1s)
  tab.type(field("2.3"), "Tab")
  expect tab.is_focused(field("2.3"))
  tab.press("enter")
  expect tab.count(css(".exact")) == 0
}

test "two tabs each give a location, and both have both" {
  set_time_limit(3m)
  tab = unmet()
  other = open_tab(tab.address(), browser: "hers")
  give(tab, "2.3", "Tab 5")
  give(other, "3", "Tab 6")
  expect progress(tab) == ["2.3 Price | Met | Tab 5", "3 Scoring | Met | Tab 6"]
  expect other.value(field("2.3")) == "Tab 5"
}

test "a long location can be given on a phone, and fits the printout" {
  set_time_limit(3m)
  tab = unmet(source: "1. TELECOMMUNICATIONS\nSign it.")
  location = "Volume 2, {"Appendix".repeat(20)}, pp. 112 to 118"
  tab.resize(360, 740)
  tab.type(css(".location input"), location)
  tab.press("enter")
  box = tab.bounding_box(css(".location input"))
  expect box.width >= 150.0 and box.x + box.width <= 360.0
  expect not tab.overflows_horizontally(css("html"))
  tab.resize(718, 1000)
  tab.set_printing(true)
  printed = tab.bounding_box(css(".printed"))
  expect tab.texts(css(".printed")) == [location] and printed.x + printed.width <= 718.0
  expect not tab.overflows_horizontally(css(".printed"))
}

test "on a checklist of 2,000 entries, a location isn't lost when its row is scrolled away" {
  set_time_limit(4m)
  clauses = List.filled_by(2000, n => "{n / 20 + 1}.{n % 20 + 1} Crew {n} shall wash the deck.")
  tab = unmet(source: clauses.join("\n"))
  tab.type(field("1.1"), "Tab 1")
  for _ in 0..3 { tab.scroll_by(css("html"), 0, 200_000) }
  give(tab, "100.20", "Tab 9")
  expect tab.has_text(css("hgroup"), ", 2 met,")
  tab.click("Download for Excel")
  lines = csv.rows(tab.downloads()[0].text(), ',')[1..]
  expect lines.filter(it => it[7] != "").map(it => "{it[0]}: {it[7]}")
    == ["'1.1: Tab 1", "'100.20: Tab 9"]
}

const three_clauses = """
  1. Timetable
  Proposals are due by March 5, 2027.
  2. Format
  Proposals must not exceed 20 pages. Pages must be numbered.
  """

fn filtered_to_do(source: Str) -> BrowserTab {
  tab = unmet(source: source)
  tab.click("Filter by Status")
  tab.click(css("[popover] label", showing: "To do"))
  tab.press("escape")
  tab
}

// The pointer stays where it was pressed, whatever moves under it.
fn press_slowly(tab: BrowserTab, target: Str) {
  box = tab.bounding_box(target)
  tab.point_at(target, box.width / 2.0, box.height / 2.0)
  tab.pointer_down()
  wait(200ms)
  tab.pointer_up()
}

test "a tick is taken straight after typing a location, though that entry leaves the filter" {
  set_time_limit(3m)
  tab = filtered_to_do(three_clauses)
  tab.type(field("1"), "Tab 1")
  press_slowly(tab, in_row("Pages must be numbered.", "Met 2"))
  expect tab.texts(css(".exact")) == ["Proposals must not exceed 20 pages."]
  tab.click("Reset")
  expect progress(tab) == ["1 Timetable | Met | Tab 1", "2 Format | Met | "]
}

type Control = tick | tick_label | link | location | owner

test "a press on any control of another row reaches it, though taking a location moves the rows" {
  set_time_limit(5m)
  control = Control.all[each(0..Control.all.size)]
  tab = filtered_to_do("1.1 Sign it.\n1.2 Send it.\n1.3 Use ink.\n1.4 Use glue.")
  tab.type(field("1.1"), "Tab 1")
  press_slowly(tab, match control {
    :tick => "Met 1.3"
    :tick_label => in_row("1.3 Use ink.", css("label"))
    :link => css("tbody a", text: "1.3")
    :location => field("1.3")
    :owner => "Owner of 1.3"
  })

  match control {
    :tick | :tick_label => expect tab.texts(css("tbody a")) == ["1.2", "1.4"]
    :link => {
      expect tab.texts(css("blockquote")) == ["1.3 Use ink."]
      tab.click("Checklist")
    }
    :location => expect tab.is_focused(field("1.3"))
    :owner => expect tab.is_focused("Owner of 1.3")
  }

  expect tab.has_text(
    css("hgroup"),
    if control is :tick | :tick_label { ", 2 met," } else { ", 1 met," },
  )
}
