import test_tabs { BrowserTab, css, open_tab, role }
import ./desk { Screen }
import ./reading/line_breaks { line_breaks, short_list }
import ./testing/tabs { begin, count_on }

with test_tabs

test "a pasted request is saved, and can be opened again or deleted" {
  tab = begin("Bids must be signed. We like boats. Send two copies.")
  tab.visit("/")
  expect tab.texts(css(".list small")) == ["0 of 2 decided"]
  tab.click("Delete Ferries")
  tab.click("Delete")
  tab.reload()
  expect not tab.is_visible("Your bids") and tab.is_visible("Start on a request")
}

test "a bid with no name is called by its first words, cut short if they're many" {
  tab = open_tab("/")
  for opening in [
    "1. Harbor Study",
    "Request for proposals for a study of the fares and the timetables of the Tern Bay ferries\n",
  ] {
    tab.paste("The client's request", "{opening}\nBids must be signed.")
    tab.click("Find the obligations")
    tab.visit("/")
  }

  expect tab.is_visible("Harbor Study")
  expect tab.is_visible("Request for proposals for a study of the fares and the time…")
}

test "an empty request is refused" {
  tab = begin(" \n ")
  expect tab.texts(role(:alert)).has("Paste the request's text first.")
}

test "a text file can be opened, and a PDF is turned away with advice" {
  tab = open_tab("/")
  tab.add_file("request.pdf", "application/pdf", "%PDF-1.7".bytes)
  tab.drop_files("The client's request", ["request.pdf"])
  expect tab.has_text(css(".toast"), "isn't a plain text file")
  tab.add_file("request.txt", "text/plain", "Sign it.".bytes)
  tab.drop_files("The client's request", ["request.txt"])
  expect tab.value("The client's request") == "Sign it."
}

test "each kind of line break ends a line, whether it's pasted or in a file" {
  set_time_limit(3m)
  text = short_list.replace("\n", line_breaks[each(0..line_breaks.size)])
  tab = open_tab("/")
  if each(true, false) {
    tab.paste("The client's request", text)
  } else {
    tab.add_file("request.txt", "text/plain", text.bytes)
    tab.drop_files("The client's request", ["request.txt"])
  }

  tab.click("Find the obligations")
  for _ in 0..3 { tab.press("m") }
  tab.click("Checklist")
  expect tab.texts(css(".exact"))
    == ["(a) A cover letter", "(b) A work plan", "Fees must be fixed."]
}

test "a link to a bid that isn't here says so" {
  expect open_tab("/?bid=gone").has_text(css(".alert"), "isn't in this browser")
}

fn counts(tab: BrowserTab) -> List<Text> { Screen.all.map(screen => count_on(tab, screen)) }

test "the sample has two conflicts, and its amendment mends one and reopens the deadline" {
  tab = open_tab("/")
  tab.click("Try it on a sample")
  expect counts(tab) == ["28", "2", "35", "4", "", ""]
  tab.click("Amendments")
  tab.click("Use the sample's amendment")
  tab.click("See what changes")
  tab.click("Apply it")

  // The deadline and a new item join the queue, and the site visit leaves the checklist.
  expect counts(tab) == ["30", "1", "35", "3", "", "1"]
}

test "every screen fits a phone" {
  set_time_limit(2m)
  tab = open_tab("/")
  tab.resize(360, 740)
  expect not tab.overflows_horizontally(css("html"))
  tab.click("Try it on a sample")
  for screen in Screen.all {
    tab.click(screen.label)
    expect not tab.overflows_horizontally(css("html"))
    box = tab.bounding_box(role(:link, screen.label))
    expect box.x >= 0.0 and box.x + box.width <= 360.0
  }
}

test "no run of clicks and keys breaks the page" {
  set_time_limit(3m)
  tab = open_tab("/")
  tab.click("Try it on a sample")
  tab.run_random_steps(80)
}

fn hundred_pages() -> Text {
  sections = List.filled_by(2000, n => {
    "{n / 20 + 1}.{n % 20 + 1} Crew {n} shall wash the deck before it sails. The harbor is busy in the mornings, and quiet for the rest of the day."
  })

  sections.join("\n")
}

test "a request of a hundred pages can be worked on" {
  set_time_limit(3m)
  tab = begin(hundred_pages())
  tab.press("m")
  expect counts(tab) == ["1999", "", "2000", "1", "", ""]
}

test "it can take a long notice too" {
  set_time_limit(4m)
  orders = List.filled_by(20, n => "{n + 1}. Delete Section {n + 1}.3.")
  answers = List.filled_by(100, n => "Q{n + 1}. Is Section {n + 1}.5 right?\nA{n + 1}. Yes. It is.")
  tab = begin(hundred_pages())
  tab.click("Amendments")
  tab.click("Paste a notice")
  tab.paste("The notice", (orders + answers).join("\n"))
  tab.click("See what changes")
  tab.click("Apply it")
  expect counts(tab) == ["2080", "", "1980", "", "", "1"]
}
