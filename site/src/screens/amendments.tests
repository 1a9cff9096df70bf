import json
import test_tabs { BrowserTab, css }
import ../rules/amendment { optional_services }
import ../testing/bids { met }
import ../testing/tabs { begin, clause, opened }

with test_tabs

const request = """
  1.1 Bids must fit 30 pages.
  1.2 Copies must follow Section 1.1.
  1.3 Sign in ink.
  1.4 Attach a map.
  """

fn decided() -> BrowserTab {
  tab = begin(request)
  tab.type("New owner", "Ana")
  tab.click("Mandatory")
  for key in ["s", "m", "m"] { tab.press(key) }
  tab.click("Amendments")
  tab
}

fn propose(tab: BrowserTab, text: Str) {
  tab.type("The amended text", text)
  tab.click("See what changes")
}

test "an amendment is previewed, and then reopens the changed clause and the one that cites it" {
  set_time_limit(2m)
  tab = decided()
  propose(tab, request.replace("30", "25").replace("Attach a map", "Parking costs more"))
  expect tab.texts(css(".stats dd")) == ["2", "1", "1", "1"]
  expect tab.texts(css(".effect")) == ["Reworded", "Cites a changed clause", "New", "Removed"]
  expect tab.texts(css(".change .badge")) == ["Was mandatory · Ana", "Was scored", "Was mandatory"]
  tab.click("Apply it")
  expect clause(tab) == "1.1 Bids must fit 25 pages." and tab.is_visible("1 of 4 decided")
  expect tab.is_visible("Reopened by amendment 1. You had marked it mandatory.")
  expect tab.has_text(css(".reopened del"), "30") and tab.has_text(css(".reopened ins"), "25")
  expect tab.attribute("Ana", "aria-pressed") == "true"
  tab.press("m")
  expect tab.texts(css(".difference h4")) == ["What it cites"]
  tab.click("Checklist")
  expect tab.texts(css(".exact"))
    == ["1.1 Bids must fit 25 pages.", "1.2 Copies must follow Section 1.1.", "1.3 Sign in ink."]
  expect tab.texts(css("tbody [data-state=open]")) == ["Reopened"]
}

test "one section can be amended by itself, and the amendment can be undone" {
  set_time_limit(2m)
  tab = decided()
  tab.type("What did the client change?", "1.3")
  expect tab.value("The amended text") == "1.3 Sign in ink."
  propose(tab, "1.3 Sign in blue ink.")
  tab.click("Apply it")
  expect clause(tab) == "1.3 Sign in blue ink." and tab.is_visible("3 of 4 decided")
  tab.click("Undo")
  expect tab.is_visible("4 of 4 decided") and tab.is_visible("1.3 Sign in ink.")
}

test "a draft lasts while she looks elsewhere, and isn't replaced without asking" {
  set_time_limit(2m)
  tab = decided()
  tab.type("The amended text", "Half done")
  tab.click("Checklist")
  tab.click("Amendments")
  tab.type("What did the client change?", "1.3")
  tab.click("Cancel")
  expect tab.value("The amended text") == "Half done"
    and tab.value("What did the client change?") == ""
}

test "no text, the same text, or a notice in place of the whole request gets a warning" {
  set_time_limit(2m)
  tab = decided()
  propose(tab, "")
  expect tab.is_visible("Paste the amended text first.")
  propose(tab, request)
  expect tab.is_visible("That's the same as the current text.")
  propose(tab, "Amendment 1: the deadline is extended.")
  expect tab.has_text(css(".alert"), "This would remove most of the request.")
  tab.click("Back to the text")
  tab.click("Queue")
  expect tab.is_visible("4 of 4 decided")
}

test "a ruling on a conflict lasts until an amendment changes one of its clauses" {
  set_time_limit(2m)
  tab = begin("{request}\n1.5 Bids must fit 20 pages.")
  tab.click("Conflicts")
  tab.click("Work to 20 pages")
  for (from, to, unsettled) in [("in ink", "in pen", 0), ("fit 30", "fit 40", 1)] {
    tab.click("Amendments")
    tab.click("Edit the current text")
    propose(tab, tab.value("The amended text").replace(from, to))
    tab.click("Apply it")
    expect tab.count(css(".count[data-screen=conflicts]")) == unsettled
  }
}

test "the record of an amendment counts each kind of change" {
  set_time_limit(2m)
  tab = decided()
  added = "\n1.5 Parking is free.\n1.6 Lunch is not.\n1.7 We open early."
  propose(tab, request.replace("30", "25") + added)
  tab.click("Apply it")
  tab.click("Amendments")
  expect tab.is_visible("Amendment 1") and tab.texts(css(".stats dd")) == ["2", "1", "3", "0"]
  expect tab.value("The amended text") == ""
}

test "a question that goes with a removed clause is shown before and after it's applied" {
  set_time_limit(2m)
  tab = begin(request)
  tab.type("Question for the client", "Do covers count?")
  tab.click("Amendments")
  propose(tab, request.replace("1.1 Bids must fit 30 pages.\n", ""))
  expect tab.texts(css(".change small")) == ["Your question was: Do covers count?"]
  tab.click("Apply it")
  tab.click("Amendments")
  expect tab.texts(css(".change small")) == ["Your question was: Do covers count?"]
}

test "an amendment that's half typed outlasts a reload" {
  set_time_limit(2m)
  tab = decided()
  tab.type("What did the client change?", "1.3")
  tab.type("The amended text", "1.3 Sign in blue")
  tab.reload()
  propose(tab, "{tab.value("The amended text")} ink.")
  expect tab.texts(css(".effect")) == ["Reworded"]
}

type Detour = reload | all_bids | other_bid | verdict | undo | redo | preview | dropped_file

fn take_detour(tab: BrowserTab, detour: Detour) {
  match detour {
    :reload => tab.reload()
    :all_bids | :other_bid => {
      tab.click("All bids")
      if detour == :other_bid {
        tab.click("Try it on a sample")
        tab.click("Amendments")
        expect tab.value("The amended text") == ""
        tab.click("All bids")
      }

      tab.click("Ferries")
    }
    :verdict => {
      tab.click("Queue")
      for key in ["j", "b"] { tab.press(key) }
    }
    :undo => if tab.is_enabled("Undo") { tab.click("Undo") }
    :redo => if tab.is_enabled("Redo") { tab.click("Redo") }
    :preview => {
      tab.click("See what changes")
      tab.click("Back to the text")
    }
    :dropped_file => {
      tab.add_file("notice.txt", "text/plain", "A notice.".bytes)
      tab.drop_files("The amended text", ["notice.txt"])
      if tab.is_visible("Cancel") { tab.click("Cancel") }
    }
  }

  tab.click("Amendments")
}

test "whatever she does meanwhile, a draft is there for its own section until she applies it" {
  set_time_limit(3m)
  first = each(0..Detour.all.size)
  detours = [first, first + 1, first + 3].map(at => Detour.all[at % Detour.all.size])
  tab = begin(request)
  tab.click("Amendments")
  tab.paste("The amended text", request.replace("Bids must", "All bids must"))
  tab.click("See what changes")
  tab.click("Apply it")
  tab.click("Amendments")
  tab.type("What did the client change?", "1.3")
  tab.type("The amended text", "1.3 Sign twice.")
  for detour in detours { take_detour(tab, detour) }
  expect tab.value("The amended text") == "1.3 Sign twice."
  tab.click("See what changes")
  expect tab.texts(css(".change b")) == ["1.3"]
  tab.click("Apply it")
  tab.click("Amendments")
  expect tab.value("The amended text") == ""
}

test "a draft isn't applied to a section that has changed under it" {
  set_time_limit(2m)
  tab = decided()
  propose(tab, request.replace("in ink", "in blue ink"))
  tab.click("Apply it")
  tab.click("Amendments")
  tab.type("What did the client change?", "1.3")
  tab.click("Undo")
  propose(tab, "1.3 Sign twice in blue ink.")
  expect tab.has_text(css(".danger"), "The section has changed since you began.")
  expect tab.value("The amended text") == "1.3 Sign twice in blue ink."
}

test "a new date in the footer isn't called a change of layout, and is in the sweep" {
  set_time_limit(2m)
  source = "Sign it.\nPage 1\nBids close March 3\nSend it.\nPage 2\nBids close March 3"
  tab = begin(source)
  tab.click("Amendments")
  tab.paste("The amended text", source.replace("March 3", "March 1"))
  tab.click("See what changes")
  expect tab.has_text(
    css("main"),
    "If a header or a footer has changed, it's in the sweep to read.",
  )
  tab.click("Apply it")
  tab.click("Sweep")
  expect tab.is_visible("Bids close March 1") and tab.is_visible("1 sentence to read")
}

test "a card shows how an outer heading changed, over its clause or over what that cites" {
  set_time_limit(2m)
  tab = begin(optional_services)
  for _ in 0..4 { tab.press("m") }
  tab.click("Amendments")
  propose(tab, optional_services.replace("Optional", "Required"))
  expect tab.texts(css(".effect"))
    == ["Reworded", "Its heading changed", "Its heading changed", "Cites a changed clause"]
  tab.click("Apply it")
  for label in [
    "The headings around it",
    "The headings around it",
    "The headings of what it cites",
  ] {
    expect tab.texts(css(".difference h4")) == [label]
    expect tab.has_text(css(".reopened del"), "Optional")
      and tab.has_text(css(".reopened ins"), "Required")
    tab.press("m")
  }

  expect tab.is_visible("4 of 4 decided")
}

test "a clause that's changed and then changed back is still reopened, and its card says why" {
  set_time_limit(2m)
  source = "1. Format\nProposals must not exceed 20 pages."
  tab = opened(json.encode(met(source)))
  for text in [source.replace("20", "25"), source] {
    tab.click("Amendments")
    propose(tab, text)
    tab.click("Apply it")
  }

  expect tab.is_visible("Reopened by amendment 2. You had marked it mandatory.")
  expect tab.is_visible("It was changed and then changed back.")
  tab.click("Checklist")
  expect tab.texts(css("tbody [data-state=open]")) == ["Reopened"]
}
