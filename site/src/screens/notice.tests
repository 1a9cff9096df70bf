import csv
import json
import test_tabs { BrowserTab, css }
import ../reading/boxes { bonds, without_bonds }
import ../rules/matching { with_manager_cv }
import ../rules/notices {
  new_date, three_changes, three_refusals, two_answers, two_pages, with_contract,
}
import ../testing/bids { met }
import ../testing/requests { request }
import ../testing/tabs { begin, clause, opened }

with test_tabs

// All eight clauses are mandatory and met.
fn finished() -> BrowserTab { opened(json.encode(met(request))) }

fn preview(tab: BrowserTab, notice: Str) {
  tab.click("Amendments")
  tab.type("What did the client change?", "They sent a notice of changes")
  tab.paste("The notice", notice)
  tab.click("See what changes")
}

// Marks each open clause mandatory, and returns them.
fn worked_through(tab: BrowserTab) -> List<Text> {
  var seen = List<Text>()
  while not tab.is_visible("The queue is clear") {
    seen.push(clause(tab))
    tab.press("m")
  }

  seen
}

test "instructions are previewed with their old and new text, applied, and noted on the checklist" {
  set_time_limit(3m)
  tab = finished()
  preview(tab, three_changes)
  expect tab.texts(css(".texts p")) == [
    "Proposals must not exceed 20 pages.",
    "Proposals must not exceed 25 pages.",
    "Fees must be fixed.",
    "Fees must be hourly.",
    "None",
    "(d) A safety record.",
  ]
  tab.click("Apply it")
  expect tab.is_visible("Reopened by Addendum 1. You had marked it mandatory.")
  expect not tab.has_text(css("#source"), "replace") and worked_through(tab).size == 4
  tab.click("Checklist")
  expect tab.is_visible("9 requirements, 5 met, 9 with no owner")
  expect tab.texts(css("tbody small")) == List.filled(3, "Changed by Addendum 1.")
  tab.click("Download for Excel")
  expect csv.rows(tab.downloads()[0].text(), ',')
      .filter(it => it[6] == "Changed by Addendum 1.")
      .map(it => it[0])
    == ["2.1 Format", "2.2(d) Content", "2.3 Price"]
}

test "one Undo takes a notice back, with its name" {
  set_time_limit(3m)
  tab = finished()
  preview(tab, three_changes)
  tab.double_click("Apply it")
  tab.click("Undo")
  tab.click("Checklist")
  expect tab.is_visible("8 requirements, 8 met, 8 with no owner")
  expect tab.count(css(".count[data-screen=amendments]")) == 0
  tab.click("Amendments")
  tab.click("Paste a notice")
  expect tab.value("Name of the notice") == "Addendum 1"
}

test "the preview says why an instruction can't be applied, and the cards show it" {
  set_time_limit(3m)
  tab = finished()
  preview(tab, three_refusals)
  expect tab.texts(css(".refusal")) == [
    "It can't be applied. There's no such section, item or attachment as Section 7.4.",
    "It can't be applied. The old words are there twice in Section 2.1.",
    "It can't be applied. The old words aren't there in Section 2.3.",
  ]
  tab.click("Apply it")
  for line in [1, 1, 2, 2] {
    expect tab.texts(css(".remark p")) == [three_refusals.lines()[line]]
    tab.press("m")
  }

  expect tab.is_visible("New in Addendum 1.") and worked_through(tab).join("\n") == three_refusals
}

test "unticking an instruction keeps it, and the record marks only what was applied" {
  set_time_limit(3m)
  tab = finished()
  preview(tab, two_pages)
  tab.click(two_pages.lines()[0])
  expect not tab.is_checked(two_pages.lines()[0])

  // It stays unticked while she looks elsewhere.
  tab.click("Queue")
  tab.click("Amendments")
  tab.click("Back to the text")
  tab.click("See what changes")
  expect tab.count(css(".refusal")) == 1 and tab.is_disabled(two_pages.lines()[1])
  expect tab.has_text(css("main"), "1 of 3 instructions will be applied.")
  tab.click("Apply it")
  tab.click("Amendments")
  expect tab.texts(css(".record p")).join(" ") == two_pages.replace("\n", " ")
  expect tab.texts(css(".applied p"))
    == [`3. Section 2.3 is amended to read: Page 1 of 2 "Fees must be capped."`]
  tab.click("Edit the current text")
  expect tab.value("The amended text") == request.replace("fixed", "capped")
}

fn copy_after_reissue() -> Text {
  tab = finished()
  preview(tab, two_answers)
  tab.click("Apply it")
  tab.press("m")
  expect tab.texts(css(".lead-in")) == [two_answers.lines()[0]]
  expect worked_through(tab)
    == ["A1. No. One may be a private firm.", "Answer: Yes. It must be a PDF."]
  tab.click("Amendments")
  tab.paste("The amended text", request.replace("20 p", "25 p"))
  tab.click("See what changes")
  tab.click("Apply it")
  tab.reload()
  tab.click("More")
  tab.click("Save a copy to a file")
  tab.downloads()[0].text()
}

test "answers outlast a reissue, a reload and a saved copy, and their notice's name stays used" {
  set_time_limit(3m)
  tab = opened(copy_after_reissue(), browser: "colleague")
  expect tab.is_visible("9 of 10 decided") and clause(tab) == "Proposals must not exceed 25 pages."
  for _ in 0..4 { tab.press("j") }
  expect clause(tab) == "(c) Three references." and tab.is_visible("Addendum 1 says")
  expect tab.texts(css(".remark p")) == [two_answers.lines()[0], two_answers.lines()[1]]
  preview(tab, "")
  expect tab.is_visible("Paste the notice first.")
    and tab.value("Name of the notice") == "Addendum 2"
  tab.paste("The notice", "Thank you.")
  for (name, advice) in [
    ("Addendum 1", "An earlier notice has that name."),
    (" ", "Give the notice a name."),
  ] {
    tab.type("Name of the notice", name)
    tab.click("See what changes")
    expect tab.has_text(css(".danger"), advice) and not tab.is_visible("Apply it")
  }
}

test "a notice can be opened from a file and named, and its draft outlasts a reload" {
  set_time_limit(3m)
  tab = finished()
  tab.click("Amendments")
  tab.add_file("notice.txt", "text/plain", new_date.bytes)
  tab.drop_files("The amended text", ["notice.txt"])
  tab.click("Paste a notice")
  tab.type("Name of the notice", "Clarification A")
  tab.reload()
  tab.click("See what changes")
  expect tab.is_visible("It has no instruction, so all of it is kept after the request.")
  tab.click("Apply it")
  expect tab.texts(css(".notice-name")) == ["Clarification A"]
  expect ["queue", "conflicts"].map(it => tab.texts(css(".count[data-screen={it}]")).join(""))
    == ["3", "1"]
  tab.click("Sweep")
  expect tab.texts(css("article h2")).last() == "Clarification A CHANGES TO THE REQUEST"
}

test "new text that only opens with a quoted term isn't applied, and the preview says why" {
  set_time_limit(3m)
  tab = finished()
  preview(tab, "Section 2.3 is amended to read:\n\"Fees\" means all charges.")
  expect tab.texts(css(".refusal"))
    == ["It can't be applied. Words follow the closing quotation mark of its new text."]
  tab.click("Apply it")
  expect worked_through(tab) == [
    "Fees must be fixed.",
    "The fee in Section 2.3 must be in dollars.",
    "Section 2.3 is amended to read:",
    `"Fees" means all charges.`,
  ]
}

test "a full stop after the closing quotation mark doesn't stop an instruction" {
  set_time_limit(3m)
  tab = finished()
  preview(tab, "Section 2.3 is amended to read:\n\"Fees must be capped\".")
  expect tab.count(css(".refusal")) == 0
  tab.click("Apply it")
  expect clause(tab) == "Fees must be capped"
}

test "the preview and the card say when a clause may be another with the same words" {
  set_time_limit(3m)
  tab = opened(json.encode(with_manager_cv()))
  surveyor = "2.1 The bidder must name a surveyor. A resume must be attached."
  preview(tab, "Section 2 is amended to read:\n{surveyor}")
  expect tab.texts(css(".effect"))
    == ["Reworded", "It may be another clause with the same words", "Removed", "Removed"]
  tab.click("Apply it")
  tab.press("m")
  expect tab.texts(css(".reopened h3")) == [
    "Reopened by Addendum 1, since it may be another clause with the same words. You had marked it mandatory.",
  ]
}

test "the preview of a reissue shows each box that's ticked" {
  set_time_limit(3m)
  tab = opened(json.encode(without_bonds()))
  tab.click("Amendments")
  tab.paste("The amended text", bonds.replace("☐", "☒"))
  tab.click("See what changes")
  expect tab.texts(css(".effect")) == ["Reworded", "Reworded"]
  expect tab.count(css(".redline del", text: "☐")) == 2
  expect tab.count(css(".redline ins", text: "☒")) == 2
  tab.click("Apply it")
  expect worked_through(tab) == ["☒ Bid bond", "☒ Performance bond"]
}

test "the preview says why an instruction below an attachment's name isn't applied" {
  set_time_limit(3m)
  tab = opened(json.encode(met(with_contract)))
  preview(tab, "Attachment B is amended as follows:\nSection 2 is deleted.")
  expect tab.texts(css(".refusal")) == [
    "It can't be applied. Section 2 could be two places: the request's own, or the one in Attachment B, which the notice names above it.",
  ]
  tab.click("Apply it")
  expect clause(tab) == "Proposals must not exceed 20 pages."
}

test "the preview refuses a letter that several groups have, and changes words that only one has" {
  set_time_limit(3m)
  tab = begin("""
    1. Contents
    Each proposal must include the following:
    Technical Volume
    (a) A cover letter.
    (b) A work plan.
    Cost Volume
    (a) A rate card.
    (b) A budget.
    Other Forms
    (a) A tax form.
    """)
  preview(tab, """
    Section 1(a) is deleted.
    Section 1(b) is deleted.
    In Section 1, replace "budget" with "yearly budget".
    """)
  expect tab.texts(css(".refusal")) == [
    "It can't be applied. Section 1(a) could be 3 places.",
    "It can't be applied. Section 1(b) could be two places.",
  ]
  expect tab.texts(css(".texts p")) == ["(b) A budget.", "(b) A yearly budget."]
  expect tab.screen().contains("1 of 3 instructions will be applied.")
}
