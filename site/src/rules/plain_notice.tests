// Runs drawn notices on a request, and on a plain model that's written from README.md. The model
// knows which line is in which place, so this tests the reading, which no claim does.
import json
import ../reading/words { words_of }
import ../testing/bids { all_mandatory, met, noticed, reissued }
import ../testing/requests { Scrap, request, text_from }
import ./bid { Bid }
import ./checklist { checklist }
import ./notices { plan_for }
import ./sweep { stretches }

type Pick = Int where 0 <= it < 3

// A section, a subsection or an item. Its number counts from 0.
type Path = List<Pick> where it.size <= 3

type Action = delete | replace | append | swap | ask

// How much of the new text is in quotation marks.
type Quoted = nothing | whole | first_word
data Order { first: Pick, rest: Path, action: Action, quoted: Quoted }
type Orders = List<Order> where it.size <= 5

// A heading or a lead-in isn't text. No two lines of text read alike.
data Line { path: List<Int>, marker: Text, words: Text, is_text: Bool }

table Style | labels: List<Text> {
  letters   | ["(a)", "(b)", "(c)"]
  numbers   | ["1.", "2.", "3."]
  capitals  | ["A.", "B.", "C."]
}

fn number_of(path: [Int], style: Style) -> Text {
  section = path.first_items(2).map(it => "{it + 1}").join(".")
  item = path.get(2) else return section
  "{section}({style.labels[item].trim_chars(ascii_set("()."))})"
}

// Each subsection has a sentence, and the second of each section has a list too.
fn first_lines(style: Style) -> List<Line> {
  var lines = List<Line>()
  for a in 0..3 {
    lines.push(Line {
      path: [a],
      marker: "{a + 1}.",
      words: "Lot {"X".repeat(a + 1)}",
      is_text: false,
    })

    for b in 0..2 {
      path: List<Int> = [a, b]
      lines.push(Line {
        path,
        marker: number_of(path, style),
        words: "Deck {"Y".repeat(b + 1)}",
        is_text: false,
      })

      lines.push(Line {
        path,
        marker: "",
        words: "The crew{a}{b} must paint it red.",
        is_text: true,
      })

      if b == 0 { continue }
      lines.push(Line { path, marker: "", words: "Bids must include:", is_text: false })
      for c in 0..3 {
        lines.push(Line {
          path: [a, b, c],
          marker: style.labels[c],
          words: "A chart{a}{c} in red.",
          is_text: true,
        })
      }
    }
  }

  lines
}

fn text_of(lines: [Line]) -> Text {
  lines.map(it => Text("{it.marker} {it.words}".trim())).join("\n")
}

fn instruction_for(order: Order, name: Str, text: Str) -> Text {
  written = match order.quoted {
    :nothing => Text(text)
    :whole => "“{text}”"
    :first_word => text.replace("The ", "“The” ")
  }

  match order.action {
    :delete => "Section {name} is deleted."
    :replace => "Section {name} is amended\nto read:\n{written}"
    :append => "Add the following to the end of Section {name}:\n{written}"
    :swap => "In Section {name}, replace “red” with “blue”."
    :ask => "Question: Is Section {name} right?\nAnswer: Yes."
  }
}

// Returns whether it was applied.
fn carry_out(edit lines: List<Line>, action: Action, path: [Int], text: Str) -> Bool {
  first = lines.find_where(it => it.path == path) else return false
  end = first + lines.count(it => it.path.starts_with(path))
  added = Line { path: lines[end - 1].path.first_items(2), marker: "", words: text, is_text: true }
  match action {
    :delete => lines.remove_range(first, end)
    :replace if path.size == 3 => lines[first].words = text
    :replace => {
      lines.remove_range(first + 1, end)
      lines.insert(first + 1, Line { ..added, path })
    }
    :append if path.size == 3 => lines[first].words.add(" {text}")
    :append => lines.insert(end, added)
    :swap => {
      if lines[first..end].sum(it => it.words.count(" red")) != 1 { return false }
      for edit line in lines[first..end] { line.words = line.words.replace(" red", " blue") }
    }
    :ask => return false
  }

  true
}

test "a notice does to a request what a plain model does, and reopens what that edit would" (
  style: Style,
  orders: Orders,
  is_numbered: Bool,
) {
  set_time_limit(2m)
  var lines = first_lines(style), written = List<Text>(), applied = List<Bool>()
  before = met(text_of(lines))
  var cited = List<List<Int>>()
  for at, order in orders {
    path: List<Int> = ([order.first] + order.rest.first_items(2)).map(it => Int(it))
    text = "The mate{at} must sign it in ink."
    number = if is_numbered { "{at + 1}. " } else { "" }
    written.push("{number}{instruction_for(order, number_of(path, style), text)}")
    runs_on = order.action is :replace | :append and order.quoted == :first_word
    is_applied = not runs_on and carry_out(edit lines, order.action, path, text)
    if order.action != :ask { applied.push(is_applied) }
    if not is_applied { cited.push(path) }
  }

  notice = "NOTICE\n{written.join("\n")}"
  expect plan_for(before.review.document.request(), notice, []).steps.map(it => it.is_applied())
    == applied
  bid = noticed(before, notice)
  document = bid.review.document
  expect document.request().lines().filter(it => it != "") == text_of(lines).lines()

  // Every sentence and item is still in its own place, whatever was deleted around it.
  for line in lines {
    if not line.is_text { continue }
    start = document.request().bytes.find_bytes(line.words) else panic("a line is lost")
    index = document.clauses.partition_point(it => it.start <= start) - 1
    expect document.clauses[index].place.number() == number_of(line.path, style)
    expect document.clauses[index].lead_ins.size == if line.path.size == 3 { 1 } else { 0 }
    is_untouched = before.review.document.source.contains("{line.words}\n")
      or before.review.document.source.ends_with(line.words)
    if is_untouched {
      expect bid.review.is_open(index) == cited.any(path => line.path.starts_with(path))
    } else if not line.words.contains(". ") {
      expect bid.review.is_open(index) and bid.traces[index].changed_by == ["Addendum 1"]
    }
  }
}

const notice_scraps: List<Text> = [
  "\n",
  "\n",
  "\n\n",
  "\r\n",
  "\u{2028}",
  " ",
  "\n1. ",
  "\n2. ",
  "\n(a) ",
  "\n(b) ",
  "\n• ",
  "\n  ",
  "Section 1",
  "Section 1.1",
  "Section 2.2(c)",
  "Section 2.3",
  "Section 2",
  "Attachment A",
  "Part 1",
  "\nDelete ",
  " is deleted.",
  " is amended to read:",
  "\nAdd the following to the end of ",
  "\nIn ",
  ", replace “must” with “résumé”.",
  ", replace \"Bids shall\" with \"é\"",
  "“",
  "”",
  "\"",
  ":",
  ".",
  "\nQ1. ",
  "\nA1. ",
  "\nQuestion:",
  "\nAnswer:",
  "?",
  "Bids must be sent by March 9, 2027",
  "Send",
  "\nPage 1 of 2\n",
  "\nPage 2 of 2\nDraft\n",
  " ..... 3",
  "\n7\n",
  "é",
  "\u{a0}",
  "\nDelete Section 1.\n",
  "\nSection 1.1 is amended to read:\n",
  "\nDelete Section 1(a).\n",
  "\nAdd the following to the end of Section 1: ",
  "\nSection 2.2 is amended to read: ",
  "\nIn Section 1, replace “shall send” with “may”.\n",
]

type NoticeScrap = Int where 0 <= it < notice_scraps.size

// The words that she comes across in the queue and the sweep, or that were carried out.
fn words_seen(bid: Bid) -> List<Text> {
  (review, document) = (bid.review, bid.review.document)
  queued = review.queue().flat_map(it => document.clauses[it].lead_ins + [it])
  seen = Set.of(queued + stretches(review).flat_map(it => it.clauses))
  var words = List<Text>()
  for index, clause in document.clauses {
    if clause.is_in_notice() and (seen.has(index) or clause.role == :applied) {
      words.append(words_of(document.quote(index)).map(it => it.text))
    }
  }

  words
}

test "no notice loses a word, misquotes, or is disturbed by a reissue" (
  picks: List<NoticeScrap>,
  request_picks: List<Scrap>?,
) {
  set_time_limit(2m)
  source = if request_picks is some(it) {
    "1. Work\nBids shall send{text_from(it)}"
  } else {
    request
  }

  notice = "{picks.map(it => notice_scraps[it]).join("")}\nEnd."
  bid = all_mandatory(noticed(met(source), notice))
  (document, seen) = (bid.review.document, words_seen(bid))
  expect document.notices[0].text == notice
  for word in words_of(notice) {
    expect seen.has(word.text) or word.text is "page" | "1" | "2" | "of"
  }

  for entry in checklist(bid.review) {
    is_kept = entry.section.starts_with("Addendum 1")
    expect (if is_kept { notice } else { document.request() }).contains(entry.quote)
  }

  for index, clause in document.clauses {
    if clause.role == :applied { expect not bid.review.is_queued(index) }
  }

  again = reissued(json.decode<Bid>(json.encode(bid)), "\u{0}", "")
  expect again.review == bid.review and again.traces == bid.traces
}
