import ../rules/checklist { checklist }
import ../rules/scopes { scopes }
import ../sample/sample
import ../testing/bids { met, read, reading_of, statuses }
import ../testing/requests { Scrap, text_from }

pub const line_breaks: List<Text> = ["\u{b}", "\u{85}", "\u{2028}", "\u{2029}", "\r"]

pub const short_list = """
  4.2 Content
  Each proposal must include:
  (a) A cover letter
  (b) A work plan
  4.3 Price
  Fees must be fixed.
  """

test "each kind of line break ends a line, and changing the kind reopens nothing" {
  bid = met(short_list.replace("\n", line_breaks[each(0..line_breaks.size)]))
  expect checklist(bid.review).map(it => "{it.section} | {it.quote}") == [
    "4.2(a) Content | (a) A cover letter",
    "4.2(b) Content | (b) A work plan",
    "4.3 Price | Fees must be fixed.",
  ]
  amended = bid.amended(read(short_list))
  expect statuses(amended) == ["Met", "Met", "Met"] and amended.amendments[0].changes == []
}

type Break = Int where 0 <= it < line_breaks.size

// Gives each line of a text the next of these breaks.
fn rebroken(text: Str, first: Break, others: [Break]) -> Text {
  picks = [first] + others
  lines = text.replace("\r\n", "\n").split('\n').list()
  List.filled_by(lines.size, at => "{lines[at]}{line_breaks[picks[at % picks.size]]}").join("")
}

// The quotes and the sections that can be amended, with each line break as a line feed.
fn passages(source: Str) -> List<Text> {
  document = read(source)
  var found = scopes(document).map(it => Text(it.text(document)))
  for index in 0..document.size() { found.push(document.quote(index)) }
  for edit text in found {
    expect source.contains(text)
    for it in ["\r\n"] + line_breaks { text = text.replace(it, "\n") }
  }

  found
}

fn expect_same_reading(text: Str, first: Break, others: [Break]) {
  (plain, broken) = ("{text.replace("\r\n", "\n")}\n", rebroken(text, first, others))
  expect reading_of(broken) == reading_of(plain) and passages(broken) == passages(plain)
}

test "any request reads the same, whichever breaks its lines have" (
  picks: List<Scrap>,
  first: Break,
  others: List<Break>,
) {
  set_time_limit(2m)
  expect_same_reading("{text_from(picks)} Bids shall be signed.", first, others)
}

test "so does the sample, with its lines wrapped and its pages broken" {
  set_time_limit(2m)
  var lines = sample.request.replace(" 2027", "\n2027").replace(" pages", "\npages").lines()
  for at in reverse 1..lines.size / 9 {
    lines.insert(at * 9, "\nBids close May\u{a0}9\nPage 2 of 9")
  }

  expect_same_reading(lines.join("\n"), each(0..5), [])
}

test "a title loses the punctuation at its end, whichever break is in that" {
  expect_same_reading("\nB. (a) .\n    : \n Bids shall be signed.", each(0..5), [])
}
