import ../rules/checklist { checklist }
import ./page_breaks { met, statuses }
import ./reader { read }

pub const line_breaks: List<Text> = ["\u{b}", "\u{85}", "\u{2028}", "\u{2029}", "\r"]

pub const short_list = """
  4.2 Content
  Each proposal must include:
  (a) A cover letter
  (b) A work plan
  4.3 Price
  Fees must be fixed.
  """

test "each kind of line break ends a line, and changing the kind reopens nothing" {
  bid = met(short_list.replace("\n", line_breaks[each(0..line_breaks.size)]))
  expect checklist(bid.review).map(it => "{it.section} | {it.quote}") == [
    "4.2(a) Content | (a) A cover letter",
    "4.2(b) Content | (b) A work plan",
    "4.3 Price | Fees must be fixed.",
  ]
  amended = bid.amended(read(short_list))
  expect statuses(amended) == ["Met", "Met", "Met"] and amended.amendments[0].changes == []
}
