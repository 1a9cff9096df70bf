import ../rules/bid { Bid }
import ../rules/matrix { rows }
import ../testing/bids {
  bid_of, find, met, open_wordings, queue_lines, reissued, review_of, statuses,
}

pub const bonds = """
  1. Bonds
  The bidder must supply each item that is checked below:
  ☐ Bid bond
  ☐ Performance bond
  """

// Both items are background, and all the rest is swept.
pub fn without_bonds(source: Str = bonds) -> Bid {
  var review = review_of(source)
  for index in review.queue() { expect review.decide(index, :background) }
  for index in review.unflagged() { review.set_swept(index, true) }
  bid_of(review)
}

test "ticking both boxes reopens both items" {
  bid = reissued(without_bonds(), "☐", "☒")
  expect bid.amendments[0].changes.map(it => "{it.effect.name}: {it.after}")
    == ["reworded: ☒ Bid bond", "reworded: ☒ Performance bond"]
  expect bid.review.open_count() == 2
}

test "another kind of tick reopens nothing, and an emptied box keeps its location" {
  var bid = met(bonds.replace("☐", "☒"))
  bid.review.locate(find(bid.review, "☒ Bid bond"), "Tab 4")
  checked = reissued(bid, "☒", "☑")
  expect statuses(checked) == ["Met", "Met"]
  emptied = reissued(checked, "☑ Bid bond\n☑", "☐ Bid bond\n☒")
  expect rows(emptied, []).map(it => "{it.status} | {it.location}")
    == ["Reopened | Tab 4", "Met | "]
}

test "ticking one box reopens just its item, and leaves the list whole" {
  bid = reissued(without_bonds(), "☐ Bid", "{each("☒", "☑")} Bid")
  expect open_wordings(bid.review) == ["☒ Bid bond"]
  expect queue_lines(bid.review)
    == ["☒ Bid bond", "Performance bond"].map(it => "1 Bonds | {bonds.lines()[1]} > {it}")
}

test "two lines that swap their boxes are both open" {
  before = "☐ Attendance is mandatory.\n☒ Attendance is optional."
  bid = reissued(met(before), before, "☒ Attendance is mandatory.\n☐ Attendance is optional.")
  expect open_wordings(bid.review) == ["☒ Attendance is mandatory.", "Attendance is optional."]
}

test "another bullet reopens nothing" {
  bid = reissued(without_bonds(source: bonds.replace("☐", "•")), "•", "-")
  expect bid.review.open_count() == 0 and bid.amendments[0].changes == []
}

// The last two are Word's, in Wingdings.
table Style | empty: Str | ticked: Str {
  crossed   | "☐"        | "☒"
  checked   | "☐"        | "☑"
  square    | "□"        | "☑"
  typed     | "[ ]"      | "[X]"
  small     | "[ ]"      | "[x]"
  word_tick | "\u{f0a8}" | "\u{f0fe}"
  word_x    | "\u{f06f}" | "\u{f0fd}"
}

// Whether each box is ticked, before and after a reissue.
type Ticks = List<(Bool, Bool)> where 2 <= it.size <= 5

fn form(style: Style, ticks: [Bool], between: Str, after_box: Str) -> Text {
  items = List.filled_by(ticks.size, at => {
    "{if ticks[at] { style.ticked } else { style.empty }}{after_box}Bond {at + 1}"
  })

  "1. Bonds\nBids must include:{between}{items.join(between)}\n2. Law"
}

test "any boxes make one list, and a reissue reopens just those that it ticks or empties" (
  style: Style,
  ticks: Ticks,
) {
  set_time_limit(2m)
  (between, after_box) = each(("\n", " "), ("\n", "\t"), ("\n\n", " "), ("\n", "\n"), (" ", " "))
  before = form(style, ticks.map(it => it.0), between, after_box)
  bid = reissued(met(before), before, form(style, ticks.map(it => it.1), between, after_box))
  (review, queue) = (bid.review, bid.review.queue())
  expect queue.map(it => review.is_open(it)) == ticks.map(it => it.0 != it.1)
  expect queue.all(it => review.document.clauses[it].lead_ins == [1])
  expect queue.all(it => review.marks[it].latest_kind() == :mandatory)
}
