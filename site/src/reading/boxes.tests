import ../rules/bid { Bid }
import ../rules/review { open_wordings, queue_lines, review_of }
import ./page_breaks { amended, met }

pub const bonds = """
  1. Bonds
  The bidder must supply each item that is checked below:
  ☐ Bid bond
  ☐ Performance bond
  """

// Both items are background, and all the rest is swept.
pub fn without_bonds(source: Str = bonds) -> Bid {
  var review = review_of(source)
  for index in review.queue() { expect review.decide(index, :background) }
  for index in review.unflagged() { review.set_swept(index, true) }
  Bid { name: "Ferries", review }
}

test "ticking both boxes reopens both items" {
  bid = amended(without_bonds(), "☐", "☒")
  expect bid.amendments[0].changes.map(it => "{it.effect.name}: {it.after}")
    == ["reworded: ☒ Bid bond", "reworded: ☒ Performance bond"]
  expect bid.review.open_count() == 2
}

test "ticking one box reopens just its item, and leaves the list whole" {
  bid = amended(without_bonds(), "☐ Bid", "{each("☒", "☑")} Bid")
  expect open_wordings(bid.review) == ["☒ Bid bond"]
  expect queue_lines(bid.review)
    == ["☒ Bid bond", "Performance bond"].map(it => "1 Bonds | {bonds.lines()[1]} > {it}")
}

test "two lines that swap their boxes are both open" {
  before = "☐ Attendance is mandatory.\n☒ Attendance is optional."
  bid = amended(met(before), before, "☒ Attendance is mandatory.\n☐ Attendance is optional.")
  expect open_wordings(bid.review) == ["☒ Attendance is mandatory.", "Attendance is optional."]
}

test "another bullet reopens nothing" {
  bid = amended(without_bonds(source: bonds.replace("☐", "•")), "•", "-")
  expect bid.review.open_count() == 0 and bid.amendments[0].changes == []
}
