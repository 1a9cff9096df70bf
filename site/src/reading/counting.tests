// Deleting a section or an item renumbers nothing, so the counting has to go on past a gap.
import ../testing/bids { met, open_wordings, reissued, shape, statuses }
import ../testing/requests { numbered_request }

test "deleting item 2 by hand leaves item 3 an item, and reopens nothing" {
  bid = reissued(met(numbered_request), "2. A work plan.\n", "")
  expect open_wordings(bid.review) == [] and statuses(bid) == List.filled(7, "Met")
  expect shape(bid.review.document.source)
    .has("2.2(3) Content | Each proposal must include: > Three references.")
}

table Counting | labels: List<Text> {
  numbers      | ["1.", "2.", "3.", "4."]
  brackets     | ["(1)", "(2)", "(3)", "(4)"]
  letters      | ["(a)", "(b)", "(c)", "(d)"]
  small        | ["a.", "b.", "c.", "d."]
  capitals     | ["A.", "B.", "C.", "D."]
  numerals     | ["(i)", "(ii)", "(iii)", "(iv)"]
}

table Wording | items: List<Text> {
  sentences   | ["A cover letter.", "A work plan.", "Three references.", "A fee form."]
  titles      | ["Cover Letter", "Work Plan", "Past Clients", "Fee Form"]
  phrases     | ["a cover letter;", "a work plan;", "three references; and", "a fee form."]
}

// What comes before a list's lead-in, and after its last item.
table Setting | before: Str                                | after: Str {
  first       | "1. Content\n"                             | "\n\n2. Fees\nFees must be fixed."
  inner       | "1. Dates\n2. Bids\n2.1 Content\n"         | "\n2.2 Price\nFees must be fixed.\n3. Law"
  second      | "1. Dates\nBids close soon.\n2. Content\n" | "\n\n3. Fees\nFees must be fixed."
  late        | "5. Content\n"                             | "\n\n6. Fees\nFees must be fixed."
  last        | "1. Dates\nBids close soon.\n2. Content\n" | ""
  second_list | "7.1 Content\nBids may have:\n(a) A map.\n(b) A key.\n(c) A box.\n(d) A lid.\n" | ""
}

test "a list goes on past any one or two items that are deleted" {
  set_time_limit(2m)
  (labels, items) = (Counting.all[each(0..Counting.all.size)].labels, Wording.all[each(0..3)].items)
  (setting, lead_in) = (
    Setting.all[each(0..Setting.all.size)],
    each("Bids must include:", "Bids must include the following."),
  )
  gone: List<Int> = each([0], [1], [2], [0, 1], [1, 2], [0, 2])
  lines = List.filled_by(4, at => "{labels[at]} {items[at]}")
  whole = "{setting.before}{lead_in}\n{lines.join("\n")}{setting.after}"
  var source = copy whole
  for at in gone { source = source.replace("{lines[at]}\n", "") }
  expect shape(source) == shape(whole).filter(it => not gone.any(at => it.ends_with(items[at])))
}

test "so does one that runs on in its sentence, or is of numbered paragraphs, or reaches (i)" {
  letters = "abcdefghij".char_list().map(it => "({it}) Form {it}{it}{it}.\n").join("")
  (whole, item) = each(
    ("Bids must include: (a) a map; (b) a key; and (c) a box.", "(a) a map; "),
    ("Bids must include: (a) a map; (b) a key; and (c) a box.", "(b) a key; and "),
    ("Bids must include: (a) a map; and (b) a box.", "(a) a map; and "),
    ("Bids must include (a) a map; (b) a key; and (c) a box.", "(a) a map; "),
    ("Bids must include (a) a map, (b) a key, and (c) a box.", "(b) a key, and "),
    ("3.1 The supplier shall:\n3.1.1 mow;\n3.1.2 weed.\n3.2 We pay.", "3.1.1 mow;\n"),
    ("1. Work\nSend:\n(a) A plan for:\n(i) May;\n(ii) June.\n(b) A fee.", "(i) May;\n"),
    ("1. Work\nSend:\n{letters}", "(h) Form hhh.\n"),
  )
  wording = item.trim().cut(' ').1 else ""
  expect shape(whole.replace(item, "")) == shape(whole).filter(it => not it.ends_with(wording))
}

test "sections go on past one that's deleted" {
  point = each(".", "")
  sections = [
    "1{point} Dates\nKeep these free:\n1. The first day.\n2. The last day.\n\n",
    "2{point} Bids\nBids must be signed.\n\n",
    "3{point} Fees\nFees must be fixed.\n\n",
    "4{point} Law\nIt is ours.\n\n",
  ]
  (whole, gone) = (sections.join(""), each(0..4))
  expect shape(whole.replace(sections[gone], ""))
    == shape(whole).filter(it => not it.starts_with("{gone + 1}"))
}

test "so does a section that has no title" {
  expect shape("1. Dates\nBids close soon.\n3. Bids must be signed.\n4. Send two copies.")
    == ["1 Dates | Bids close soon.", "3 | Bids must be signed.", "4 | Send two copies."]
}

test "a section that comes after a short list is still a section" {
  expect shape("2. Work\nSend:\n1. A plan.\n3. Fees\nNone apply.").last() == "3 Fees | None apply."
  expect shape("3. Work\nSend:\n1. A plan.\n2. A map.\n4. Bids must be signed.\n5. Fees").last()
    == "4 | Bids must be signed."
  expect shape("3. Work\nSend:\n1. A plan.\n4. Fees").last() == "3(1) Work | Send: > A plan."
  work = "3. Work\nSend:\n1. A plan.\n2. A map."
  expect shape("{work}\n4. Reserved\n5. Law\nIt is ours.").size == 4
  expect shape("{work}\n4. What You Must Pay\n4.1 Pay us.").last() == "4.1 | Pay us."
  expect shape("1. Work\nIt is as follows:\n2. Fees\nNone apply.").last() == "2 Fees | None apply."
}

test "a lone figure in brackets after a colon begins no list" {
  expect shape("Copies: (3) in all.") == ["Opening text | Copies: (3) in all."]
}

test "an item past a gap keeps its inner items" {
  source = "4.1 Content\nSend:\n1. A map.\n3. A plan.\n3.1 For May.\n4.2 Fees\nPay us."
  expect shape(source)[3] == "4.1(3)(3.1) Content | Send: > A plan. > For May."
}

test "(i) under (g) is still a numeral, if (ii) or (h) comes next" {
  letters = "abcdefg".char_list().map(it => "({it}) Form {it}{it}{it}.\n").join("")
  found = shape("1. Work\nSend:\n{letters}(i) May.\nIt is soon.\n{each("(ii)", "(h)")} June.")
  expect found[8].starts_with("1(g)(i) Work")
}
