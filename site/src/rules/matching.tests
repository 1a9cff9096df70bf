import ../testing/bids { all_mandatory, bid_of, met, noticed, open_wordings, read, review_of }
import ../testing/requests { Scrap, text_from }
import ./bid { Bid }
import ./conflicts { conflicts_in }
import ./matrix { rows }

fn origins(before: Str, after: Str) -> List<Size?> {
  matching_of(read(before), read(after)).origins
}

test "clauses are followed through a move, a rewording, an addition and a removal" {
  before = "Bids close in May.\nSend ten paper copies.\nWe like boats.\nSign it."
  after = "Sign it.\nBids close in May.\nParking is free.\nSend six paper copies."
  expect origins(before, after) == [3, 0, none, 1]
}

test "the same words under two lead-ins are told apart" {
  before = "You must send:\n- a map\n\nYou may send:\n- a map"
  expect origins(before, "You may send:\n- a map") == [2, 3]
}

test "no old clause is given twice" (first: List<Scrap>, second: List<Scrap>) {
  found = origins("{text_from(first)} End.", "{text_from(second)} End.").filter_map(it => it)
  expect Set.of(found).size == found.size
}

const key_staff = """
  2. Key staff
  2.1 The bidder must name a project manager. A resume must be attached.
  2.2 The bidder must name a lead engineer. A resume must be attached.
  """

// All four clauses are mandatory, and only the manager's resume is met.
pub fn with_manager_cv() -> Bid {
  var bid = all_mandatory(bid_of(review_of(key_staff)))
  bid.review.locate(2, "Manager CV")
  bid
}

fn resumes(bid: Bid) -> List<Text> {
  rows(bid, [])
    .filter(it => it.quote.contains("resume"))
    .map(it => "{it.section.cut(' ').0} | {it.status} | {it.location}")
}

fn lost_locations(bid: Bid) -> List<Text> {
  bid.amendments[0].changes.filter(it => it.location != "").map(it => "{it.section}: {it.location}")
}

const new_engineer = `2. In Section 2.2, replace "lead engineer" with "chief engineer".`

test "a deleted paragraph's location goes to the record, and not to the same words in the next" {
  bid = noticed(with_manager_cv(), "1. Section 2.1 is deleted.\n{new_engineer}")
  expect resumes(bid) == ["2.2 | To do | "]
  expect lost_locations(bid) == ["2.1 Key staff: Manager CV"]
}

test "a reworded clause keeps its location, though the next paragraph has its old words" {
  first = `1. In Section 2.1, replace "resume" with "signed resume".`
  expect resumes(noticed(with_manager_cv(), "{first}\n{new_engineer}"))
    == ["2.1 | Reopened | Manager CV", "2.2 | To do | "]
}

test "a new paragraph doesn't take the work of one that was dropped" {
  surveyor = "2.3 The bidder must name a surveyor. A resume must be attached."
  lines = key_staff.lines()
  bid = with_manager_cv().amended(read("{lines[0]}\n{lines[2]}\n{surveyor}"))
  expect open_wordings(bid.review)
    == ["The bidder must name a surveyor.", "A resume must be attached."]
  expect rows(bid, []).map(it => "{it.section}: {it.status}")
    == ["2.2 Key staff: To do", "2.2 Key staff: To do"]
  expect lost_locations(bid) == ["2.1 Key staff: Manager CV"]
}

test "work follows its paragraph to a new number" {
  bid = with_manager_cv().amended(read("\n{key_staff}".replace("\n2.", "\n3.")))
  expect open_wordings(bid.review) == []
  expect resumes(bid) == ["3.1 | Met | Manager CV", "3.2 | To do | "]
}

// The ways to lay out a post and its resume, with @ for its number, # for its letter, ~ for the
// sentence that names it and ^ for the one that every post has.
table Layout   | opening: Str          | pattern: Str {
  numbered     | ""                    | "$.@ ~ ^"
  resume_first | ""                    | "$.@ ^ ~"
  subsection   | ""                    | "$.@ ~\n$.@.1 ^"
  with_list    | ""                    | "$.@ ~ Send these:\n(a) ^"
  lettered     | "Bids must comply:\n" | "(#) ~ ^"
  bulleted     | "Bids must comply:\n" | "• ~\n^"
  unnumbered   | ""                    | "~ ^"
}

type Fate = kept | dropped | renamed | resume_reworded | kept_below_new
type Fates = List<Fate> where 2 <= it.size <= 6

// `number` counts from 0.
data Post { id: Int, number: Int, grade: Text = "lead", resume: Text = "resume" }

fn staffing(layout: Layout, chapter: Int, posts: [Post]) -> Text {
  paragraphs = posts.map(post => {
    layout.pattern
      .replace("$", "{chapter}")
      .replace("@", "{post.number + 1}")
      .replace("#", "{Char(u8('a' + post.number))}")
      .replace("~", "The bidder must name a {post.grade}{post.id} officer{post.id}.")
      .replace("^", "A {post.resume} must be attached.")
  })

  "{chapter}. Key staff\n{layout.opening}{paragraphs.join("\n")}"
}

fn resumes_in(bid: Bid) -> List<Size> {
  bid.review.queue().filter(it => bid.review.document.wording(it).contains("resume"))
}

// Everything is met, and each resume is at "CV" and its position.
fn with_cvs(source: Str) -> Bid {
  var bid = met(source)
  for at, index in resumes_in(bid) { bid.review.locate(index, "CV {at}") }
  bid
}

fn work_on_resumes(bid: Bid) -> List<(Text, Bool)> {
  resumes_in(bid).map(it => (bid.review.marks[it].location, bid.review.marks[it].is_done))
}

test "whatever one reissue does to paragraphs that share a sentence, each keeps just its own work" (
  layout: Layout,
  fates: Fates,
  adds_last: Bool,
  is_renumbered: Bool,
  moves_chapter: Bool,
) {
  set_time_limit(2m)
  var posts = List<Post>(), expected = List<(Text, Bool)>(), lost = List<Text>()
  for id, fate in fates + [:kept] {
    // A post that's added where one was dropped reads as that one, rewritten.
    is_last = id == fates.size
    is_new = if is_last { adds_last } else { fate == :kept_below_new and is_renumbered }
    if is_new and fates.get(id - 1) != :dropped {
      posts.push(Post { id: id + 10, number: id })
      expected.push(("", false))
    }

    if is_last { break }
    match fate {
      :dropped => lost.push("CV {id}")
      :renamed => posts.push(Post { id, number: id, grade: "chief" })
      :resume_reworded => posts.push(Post { id, number: id, resume: "signed resume" })
      else => posts.push(Post { id, number: id })
    }

    if fate != :dropped { expected.push(("CV {id}", fate != :resume_reworded)) }
  }

  if is_renumbered {
    for number, edit post in posts { post.number = number }
  }

  before = with_cvs(staffing(layout, 2, List.filled_by(fates.size, id => Post { id, number: id })))
  bid = before.amended(read(staffing(layout, if moves_chapter { 3 } else { 2 }, posts)))
  found = work_on_resumes(bid)
  expect found.map(it => it.0) == expected.map(it => it.0)
  expect bid.amendments[0].changes.map(it => it.location).filter(it => it != "") == lost
  for at, (_, is_met) in expected {
    // Under a bullet, a resume has its post as a lead-in, unless that's the list's only item.
    has_new_lead_in = layout == :bulleted and (posts[at].grade == "chief" or posts.size == 1)
    expect found[at].1 == (is_met and not has_new_lead_in)
    expect bid.review.is_open(resumes_in(bid)[at]) != found[at].1
  }
}

type Twins = Int where 2 <= it <= 5

fn twins(pattern: Str, numbers: [Int]) -> Text {
  lines = numbers.map(it => "{pattern.replace("@", "{it + 1}")}A resume must be attached.")
  "2. Key staff\nBids must comply.\n{lines.join("\n")}\n3. Fees\nFees must be fixed."
}

fn count_to(end: Int) -> List<Int> { List.filled_by(end, at => Int(at)) }

test "where nothing shows which of several like clauses came or went, none stays met" (
  before: Twins,
  after: Twins,
) {
  pattern = each("2.@ ", "(@) ", "• ", "")
  bid = with_cvs(twins(pattern, count_to(before))).amended(read(twins(pattern, count_to(after))))
  expect resumes_in(bid).map(it => bid.review.is_open(it)) == List.filled(after, before != after)
  expect rows(bid, []).last()?.status == "Met"

  // No location is lost.
  recorded = bid.amendments[0].changes.map(it => it.location)
  expect (work_on_resumes(bid).map(it => it.0) + recorded).filter(it => it != "").sorted()
    == count_to(before).map(it => "CV {it}")
}

test "a notice, or a gap in the numbers, does show which went" (count: Twins, pick: Twins) {
  (pattern, name) = each(("2.@ ", "2.@"), ("(@) ", "2(@)"))
  gone = pick % count
  (before, left) =
    (with_cvs(twins(pattern, count_to(count))), count_to(count).filter(it => it != gone))
  expected = left.map(it => ("CV {it}", true))
  expect work_on_resumes(noticed(before, "Delete Section {name.replace("@", "{gone + 1}")}."))
    == expected
  if gone < count - 1 {
    expect work_on_resumes(before.amended(read(twins(pattern, left)))) == expected
  }
}

test "a section's new text may renumber its paragraphs, and work follows them" {
  text = "2.1 The bidder must name a chief engineer. A resume must be attached."
  bid = noticed(with_manager_cv(), "Section 2 is amended to read:\n{text}")
  expect resumes(bid) == ["2.1 | To do | "]
  expect lost_locations(bid) == ["2.1 Key staff: Manager CV"]
}

test "a paragraph that's as like one old one as another is reopened" {
  bid = with_manager_cv()
    .amended(read("2. Key staff\n2.1 The bidder must name a surveyor. A resume must be attached."))
  expect resumes(bid) == ["2.1 | Reopened | Manager CV"]
  expect bid.amendments[0].changes.first_items(2).map(it => it.effect) == [:reworded, :in_doubt]
}

test "a clause that moves to another paragraph is reopened, though it has no twin" {
  resume = each(" A resume must be attached.", "\n#.1 A resume must be attached.")
  (manager, engineer) = ("2.1 Name a manager, please.", "2.2 Name an engineer, please.")
  before = with_cvs("2. Staff\n{manager}{resume.replace("#", "2.1")}\n{engineer}")
  bid = before.amended(read("2. Staff\n{manager}\n{engineer}{resume.replace("#", "2.2")}"))
  expect open_wordings(bid.review) == ["A resume must be attached."]
  expect work_on_resumes(bid) == [("CV 0", false)]
}

test "splitting a paragraph, or joining two, reopens nothing" {
  whole = "2. Staff\n2.1 You must name a manager. A resume must be attached. Sign it.\n3. Fees"
  split = whole.replace(" A resume", "\n2.2 A resume")
  (before, after) = each((whole, split), (split, whole))
  expect with_cvs(before).amended(read(after)).amendments[0].changes == []
}

test "a ruling lapses if one of its clauses may be another with the same words" {
  limit = "Bids must fit 9 pages.\n"
  source = "1. Format\n{limit}{limit}2. Terms\nBids must fit 8 pages."
  var bid = met(source)
  document = read(source)
  for it in conflicts_in(document) { bid.rulings[it.id] = :no_conflict }
  expect bid.amended(read("{source}\nWe pay.")).rulings.size == 2
  expect bid.amended(read(source.replace("{limit}{limit}", limit))).rulings.is_empty()
}

test "a paragraph that's rewritten where it stands keeps its location, but is no longer met" (
  layout: Layout,
) {
  source = staffing(layout, 2, count_to(2).map(id => Post { id, number: id }))
  bid = with_cvs(source).amended(read(source.replace("lead0 officer0", "surveyor")))
  expect work_on_resumes(bid) == [("CV 0", false), ("CV 1", true)]
}

test "so does one that a notice rewrites" {
  notice = `In Section 2.1, replace "project manager" with "surveyor".`
  expect resumes(noticed(with_manager_cv(), notice))
    == ["2.1 | Reopened | Manager CV", "2.2 | To do | "]
}
