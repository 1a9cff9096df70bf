import ../rules/review { queue_lines, review_of }
import ../rules/sweep { swept_quotes }
import ./reader { shape }

pub const sub_numbered = """
  4.2 Content
  Each proposal must include:
  1. A cover letter.
  1.1 The name of the firm.
  1.2 The signature of an officer.
  2. A work plan.
  3. Three references.
  4.3 Award
  The Board meets monthly.
  """

test "a list goes on after the sub-numbers of an item, with or without full stops" {
  stop = each(".", "")
  source = sub_numbered.replace(".\n", "{stop}\n")
  review = review_of(source)
  lead_in = "Content | Each proposal must include:"
  expect queue_lines(review) == [
    "4.2(1) {lead_in} > A cover letter{stop}",
    "4.2(1)(1.1) {lead_in} > A cover letter{stop} > The name of the firm{stop}",
    "4.2(1)(1.2) {lead_in} > A cover letter{stop} > The signature of an officer{stop}",
    "4.2(2) {lead_in} > A work plan{stop}",
    "4.2(3) {lead_in} > Three references{stop}",
  ]
  expect swept_quotes(review) == ["4.2 Content", "4.3 Award", "The Board meets monthly."]
  expect shape(source).last() == "4.3 Award | The Board meets monthly."
}

// The ways to word an item. The last is long enough to have wrapped, and has no full stop.
table Wording | text: Str {
  sentence    | "A plan of the work."
  title       | "Work Plan"
  joined      | "a plan of the work;"
  long        | "A plan of all the work that has to be done in the first year, with its dates"
}

type Few = Int where 0 <= it <= 2
type Chapter = Int where 1 <= it <= 6

// How many inner items each of an item's own inner items has.
type Inner = List<Few> where it.size <= 3
type Items = List<Inner> where 1 <= it.size <= 5

// The number of each line of a list, in order.
fn numbers_of(items: [Inner]) -> List<List<Int>> {
  var numbers = List<List<Int>>()
  for item, inner in items {
    numbers.push([item + 1])
    for at, count in inner {
      numbers.push([item + 1, at + 1])
      for innermost in 1..=count { numbers.push([item + 1, at + 1, innermost]) }
    }
  }

  numbers
}

fn dotted(number: [Int]) -> Text { number.map(it => "{it}").join(".") }

test "each item of a numbered list is queued under the items that its number extends" (
  drawn: Items,
  chapter: Chapter,
  wording: Wording,
  is_spaced: Bool,
) {
  set_time_limit(2m)
  pattern = each("#.", "(#)")
  (section, next) = each(("{chapter}", "Section {chapter + 1}"), ("{chapter}.2", "{chapter}.3"))

  // Under the last item, a number that could be the next section is that section.
  var items: List<Inner> = copy drawn
  if items.size == chapter { items[chapter - 1] = [] }
  var lines: List<Text> = ["Section {section} Scope", "Bids must include:"], expected = List<Text>()
  for number in numbers_of(items) {
    marker = if number.size == 1 { pattern.replace("#", dotted(number)) } else { dotted(number) }
    lines.push("{marker} {wording.text}")
    labels = List.filled_by(number.size, depth => "({dotted(number[..=depth])})").join("")
    chain = " > {wording.text}".repeat(number.size)
    expected.push("{section}{labels} Scope | Bids must include:{chain}")
  }

  source = (lines + ["{next} Fees", "We pay."]).join(if is_spaced { "\n\n" } else { "\n" })
  expect queue_lines(review_of(source)) == expected
  expect shape(source).last() == "{next.trim_prefix("Section ")} Fees | We pay."
}

test "the request's own sections after a list are still sections, however long the list is" (
  chapter: Chapter,
  count: Chapter,
  wording: Wording,
) {
  (own, next) = (chapter, chapter + 1)
  (heading, following) = each(
    ("{own}. Scope", "{own}.1 Fees"),
    ("{own}. Scope", "{own}.1 We pay fees."),
    ("{own}.1 Scope", "{own}.2 Fees"),
    ("{own}.1 Scope", "{own}.4 Fees"),
    ("{own}.1 Scope", "{next}.1 Fees"),
    ("{own}.1 Scope", "{next}. Terms\n{next}.1 Fees"),
    ("{own}.1 Scope", "{next + 1}. Terms\n{next + 1}.1 Fees"),
  )
  list = List.filled_by(count, at => "{at + 1}. {wording.text}").join("\n")
  source = "{heading}\nBids must include:\n{list}\n\n{following}\nWe pay.\n\n9. Law\n9.1 Ours."
  expect queue_lines(review_of(source)).size == count
}
