import ../testing/bids { met, read, reissued, statuses }

// The ways to number three levels of headings. `#` counts each level's headings in the one above,
// `+` counts them through the request, and `^` is the count of the level above.
table Scheme | outer: Str         | middle: Str   | inner: Str {
  dotted     | "#. "              | "^.# "        | "^^.^.# "
  zeros      | "#.0 "             | "^.# "        | "^^.^.# "
  named      | "Section # "       | "^.# "        | "^^.^.# "
  numerals   | "SECTION I#. "     | "^.# "        | "^^.^.# "
  restarting | "SECTION I#. "     | "#. "         | "^.# "
  articles   | "Article # "       | "#. "         | "^.# "
  parts      | "PART # – "        | "#. "         | "^.# "
  through    | "PART # – "        | "Section + "  | "+^.# "
  lettered   | "Part A# – "       | "+. "         | "+^.# "
  attached   | "Attachment A# – " | "#. "         | "^.# "
  two_lines  | "Attachment A#\n"  | "Section #\n" | "^.# "
  markdown   | "## A#. "          | "### #. "     | "#### ^.# "
}

// Where a section is, counting from 0 at each level.
data Position { outer: Int, middle: Int, inner: Int }

fn Position.titles(self) -> List<Text> {
  (lot, work) = (["North", "South"][@outer], ["Roads", "Parks"][@middle])
  ["Lot {lot}", "{lot} {work}", "{lot} {work} {["Design", "Upkeep"][@inner]}"]
}

fn Scheme.number(self, at: Position, depth: Int) -> Text {
  counts = [at.outer + 1, at.middle + 1, at.inner + 1]
  pattern = [@outer, @middle, @inner][depth]
  hashes = if self == :markdown { depth + 2 } else { 0 }
  through = "{at.outer * 2 + at.middle + 1}"
  number = pattern[hashes..]
    .replace("I#", "I".repeat(counts[0]))
    .replace("A#", ["A", "B"][at.outer])
    .replace("+^", through)
    .replace("+", through)
    .replace("^^", "{counts[0]}")
    .replace("^", "{counts[max(depth - 1, 0)]}")
    .replace("#", "{counts[depth]}")
  "{pattern[..hashes]}{number}"
}

const positions: List<Position> =
  List.filled_by(8, at => Position { outer: at / 4, middle: at / 2 % 2, inner: at % 2 })

// Every section says the same, so only its headings tell its clause from the others.
fn request_in(scheme: Scheme) -> Text {
  var source = ""
  for at in positions {
    first = if at.inner > 0 { 2 } else if at.middle > 0 { 1 } else { 0 }
    for depth in first..3 {
      source.add("{scheme.number(at, depth)}{at.titles()[depth]}\n")
    }

    source.add("The crew shall mow.\n")
  }

  source
}

type Pick = Int where 0 <= it < positions.size
type Depth = Int where 0 <= it < 3

test "retitling any heading reopens just the clauses inside it, however they're numbered" (
  pick: Pick,
  depth: Depth,
) {
  set_time_limit(2m)
  scheme = Scheme.all[each(0..Scheme.all.size)]
  title = positions[pick].titles()[depth]
  expect statuses(reissued(met(request_in(scheme)), "{title}\n", "{title} Extras\n"))
    == positions.map(at => Text(if at.titles().has(title) { "Reopened" } else { "Met" }))
}

test "numbering the same headings in any other way reopens nothing" (from: Scheme, to: Scheme) {
  set_time_limit(2m)
  bid = met(request_in(from)).amended(read(request_in(to)))
  expect statuses(bid) == List.filled(8, "Met")
}

const long_title = "Services for the Second and Later Years of the Contract, at Our Option"

fn headings_of_last(source: Str) -> List<Text> {
  read("{source}\nWe row.").clauses.last()?.place.headings() else []
}

test "a section is inside just the sections that are still open" {
  (source, headings) = each(
    ("3. Work\nOPTIONS", "Work, OPTIONS"),
    ("3. What you must send\n3.1 Forms", "What you must send, Forms"),
    ("3. Optional Services.\n3.1 Forms", "Optional Services, Forms"),
    ("3. Optional services.\n3.1 Forms", "Optional services, Forms"),
    ("3. {long_title}\n3.1 Forms", "{long_title}, Forms"),
    ("3. Work\n3.1 Parking costs more.", "Work"),
    ("2. Work\nA. Roads\nWe pave.\nB. Parks\nWe mow.\n3.1 Fees", "Fees"),
    ("1. Aims\nWe sail.\n2. Work\n2.1 Roads\nVOLUME TWO\n1. Terms\n1.1 Fees", "Terms, Fees"),
    ("Section 2 Work\nWe mow.\n3. Terms\n3.1 Fees", "Terms, Fees"),
    ("PART 1 Rules\n1.1 Aims\n2.1 Fees", "Rules, Fees"),
    ("PART 1 Rules\n1.1 Aims\nAttachment A Forms\n1. Fees", "Forms, Fees"),
  )
  expect headings_of_last(source).join(", ") == headings
}

test "of two clauses that differ only in their outer headings, the one that stays keeps its verdict" {
  lots: List<Text> = [
    "1. Lot One\n1.1 Samples\nSend three.\n",
    "2. Lot Two\n2.1 Samples\nSend three.\n",
  ]
  bid = met(lots.join("")).amended(read(lots[each(0, 1)]))
  expect statuses(bid) == ["Met"]
}
