// Finds a request's page breaks, so that it can be read as if it had none. A page break is a page
// number, with the lines that stand beside the page number on two or more pages.
import unicode
import ../rules/document { Clause, Place, Span, on_one_line }
import ./blocks { Block, Margins, lines_of }
import ./cues { signals_in }
import ./line_breaks { with_line_feeds }
import ./words { words_of }

// A running line is on many pages, so it's in none of their sections.
pub const running_place = Place { heading: "Page header or footer" }

// The span takes in the blank lines around the break.
data PageBreak { span: Span, margins: Margins }

// `source` has line feeds for its line breaks. `running_lines` has a clause for each header or
// footer, where it first appears.
pub type Pages {
  source: Text,
  breaks: List<PageBreak> = [],
  pub readonly running_lines: List<Clause> = [],
}

pub fn pages_of(pasted: Str) -> Pages { pages_with(pasted, is_notice: false, is_own: _ => false) }

// A notice's first lines count as standing below a page number, and a break there has margins on
// both sides only if they're even. A line that `is_own` is never a header or a footer.
pub fn pages_with(pasted: Str, is_notice: Bool, is_own: fn(Block) -> Bool) -> Pages {
  source = with_line_feeds(pasted)
  lines = lines_of(source)
  is_in_break = lines_in_breaks(lines, is_notice, is_own)
  var pages = Pages { source }, seen = Set<Text>(), first: Size = 0
  for at, line in lines {
    if not is_in_break[at] {
      first = at + 1
      continue
    }

    text = without_page_number(line.text)
    if not words_of(text).is_empty() and not seen.has(on_one_line(text)) {
      seen.add(on_one_line(text))
      (start, end) = (line.start, line.start + text.size)
      pages.running_lines.push(Clause { start, end, role: :running_line, place: running_place })
    }

    if is_in_break.get(at + 1) == true { continue }
    var found = page_break(source, lines, first, at)
    above = source[found.span.from..lines[first].start].count("\n")
    below = source[line.start..found.span.to].count("\n") - 1
    if is_notice and found.margins == :both and above != below { found.margins = :one }
    pages.breaks.push(found)
  }

  pages
}

// Whether a line is "Page 3" or "- 3 -", or ends in "Page 3 of 40".
fn is_page_number(line: Str) -> Bool {
  if line.size > 80 or line.ends_with(".") { return false }
  match words_of(line).map(word => if word.text.to_int() is none { word.text } else { "#" }) {
    ["page", "#"] | [.., "page", "#", "of", "#"] => signals_in(line).is_empty()
    ["#"] => line.starts_with("-") and line.ends_with("-")
    else => false
  }
}

// A footer may share its line with the page number, as in "No faxes | Page 3 of 40".
fn without_page_number(line: Str) -> Str {
  if not is_page_number(line) { return line }
  number = words_of(line).last_where(word => word.text == "page")?.from else 0
  unicode.trim(line[..number])
}

// The next line out from the page number on line `page`. `step` is -1 above it, and 1 below.
data Edge { page: Size, at: Int, step: Int }

// Grows each break outward from its page number, for as long as it meets lines that another has
// met.
fn lines_in_breaks(lines: [Block], is_notice: Bool, is_own: fn(Block) -> Bool) -> List<Bool> {
  var is_in_break = lines.map(line => is_page_number(line.text)), edges = List<Edge>()
  for page, is_number in is_in_break {
    if not is_number { continue }
    for step in [-1, 1] { edges.push(Edge { page, at: page + step, step }) }
  }

  if is_notice { edges.push(Edge { page: lines.size, at: 0, step: 1 }) }
  var first_met = Map<Text, Edge>(), running = Set<Text>()
  loop {
    // A PDF often gives each bullet a line of its own, so many pages can begin with one.
    edges.retain(edge => is_in_break.get(edge.at) == false and not lines[edge.at].is_lone_marker())
    edges.retain(edge => not is_own(lines[edge.at]))
    texts = edges.map(edge => on_one_line(lines[edge.at].text))
    for index, edge in edges {
      first = first_met.get_or_insert(texts[index], edge)
      if first.page != edge.page and first.at != edge.at { running.add(texts[index]) }
    }

    if not texts.any(text => running.has(text)) { return is_in_break }
    for index, edit edge in edges {
      if not running.has(texts[index]) { continue }
      is_in_break[edge.at] = true
      edge.at += edge.step
    }
  }
}

// The break that's made of the lines from `first` to `last`.
fn page_break(source: Str, lines: [Block], first: Size, last: Size) -> PageBreak {
  var span = Span { from: 0, to: source.size }
  if lines.get(first - 1) is some(above) {
    span.from = above.start + source[above.start..].cut('\n').0.size + 1
  }

  below = lines.get(last + 1) else return PageBreak { span, margins: :neither }

  // A form feed ends the page, and doesn't indent the line.
  span.to = below.start - source[below.start - below.indent..below.start].trim_prefix("\u{c}").size
  margins: Margins = match (lines[first].follows_blank, below.follows_blank) {
    (true, true) => :both
    (false, false) => :neither
    else => :one
  }

  PageBreak { span, margins }
}

// The source without its page breaks, and the margins of each, by where it was in that text.
pub fn Pages.unbroken(self) -> (Text, Map<Size, Margins>) {
  var text = "", margins = Map<Size, Margins>(), from: Size = 0
  for it in @breaks {
    text.add(@source[from..it.span.from])
    margins[text.size] = it.margins
    from = it.span.to
  }

  text.add(@source[from..])
  (text, margins)
}

// Moves clauses from their places in the unbroken text to their places in the source.
pub fn Pages.move_to_source(self, edit clauses: [Clause]) {
  var passed: Size = 0, shift: Size = 0
  for edit clause in clauses {
    while @breaks.get(passed) is some(next) and next.span.from <= clause.start + shift {
      shift += next.span.to - next.span.from
      passed += 1
    }

    clause.start += shift
  }
}

// The parts of a span of the source that are page breaks.
pub fn Pages.breaks_in(self, span: Span) -> List<Span> {
  first = @breaks.partition_point(it => it.span.to <= span.from)
  end = @breaks.partition_point(it => it.span.from < span.to)
  @breaks[first..end].map(it => Span {
    from: max(it.span.from, span.from),
    to: min(it.span.to, span.to),
  })
}

// Whether a span of the source has a page break and nothing else.
pub fn Pages.covers(self, span: Span) -> Bool {
  [only] = @breaks_in(span) else return false
  @source[span.from..only.from].is_blank() and @source[only.to..span.to].is_blank()
}

pub fn Pages.is_empty(self) -> Bool { @breaks.is_empty() }
