// Works out what an instruction takes out of its place and puts in, as someone editing it would.
import unicode
import ../rules/document { Clause, Document, Span, on_one_line }
import ../rules/paths { is_named, step_labels }
import ./counting { follows }
import ./line_breaks { with_line_feeds }
import ./markers { Marker, marker_of }
import ./places { Extent, labels_in }
import ./plain_text { ends_in_stop, is_space, starts_in_lower_case }
import ./sentences { later_sentences }
import ./titles { bare_title, is_capitalized, is_run_in_title, is_title }

// `text` goes in place of `span`. `before` and `after` are the old and the new words, to show her.
// It `is_apart` if its text is meant to begin a clause.
pub data Splice {
  span: Span,
  text: Text,
  before: Text = "",
  after: Text = "",
  is_apart: Bool = false,
}

// A tight edit changes as little as it can. A loose one guards against being misread: it sets its
// text off with blank lines, or for a change of words, puts the sentences around them on one line.
pub type Layout = tight | loose

// A place in a request. Its `span` takes in the indent and the line's end around its `words`.
pub type Site {
  outline: read Document,
  extent: Extent,
  // The source, with line feeds for its line breaks.
  lines: Text,
  words: Span,
  pub readonly span: Span,
}

pub fn Site.new(outline: Document, extent: Extent) -> Site {
  lines = with_line_feeds(outline.source)
  words = Span { from: outline.quoted(extent.first).from, to: outline.quoted(extent.last).to }
  (line, rest) = (start_of_line(lines, words.from), lines[words.to..])
  from = if on_one_line(lines[line..words.from]).is_empty() { line } else { words.from }
  gap = unicode.split_prefix_where(rest, it => is_space(it) and it != '\n').0.size
  to = words.to + gap + if rest.get(gap) == '\n' { 1 } else { 0 }
  Site { outline, extent, lines, words, span: Span { from, to } }
}

fn start_of_line(lines: Str, at: Size) -> Size { (lines[..at].bytes.find_last('\n') else -1) + 1 }

fn Site.begins_line(self) -> Bool { @span.from == start_of_line(@lines, @span.from) }

fn Site.ends_line(self) -> Bool { @span.to == @lines.size or @lines[@span.to - 1] == '\n' }

fn Site.indent_of(self, index: Size) -> Text {
  from = @outline.quoted(index).from
  Text(
    unicode.split_prefix_where(
      @lines[start_of_line(@lines, from)..from].trim_prefix("\u{c}"),
      is_space,
    ).0
  )
}

fn Site.breaks_in(self, span: Span) -> List<Span> {
  @outline.clauses[@extent.first..=@extent.last]
    .flat_map(it => it.page_breaks)
    .filter(it => span.from <= it.from and it.to <= span.to)
}

// A page break outlasts the text around it, or its header might no longer be known for one.
fn Site.breaks_text(self, span: Span) -> Text {
  @breaks_in(span).map(it => Text(@lines[it.from..it.to])).join("")
}

// Some of the place's text, without its page breaks.
fn Site.unbroken(self, span: Span) -> Text {
  var text = "", from = span.from
  for it in @breaks_in(span) {
    text.add(@lines[from..it.from])
    from = it.to
  }

  "{text}{@lines[from..span.to]}"
}

// The text, and then any page breaks of the span that it replaces, on lines of their own.
fn Site.with_breaks(self, text: Str, span: Span) -> Text {
  breaks = @breaks_text(span)
  if breaks.is_empty() { return text }
  is_at_end = span.to < @words.to or @ends_line()
  "{text}\n{if is_at_end { breaks.trim_suffix("\n") } else { breaks }}"
}

// In a loose layout, blank lines keep what's around the edit from running together.
pub fn Site.deletion(self, layout: Layout) -> Splice {
  (before, breaks) = (@unbroken(@words), @breaks_text(@words))
  if @begins_line() and @ends_line() {
    return Splice {
      span: @span,
      text: if layout == :loose { "{breaks}\n" } else { breaks },
      before,
    }
  }

  span = Span { from: @words.from, to: if @ends_line() { @words.to } else { @span.to } }
  Splice { span, text: @with_breaks(padding(layout), @words), before }
}

pub fn Site.addition(self, text: Str, layout: Layout) -> Splice {
  (span, marker) = (Span { from: @words.to, to: @words.to }, first_marker(text))

  // On a line of its own, a sentence wouldn't be part of a list's last item.
  is_item = @outline.clauses[@extent.first].role == :item
  if marker is none
      and is_item
      and (ends_in_stop(@lines[..@words.to]) or starts_in_lower_case(text)) {
    return Splice { span, text: " {text}{padding(layout)}", after: text }
  }

  indent = if @item_before(text) is some(index) { @indent_of(index) } else { "" }
  opening = if layout == :loose { "\n\n" } else { "\n" }
  Splice {
    span,
    text: "{opening}{indent}{indented(text, indent)}{padding(layout)}",
    after: text,
    is_apart: true,
  }
}

fn padding(layout: Layout) -> Str {
  if layout == :loose { "\n\n" } else { "" }
}

fn indented(text: Str, indent: Str) -> Text { text.replace("\n", "\n{indent}") }

fn first_marker(text: Str) -> Marker? { marker_of(text.cut('\n').0) }

// The item of the place that the first line of some text would come straight after.
pub fn Site.item_before(self, text: Str) -> Size? {
  kind = (try first_marker(text)).kind
  for index in reverse @extent.first..=@extent.last {
    if @outline.clauses[index].role != :item { continue }
    match (marker_of(@outline.clauses[index].marker)?.kind, kind) {
      (some(:counter(last)), :counter(next)) if last.form == next.form => if follows(
        next.label, last.label,
      ) {
        return index
      }
      (some(:bullet(last)), :bullet(next)) if last == next => return index
      else => {}
    }
  }

  none
}

pub fn Site.replacement(self, text: Str, layout: Layout) -> Splice {
  own = if @extent.is_numbered { @outline.clauses[@extent.first].marker } else { "" }
  var from = @words.from + own.size, body = Text(text), gap = " "
  if not @extent.is_numbered {
    gap = ""
  } else if @number_in(text) is some(size) {
    // The request's way of writing the number stays, so that its list or its sections go on.
    body = text[size..]
    gap = if body.get(0)?.is_space() == false { " " } else { "" }
  } else if @heading_end() is some(end) {
    from = end
    is_run_in = end < @words.to and not @lines[end..].cut('\n').0.is_blank()
    if not is_run_in or first_marker(text) is not none { gap = "\n{@indent_of(@extent.first)}" }
  } else if first_marker(text) is not none and @outline.clauses[@extent.first].role != :item {
    gap = "\n"
  }

  span = Span { from, to: @words.to }
  shown = if @number_in(text) is none { span } else { @words }
  replaced = "{gap}{indented(body, @indent_of(@extent.first))}"
  Splice {
    span,
    text: "{@with_breaks(replaced, span)}{padding(layout)}",
    before: unicode.trim(@unbroken(shown)),
    after: text,
  }
}

// The size of the number that some new text begins with, if that's the place's own.
fn Site.number_in(self, text: Str) -> Size? {
  (opening, marker) = (@outline.clauses[@extent.first], try first_marker(text))
  (labels, path) = (labels_in(text[..marker.size]), opening.place.path)
  is_own = match marker.kind {
    :part(name) => path.last() == name
    :counter(counter) if counter.form == :brackets and opening.role != :item => false
    :counter(_) if path.last() is some(step) and is_named(step) => false
    else => not labels.is_empty()
      and (labels == labels_in(opening.marker)
        or labels == step_labels(path.filter(it => not is_named(it))).map(it => it.lower_ascii()))
  }

  if is_own { marker.size } else { none }
}

// Where the place's heading ends, if it has one after its number.
fn Site.heading_end(self) -> Size? {
  first = @extent.first
  (opening, wording) = (@outline.clauses[first], @outline.wording(first))
  next: read Clause? = if first < @extent.last { @outline.clauses[first + 1] } else { none }
  if opening.role == :heading {
    has_title_below = wording.is_empty() and next?.role == :heading and next?.marker == ""
    return @outline.quoted(if has_title_below { first + 1 } else { first }).to
  }

  // "(a) Cover Letter" heads the text under it, and "(a) A cover letter" is only an item.
  is_titled = if opening.role == :item {
    is_title(wording) and is_capitalized(wording)
  } else {
    opening.role == :sentence
      and not wording.ends_with(":")
      and next?.place.headings().has(bare_title(wording)) == true
  }

  if is_titled and next?.is_first == true { return @outline.quoted(first).to }
  quote = @outline.unbroken_quote(first)
  body = quote[opening.marker.size..]
  title = body[..try later_sentences(body).first()].trim_end()
  if not is_run_in_title(title) or not is_capitalized(title) { return none }
  @words.from + opening.marker.size + title.size
}

// A line that the change leaves short may no longer look wrapped. In a loose layout, the
// sentences on it are put on one line.
pub fn Site.swap(self, old_words: Span, text: Str, layout: Layout) -> Splice {
  // She's shown the whole of each clause that has any of the words.
  (around, line_end) = (@whole_clauses(old_words), @end_of_line(old_words.to))
  before = on_one_line(@unbroken(around))
  after = @swapped(around, old_words, text)
  if layout == :loose {
    last = @whole_clauses(Span { from: old_words.from, to: line_end })
    span = Span { from: around.from, to: @end_of_line(last.to) }
    return Splice { span, text: @with_breaks(@swapped(span, old_words, text), span), before, after }
  }

  // A page break inside the old words moves to the end of their line.
  to = if @breaks_in(old_words).is_empty() { old_words.to } else { line_end }
  span = Span { from: old_words.from, to }
  Splice { span, text: @with_breaks("{text}{@lines[old_words.to..to]}", span), before, after }
}

// It goes no further than the place does.
fn Site.end_of_line(self, at: Size) -> Size {
  min(at + @lines[at..].cut('\n').0.trim_end().size, @words.to)
}

fn Site.whole_clauses(self, part: Span) -> Span {
  var whole = part
  for index in @extent.first..=@extent.last {
    quoted = @outline.quoted(index)
    if quoted.from <= part.from < quoted.to { whole.from = quoted.from }
    if quoted.from < part.to <= quoted.to { whole.to = quoted.to }
  }

  whole
}

// Some of the place on one line, with new text for the old words.
fn Site.swapped(self, span: Span, old_words: Span, text: Str) -> Text {
  head = @unbroken(Span { from: span.from, to: old_words.from })
  on_one_line("{head}{text}{@unbroken(Span { from: old_words.to, to: span.to })}")
}

// Where other text shares the place's last line, spaces between the two keep that line as long as
// it was. The other text can't be rewrapped, since it's outside the place.
pub fn Site.filled(self, splice: Splice) -> Splice {
  if @ends_line() { return splice }
  to = max(splice.span.to, @words.to)
  spaces = " ".repeat(@words.to - start_of_line(@lines, @words.to))
  Splice {
    ..splice,
    span: Span { from: splice.span.from, to },
    text: "{splice.text}{@outline.source[splice.span.to..to]}{spaces}",
  }
}
