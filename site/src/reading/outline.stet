// Turns blocks into clauses, giving each its section, and joining each list item to its lead-ins.
import ../rules/document { Clause }
import ./blocks { Block }
import ./contents { Row, comes_again, contents_rows }
import ./list_stack { ListStack }
import ./markers { Counter, Kind }
import ./section_starts { Line }
import ./sentences { later_sentences }
import ./so_far { SoFar }
import ./titles

type Outline {
  so_far: SoFar = SoFar(),
  lists: ListStack = ListStack(),
  // The clauses that may be from the table of contents or from some other table.
  rows: List<Row> = [],
}

pub fn clauses_of(blocks: [Block]) -> List<Clause> {
  var outline = Outline {}
  for index, block in blocks { outline.add(block, blocks[index + 1..]) }
  outline.lists.close(edit outline.so_far, 0)
  var clauses = outline.so_far.clauses
  for index in contents_rows(outline.rows, blocks) { clauses[index].role = :page_mark }
  clauses
}

// What a block is read as. A `lone_number` may be a page's, and a `row` is a numbered line that may
// be from the contents page.
type Reading = lone_number | row | section(Kind) | inner_item(List<Text>) | item(Kind) | prose

fn Outline.reading_of(self, block: Block, later: [Block]) -> Reading {
  if block.is_lone_number() { return :lone_number }
  kind = block.marker?.kind else return :prose
  line = Line { block, later, so_far: @so_far, lists: @lists.open }
  if block.sub_number() is some(number) and line.is_inner_item(number) {
    return :inner_item(number)
  }

  if line.begins_section() {
    is_row = titles.is_contents_line(block.body()) and not @is_listed_row(block, later)
    return if is_row { :row } else { :section(kind) }
  }

  if kind is :counter(Counter { form: :bare, .. }) | :part(_) { :prose } else { :item(kind) }
}

fn Outline.add(edit self, block: Block, later: [Block]) {
  match @reading_of(block, later) {
    :lone_number => return @so_far.add_aside(block)
    :row => {
      @rows.push(Row { clause: @so_far.clauses.size, block })
      return @so_far.add_aside(block)
    }
    :section(kind) => @add_section(block, kind)
    :inner_item(number) => @lists.add_inner_item(edit @so_far, block, number)
    :item(kind) => @lists.add_item(edit @so_far, block, kind, later)
    :prose if block.marker is none => @add_prose(block, later)
    :prose => @add_prose(Block { ..block, marker: none }, later)
  }

  @so_far.previous = block
}

// Whether a line such as "5.1 Price ..... 40" is an item under a flagged lead-in.
fn Outline.is_listed_row(self, block: Block, later: [Block]) -> Bool {
  follows_row = @so_far.ends_in_item() and titles.is_contents_line(@so_far.previous.body())
  (@so_far.ends_in_lead_in() or follows_row)
    and @so_far.are_flagged(@so_far.introduction)
    and not comes_again(block, later)
}

fn Outline.add_section(edit self, block: Block, kind: Kind) {
  before = copy @so_far.sections
  match kind {
    :part(name) => @so_far.sections.enter_part(name)
    :section(path) => @so_far.sections.enter(path, keyword: block.keyword() else block.hashes())
    :counter(counter) => @so_far.sections.count(counter.label)
    else => return @add_subheading(block)
  }

  section = @so_far.sections.place()
  @lists.leave_for(edit @so_far, section)
  body = block.body()
  has_colon = @so_far.previous.ends_in_colon()
  if (has_colon and section.path.last() == "1")
      or ((has_colon or @so_far.points_ahead) and @so_far.sections.is_first_inside(before)) {
    @so_far.sections.introduce(@so_far.introduce(is_series: true))
  }

  @lists.meet_section(edit @so_far, block, section)
  first_sentence = body[..later_sentences(body).first() else body.size]
  is_heading = titles.is_title(body)
    or (first_sentence.size < body.size and titles.is_run_in_title(first_sentence))
  if is_heading { @so_far.sections.name(titles.bare_title(first_sentence)) }
  if @so_far.sections.lead_ins().is_empty() {
    @so_far.add_text(block, has_title: is_heading)
  } else {
    @lists.add_to_innermost(edit @so_far, block, @so_far.sections.place())
  }

  // "3. What You Must Send" is read as a sentence, but it heads what comes after it too.
  may_head = titles.may_be_title(body) or (section.path.size == 1 and titles.is_run_in_title(body))
  if may_head and not is_heading { @so_far.sections.describe(titles.bare_title(body)) }
}

fn Outline.add_subheading(edit self, block: Block) {
  is_heading = titles.is_title(block.body())
  @lists.pass_heading()

  // A title may be on the line below "Attachment A", and then it outlasts the next heading.
  title = titles.bare_title(block.body())
  if @so_far.previous.may_begin_section() and @so_far.previous.body().is_empty() {
    @so_far.sections.describe(title)
  }

  @so_far.sections.set_subheading(title)
  @so_far.add_text(block, has_title: is_heading)
}

fn Outline.add_prose(edit self, block: Block, later: [Block]) {
  // The words before a list that runs on are the start of a sentence, however short they are.
  is_whole = not block.is_inline and later.first()?.is_inline != true
  if is_whole and titles.is_unnumbered_title(block.text, block.follows_blank) {
    return @add_subheading(block)
  }

  @so_far.add_text(block)
}
