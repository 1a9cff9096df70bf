// "3." may begin a section or an item, and "3.1" a section or an inner item. This decides which, by
// what's around the line, and changes nothing.
import ../rules/document { Place }
import ../rules/paths { is_part }
import ./blocks { Block }
import ./counting { comes_next, follows, position_of, series_of, starts_series }
import ./inner_items { first_step_back, outlasts }
import ./markers { Counter }
import ./open_lists { OpenList, list_before, list_before_gap }
import ./plain_text { ends_in_stop, has_digit, is_in_capitals, starts_in_lower_case }
import ./sections { Sections }
import ./so_far { SoFar }
import ./titles { is_contents_line, is_title, looks_titled, may_be_title }

// A block, with all that's above and below it, and the lists that are open there.
pub data Line { block: read Block, later: [Block], so_far: read SoFar, lists: [OpenList] }

// Ask `is_inner_item` first, since a number such as 3.1 is otherwise always a section's.
pub fn Line.begins_section(self) -> Bool {
  match @block.marker?.kind {
    some(:section(_) | :hashes) => true
    some(:part(name)) => is_part(name) or not @is_between_items()
    some(:counter(counter)) => @counts_as_section(counter)
    else => false
  }
}

// Where the number could be the request's next section too, the list has to go on after it.
pub fn Line.is_inner_item(self, number: [Text]) -> Bool {
  list = @lists.last_where(it => it.number() == number[..1]) else return false
  if not (list.is_paragraphs or @so_far.sections.allows(number)) { return true }
  @lists.any(it => it.number() is some(latest) and comes_next(number, latest))
    and outlasts(list, number, @later, @so_far.sections)
}

// What a line with a lone number or letter would be, if it didn't begin a section.
type Rival =
  | prose  // A number with no point after it, as in "3 Scoring", never marks an item.
  | outer_item  // It's "3.", and has 3.1 on the next line.
  | first_item  // It starts a series, straight below a lead-in.
  | next_item(depth: Size)  // An open list has reached the number before it.
  | item_past_gap(skipped: Int)  // It would be a list's next or first, had some not been deleted.
  | stray_item  // Nothing above calls for it.

// A line has just one rival, the first of these that fits.
fn Line.rival(self, counter: Counter) -> Rival {
  if counter.form == :bare { return :prose }
  if @later.first()?.marker?.kind is some(:section([first, "1"])) and first == counter.label {
    return :outer_item
  }

  if starts_series(counter.label) and @is_led_in(counter.label) { return :first_item }
  if list_before(@lists, counter, @block) is some(depth) { return :next_item(depth) }
  if @items_skipped(counter) is some(skipped) { :item_past_gap(skipped) } else { :stray_item }
}

// The line is weighed against its rival alone, so no two of these tests ever compete.
fn Line.counts_as_section(self, counter: Counter) -> Bool {
  label = counter.label
  if counter.form is :brackets | :bracket or starts_in_lower_case(label) { return false }
  match @rival(counter) {
    :prose => @is_bare_heading(label)
    :outer_item => not @has_inner_items(counter)
    :first_item => false
    :next_item(depth) => @breaks_out_of(@lists[depth], label)
    :item_past_gap(skipped) => @may_be_section(label) and not @is_item_past_gap(label, skipped)
    :stray_item => @may_be_section(label) or @is_untitled_past_gap(counter)
  }
}

// Whether a line such as "3 Scoring" is a heading, and not a sentence that begins with a figure.
fn Line.is_bare_heading(self, label: Str) -> Bool {
  sections = @so_far.sections
  @is_titled()
    and not has_digit(@block.body())
    and (sections.expects(label)
      or (label == "1" and sections.is_empty())
      or @is_bare_past_gap(label))
}

// Whether such a line is a section, though the one before it has been deleted.
fn Line.is_bare_past_gap(self, label: Str) -> Bool {
  sections = @so_far.sections
  next: read Block? = @later.first_where(it => it.may_begin_section())
  if next?.sub_number()?.first() == label {
    return sections.is_empty() or sections.is_before(label)
  }

  if sections.is_empty() {
    return label == "2" and next?.counter() == Counter { label: "3", form: :bare }
  }

  sections.steps_to(label) == 2
    and @so_far.clauses.any(it => it.role == :heading and it.place.path == [it.marker])
    and ends_in_stop(@so_far.previous.text)
    and first_step_back([label], @later, sections) is none
}

// Whether a "3." that has 3.1 on the next line is an item all the same.
fn Line.has_inner_items(self, counter: Counter) -> Bool {
  (label, is_titled) = (counter.label, looks_titled(@block.body()))
  if @later[0].sub_number() is none { return false }
  is_paragraphs = if label == "1" {
    not (@is_led_in(label) or (@so_far.are_flagged(@so_far.introduction) and not is_titled))
  } else {
    depth = list_before(@lists, counter, @block)
      else return @items_skipped(counter) is not none and @is_out_of_turn(label)

    @lists[depth].is_paragraphs
  }

  list = OpenList {
    kind: :counter(counter),
    indent: 0,
    lead_ins: [],
    place: Place {},
    is_paragraphs,
  }

  may_be_section = is_paragraphs or (is_titled and @so_far.sections.is_before(label))
  not may_be_section or outlasts(list, [label], @later, @so_far.sections)
}

// Whether a line that would be a list's next item is the next section instead.
fn Line.breaks_out_of(self, list: OpenList, label: Str) -> Bool {
  (sections, previous) = (@so_far.sections, @so_far.previous)

  // The section before it may have been deleted.
  may_be_next = sections.expects(label)
    or (sections.steps_to(label) == 2
      and list.item.last() == @so_far.last
      and not is_title(previous.body())
      and not previous.follows_blank)
  may_be_next
    and @is_titled()
    and (@block.follows_blank or is_in_capitals(@block.body()) or not @so_far.ends_in_item())
    and not @is_in_run(label)
    and not is_too_soon(label, @later, sections)
}

// Whether it has the next section's number, or else looks like a heading that's in no list.
fn Line.may_be_section(self, label: Str) -> Bool {
  @so_far.sections.expects(label)
    or (@is_titled() and not @is_in_run(label) and not @is_between_items())
}

// Whether a line that may be a section is an item, with the `skipped` just before it deleted.
fn Line.is_item_past_gap(self, label: Str, skipped: Int) -> Bool {
  (body, previous) = (@block.body(), @so_far.previous)
  if @is_out_of_turn(label) or is_too_soon(label, @later, @so_far.sections) { return true }

  // The request's numbering doesn't say, so this goes by how the line is written.
  if skipped > 2 or (@block.follows_blank and not previous.follows_blank) { return false }
  if looks_titled(body) or may_be_title(body) {
    is_like_last = @so_far.ends_in_item() and is_title(previous.body())
    next = @later.first() else return is_like_last
    counts_on = next.counter() is some(it) and follows(it.label, label)
    return counts_on and (is_like_last or @so_far.ends_in_lead_in())
  }

  previous.ends_in_colon() or (@so_far.sections.has_titles() and not @precedes_heading(label))
}

// Whether "3. Bids must be signed." is the next section after "1.", though it has no title.
fn Line.is_untitled_past_gap(self, counter: Counter) -> Bool {
  @so_far.sections.steps_to(counter.label) == 2
    and list_before_gap(@lists, counter) is none
    and @so_far.clauses.any(it => it.place.path is [label] and it.marker == "{label}.")
    and not @is_between_items()
}

// The rest only report what's around the line, and decide nothing.

fn Line.is_titled(self) -> Bool { is_title(@block.body()) or is_contents_line(@block.body()) }

// Whether the very next line counts on from this one, as "4." does from "3.".
fn Line.is_in_run(self, label: Str) -> Bool {
  @later.first()?.counter() is some(next) and next.form == :point and follows(next.label, label)
}

// Whether the next line that's numbered like a section is the one after this, and has a title.
fn Line.precedes_heading(self, label: Str) -> Bool {
  next = @later.first_where(it => it.may_begin_section()) else return false
  next.counter() is some(it) and follows(it.label, label) and looks_titled(next.body())
}

// Whether the text above leads in to the series that this label begins. With no colon, "I." may be
// the section after H, and a "1." that comes before any heading is the request's first.
fn Line.is_led_in(self, label: Str) -> Bool {
  if @so_far.previous.ends_in_colon() { return true }
  @so_far.points_ahead
    and not (label is "1" | "I" and @so_far.sections.place() == Place {})
    and not @so_far.sections.expects(label)
}

// How many items a list would lack, if a line such as "3." were its next or its first.
fn Line.items_skipped(self, counter: Counter) -> Int? {
  if list_before_gap(@lists, counter) is some((depth, skipped)) {
    return if @lists[depth].is_paragraphs { none } else { skipped }
  }

  if starts_series(counter.label) or not @so_far.ends_in_lead_in() { return none }
  try position_of(counter.label) - 1
}

// Whether a list has more items to come, so that "1. Name" or "Attachment A" is under its latest.
fn Line.is_between_items(self) -> Bool {
  sections = @so_far.sections
  @lists.any(list => {
    at = list.next_item_in(@later) else return false
    label = @later[at].counter()?.label else return true
    not list.is_paragraphs
      and (not sections.expects(label) or is_too_soon(label, @later[at + 1..], sections))
  })
}

// Whether the sections have passed this number, or go on from before it afterward.
fn Line.is_out_of_turn(self, label: Str) -> Bool {
  sections = @so_far.sections
  not (sections.is_empty() or sections.is_before(label))
    or first_step_back([label], @later, sections) is not none
}

// Whether the section with this number can't begin yet, because the number comes again or the
// current section has more subsections. A list that counts afresh on the way shows nothing.
fn is_too_soon(label: Str, later: [Block], sections: Sections) -> Bool {
  var other_list = "", is_in_part = false
  for block in later {
    match block.marker?.kind {
      some(:part(_)) => is_in_part = true
      some(:section(_)) if is_in_part => return false
      some(:section([number])) => return number == label and sections.expects_at_top(label)
      some(:section(path)) =>
        return follows(label, path[0]) or first_step_back([label], later, sections) is not none
      some(:counter(it)) if it.form == :point and series_of(it.label) == series_of(label) => {
        // If the count goes on past an attachment, that was only named under an item.
        if is_in_part and starts_series(it.label) { return false }
        is_in_part = false
        is_other = starts_series(it.label) or follows(it.label, other_list)
        if it.label == label and not is_other { return true }
        other_list = if is_other { it.label } else { "" }
      }
      else => {}
    }
  }

  false
}
