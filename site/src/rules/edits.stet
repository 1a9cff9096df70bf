// Carries out an instruction on a request, or says why it can't.
import ../reading/names { Name }
import ../reading/old_words { occurrences }
import ../reading/passages { Instruction }
import ../reading/places { Extent, extents_of, has_title }
import ../reading/prefaces { rival_attachment }
import ../reading/reader { outline_of }
import ../reading/splices { Layout, Site, Splice }
import ./document { Clause, Document, Span }
import ./paths { is_part }

pub type Refusal =
  | no_place
  | several_places(count: Int)
  | may_be_in(attachment: Text)
  | unclear_place
  | no_new_text
  | unclosed_quotation
  | words_after_quotation
  | no_old_words
  | repeated_old_words(count: Int)

// A request as the instructions so far have left it. It has no outline once it has no text.
pub data Edited { source: Text, outline: Document? }

pub fn Edited.new(take source: Text) -> Edited {
  claim result.source == old source

  Edited { outline: outline_of(source), source }
}

// `place` is the bytes that the instruction named, and `before` and `after` are its old and new
// text.
pub data Edit { request: Edited, place: Span, before: Text, after: Text }

pub fn edited_by(request: Edited, instruction: Instruction) -> Edit {
  spec head = instruction.head

  // An instruction changes no text outside its place.
  claim if succeeds {
    is_changed_within(request.source, result.request.source, result.place)
  }

  // It's carried out only where its name has one place, with its new text, and its old words once.
  claim if succeeds {
    outline_for(request, head.name) is some(outline)
      and extents_of(outline, head.name) is [extent]
      and rival_attachment(outline, head.name, instruction.prefaces) is none
      and result.place == Site(outline, extent).span
      and match head.action {
        :delete => true
        :replace | :append =>
          not instruction.text.is_empty() and instruction.setting is not :unclosed | :runs_on
        :swap => head.quoted is [old_words, new_words]
          and not new_words.is_empty()
          and occurrences(outline, extent, old_words).size == 1
      }
  }

  outline = outline_for(request, instruction.head.name) else fail Refusal.no_place
  extent = only_place(outline, instruction.head.name)
  if rival_attachment(outline, instruction.head.name, instruction.prefaces) is some(attachment) {
    fail Refusal.may_be_in(attachment)
  }

  site = Site(outline, extent)
  tight = splice_for(instruction, outline, extent, site, :tight)
  var (best, least) = edit_of(request, site.span, tight)
  if least == 0 { return best }

  // Another layout may keep the text around the edit from running together, or from being cut.
  loose = splice_for(instruction, outline, extent, site, :loose)
  var others = List<Splice>()
  for splice in [site.filled(tight), loose, site.filled(loose)] {
    if splice != tight { others.push_unique(splice) }
  }

  for splice in others {
    invariant best.place == site.span
      and is_changed_within(request.source, best.request.source, site.span)

    (other, count) = edit_of(request, site.span, splice)
    if count < least { (best, least) = (other, count) }
    if least == 0 { break }
  }

  best
}

spec fn is_changed_within(before: Str, after: Str, place: Span) -> Bool {
  place.from <= place.to <= before.size
    and after.size >= before.size - (place.to - place.from)
    and after.bytes.starts_with(before.bytes[..place.from])
    and after.bytes.ends_with(before.bytes[place.to..])
}

// "Section 1.1 of Part 2" is never Part 1's, even where sections don't name their parts.
fn outline_for(request: Edited, name: Name) -> Document? {
  if name.path.any(is_part) {
    outline_of(request.source, names_parts: true)
  } else {
    request.outline
  }
}

fn only_place(outline: Document, name: Name) -> Extent {
  extents = extents_of(outline, name)
  if extents.is_empty() { fail Refusal.no_place }
  if extents.size > 1 { fail Refusal.several_places(extents.size) }
  if not has_title(outline, extents[0], name) { fail Refusal.unclear_place }
  extents[0]
}

fn splice_for(
  instruction: Instruction,
  outline: Document,
  extent: Extent,
  site: Site,
  layout: Layout,
) -> Splice {
  match instruction.head.action {
    :delete => site.deletion(layout)
    :replace => site.replacement(new_text(instruction, site), layout)
    :append => site.addition(new_text(instruction, site), layout)
    :swap => {
      [old_words, new_words] = instruction.head.quoted else fail Refusal.no_new_text
      if new_words.is_empty() { fail Refusal.no_new_text }
      site.swap(only_occurrence(outline, extent, old_words), new_words, layout)
    }
  }
}

fn new_text(instruction: Instruction, site: Site) -> Text {
  if instruction.setting == :unclosed { fail Refusal.unclosed_quotation }
  if instruction.setting == :runs_on { fail Refusal.words_after_quotation }

  // "4. A map." after instruction 3 is new text only if the place's list has reached 3 as well.
  is_own_number = instruction.setting == :may_be_own and site.item_before(instruction.text) is none
  if instruction.text.is_empty() or is_own_number { fail Refusal.no_new_text }
  instruction.text
}

fn only_occurrence(outline: Document, extent: Extent, words: Str) -> Span {
  found = occurrences(outline, extent, words)
  if found.is_empty() { fail Refusal.no_old_words }
  if found.size > 1 { fail Refusal.repeated_old_words(found.size) }
  found[0]
}

// The edit, and how many misreadings it causes.
fn edit_of(request: Edited, place: Span, splice: Splice) -> (Edit, Int) {
  claim result.0.place == place
    and is_changed_within(request.source, result.0.request.source, place)

  source = request.source
  if not (place.from <= splice.span.from <= splice.span.to <= place.to <= source.size) {
    panic("an edit is outside its place")
  }

  after = Edited("{source[..splice.span.from]}{splice.text}{source[splice.span.to..]}")
  count = misreadings(request, after, splice)
  (Edit { request: after, place, before: splice.before, after: splice.after }, count)
}

// Counts each clause outside the splice that's now read differently, each that's been cut in two,
// and the new text, if that was to begin a clause but has run into the one above.
fn misreadings(before: Edited, after: Edited, splice: Splice) -> Int {
  (some(was), some(now)) = (before.outline, after.outline) else return 0
  by_start =
    Map.of(now.clauses.filter(it => it.role != :running_line), it => (it.start, footing(it)))
  shift = after.source.size - before.source.size
  is_run_in = splice.is_apart
    and not by_start.has(splice.span.from + splice.text.size - splice.text.trim_start().size)

  // A paragraph that begins where no clause did has cut one in two.
  (old_starts, end) = (Set.of(was.clauses.map(it => it.start)), splice.span.from + splice.text.size)
  cuts = now.clauses.count(it => {
    it.is_first
      and not (splice.span.from < it.start < end)
      and not old_starts.has(if it.start < end { it.start } else { it.start - shift })
  })

  was.clauses.count(clause => {
    is_inside = splice.span.from <= clause.start < splice.span.to
    start = if clause.start < splice.span.from { clause.start } else { clause.start + shift }
    clause.role != :running_line and not is_inside and by_start.get(start) != footing(clause)
  })
    + cuts
    + if is_run_in { 1 } else { 0 }
}

fn footing(clause: Clause) -> (Bool, Text?, Size) {
  (clause.role == :item, clause.place.path.last(), clause.lead_ins.size)
}
