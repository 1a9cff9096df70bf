// Divides a notice into its instructions, its questions and answers, and the prose between them.
// Every position here is a byte of the notice without its page breaks.
import unicode
import ../rules/document { Span }
import ./blocks { Block, Margins, blocks_of }
import ./counting { starts_series }
import ./instructions { Head, sounds_like_instruction }
import ./markers { marker_of }
import ./notice_lines { Line, Number, lines_of_notice }
import ./plain_text { is_space }
import ./questions_and_answers { Label, answer_label }
import ./quotation { opens_quotation, quotation_at }
import ./titles { is_title }

// An unquoted text that begins with the notice's next number `may_be_own`, and not new text at all.
// A quotation `runs_on` if words follow its closing mark on the same line.
pub type Setting = quoted | unclosed | runs_on | plain | may_be_own

// `text` is the new text, and is blank if there's none. `prefaces` are the notice's headings,
// lead-ins and unfinished lines above it.
pub data Instruction {
  head: Head,
  text: Text = "",
  setting: Setting = :plain,
  prefaces: List<Text> = [],
}

pub type Kind = prose | instruction(Instruction) | question(Label) | answer(Label)

// It runs to the start of the next. `number` is the notice's own, if an instruction has one.
pub data Passage { start: Size, kind: Kind, number: Number? = none }

type Divider {
  text: Str,
  lines: List<Line>,
  passages: List<Passage> = [],
  // The notice's latest number of each shape.
  numbers: Map<Text, Number> = Map(),
}

pub fn passages_of(text: Str, margins: Map<Size, Margins>) -> List<Passage> {
  var divider = Divider { text, lines: lines_of_notice(text, margins) }, at: Size = 0
  while at < divider.lines.size { at = divider.add(at) }
  divider.passages
}

// Adds what begins on a line, and returns the line after it.
fn Divider.add(edit self, at: Size) -> Size {
  line = copy @lines[at]
  if line.number is some(number) and number.label != "" {
    if line.opening is :instruction(_) or number.label[0].is_digit() {
      @numbers[number.shape] = number
    }
  }

  // A PDF may give an instruction's number a line of its own.
  is_apart = line.block.is_lone_marker() and @lines.get(at + 1) is some(it) and it.number is none
  if copy @lines[if is_apart { at + 1 } else { at }].opening is :instruction(head) {
    return @add_instruction(at, head)
  }

  if line.opening is :question(label) { return @add_question(at, label) }
  @add_prose(line.block.start)
  at + 1
}

fn Divider.add_prose(edit self, start: Size) {
  if @passages.last()?.kind is not some(:prose) { @passages.push(Passage { start, kind: :prose }) }
}

fn Divider.start_of(self, line: Size) -> Size { @lines.get(line)?.block.start else @text.size }

// The first line that begins at or after a byte.
fn Divider.line_from(self, at: Size) -> Size { @lines.partition_point(it => it.block.start < at) }

fn Divider.past_spaces(self, at: Size) -> Size {
  @text.size - unicode.split_prefix_where(@text[at..], is_space).1.size
}

// Whether the rest of a byte's line has a word or a number.
fn Divider.has_words_after(self, at: Size) -> Bool {
  for char in @text[at..@start_of(@line_from(at))].chars {
    if unicode.is_word_char(char) { return true }
  }

  false
}

fn Divider.begins_passage(self, line: Size) -> Bool {
  @lines[line].opening is :instruction(_) | :question(_)
}

// Its line may go on after it, and that's prose.
fn Divider.add_instruction(edit self, at: Size, head: Head) -> Size {
  var instruction = Instruction { head }, end = head.end
  if head.action is :replace | :append {
    from = @past_spaces(head.end)
    quotation = quotation_at(@text, from)
    if quotation is some(it) and not @has_words_after(it.end) {
      (instruction.text, instruction.setting) = (@new_text(it.inside), :quoted)
      end = if @text.get(it.end) is some('.' | ';') { it.end + 1 } else { it.end }
    } else {
      // What follows a quotation is kept in one piece with it.
      (end, instruction.setting) = @plain_end(at, head, quotation?.end else from)
      instruction.text = @new_text(Span { from, to: end })
      if quotation_at(@text[..end], from, may_be_term: true) is not none {
        instruction.setting = :runs_on
      }
    }
  }

  start = @lines[at].block.start
  number = @lines[at].number
  @passages.push(Passage { start, kind: :instruction(instruction), number })
  next = @line_from(end)
  if @past_spaces(end) < @start_of(next) { @add_prose(@past_spaces(end)) }
  next
}

// Its lines keep their indents from each other, but not from the notice's margin.
fn Divider.new_text(self, span: Span) -> Text {
  if span.from == span.to { return "" }
  second = @line_from(span.from + 1)
  (first, later) =
    (@lines[second - 1].block, @lines[second..@line_from(span.to)].map(it => it.block))
  begins_line = span.from - first.start <= "“".size
  margin = if begins_line { first.indent } else { later.map(it => it.indent).min() else 0 }
  var text = Text(@text[span.from..min(span.to, first.start + first.text.size)])
  for at, line in later {
    if at == 0 and is_cut_by_instruction(first.text, text, line) {
      text.add(" {line.text.first_bytes(span.to - line.start)}")
      continue
    }

    text.add(if line.follows_blank { "\n\n" } else { "\n" })
    text.add(" ".repeat(max(line.indent - margin, 0)))
    text.add(line.text.first_bytes(span.to - line.start))
  }

  unicode.trim(text)
}

// Whether new text wraps to a line, though its `opening` is too short to show that without the
// instruction's words before it. A title is taken to end there.
fn is_cut_by_instruction(whole_line: Str, opening: Str, next: Block) -> Bool {
  not (next.follows_blank or is_title(opening[(marker_of(opening)?.size else 0)..].trim()))
    and blocks_of("{whole_line}\n{next.text}").size < blocks_of("{opening}\n{next.text}").size
}

// Where new text with no quotation marks ends, if it begins at byte `from`.
fn Divider.plain_end(self, at: Size, head: Head, from: Size) -> (Size, Setting) {
  var setting: Setting = if opens_quotation(@text[from..]) { :unclosed } else { :plain }
  var inner = List<Number>()
  first = @line_from(from)
  for index in first..@lines.size {
    line = @lines[index]
    is_first = line.block.start == from
    if @begins_passage(index) { return (line.block.start, setting) }
    body = line.block.start + (line.number?.size else 0)
    if not is_first and (line.block.follows_blank or sounds_like_instruction(@text, body)) {
      return (line.block.start, setting)
    }

    number = line.number else continue
    is_own = if number.label == "" {
      number == @lines[at].number
        and not (is_first or inner.has(number) or @lines[index - 1].block.ends_in_colon())
    } else {
      @is_own_number(index, number, inner)
    }

    if is_own and is_first and head.action == :append {
      setting = :may_be_own
    } else if is_own
        and not (is_first and head.name.path == [number.label] and is_title(line.block.body())) {
      return (line.block.start, setting)
    }

    inner.push(number)
  }

  (@text.size, setting)
}

// Whether a line in some new text has the notice's next number. `inner` has those above it there.
fn Divider.is_own_number(self, at: Size, number: Number, inner: [Number]) -> Bool {
  if not (@numbers.get(number.shape) is some(latest) and number.follows(latest)) { return false }
  var other_list: Number? = none
  for line in @lines[at + 1..] {
    later = line.number else continue
    if later.shape != number.shape { continue }
    if line.opening is :instruction(_) {
      if later.label == number.label { return false }
      if not starts_series(later.label) { return true }
      break
    }

    // The number is the notice's where it comes again, unless a list has counted afresh to it.
    if starts_series(later.label) or (other_list is some(last) and later.follows(last)) {
      other_list = later
    } else if later.label == number.label {
      return false
    }
  }

  not (inner.last_where(it => it.shape == number.shape) is some(last) and number.follows(last))
}

fn Divider.add_question(edit self, at: Size, label: Label) -> Size {
  @passages.push(Passage { start: @start_of(at), kind: :question(label) })
  (start, answer) = @answer_to(at, label) else return @paragraph_end(at + 1)
  @passages.push(Passage { start, kind: :answer(answer) })

  // The label may stand apart from its text.
  first = @line_from(@past_spaces(start + answer.size))
  is_apart = first < @lines.size and @start_of(first) == @past_spaces(start + answer.size)
  @paragraph_end(if is_apart and not @begins_passage(first) { first + 1 } else { first })
}

fn Divider.paragraph_end(self, from: Size) -> Size {
  for at in from..@lines.size {
    if @lines[at].block.follows_blank or @begins_passage(at) { return at }
  }

  @lines.size
}

// Where a question's answer begins. A question may quote an instruction, which then isn't one.
fn Divider.answer_to(self, first: Size, question: Label) -> (Size, Label)? {
  for at in first..@lines.size {
    line = @lines[at]
    if at > first {
      if line.opening is :question(_) { return none }
      if line.opening is :instruction(_) and (line.number is not none or line.block.follows_blank) {
        return none
      }
    }

    (start, answer) = answer_in(line) else continue

    // "A." is an item of the question, unless the question is "Q.".
    written = @text[start..start + answer.size]
    if written is "A." | "A)" | "R." | "R)" and question.size != written.size { continue }
    if answer.number != "" and question.number != "" and answer.number != question.number {
      return none
    }

    return (start, answer)
  }

  none
}

// An answer begins a line, or comes straight after a question mark.
fn answer_in(line: Line) -> (Size, Label)? {
  if line.opening is :answer(label) { return (line.block.start, label) }
  for at, byte in line.block.text.bytes {
    if byte != '?' { continue }
    rest = unicode.split_prefix_where(line.block.text[at + 1..], is_space).1
    if answer_label(rest) is some(label) {
      return (line.block.start + line.block.text.size - rest.size, label)
    }
  }

  none
}
