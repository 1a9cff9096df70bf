// Finds the page limits and the dates in a document.
import ../rules/document { Document, first_running_line }
import ./dates { Day, date_at, is_day_first_at, time_at }
import ./page_counts { page_count_at }
import ./topics {
  event_in, first_subject, last_subject, proposal_deadline, says_due, sets_proposal_deadline,
  whole_proposal,
}
import ./words { Match, Word, word_at, words_of }

pub type Value = pages(Int) | date(Day)

// `from` and `to` are bytes of the clause's quote. The topic is none if it couldn't be guessed.
// It `is_due` if its clause, or a lead-in, says that something is due, submitted or received.
pub data Figure { clause: Size, topic: Text?, value: Value, is_due: Bool, from: Size, to: Size }

// A clause's quote and words, and the words of its lead-ins and its heading, nearest first.
data Setting {
  clause: Size,
  quote: Str,
  words: List<Word>,
  context: List<List<Word>>,
  sentence_before: List<Word>,
}

pub fn figures_in(document: Document) -> List<Figure> {
  (is_day_first, opening) = (writes_day_first(document), headers_on_first_page(document))
  var figures = List<Figure>()
  for index, clause in document.clauses {
    is_running = clause.role == :running_line
    if clause.role is :page_mark | :applied
        or (is_running and opening.has(document.wording(index))) {
      continue
    }

    quote = document.unbroken_quote(index)
    context = clause.lead_ins.reversed().map(it => words_of(document.wording(it)))
    setting = Setting {
      clause: index,
      quote,
      words: words_of(quote).filter(word => word.from >= clause.marker.size),
      context: context + [words_of(clause.place.heading)],
      sentence_before: if clause.is_first or is_running or index == 0 {
        []
      } else {
        words_of(document.wording(index - 1))
      },
    }

    figures.append(setting.page_limits())
    figures.append(setting.dates(is_day_first))
  }

  figures
}

// A header's copy at the top of the first page is ordinary text, so its figures are found there.
fn headers_on_first_page(document: Document) -> List<Text> {
  running = document.running_lines().map(index => document.wording(index))
  var found = List<Text>()
  for index in 0..first_running_line(document.clauses) {
    wording = document.wording(index)
    if document.clauses[index].role == :page_mark or not running.has(wording) { break }
    found.push(wording)
  }

  found
}

// Whether most of the request's dates that can be read only one way are written as "5 March" is.
fn writes_day_first(document: Document) -> Bool {
  var orders = List<Bool?>()
  for index, clause in document.clauses {
    if clause.role == :running_line or clause.is_in_notice() { continue }
    quote = document.unbroken_quote(index)
    words = words_of(quote)
    for at in 0..words.size { orders.push(is_day_first_at(quote, words, at)) }
  }

  orders.count(it => it == true) > orders.count(it => it == false)
}

fn Setting.figure(self, take topic: Text?, value: Value, found: Match) -> Figure {
  (from, to) = (@words[found.first].from, @words[found.end - 1].to)
  lead_ins = @context[..@context.size - 1]
  is_due = says_due(@words) or lead_ins.any(words => says_due(words))
  Figure { clause: @clause, topic, value, is_due, from, to }
}

fn Setting.page_limits(self) -> List<Figure> {
  var figures = List<Figure>(), done: Size = 0
  for at in 0..@words.size {
    (count, found) = page_count_at(@words, at) else continue
    if found.first < done or word_at(@words, found.first - 1) == "least" { continue }

    // The subject follows in "a two-page summary", and otherwise it's likelier to come first.
    after = @words[found.end..]
    topic = first_subject(@words[at..found.end])
      else (if word_at(@words, at) == "page" { first_subject(after.first_items(2)) } else { none })
      else last_subject(@words[done..found.first])
      else first_subject(after)
      else first_subject(@sentence_before)
      else @context.filter_map(words => last_subject(words)).first()
    figures.push(@figure(topic, :pages(count), found))
    done = found.end
  }

  figures
}

fn Setting.dates(self, is_day_first: Bool) -> List<Figure> {
  var found = List<(Day, Match)>()
  for at in 0..@words.size {
    if at < (found.last()?.1.end else 0) { continue }
    if date_at(@quote, @words, at, is_day_first) is some(date) { found.push(date) }
  }

  List.filled_by(found.size, index => {
    (day, span) = found[index]
    before = @words[(found.get(index - 1)?.1.end else 0)..span.first]
    topic: Text? = if sets_proposal_deadline(before) {
      proposal_deadline
    } else if found.size == 1 {
      @date_topic()
    } else {
      topic_in(before)
    }

    // With several dates in a clause, there's no telling which of them a time goes with.
    (minute, time) =
      (if found.size == 1 { @time() } else { none }) else return @figure(topic, :date(day), span)

    both = Match { first: min(span.first, time.first), end: max(span.end, time.end) }
    @figure(topic, :date(Day { ..day, minute }), both)
  })
}

fn Setting.date_topic(self) -> Text? {
  topic_in(@words) else try @context.filter_map(words => topic_in(words)).first()
}

fn topic_in(words: [Word]) -> Text? {
  if event_in(words) is some(event) { return event }
  subject = try first_subject(words)
  if subject == whole_proposal { none } else { subject }
}

fn Setting.time(self) -> (Int, Match)? {
  for at in 0..@words.size {
    if time_at(@words, at) is some(time) { return time }
  }

  none
}
