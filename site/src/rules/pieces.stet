// Cuts a quote into the pieces that are drawn differently. Together they're the quote, exactly.
import unicode
import ./document { Document, Span }

pub type Look = plain | marker | marked | page_break | line_break

pub data Piece { look: Look, text: Text }

// `marked` are bytes of the quote. A page break in the middle of them isn't marked.
pub fn pieces_of(
  document: Document,
  index: Size,
  marked: [Span],
  marker_size: Size,
) -> List<Piece> {
  claim result.map(it => it.text).join("") == document.quote(index)

  (quote, quoted) = (document.quote(index), document.quoted(index))
  breaks = document.clauses[index].page_breaks
    .filter(it => quoted.from <= it.from and it.to <= quoted.to)
    .map(it => Span { from: it.from - quoted.from, to: it.to - quoted.from })
  boxes = boxed_line_breaks(quote)
  var cuts: List<Size> = [marker_size, quote.size]
  for span in breaks + marked + boxes { cuts.append([span.from, span.to]) }

  var pieces = List<Piece>(), from: Size = 0
  for to in cuts.sorted() {
    invariant from <= quote.size and pieces.map(it => it.text).join("") == quote[..from]

    if to == from { continue }
    look: Look = if boxes.any(it => it.from == from) {
      :line_break
    } else if breaks.any(it => it.from <= from < it.to) {
      :page_break
    } else if marked.any(it => it.from <= from < it.to) {
      :marked
    } else if from < marker_size {
      :marker
    } else {
      :plain
    }

    pieces.push(Piece { look, text: quote[from..to] })
    from = to
  }

  pieces
}

// A browser draws these two line breaks as boxes, and the others as spaces.
fn boxed_line_breaks(text: Str) -> List<Span> {
  var spans = List<Span>()
  for (from, char) in unicode.char_indices(text) {
    if char is '\u{b}' | '\u{85}' { spans.push(Span { from, to: from + "{char}".size }) }
  }

  spans
}
