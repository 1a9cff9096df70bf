import ../reading/cues { signals_in }
import ../testing/bids { read }
import ../testing/requests { Scrap, text_from }
import ./document { on_one_line }

test "the pieces of any quote are the whole of it, and without its page breaks are its words" (
  before: List<Scrap>,
  after: List<Scrap>,
) {
  document = read("{text_from(before)} résumés shall\nPage 1 of 2\nnot {text_from(after)}")
  for index in 0..document.size() {
    unbroken = document.unbroken_quote(index)
    marked = signals_in(unbroken).map(it => Span { from: it.from, to: it.to })
    pieces = pieces_of(document, index, marked, 0)
    expect pieces.map(it => it.text).join("") == document.quote(index)
    expect on_one_line(pieces.filter(it => it.look != :page_break).map(it => it.text).join(""))
      == on_one_line(unbroken)
  }
}

test "a line break that would be drawn as a box is a piece of its own" {
  pieces = pieces_of(read("Send a\u{b}plan and a\u{85}map, or a\u{2028}fee."), 0, [], 0)
  expect pieces.filter(it => it.look == :line_break).map(it => it.text) == ["\u{b}", "\u{85}"]
}
