// However an attachment's label is written, its heading begins it and a citation finds it.
import ../rules/checklist { checklist }
import ../testing/bids { cited_wordings, entry_sections, met, open_wordings, reissued }

test "Exhibit A-1 is a section, and an amendment to it reopens what cites it" {
  bid = met("1.1 You must sign Exhibit A-1.\n\nEXHIBIT A-1 – PRICES\nState a price.")
  expect checklist(bid.review).map(it => it.section) == ["1.1", "Exhibit A-1 PRICES"]
  expect open_wordings(reissued(bid, "a price", "a fee").review)
    == ["You must sign Exhibit A-1.", "State a fee."]
}

// The ways to write an attachment's label, with # for its letter and @ for its number.
table Label | text: Str | shown: Str {
  letter    | "#"       | "#"
  quoted    | "\"#\""   | "#"
  curly     | "“#”"     | "#"
  hyphened  | "A-@"     | "A-@"
  number    | "@"       | "@"
  number_no | "No. @"   | "@"
  hashed    | "%@"      | "@"
}

const partings: List<Text> = [" – ", " ", ": ", ". ", "—", "–", "-", ":", "\t"]

type Parting = Int where 0 <= it < partings.size

fn filled(label: Str, at: Int) -> Text {
  label.replace("#", ["A", "B"][at]).replace("@", "{at + 1}").replace("%", "#")
}

test "any attachment has its own section and is found, however it's headed and cited" (
  headed: Label,
  citing: Label,
  parting: Parting,
) {
  (keyword, at) = (each("EXHIBIT", "Exhibit"), each(0, 1))
  label = if citing.shown == headed.shown { citing } else { headed }
  headings =
    [0, 1].map(it => "{keyword} {filled(headed.text, it)}{partings[parting]}Terms\nSend form {it}.")
  source = "1.1 Sign Exhibit {filled(label.text, at)} in ink.\n\n{headings.join("\n\n")}"
  expect entry_sections(source)
    == ["1.1"] + [0, 1].map(it => "Exhibit {filled(headed.shown, it)} Terms")
  expect cited_wordings(source, "Sign")[1..] == ["Send form {at}."]
}

test "so has any section, whatever parts its number from its title" (parting: Parting) {
  expect entry_sections("1.1 Sign it.\nSection 2{partings[parting]}Fees\nSend it.")
    == ["1.1", "2 Fees"]
  expect entry_sections("1.1 Sign it.\n1.2: Fees\nSend it.") == ["1.1", "1.2 Fees"]
}

test "Exhibit A takes in Exhibit A-1, and stands for it if there's no such heading" {
  expect cited_wordings("1.1 Sign Exhibit A.\nExhibit A-1\nWe pay.", "Sign").has("We pay.")
  expect cited_wordings("1.1 Sign Exhibit A-1.\nExhibit A\nWe pay.", "Sign").has("We pay.")
}
