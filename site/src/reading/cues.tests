fn flagged(text: Str) -> List<Text> { signals_in(text).map(it => Text(text[it.from..it.to])) }

expect cue_of("The Offeror SHALL sign it.") == :mandatory
expect cue_of("Late bids will not be\nconsidered.") == :mandatory
expect cue_of("Describe your approach.") == :mandatory
expect cue_of("For each project, provide a contact.") == :mandatory
expect cue_of("Experience is worth 20 points.") == :scored
expect cue_of("Firms should be local.") == :expected
expect cue_of("How will you manage risk?") == :expected
expect cue_of("Bids close May 3.") == :expected and cue_of("Work plan\t5 pages") == :expected

test "the strongest cue wins, wherever it stands" {
  expect cue_of("Plans should be brief, are scored, and must be signed.") == :mandatory
  expect cue_of("Plans should be brief, and are scored.") == :scored
}

test "words that only look like cues are passed over" {
  expect cue_of("The shallow harbor smells of mustard.") is none
  expect cue_of("Boats include but are not limited to ferries.") is none
  expect cue_of("List of figures") is none
  expect cue_of("") is none
}

expect flagged("Résumés shall not exceed two pages, and should be new.") == ["shall not", "should"]

test "a sentence with shall or must is always mandatory" (before: Text, after: Text) {
  expect cue_of("{before} shall {after}") == :mandatory
  expect cue_of("{before} Must {after}") == :mandatory
}
