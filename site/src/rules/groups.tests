import ../testing/bids { read }
import ./conflicts { conflicts_in }

test "a thing's dates and its page limits are dismissed apart, and three pairs aren't a group" {
  dates = List.filled_by(4, at => "The final report is due May {at + 1}.")
  limits = List.filled_by(4, at => "The final report must fit {at + 1} pages.")
  document = read((dates + limits).join("\n"))
  conflicts = conflicts_in(document)
  var rulings = Map<Text, Ruling>()
  rulings[conflicts[0].id] = :first_governs
  expect large_groups(conflicts, rulings).map(it => (it.subject, it.count))
    == [("final report", 5), ("page limit for the final report", 6)]
  dismiss_group(edit rulings, conflicts, "final report")
  expect rulings.values() == [Ruling.first_governs] + List.filled(5, Ruling.no_conflict)
  for it in conflicts[6..8] { rulings[it.id] = :ask }
  expect large_groups(conflicts, rulings).map(it => it.count) == [4]
  rulings[conflicts[8].id] = :ask
  expect large_groups(conflicts, rulings) == []
}
