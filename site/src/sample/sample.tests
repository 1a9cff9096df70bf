import unicode/wrapping
import ../rules/notices { plan_for }
import ../testing/bids { open_wordings, read, shape }

// The sample with a verdict on every sentence and item.
fn finished() -> Bid {
  var bid = sample_bid()
  for index in 0..bid.review.size() {
    role = bid.review.document.clauses[index].role
    if role is :sentence | :item { expect bid.review.decide(index, :mandatory) }
  }

  bid
}

test "one new word in any sentence reopens it and those that depend on it, and no others" {
  set_time_limit(2m)
  bid = finished()
  document = bid.review.document
  for index, clause in document.clauses {
    if clause.role is not :sentence | :item { continue }
    quote = document.quote(index)
    at = clause.start + (quote.bytes.find_last(' ') else panic("it has two words"))
    review = bid.amended(read("{request[..at]} quite{request[at..]}")).review
    for other, it in document.clauses {
      cites = (it.lead_ins + [other]).any(citing => {
        document.clauses[citing].citations.any(citation => citation.targets.has(index))
      })

      expect review.is_open(other) == (other == index or it.lead_ins.has(index) or cites)
    }
  }
}

test "a copy from a PDF, with other line breaks, reopens nothing" {
  width = each(68.0, 75.0, 90.0)
  rows = request.lines().flat_map(line => {
    if line.is_blank() {
      [""]
    } else {
      wrapping.at_spaces(line, width, word => F64(word.char_count()))
    }
  })

  expect open_wordings(finished().amended(read(rows.join("\r\n"))).review) == []
}

test "deleting any one of its sections or items leaves every other clause where it was" {
  set_time_limit(2m)
  before = sample_bid().review.document
  for number in Set.of(before.clauses.map(it => it.place.number())) {
    if number.is_empty() { continue }
    name = if number.has(' ') { number.replace(", ", ", Section ") } else { "Section {number}" }
    plan = plan_for(request, "Delete {name}.", [])
    expect plan.steps.map(it => it.is_applied()) == [true]
    expect shape(plan.request) == shape(request).filter(line => {
      not [" ", "(", ".", ","].any(it => line.starts_with("{number}{it}"))
    })
  }
}
