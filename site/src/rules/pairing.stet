// The pairs of an old and a new clause that matching has made so far. The first pair that a clause
// is offered stands, so the surest guesses have to come first.

pub type Pairing {
  pub readonly origins: List<Size?>,
  pub readonly is_taken: List<Bool>,
  // The new clauses whose pairs aren't sure.
  pub in_doubt: Set<Size> = Set(),
}
  claim every origin in @origins {
    if origin is some(from) { @is_taken.get(from) == true }
  }
  claim are_distinct(@origins)

pub spec fn are_distinct(origins: [Size?]) -> Bool {
  every later in 0..origins.size {
    every earlier in 0..later { origins[later] is none or origins[earlier] != origins[later] }
  }
}

pub fn Pairing.new(old_count: Size, new_count: Size) -> Pairing {
  Pairing { origins: List.filled(new_count, none), is_taken: List.filled(old_count, false) }
}

pub fn Pairing.pair(edit self, before: Size, after: Size) {
  if @is_taken[before] or @origins[after] is not none { return }
  @origins[after] = before
  @is_taken[before] = true
}
