// How alike two clauses are, by the words that they share.
import ../reading/words { words_of }

const filler: List<Text> = [
  "a", "an", "and", "are", "be", "by", "each", "for", "in", "is", "it", "its", "must", "of", "on",
  "or", "shall", "should", "that", "the", "this", "to", "will", "with",
]

// How far a reworded clause is looked for from where its neighbors put it.
pub const reach = 40

pub const least_likeness = 45

// Standing at the same number counts for this much likeness.
pub const same_place_bonus = 30

pub type Terms { words: Set<Text> }

pub fn Terms.new(text: Str) -> Terms {
  meaningful = words_of(text).filter(word => not filler.has(word.text))
  Terms { words: Set.of(meaningful.map(word => Text(word.text.trim_suffix("s")))) }
}

pub fn Terms.shared_with(self, other: Terms) -> Int {
  var shared = 0
  for word in @words {
    if other.words.has(word) { shared += 1 }
  }

  shared
}

// From 0, if they share no words, to 100, if they share all.
pub fn Terms.likeness(self, other: Terms) -> Int {
  200 * @shared_with(other) / max(@words.size + other.words.size, 1)
}

expect Terms("Bids must be signed.").likeness(Terms("Each bid shall be signed")) == 100
expect Terms("Bids must be signed.").likeness(Terms("Bids must be sealed.")) == 50
expect Terms("").likeness(Terms("")) == 0
