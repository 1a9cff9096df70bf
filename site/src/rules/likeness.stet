// How alike two clauses are, by the words that they share.
import ../reading/words { words_of }

const filler: List<Text> = [
  "a", "an", "and", "are", "be", "by", "each", "for", "in", "is", "it", "its", "must", "of", "on",
  "or", "shall", "should", "that", "the", "this", "to", "will", "with",
]

pub type Terms { words: Set<Text> }

pub fn Terms.new(text: Str) -> Terms {
  meaningful = words_of(text).filter(word => not filler.has(word.text))
  Terms { words: Set.of(meaningful.map(word => Text(word.text.trim_suffix("s")))) }
}

// From 0, if they share no words, to 100, if they share all.
pub fn Terms.likeness(self, other: Terms) -> Int {
  var shared = 0
  for word in @words {
    if other.words.has(word) { shared += 1 }
  }

  200 * shared / max(@words.size + other.words.size, 1)
}

expect Terms("Bids must be signed.").likeness(Terms("Each bid shall be signed")) == 100
expect Terms("Bids must be signed.").likeness(Terms("Bids must be sealed.")) == 50
expect Terms("").likeness(Terms("")) == 0
