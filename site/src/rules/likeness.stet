// How alike two clauses are, by the words that they share.
import ../reading/words { words_of }

const filler: List<Text> = [
  "a", "an", "and", "are", "be", "by", "each", "for", "in", "is", "it", "its", "must", "of", "on",
  "or", "shall", "should", "that", "the", "this", "to", "will", "with",
]

// How far a reworded clause is looked for from where its neighbors put it.
pub const reach = 40

// A text that scores less than this isn't taken for a rewording of another.
const least_score = 45

// Where a new text stands beside an old one, and what that adds to their likeness. The same number
// is enough by itself, since a client may rewrite a numbered paragraph from end to end.
pub table Standing | worth: Int {
  elsewhere        | 0
  same_place       | 30
  same_number      | least_score
}

pub type Terms { words: Set<Text> }

pub fn Terms.new(text: Str) -> Terms {
  meaningful = words_of(text).filter(word => not filler.has(word.text))
  Terms { words: Set.of(meaningful.map(word => Text(word.text.trim_suffix("s")))) }
}

fn Terms.shared_with(self, other: Terms) -> Int {
  var shared = 0
  for word in @words {
    if other.words.has(word) { shared += 1 }
  }

  shared
}

// `shared` counts the words that both have.
pub data Comparison { shared: Int, score: Int }

pub fn Terms.compared_with(self, other: Terms, standing: Standing) -> Comparison {
  shared = @shared_with(other)
  likeness = 200 * shared / max(@words.size + other.words.size, 1)
  Comparison { shared, score: likeness + standing.worth }
}

pub fn Comparison.may_be_rewording(self) -> Bool { @score >= least_score }

// From 0, if they share no words, to 100, if they share all.
pub fn Terms.likeness(self, other: Terms) -> Int { @compared_with(other, :elsewhere).score }

// Whether one text may be a rewording of another, by their words alone.
pub fn are_alike(old: Str, new: Str) -> Bool {
  Terms(old).compared_with(Terms(new), :elsewhere).may_be_rewording()
}

expect Terms("Bids must be signed.").likeness(Terms("Each bid shall be signed")) == 100
expect Terms("Bids must be signed.").likeness(Terms("Bids must be sealed.")) == 50
expect Terms("").likeness(Terms("")) == 0

test "the nearer two texts stand, the fewer words they need to share" {
  signed = Terms("Bids must be signed in ink.")
  found = ["Bids must be signed.", "Bids go by post.", "We like boats."].map(text => {
    Standing.all.first_where(it => signed.compared_with(Terms(text), it).may_be_rewording())
  })

  expect found == [:elsewhere, :same_place, :same_number]
}
