// The ways that a document counts: 1, 2, 3, or a, b, c, or i, ii, iii, in either case.

pub type Series = arabic | lower_letter | upper_letter | lower_roman | upper_roman

const roman_units: List<Text> = ["", "i", "ii", "iii", "iv", "v", "vi", "vii", "viii", "ix"]

fn roman_position(label: Str) -> Int? {
  var rest = label, tens = 0
  while rest.strip_prefix("x") is some(shorter) {
    rest = shorter
    tens += 1
  }

  try roman_units.find_where(it => it == rest) + tens * 10
}

fn Series.position(self, label: Str) -> Int? {
  first = try label.get(0)
  match self {
    :arabic if label.size <= 3 => label.parse_digits(10)
    :lower_letter if label.size == 1 and first is 'a'..='z' => Int(first - 'a') + 1
    :lower_letter if label.size == 2 and first is 'a'..='z' and label[1] == first =>
      Int(first - 'a') + 27
    :upper_letter if label.size == 1 and first is 'A'..='Z' => Int(first - 'A') + 1
    :lower_roman => roman_position(label)
    :upper_roman if label == label.upper_ascii() => roman_position(label.lower_ascii())
    else => none
  }
}

// The likeliest series for a label. By itself, "i" is more often the first than the ninth.
pub fn series_of(label: Str) -> Series? {
  fitting = Series.all.filter(series => series.position(label) is not none)
  try fitting.min_by(series => series.position(label) else 0)
}

// How far a label counts in its likeliest series.
pub fn position_of(label: Str) -> Int? { try (try series_of(label)).position(label) }

pub fn starts_series(label: Str) -> Bool { Series.all.any(it => it.position(label) == 1) }

// Whether two labels count as far, as "III" and "3" do.
pub fn count_alike(a: Str, b: Str) -> Bool {
  series_of(a)?.position(a) == series_of(b)?.position(b)
}

pub fn follows(label: Str, previous: Str) -> Bool {
  Series.all.any(it => it.position(previous) is some(before) and it.position(label) == before + 1)
}

// How far on from `previous` a label is, or none if it doesn't come after it.
pub fn steps_between(previous: Str, label: Str) -> Int? {
  steps = Series.all.filter_map(it => try it.position(label) - try it.position(previous))
  try steps.filter(it => it > 0).min()
}

// Whether a number such as 1.2 is inside an item's.
pub fn extends(number: [Text], item: [Text]) -> Bool {
  number.size > item.size and number.starts_with(item)
}

// Whether an inner item could have this number straight after `latest`, as 1.1.1 or 1.2 after 1.1.
pub fn comes_next(number: [Text], latest: [Text]) -> Bool {
  (last, outer) = (number[number.size - 1], number[..number.size - 1])
  latest.starts_with(outer)
    and if latest.get(outer.size) is some(before) {
      follows(last, before)
    } else {
      starts_series(last)
    }
}

expect steps_between("2", "5") == 3 and steps_between("5", "2") is none
expect follows("10", "9") and follows("b", "a") and follows("X", "IX") and follows("xi", "x")
expect follows("i", "h") and follows("ii", "i") and follows("j", "i")
expect not follows("c", "a") and not follows("B", "a")
expect series_of("i") == :lower_roman and series_of("C") == :upper_letter
expect series_of("2027") is none and series_of("of") is none and series_of("") is none
expect comes_next(["1", "1"], ["1"]) and comes_next(["1", "2"], ["1", "1", "4"])
expect not comes_next(["4", "3"], ["4"]) and not comes_next(["2", "1"], ["1"])
