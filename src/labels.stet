// A label is one part of a code: a number and perhaps a suffix, as in 7 or 7N. Labels sort by
// number and then by suffix, so 7 < 7G < 7N < 8 < 10.

// I and O are left out, since painted ones look like 1 and 0.
const letters = "ABCDEFGHJKLMNPQRSTUVWXYZ"
const letter_count = 24

// A position in `letters`.
type Letter = u8 where it < letter_count

// A suffix never ends in A, since nothing would fit between 7 and 7A. There's always room before
// 7B, for 7AN.
type Suffix = List<Letter> where it.last() != 0

pub type Label { number: Number, suffix: Suffix = [] }
type Number = Int where it >= 0

pub Label is Ordered

pub Label is Shown {
  fn text(self) -> Text {
    var text = "{@number}"
    for letter in @suffix { text.push_char(Char(letters[letter])) }
    text
  }
}

// This is below every label that a code can have. Those before 1 begin with 0, as in 0N.
pub const floor = Label { number: 0 }

// Each label has only one spelling, so 07 and 7n aren't read.
pub fn Label.read(text: Str) -> Label? {
  digit_count = text.bytes.find_where(byte => not byte.is_digit()) else text.size
  number = try Number.of(try text.bytes[..digit_count].to_int())
  var suffix = List<Letter>()
  for byte in text.bytes[digit_count..] { suffix.push(Letter(try letters.bytes.find(byte))) }

  label = Label { number, suffix: try Suffix.of(suffix) }
  if label > floor and "{label}" == text { label } else { none }
}

// Returns `count` labels in order, all above `low` and below `high`, and none of them taken.
pub fn fit(low: Label, high: Label?, count: Size, taken: Set<Label>) -> List<Label> {
  require is_below(low, high)
  claim result.size == count
  claim every label in result { low < label and not taken.has(label) }
  claim if high is some(limit) {
    every label in result { label < limit }
  }

  claim every at in 1..result.size { result[at - 1] < result[at] }

  if count == 0 { return [] }
  if high is not none {
    // Halving the gap keeps the suffixes short, and leaves room around each of them.
    middle = free_between(low, high, taken)
    before = fit(low, middle, count / 2, taken)
    return before + [middle] + fit(middle, high, count - count / 2 - 1, taken)
  }

  var labels = List<Label>()
  for _ in 0..count {
    labels.push(free_between(labels.last() else low, none, taken))
  }

  labels
}

// A limit of none is above every label.
pub fn is_below(label: Label, high: Label?) -> Bool {
  if high is some(limit) { label < limit } else { true }
}

fn free_between(low: Label, high: Label?, taken: Set<Label>) -> Label {
  require is_below(low, high)
  claim low < result and is_below(result, high) and not taken.has(result)

  var label = between(low, high)
  while taken.has(label) { label = between(label, high) }
  label
}

// Returns a whole number if one fits, and otherwise adds a suffix to `low`'s.
fn between(low: Label, high: Label?) -> Label {
  require is_below(low, high)
  claim low < result and is_below(result, high)

  if high is some(limit) {
    gap = limit.number - low.number
    if gap == 0 {
      return Label { ..low, suffix: suffix_between(low.suffix, limit.suffix) }
    }

    if gap > 2 { return Label { number: low.number + gap / 2 } }
  }

  if low.number < Int.max_value() {
    next = Label { number: low.number + 1 }
    if is_below(next, high) { return next }
  }

  Label { ..low, suffix: suffix_between(low.suffix, none) }
}

// Treats suffixes as fractions in base 24, and finds a short one near the middle.
fn suffix_between(low: [Letter], high: [Letter]?) -> Suffix {
  require high is none or high is some(ceiling) and low < ceiling and ceiling.last() != 0
  claim low < result
  claim if high is some(ceiling) { result < ceiling }

  below = low.first() else 0
  above = if high is some(ceiling) { ceiling[0] } else { letter_count }
  if above - below > 1 { return [(below + above) / 2] }

  low_rest = low[min(1, low.size)..]
  high_rest: [Letter]? = if high is some(ceiling) and above == below { ceiling[1..] } else { none }
  [below] + suffix_between(low_rest, high_rest)
}
