// A label is one part of a code: a number and perhaps a suffix, as in 7 or 7N. Labels sort by
// number and then by suffix, so 7 < 7G < 7N < 8 < 10.

// I and O are left out, since painted ones look like 1 and 0.
const letters = "ABCDEFGHJKLMNPQRSTUVWXYZ"
const letter_count = 24

// A position in `letters`.
type Letter = u8 where it < letter_count

// A suffix never ends in A, since nothing would fit between 7 and 7A. There's always room before
// 7B, for 7AN.
type Suffix = List<Letter> where it.last() != 0

pub type Label { number: Number, suffix: Suffix = [] }
type Number = Int where it >= 0

pub Label is Ordered

pub Label is Shown {
  fn text(self) -> Text {
    var text = "{@number}"
    for letter in @suffix { text.push_char(Char(letters[letter])) }
    text
  }
}

// This is below every label that a code can have. Those before 1 begin with 0, as in 0N.
pub const floor = Label { number: 0 }

// Each label has only one spelling, so 07 and 7n aren't read.
pub fn Label.read(text: Str) -> Label? {
  digit_count = text.bytes.find_where(byte => not byte.is_digit()) else text.size
  number = try Number.of(try text.bytes[..digit_count].to_int())
  var suffix = List<Letter>()
  for byte in text.bytes[digit_count..] { suffix.push(Letter(try letters.bytes.find(byte))) }

  label = Label { number, suffix: try Suffix.of(suffix) }
  if label > floor and "{label}" == text { label } else { none }
}

// Returns `count` labels in order, all above `low` and below `high`, and none of them taken.
pub fn fit(low: Label, high: Label?, count: Size, is_taken: fn(Label) -> Bool) -> List<Label> {
  require high is none or high is some(limit) and low < limit

  if count == 0 { return [] }
  if high is some(limit) {
    // Halving the gap keeps the suffixes short, and leaves room around each of them.
    middle = free_between(low, limit, is_taken)
    before = fit(low, middle, count / 2, is_taken)
    return before + [middle] + fit(middle, limit, count - count / 2 - 1, is_taken)
  }

  var labels = List<Label>(), last = copy low
  for _ in 0..count {
    last = free_between(last, none, is_taken)
    labels.push(last)
  }

  labels
}

fn free_between(low: Label, high: Label?, is_taken: fn(Label) -> Bool) -> Label {
  var label = between(low, high)
  while is_taken(label) { label = between(label, high) }
  label
}

// Returns a whole number if one fits, and otherwise adds a suffix to `low`'s.
fn between(low: Label, high: Label?) -> Label {
  require high is none or high is some(limit) and low < limit

  if high is some(limit) and limit.number == low.number {
    return Label { number: low.number, suffix: suffix_between(low.suffix, limit.suffix) }
  }

  if high is some(limit) and limit.number - low.number > 2 {
    return Label { number: low.number + (limit.number - low.number) / 2 }
  }

  if low.number < Int.max_value() {
    next = Label { number: low.number + 1 }
    if high is none or high is some(limit) and next < limit { return next }
  }

  Label { number: low.number, suffix: suffix_between(low.suffix, none) }
}

// Treats suffixes as fractions in base 24, and finds a short one near the middle.
fn suffix_between(low: Suffix, high: Suffix?) -> Suffix {
  var suffix = List<Letter>(), limit = high
  loop {
    below = low.get(suffix.size) else 0
    above = if limit is some(ceiling) { ceiling[suffix.size] } else { letter_count }
    if above - below > 1 {
      suffix.push((below + above) / 2)
      return suffix
    }

    suffix.push(below)
    if below < above { limit = none }
  }
}
