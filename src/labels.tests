import ./samples { label }

fn fitted(low: Str, high: Str, count: Size, taken: Str = "") -> Text {
  labels =
    fit(Label.read(low) else floor, Label.read(high), count, Set.of(taken.words().map(label)))
  labels.map(each_label => "{each_label}").join(" ")
}

expect label("7") < label("7AN") < label("7G") < label("7N") < label("8") < label("10")
expect Label.read(each("", "0", "07", "+7", "7n", "7A", "7I", "N", "7N1", "9".repeat(20))) is none

test "a label reads back" (original: Label) {
  expect original == floor or Label.read("{original}") == original
}

// The claims compare labels as values, but a walker compares what's painted.
test "labels sort as their painted numbers and letters do" (
  a: Label,
  b: Label,
  is_same_number: Bool,
) {
  other = if is_same_number { Label { ..b, number: a.number } } else { b }
  expect (a < other) == (as_painted(a) < as_painted(other))
}

fn as_painted(original: Label) -> (Int, Text) {
  text = "{original}"
  digit_count = text.bytes.count(byte => byte.is_digit())
  (text[..digit_count].to_int() else panic("{text} begins with a number"), text[digit_count..])
}

test "numbers go on past the last, and skip those that are taken" {
  expect fitted("", "", 3) == "1 2 3"
  expect fitted("4N", "", 3, taken: "5 7") == "6 8 9"
}

test "suffixes are spread over a gap" {
  expect fitted("1", "2", 1) == "1N"
  expect fitted("1", "2", 3) == "1G 1N 1U"
  expect fitted("", "1", 1) == "0N"
  expect fitted("1", "1B", 1) == "1AN"
  expect fitted("1Z", "2", 1) == "1ZN"
  expect fitted("1", "3", 1, taken: "2 2N") == "2U"
}

test "a free number is used before a suffix" {
  expect fitted("1", "5", 3) == "2 3 4"
  expect fitted("1N", "2N", 1) == "2"
}

expect fitted("{Int.max_value()}", "", 1) == "{Int.max_value()}N"

test "a crowded gap still gets short suffixes" {
  expect fitted("1", "2", 1000).words().all(word => word.size <= 4)
}

test "fitted labels are free and in order" (a: Label, b: Label, count: u8, is_last: Bool) {
  low = if a < b { a } else { b }
  high: Label? = if is_last or a == b { none } else if a < b { b } else { a }
  taken = Set.of(fit(low, high, 9, Set()))
  labels = fit(low, high, count, taken)
  expect labels.size == count and not labels.any(each_label => taken.has(each_label))

  var walked = [low] + labels
  if high is some(limit) { walked.push(limit) }
  for at in 1..walked.size { expect walked[at - 1] < walked[at] }
}
