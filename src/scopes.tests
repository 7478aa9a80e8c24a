import ./samples { close, register_text, sample_map, scope }

// Market Lane is closed, and KB-1N and KB-10 are more signs for it.
fn covered(words: Str) -> Text {
  var map = sample_map()
  close(edit map, "Market Lane")
  register = Register.read(
    register_text + """
      KB-1N,active,,Market Lane,bus stop,up
      KB-10,active,,Market Lane,bus stop,up
      KB-1/3,retired,Amina,,,
      OLD-1,retired,,Market Lane,bus stop,up
      """
  )
  given = Set.of(words.words().map(scope))
  signs = covered_signs(map, register, given)
  register.sorted_codes().filter(code => signs.has(code)).map(code => "{code}").join(" ")
}

test "a scope covers the misleading signs at it and beyond it" {
  behind_lane = "KB-1 KB-1/1 KB-1/2 KB-1-1 KB-1-1/1 KB-1-2 KB-1-2/1"
  expect covered("KB") == "{behind_lane} KB-1N KB-10"
  expect covered("KB-1") == behind_lane
  expect covered("KB-1-2") == "KB-1-2 KB-1-2/1"
  expect covered("KB-1/1") == "KB-1/1"
  expect covered("KB-10 KB-1-1/1 KB-1-1 KB-10") == "KB-1-1 KB-1-1/1 KB-10"
}

// These are working signs, and retired ones.
expect covered(each("RW", "RW-1", "RW-1/1", "KB-1/3", "OLD", "OLD-1")) == ""

expect covered("KB {each("K", "KB1", "KB-2", "KB-1/4")}") fails UnknownScope { .. }
expect Scope.read(each("", "kb", "KB-", "KB/1", "1")) is none
