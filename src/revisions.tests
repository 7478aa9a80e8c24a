import ./samples { close, code, door_codes, put_door, register_text, sample_map, sample_register }

fn revised(map: PathMap, approved: Str, previous: Register = sample_register()) -> Register {
  revise(map, previous, approved.words().map(code)).register
}

fn code_of(register: Register, door: Str) -> Text {
  "{door_codes(register).get(door) else return "none"}"
}

expect revised(sample_map(), "").to_csv() == register_text

test "a misleading code stays until the mapper approves a change" {
  var map = sample_map()
  close(edit map, "Market Lane")
  expect revised(map, "").to_csv() == register_text

  register = revised(map, "KB-1-1/1")
  expect code_of(register, "Chebet") == "RW-1-1/1"
  expect register.entry(code("KB-1-1/1")).status == :retired

  // The path opens again, and the same approval is given twice.
  expect revised(sample_map(), "KB-1-1/1", register).to_csv() == register.to_csv()
}

test "a door that leaves the map keeps its code until the mapper approves" {
  var map = sample_map()
  _ = map.doors.swap_remove("Baraka")
  expect code_of(revised(map, ""), "Baraka") == "KB-1/2"

  register = revised(map, "KB-1/2")
  expect code_of(register, "Baraka") == "none"

  // Not even the same door gets the retired code back.
  expect code_of(revised(sample_map(), "", register), "Baraka") == "KB-1/3"
}

test "a branch is retired only along with all that's on it" {
  expect revised(sample_map(), "KB-1-1") fails Refusal.branch_in_use(_, _)
  expect code_of(revised(sample_map(), "KB-1-1 KB-1-1/1"), "Chebet") == "KB-1-1N/1"
}

test "an approval never leaves a door without a code" {
  var map = sample_map()
  close(edit map, "Clinic Path")
  expect revised(map, "KB-1-2/1") fails Refusal.door_left_without(_, "Faraji", :no_open_route)
}

test "approving a moved door puts its path back in order" {
  var map = sample_map()
  put_door(edit map, "Amina", "Market Lane", 30)
  put_door(edit map, "Gathoni", "Market Lane", 25)
  register = revised(map, "KB-1/1")
  expect code_of(register, "Gathoni") == "KB-1/3" and code_of(register, "Amina") == "KB-1/4"
}

expect revised(sample_map(), "KB-9/9") fails Refusal.unknown_code(_)
