import ./revisions { Refusal }
import ./samples {
  close, code, put_door, put_path, register_text, sample_map, sample_register, scope,
}

fn rerouted(map: PathMap, words: Str, approved: Str = "") -> Rerouted {
  given = Set.of(words.words().map(scope))
  revise(map, sample_register(), approved.words().map(code), given)
}

fn Rerouted.retired(self) -> Text {
  register = @revision.register
  register.sorted_codes()
    .filter(sign => not register.is_active(sign))
    .map(sign => "{sign}")
    .join(" ")
}

fn holds(pairs: [(Text, Hold)]) -> Map<Code, Hold> {
  Map.of(pairs, ((text, hold)) => (code(text), hold))
}

fn without_market_lane() -> PathMap {
  var map = sample_map()
  close(edit map, "Market Lane")
  map
}

test "a door that can't be reached keeps its code, and the branches that lead to it" {
  result = rerouted(without_market_lane(), "KB")
  expect result.retired() == "KB-1-1 KB-1-1/1"
  expect result.revision.waiting.is_empty()
  expect result.kept == Map.of(
    ["KB-1/1", "KB-1/2", "KB-1-2/1"],
    text => (code(text), Hold.would_wait(:no_open_route)),
  )
}

test "rerouting signs that work does nothing" {
  result = rerouted(without_market_lane(), "RW")
  expect result.revision.register.entries == sample_register().entries and result.kept == holds([])
}

test "rerouting a door leaves its branch" {
  expect rerouted(without_market_lane(), "KB-1-1/1").retired() == "KB-1-1/1"
}

test "a sign that's kept holds up another door, whose sign holds up a third" {
  var map = sample_map()
  _ = map.doors.swap_remove("Faraji")
  put_door(edit map, "Chebet", "Clinic Path", 3)
  put_door(edit map, "Baraka", "Pump Alley", 3)
  result = rerouted(map, "KB")
  expect result.retired() == ""
  expect result.kept == holds([
    ("KB-1-2/1", :off_the_map),
    ("KB-1-1/1", :would_wait(:next_to_unplaced(code("KB-1-2/1")))),
    ("KB-1/2", :would_wait(:next_to_unplaced(code("KB-1-1/1")))),
  ])

  // An approved code is never kept, so it holds nothing up.
  expect rerouted(map, "KB", approved: "KB-1-2/1").retired() == "KB-1/2 KB-1-1/1 KB-1-2/1"
}

test "doors that have changed places don't hold each other up" {
  var map = sample_map()
  put_door(edit map, "Chebet", "Clinic Path", 3)
  put_door(edit map, "Faraji", "Pump Alley", 3)
  expect rerouted(map, "KB").retired() == "KB-1-1/1 KB-1-2/1"
}

test "the reason is the wait that first held the door up" {
  var map = sample_map()
  _ = map.doors.swap_remove("Amina")
  _ = map.doors.swap_remove("Baraka")
  put_door(edit map, "Chebet", "Market Lane", 3)

  // Amina's lower code is kept too, but the first round takes it to be retired.
  expect rerouted(map, "KB-1/1 KB-1-1").kept == holds([
    ("KB-1/1", :off_the_map),
    ("KB-1-1/1", :would_wait(:next_to_unplaced(code("KB-1/2")))),
  ])
}

test "a closed branch that's kept can be out of order with a working one" {
  var map = sample_map()
  put_path(edit map, "Market Lane", [("bus stop", 0), ("clinic", 20), ("well", 30), ("pump", 40)])
  put_path(edit map, "Well Way", [("well", 0)])
  close(edit map, "Clinic Path")
  put_door(edit map, "Amina", "Well Way", 3)
  expect rerouted(map, "KB").kept == holds([
    ("KB-1-2/1", :would_wait(:no_open_route)),
    ("KB-1/1", :would_wait(:between_reversed(code("KB-1-2"), code("KB-1-1")))),
  ])
}

test "a branch that's kept can move a new sign into the gap of one that was kept earlier" {
  var map = sample_map()
  for door in ["Baraka", "Chebet"] { _ = map.doors.swap_remove(door) }
  put_path(edit map, "Market Lane", [("bus stop", 0), ("well", 60), ("clinic", 90)])
  for path in ["Well Way", "Goat Track"] { put_path(edit map, path, [("well", 0)]) }
  close(edit map, "Clinic Path")
  put_door(edit map, "Faraji", "Market Lane", 3)
  put_door(edit map, "Amina", "Goat Track", 3)

  // Goat Track is level with KB-1-3, and goes after it until KB-1-2 is kept for Faraji.
  previous = Register.read(register_text + "KB-1-3,active,,Well Way,well,up\n")
  expect revise(map, previous, [], Set.of([Scope.entrance("KB")])).kept.get(code("KB-1/1"))
    == :would_wait(:next_to_unplaced(code("KB-1-1")))
}

test "an approval beside a rerouting is refused for the usual reasons" {
  map = without_market_lane()
  expect rerouted(map, "KB", approved: "KB-9") fails Refusal.unknown_code(_)
  expect rerouted(map, "KB", approved: "KB-1/1") fails Refusal.door_left_without(
    _,
    "Amina",
    :no_open_route,
  )
  expect rerouted(map, "KB", approved: "KB-1-2") fails Refusal.branch_in_use(_, _)
  expect rerouted(map, "KB-1-1/1", approved: "KB-1-1").retired() == "KB-1-1 KB-1-1/1"
}

test "an approved branch holds nothing up, even if it's refused for a door that's kept" {
  var map = sample_map()
  _ = map.doors.swap_remove("Faraji")
  put_path(edit map, "Market Lane", [("bus stop", 0), ("pump", 40), ("well", 60)])
  put_path(edit map, "Well Way", [("well", 0)])
  put_door(edit map, "Juma", "Well Way", 3)
  previous =
    Register.read(register_text.replace("KB-1-2/1,", "KB-1-2/0N,active,Juma,,,\nKB-1-2/1,"))
  _ = revise(map, previous, [code("KB-1-2")], Set.of([
    Scope.entrance("KB"),
  ])) catch Refusal(refusal) {
    expect refusal == :branch_in_use(code("KB-1-2"), user: code("KB-1-2/1"))
    return
  }

  panic("Faraji's code still uses the branch")
}
