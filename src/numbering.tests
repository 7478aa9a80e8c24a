import ./maps { Footpath }
import ./samples { close, code, put_door, put_path, register_text, sample_map, sample_register }

fn numbered(map: PathMap, register: Register = sample_register()) -> Numbering {
  number(map, register, walks.misleading_signs(map, register))
}

fn Numbering.summary(self) -> Text {
  @issued
    .sorted_by(item => item.0.sort_key())
    .map(((issued, place)) => match place {
      :door(door) => "{issued} {door}"
      :branch(branch) => "{issued} {branch.path}"
    })
    .join(", ")
}

// Adds a dead end off Market Lane.
fn add_lane(edit map: PathMap, at: Metres) {
  edit market = map.paths.get("Market Lane") else panic("it's in the sample")
  market.junctions["kiosk"] = at
  map.paths["New Lane"] = Footpath { junctions: Map.of_pairs([("kiosk", 0)]) }
}

expect numbered(sample_map()) == Numbering {}

test "a first numbering is the old writer's" {
  issued = numbered(sample_map(), Register.empty()).issued
  expect issued.size == sample_register().entries.size
  for (issued_code, place) in issued { expect sample_register().entry(issued_code).place == place }
}

test "new doors fit before, between and after the painted ones" {
  var map = sample_map()
  put_door(edit map, "Gathoni", "Market Lane", 80)
  put_door(edit map, "Hamisi", "Market Lane", 15)
  put_door(edit map, "Imani", "Market Lane", 2)
  put_door(edit map, "Juma", "River Walk", 30)
  expect numbered(map).summary() == "KB-1/0N Imani, KB-1/1N Hamisi, KB-1/3 Gathoni, RW-1/1N Juma"
}

test "a new branch gets a sign once there's a door to reach, and fits between the others" {
  var map = sample_map()
  add_lane(edit map, 60)
  expect numbered(map).summary() == ""

  put_door(edit map, "Gathoni", "New Lane", 4)
  close(edit map, "Clinic Path")  // Its sign still stands, and it may open again.
  expect numbered(map).summary() == "KB-1-1N New Lane, KB-1-1N/1 Gathoni"
}

test "a new door beyond a closed path gets a detour, or else waits" {
  var map = sample_map()
  close(edit map, "Market Lane")
  put_door(edit map, "Gathoni", "Pump Alley", 20)
  put_door(edit map, "Hamisi", "Clinic Path", 20)
  expect numbered(map).summary() == "RW-1-1 Pump Alley, RW-1-1/1 Gathoni"
  expect numbered(map).waiting == Map.of_pairs([("Hamisi", :no_open_route)])
}

test "a door waits if the painted doors around it are out of order" {
  var map = sample_map()
  put_door(edit map, "Amina", "Market Lane", 30)
  put_door(edit map, "Gathoni", "Market Lane", 25)
  expect numbered(map).summary() == ""
  expect numbered(map).waiting.get("Gathoni") == :between_reversed(code("KB-1/2"), code("KB-1/1"))
}

test "a door that's level with a painted one goes before it, if it can't go after" {
  var map = sample_map()
  put_door(edit map, "Amina", "Market Lane", 30)  // 1 now stands beyond 2.
  put_door(edit map, "Gathoni", "Market Lane", 22.5)
  expect numbered(map).summary() == "KB-1/0N Gathoni"
}

test "a sign is unplaced if its door is on another path, or behind the branch's junction" {
  var map = sample_map()
  put_door(edit map, "Esther", each("Pump Alley", "River Walk"), 150)
  put_door(edit map, "Gathoni", "River Walk", 100)
  expect numbered(map).waiting == Map.of_pairs([("Gathoni", :next_to_unplaced(code("RW-1/1")))])
}

test "every door beyond a branch that waits for an unplaced one waits, and takes no longer way" {
  var map = sample_map()
  put_path(edit map, "Market Lane", [("bus stop", 0), ("pump", 40), ("well", 60)])
  put_path(edit map, "Well Way", [("well", 0), ("school", 10), ("mango tree", 500)])
  put_path(edit map, "School Path", [("school", 0)])
  put_door(edit map, "Gathoni", "Well Way", 5)
  put_door(edit map, "Hamisi", "School Path", 5)
  expect numbered(map).summary() == ""
  for door in ["Gathoni", "Hamisi"] {
    expect numbered(map).waiting.get(door) == :next_to_unplaced(code("KB-1-2"))
  }
}

test "a door waits if the painted branches around its own are out of order" {
  var map = sample_map()
  add_lane(edit map, 60)
  put_door(edit map, "Gathoni", "New Lane", 4)
  swapped = Register.read(register_text.replace("KB-1-1", "KB-1-3"))
  expect numbered(map, swapped).summary() == ""
  expect numbered(map, swapped).waiting.get("Gathoni")
    == :between_reversed(code("KB-1-3"), code("KB-1-2"))
}
