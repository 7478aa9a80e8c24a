import ./samples { close, put_door, register_text, sample_map, sample_register }

fn approach(map: PathMap, register: Register, path: Str) -> Text {
  approaches = choose(map, register, walks.misleading_signs(map, register))
  found = approaches.of_path(path) else return "none"
  from = match found.from {
    :signed(route) => if route.last_branch() is some(last) { "{last}" } else { route.entrance }
    :unsigned(branch) => "{branch.heading.name} {branch.path}"
  }

  "{from}, at {found.junction}"
}

test "a path is entered at the junction that's reached first" {
  expect approach(sample_map(), Register.empty(), "Market Lane") == "KB, at bus stop"
  expect approach(sample_map(), Register.empty(), "River Walk") == "RW, at railway"
  expect approach(sample_map(), Register.empty(), "Pump Alley") == "up Market Lane, at pump"
}

test "a painted approach is kept when a shorter one opens" {
  var map = sample_map()
  map.entrances["MT"] = "mango tree"
  expect approach(map, Register.empty(), "Pump Alley") == "MT, at mango tree"
  expect approach(map, sample_register(), "Pump Alley") == "KB-1, at pump"
}

test "a closed path is walked around, if there's a way" {
  var map = sample_map()
  close(edit map, "Market Lane")
  expect approach(map, sample_register(), "Pump Alley") == "RW-1, at mango tree"
  expect approach(map, sample_register(), each("Market Lane", "Clinic Path")) == "none"
}

test "of two painted approaches, the one with more doors wins, and then the nearer" {
  detour = "{register_text}RW-1-1,active,,Pump Alley,mango tree,down\n"
  moved = detour.replace("KB-1-1/1,active", "RW-1-1/1,active")
  unused = detour.replace("KB-1-1/1,active", "KB-1-1/1,retired")
  expect approach(sample_map(), Register.read(moved), "Pump Alley") == "RW-1, at mango tree"
  expect approach(sample_map(), Register.read(unused), "Pump Alley") == "KB-1, at pump"
}

test "an approach in the middle of a path counts its doors both ways" {
  var map = sample_map()
  put_door(edit map, "Gathoni", "River Walk", 70)
  rows = """
    KB-1-1-1,active,,River Walk,mango tree,down
    KB-1-1-1/1,active,Daudi,,,
    KB-1-1-2,active,,River Walk,mango tree,up
    KB-1-1-2/1,active,Gathoni,,,
    """

  // The railway is nearer, but it now has one door to the mango tree's two.
  register = Register.read(register_text.replace("RW-1/2,active", "RW-1/2,retired") + rows)
  expect approach(map, register, "River Walk") == "KB-1-1, at mango tree"
}

test "of two level walks, the painted one wins, whatever the order of the map's lines" {
  lane = each(`"gate": 5, "well": 5`, `"well": 5, "gate": 5`)
  map_text = `
    {"entrances": {"A": "gate"}, "doors": {}, "paths": {
      "Lane": {"junctions": {LANE}},
      "Well Alley": {"junctions": {"well": 0}},
      "Track": {"junctions": {"well": 0}}
    }}
    `
  rows = """
    code,status,door,path,junction,heading
    A-1,active,,Lane,gate,up
    A-1-1,active,,Well Alley,well,up
    """

  // The well is level with the gate, so the lane's own approach would go there by a new sign.
  map = PathMap.read(map_text.replace("LANE", lane))
  expect approach(map, Register.read(rows), "Track") == "A-1, at well"
}

test "a path that's entered in the middle has a branch each way" {
  var map = sample_map()
  _ = map.entrances.swap_remove("RW")
  approaches = choose(map, Register.empty(), Map())
  expect approaches.branch_toward(map, "River Walk", 5)?.heading == :down
  expect approaches.branch_toward(map, "River Walk", 60)?.heading == :up
}
