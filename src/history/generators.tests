// Makes small random neighborhoods, the changes that they go through, and a mapper's options.
import random { Rng }
import ../codes { Code, Route }
import ../labels { Label }
import ../maps { Door, Footpath, Metres, Name, PathMap, Position }
import ../registers { Branch, Heading, Place, Register }
import ../renames { Rename }
import ../samples { door_codes, door_names }
import ./model

// There are few junctions and positions, so that loops and ties are common.
fn any_junction(edit rng: Rng) -> Name { "j{rng.below(7)}" }
pub fn any_position(edit rng: Rng) -> Position { Metres.units(50 * rng.below(12)) }
pub fn any_path(edit rng: Rng, map: PathMap) -> Name { "p{rng.below(map.paths.size)}" }

pub fn add_path(edit rng: Rng, edit map: PathMap) {
  var path = Footpath { junctions: Map() }
  for _ in 0..=rng.below(4) {
    path.junctions[any_junction(edit rng)] = any_position(edit rng)
  }

  map.paths["p{map.paths.size}"] = path
}

// Adds a door, or moves one.
pub fn put_any_door(edit rng: Rng, edit map: PathMap) {
  map.doors["d{rng.below(60)}"] = Door { path: any_path(edit rng, map), at: any_position(edit rng) }
}

fn put_entrance(edit rng: Rng, edit map: PathMap) {
  path = map.paths.get(any_path(edit rng, map)) else panic("it's on the map")
  map.entrances["E{rng.below(2)}"] = path.junctions.keys()[0]
}

pub fn any_map(edit rng: Rng) -> PathMap {
  var map = PathMap { entrances: Map(), paths: Map(), doors: Map() }
  for _ in 0..6 { add_path(edit rng, edit map) }
  for _ in 0..2 { put_entrance(edit rng, edit map) }
  for _ in 0..8 { put_any_door(edit rng, edit map) }
  map
}

// Many alleys leave one street, so their signs have to be in order with each other.
pub fn any_street(edit rng: Rng) -> PathMap {
  var map = PathMap { entrances: Map.of_pairs([("E", "gate")]), paths: Map(), doors: Map() }
  var street = Footpath { junctions: Map.of_pairs([("gate", 0)]) }
  for n in 0..12 {
    if rng.below(6) > 0 {
      street.junctions["j{n}"] = Metres.units(100 * (n / 2 + rng.below(4)))
    }

    map.paths["p{n}"] = Footpath { junctions: Map.of_pairs([("j{n}", 0)]) }
  }

  for n in 0..8 {
    map.doors["d{n}"] = Door { path: any_path(edit rng, map), at: 1 }
  }

  map.paths["street"] = street
  map
}

pub fn change(edit rng: Rng, edit map: PathMap) {
  name = any_path(edit rng, map)
  match rng.below(12) {
    0..=2 => if edit map.paths.get(name) is some(path) { path.closed = not path.closed }
    3 => if edit map.paths.get(name) is some(path) {
      path.junctions[any_junction(edit rng)] = any_position(edit rng)
    }
    4 => add_path(edit rng, edit map)
    5 => put_entrance(edit rng, edit map)
    6 => _ = map.doors.swap_remove("d{rng.below(60)}")
    else => put_any_door(edit rng, edit map)
  }
}

// Leaves out some doors and junctions, as a slip or a split would, and closes some paths.
pub fn any_survey(edit rng: Rng, ground: PathMap) -> PathMap {
  var map = copy ground
  map.doors.retain((_, _) => rng.below(5) > 0)
  for name, path in ground.paths {
    var junctions = copy path.junctions
    junctions.retain((junction, _) => ground.entrances.values().has(junction) or rng.below(5) > 0)
    map.paths[name] = Footpath { junctions, closed: rng.below(10) == 0 }
  }

  map
}

// Moves many doors and junctions, so that the signs that are kept often hold up other doors.
pub fn any_upheaval(edit rng: Rng, edit map: PathMap) {
  for _ in 0..30 { put_any_door(edit rng, edit map) }
  for _ in 0..10 { change(edit rng, edit map) }
  map = any_survey(edit rng, map)
}

// Paints signs along random walks, with random numbers. A history seldom gives a path rival
// approaches, or puts its signs out of order, and this usually does.
pub fn any_register(edit rng: Rng, map: PathMap) -> Register {
  var register = Register.empty(), routes = map.entrances.keys().map(entrance => Route { entrance })
  var places = List<Place>()
  for name, _ in map.doors { places.push(:door(name)) }
  for path, footpath in map.paths {
    for junction, _ in footpath.junctions {
      for heading in Heading.all { places.push(:branch(Branch { path, junction, heading })) }
    }
  }

  for _ in 0..300 {
    route = copy routes[rng.below(routes.size)]
    place = places[rng.below(places.size)]
    label = Label.read("{1 + rng.below(9)}") else panic("it's a number")
    code = Code { route, kind: place.kind(), label }
    if register.entries.has(code)
        or model.stretch(map, register, route, place) is none
        or (place is :door(door) and register.coded_doors.has(door))
        or register.entries.any((other, entry) => other.route == route and entry.place == place) {
      continue
    }

    register.issue(code, place)
    if code.kind == :branch { routes.push(code.onward()) }
  }

  register
}

// Approves a few codes, and sometimes a branch along with all that's on it.
pub fn any_approvals(edit rng: Rng, register: Register) -> List<Code> {
  var approved = register.entries.keys().filter(_ => rng.below(15) == 0)
  for code in register.sorted_codes() {
    if code.route.last_branch() is some(last) and approved.has(last) and rng.below(8) > 0 {
      approved.push(code)
    }
  }

  approved
}

pub fn any_starts(edit rng: Rng, register: Register) -> List<Text> {
  codes = register.entries.keys()
  entrances = Set.of(codes.map(code => code.route.entrance)).keys()
  entrances.filter(_ => rng.below(4) > 0)
    + codes.filter(_ => rng.below(6) == 0).map(code => "{code}")
}

// Passes names around among a few doors, brings in some new ones or those of doors that have gone,
// and sometimes makes a slip.
pub fn any_renames(edit rng: Rng, edit map: PathMap, register: Register) -> List<Rename> {
  var chosen = door_codes(register), given = List<Rename>()
  chosen.retain((door, _) => map.doors.has(door) and rng.below(4) == 0)
  var names = chosen.keys()
  rng.shuffle(edit names)
  gone = door_names(register).difference(register.coded_doors).keys()
  for at, code in chosen.values() {
    name: Name = match rng.below(15) {
      0 => rng.choice(gone) else names[at]
      1..=5 => "n{rng.below(30)}"
      else => names[at]
    }

    map.doors[name] = map.doors.get(names[at]) else panic("it's on the map")
    given.push(Rename { code, name })
  }

  for name in names {
    if not given.any(rename => rename.name == name) and rng.below(10) > 0 {
      _ = map.doors.swap_remove(name)
    }
  }

  if rng.below(3) == 0 and rng.choice(register.entries.keys()) is some(code) {
    given.push(Rename { code, name: "d{rng.below(60)}" })
  }

  rng.shuffle(edit given)
  given
}

pub fn shuffled<K: Key + Copy, V: Copy>(edit rng: Rng, items: Map<K, V>) -> Map<K, V> {
  var pairs = items.map((key, value) => (key, value))
  rng.shuffle(edit pairs)
  Map.of_pairs(pairs)
}
