// A slow, plain model of walks and approaches. It's written from the rules in NOTES.md and
// README.md, and uses none of the code that chooses or follows routes.
import ../codes { Code, Route }
import ../labels { Label }
import ../maps { Metres, Name, PathMap, Position }
import ../registers { Branch, Entry, Place, Register }

fn position(map: PathMap, path: Name, place: Place) -> Position? {
  match place {
    :branch(next) => (try map.paths.get(path)).junctions.get(next.junction)
    :door(name) => if map.doors.get(name) is some(door) and door.path == path {
      door.at
    } else {
      none
    }
  }
}

// How far a place is from a route's last turn.
pub fn stretch(map: PathMap, register: Register, route: Route, place: Place) -> Metres? {
  last = route.last_branch() else {
    return if place is :branch(first) and map.entrances.get(route.entrance) == first.junction {
      0
    } else {
      none
    }
  }

  :branch(branch) = register.entry(last).place else return none
  from = try position(map, branch.path, :branch(branch))
  to = try position(map, branch.path, place)
  if from == to or (from < to) == (branch.heading == :up) { (to - from).abs() } else { none }
}

// How far a sign stands from the turn before it.
pub fn last_stretch(map: PathMap, register: Register, code: Code) -> Metres? {
  stretch(map, register, code.route, register.entry(code).place)
}

// Returns the lowest unplaced sign that sorts where a new sign for this place would have to.
pub fn unplaced_in_gap(map: PathMap, register: Register, route: Route, place: Place) -> Code? {
  if route.turns.is_empty() { return none }
  distance = stretch(map, register, route, place) else panic("the route passes the place")
  painted = register.sorted_codes()
    .filter(code => code.route == route and code.kind == place.kind() and register.is_active(code))
  placed = painted.filter_map(code => (try last_stretch(map, register, code), code.label))
  for code in painted {
    if last_stretch(map, register, code) is not none { continue }
    is_in_gap = placed.all(((at, label)) => {
      is_passed = at < distance
        or (at == distance and not placed.any(other => other.0 > at and other.1 < label))
      is_passed == (label < code.label)
    })

    if is_in_gap { return code }
  }

  none
}

pub fn can_walk(map: PathMap, register: Register, code: Code) -> Bool {
  if not register.is_active(code) { return false }
  if register.entry(code).place is :branch(branch) {
    path = map.paths.get(branch.path) else return false
    if path.closed or not path.junctions.has(branch.junction) { return false }
  }

  if code.route.last_branch() is some(last) and not can_walk(map, register, last) { return false }
  last_stretch(map, register, code) is not none
}

// Both signs are active, and a walker passes `a` on the way to `b`.
pub fn is_before(map: PathMap, register: Register, a: Code, b: Code) -> Bool {
  a.route == b.route
    and a.kind == b.kind
    and register.is_active(a)
    and register.is_active(b)
    and last_stretch(map, register, a) is some(near)
    and last_stretch(map, register, b) is some(far)
    and near < far
}

pub fn paths_in_reach(map: PathMap) -> Set<Name> {
  var junctions = Set.of(map.entrances.values()), paths = Set<Name>()
  for _ in 0..map.paths.size {
    for name, path in map.paths {
      if not path.closed and path.junctions.keys().any(junction => junctions.has(junction)) {
        paths.add(name)
        junctions.extend(path.junctions.keys())
      }
    }
  }

  paths
}

// Returns the working sign of the same kind that a walker passes just before this one. Level signs
// are passed in the order of their codes.
pub fn sign_before(map: PathMap, register: Register, code: Code) -> Code? {
  walked = register.sorted_codes()
    .filter(other => other.route == code.route and other.kind == code.kind)
    .filter(other => can_walk(map, register, other))
    .sorted_by(other => last_stretch(map, register, other) else panic("it can be walked to"))
  walked.get(try walked.find(code) - 1)
}

// The way from an entrance to a junction, whether or not its branches have signs.
pub data Walk { entrance: Text, branches: List<Branch>, junction: Name }

// Returns the branches that a route takes.
fn branches_of(register: Register, route: Route) -> List<Branch> {
  last = route.last_branch() else return []
  :branch(branch) = register.entry(last).place else panic("it's a branch's code")
  branches_of(register, last.route) + [branch]
}

fn metres_at(map: PathMap, path: Name, junction: Name) -> Position {
  map.paths.get(path)?.junctions.get(junction) else panic("the walk is on the map")
}

// Follows these branches for as far as they have signs. Returns the route so far, and the first
// branch that has no sign.
pub fn follow_signs(register: Register, entrance: Text, branches: [Branch]) -> (Route, Branch?) {
  var route = Route { entrance }
  for branch in branches {
    wanted = Entry { place: :branch(branch), status: :active }
    signs =
      register.entries.keys().filter(code => code.route == route and register.entry(code) == wanted)
    expect signs.size <= 1  // Nobody is asked to paint a second sign for one branch.
    route = (signs.first() else return (route, branch)).onward()
  }

  (route, none)
}

// The shortest walk comes first, and then the one with the fewest turns. A tie goes by the names of
// the last junction and path, then to a walk that needs no new sign, and then to the lower code.
type Rank {
  length: Metres,
  turns: Int,
  junction: Text,
  via: Text,
  needs_sign: Bool,
  code: (Text, List<Label>),
}

Rank is Ordered

fn rank(map: PathMap, register: Register, walk: Walk) -> Rank {
  var length: Metres = 0
  for at, branch in walk.branches {
    end = walk.branches.get(at + 1)?.junction else walk.junction
    length += (
      metres_at(map, branch.path, end) - metres_at(map, branch.path, branch.junction)
    ).abs()
  }

  (route, unsigned) = follow_signs(register, walk.entrance, walk.branches)
  Rank {
    length,
    turns: walk.branches.size,
    junction: walk.junction,
    via: walk.branches.last()?.path else walk.entrance,
    needs_sign: unsigned is not none,
    code: (route.entrance, route.turns),
  }
}

// Returns the branches of a walk that goes on along a path, to a position.
pub fn branches_toward(map: PathMap, walk: Walk, path: Name, at: Position) -> List<Branch> {
  start = metres_at(map, path, walk.junction)
  is_down = at < start or (at == start and start > 0)
  walk.branches
    + [Branch { path, junction: walk.junction, heading: if is_down { :down } else { :up } }]
}

fn painted_approach(map: PathMap, register: Register, path: Name) -> Walk? {
  working = register.sorted_codes().filter(code => can_walk(map, register, code))
  var door_counts = Map<Walk, Int>()
  for code in working {
    if register.entry(code).place is :branch(branch) and branch.path == path {
      walk = Walk {
        entrance: code.route.entrance,
        branches: branches_of(register, code.route),
        junction: branch.junction,
      }

      door_counts.get_or_insert(walk, 0) += working.count(
        door => door.kind == :door and door.route == code.onward()
      )
    }
  }

  door_counts.entry_list().min_by(entry => (-entry.value, rank(map, register, entry.key)))?.key
}

// Returns the walk to where each path is entered. One that no open route reaches is left out.
pub fn approaches(map: PathMap, register: Register) -> Map<Name, Walk> {
  var chosen = Map<Name, Walk>()
  for path, _ in map.paths {
    if painted_approach(map, register, path) is some(walk) { chosen[path] = walk }
  }

  loop {
    var walks = map.entrances.map((entrance, junction) => Walk { entrance, branches: [], junction })
    var choices = List<(Name, Walk)>()
    for name, path in map.paths {
      walk = chosen.get(name) else continue
      walks.push(walk)
      for junction, at in path.junctions {
        walks.push(Walk {
          entrance: walk.entrance,
          branches: branches_toward(map, walk, name, at),
          junction,
        })
      }
    }

    for name, path in map.paths {
      if path.closed or chosen.has(name) { continue }
      for walk in walks {
        if path.junctions.has(walk.junction) { choices.push((name, walk)) }
      }
    }

    (name, walk) = choices.min_by(choice => rank(map, register, choice.1)) else return chosen
    chosen[name] = walk
  }
}
