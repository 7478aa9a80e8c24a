// Chooses the one junction from which each path's new codes count, and the way to that junction.
//
// A path keeps a painted approach that still works, so that new doors match their neighbors. Any
// other path is entered at the junction that a walker reaches first.
import ./codes { Code, Route }
import ./maps { Name, PathMap, Position }
import ./registers { Branch, Heading, Register }
import ./walks { Fault }

// Either a route that has a code already, or a branch that would need a new sign.
pub type Way = signed(Route) | unsigned(Branch)

pub data Approach { junction: Name, from: Way }

pub type Approaches {
  by_path: Map<Name, Approach> = Map(),
  working_branches: Map<(Route, Branch), Code> = Map(),
}

// A walker at a junction. `via` is the last path or entrance, and is only there to break ties.
type Arrival { centimetres: i128, turns: Int, junction: Name, via: Text, way: Way }

type PaintedApproach { arrival: Arrival, door_count: Int }

// Different walks never tie, so the order of the map's lines can't decide between them.
fn is_sooner(a: Arrival, b: Arrival) -> Bool {
  first = (a.centimetres, a.turns, a.junction[..], a.via[..])
  second = (b.centimetres, b.turns, b.junction[..], b.via[..])
  if first != second { return first < second }

  :signed(route) = a.way else return false
  :signed(rival) = b.way else return true
  (route.entrance[..], route.turns[..]) < (rival.entrance[..], rival.turns[..])
}

// Returns none for a path that no open route reaches.
pub fn Approaches.of_path(self, path: Str) -> read Approach? { @by_path.get(path) }

// Returns the branch that leads to a position on a path, or none if no open route reaches it.
pub fn Approaches.branch_toward(self, map: PathMap, path: Name, at: Position) -> Branch? {
  junction = (try @by_path.get(path)).junction
  start = position_of(map, path, junction)

  // A place right at the junction goes with a direction in which there's some path to walk.
  heading: Heading = if at > start or start == 0 { :up } else { :down }
  Branch { path, junction, heading }
}

// Returns the way along a branch that came from `branch_toward`.
pub fn Approaches.way_along(self, branch: Branch) -> Way {
  approach = @by_path.get(branch.path) else panic("the branch's path has an approach")
  if approach.from is :signed(route) and @working_branches.get((route, branch)) is some(code) {
    return :signed(code.onward())
  }

  :unsigned(branch)
}

pub fn choose(map: PathMap, register: Register, misleading: Map<Code, Fault>) -> Approaches {
  var approaches = Approaches {}, queue = Heap<Arrival>()
  for entrance, junction in map.entrances {
    way = Way.signed(Route { entrance })
    queue.push(Arrival { centimetres: 0, turns: 0, junction, via: entrance, way }, is_sooner)
  }

  var working = List<(Code, Branch)>()
  for code in register.sorted_codes() {
    if register.is_active(code)
        and not misleading.has(code)
        and register.entry(code).place is :branch(branch) {
      working.push((code, branch))
      _ = approaches.working_branches.get_or_insert((code.route, branch), code)
    }
  }

  for path, painted in painted_approaches(map, register, misleading, working) {
    approaches.enter(map, path, painted.arrival, edit queue)
  }

  var open_paths = open_paths_by_junction(map)
  while queue.pop(is_sooner) is some(arrival) {
    for path in open_paths.swap_remove(arrival.junction) else continue {
      if not approaches.by_path.has(path) { approaches.enter(map, path, arrival, edit queue) }
    }
  }

  approaches
}

// Settles a path's approach, and walks on to each of its junctions.
fn Approaches.enter(
  edit self,
  map: PathMap,
  path: Name,
  arrival: Arrival,
  edit queue: Heap<Arrival>,
) {
  @by_path[path] = Approach { junction: arrival.junction, from: arrival.way }
  queue.push(arrival, is_sooner)  // The search may not find a painted route by itself.

  footpath = map.paths.get(path) else panic("only the map's paths are entered")
  for junction, at in footpath.junctions {
    branch = @branch_toward(map, path, at) else panic("the path was just entered")
    queue.push(
      Arrival {
        centimetres: arrival.centimetres + centimetres_to(map, branch, junction),
        turns: arrival.turns + 1,
        junction,
        via: path,
        way: @way_along(branch),
      },
      is_sooner,
    )
  }
}

// Of a path's painted approaches, the one with the most doors wins, and then the one that's reached
// soonest. `working` has each branch before those that leave it.
fn painted_approaches(
  map: PathMap,
  register: Register,
  misleading: Map<Code, Fault>,
  working: [(Code, Branch)],
) -> Map<Name, PaintedApproach> {
  var door_counts = Map<Route, Int>()
  for code, entry in register.entries {
    if code.kind == :door and entry.status == :active and not misleading.has(code) {
      door_counts.increment(code.route)
    }
  }

  // An approach in the middle of a path has a branch each way, and the doors on both count.
  var totals = Map<(Route, Name, Name), Int>()
  for (code, branch) in working {
    totals.get_or_insert((code.route, branch.path, branch.junction), 0) += door_counts.get(
      code.onward()
    ) else 0
  }

  var best = Map<Name, PaintedApproach>(), starts = Map<Route, (Branch, i128)>()
  for (code, branch) in working {
    var centimetres: i128 = 0, via = copy code.route.entrance
    if starts.get(code.route) is some((previous, walked)) {
      centimetres = walked + centimetres_to(map, previous, branch.junction)
      via = previous.path
    }

    starts[code.onward()] = (branch, centimetres)
    turns = code.route.turns.size
    arrival = Arrival {
      centimetres,
      turns,
      junction: branch.junction,
      via,
      way: :signed(code.route),
    }

    door_count = totals.get((code.route, branch.path, branch.junction))
      else panic("every working branch was counted")
    painted = PaintedApproach { arrival, door_count }
    if best.get(branch.path) is some(rival) and not painted.beats(rival) { continue }
    best[branch.path] = painted
  }

  best
}

fn PaintedApproach.beats(self, rival: PaintedApproach) -> Bool {
  if @door_count == rival.door_count {
    is_sooner(@arrival, rival.arrival)
  } else {
    @door_count > rival.door_count
  }
}

fn open_paths_by_junction(map: PathMap) -> Map<Name, List<Name>> {
  var paths = Map<Name, List<Name>>()
  for name, path in map.paths {
    if path.closed { continue }
    for junction, _ in path.junctions { paths.get_or_insert(junction, []).push(name) }
  }

  paths
}

fn centimetres_to(map: PathMap, branch: Branch, junction: Name) -> i128 {
  distance = walks.distance_to_position(map, branch, position_of(map, branch.path, junction))
    else panic("the branch passes the junction")
  distance.units
}

fn position_of(map: PathMap, path: Name, junction: Name) -> Position {
  map.junction_position(path, junction) else panic("the junction is on the path")
}
