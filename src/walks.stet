// Follows painted codes on today's map, to find those that would mislead a walker.
import ./codes { Code, Route }
import ./maps { Metres, Name, PathMap, Position }
import ./registers { Branch, Entry, Place, Register }

// The first thing that goes wrong on the walk.
pub type Fault = closed(path: Name) | not_at_junction(Branch) | not_passed(Place)

// Somebody who follows this code from its entrance only walks on open paths, passes each of its
// branch signs in turn, and arrives at its place. A retired sign is painted out, so it leads
// nowhere.
pub spec fn leads_there(map: PathMap, register: Register, code: Code) -> Bool {
  decreases code.route.turns.size

  entry = register.entries.get(code) else return false
  if entry.status == :retired { return false }
  if entry.place is :branch(branch) and not can_take(map, branch) { return false }
  previous = code.route.last_branch()
    else return entry.place is :branch(first)
      and map.entrances.get(code.route.entrance) == first.junction

  before = register.entries.get(previous) else return false
  leads_there(map, register, previous)
    and before.place is :branch(taken)
    and passes(map, taken, entry.place)
}

spec fn can_take(map: PathMap, branch: Branch) -> Bool {
  map.paths.get(branch.path) is some(path)
    and not path.closed
    and path.junctions.has(branch.junction)
}

// These are active signs of one kind on one route, and a walker on it meets `a` before `b`. That's
// false of two that are level.
pub spec fn comes_before(map: PathMap, register: Register, a: Code, b: Code) -> Bool {
  if a.route != b.route or a.kind != b.kind { return false }
  last = a.route.last_branch() else return false
  Entry { place: :branch(taken), .. } = register.entries.get(last) else return false
  Entry { place: first, status: :active } = register.entries.get(a) else return false
  Entry { place: second, status: :active } = register.entries.get(b) else return false
  passes(map, taken, first)
    and position_on(map, taken.path, first) is some(near)
    and position_on(map, taken.path, second) is some(far)
    and near != far
    and is_ahead(taken, near, far)
}

// The sign is active, and the map has its door or junction on its branch. Those at an entrance are
// all level, so they need no position.
pub spec fn is_placed(map: PathMap, register: Register, code: Code) -> Bool {
  Entry { place, status: :active } = register.entries.get(code) else return false
  last = code.route.last_branch() else return true
  Entry { place: :branch(taken), .. } = register.entries.get(last) else return false
  passes(map, taken, place)
}

spec fn passes(map: PathMap, branch: Branch, place: Place) -> Bool {
  position_on(map, branch.path, :branch(branch)) is some(start)
    and position_on(map, branch.path, place) is some(at)
    and is_ahead(branch, start, at)
}

// Where a door or a branch's junction is on a path, or none if it isn't on it.
spec fn position_on(map: PathMap, path: Name, place: Place) -> Position? {
  footpath = map.paths.get(path) else return none
  match place {
    :branch(next) => footpath.junctions.get(next.junction)
    :door(name) => if map.doors.get(name) is some(door) and door.path == path {
      door.at
    } else {
      none
    }
  }
}

spec fn is_ahead(branch: Branch, start: Position, at: Position) -> Bool {
  if branch.heading == :up { start <= at } else { at <= start }
}

// Returns how far along a branch a place is, or none if the branch doesn't pass it.
pub fn distance_along(map: PathMap, branch: Branch, place: Place) -> Metres? {
  at = match place {
    :door(door) => try map.door_position(branch.path, door)
    :branch(next) => try map.junction_position(branch.path, next.junction)
  }

  distance_to_position(map, branch, at)
}

pub fn distance_to_position(map: PathMap, branch: Branch, at: Position) -> Metres? {
  start = try map.junction_position(branch.path, branch.junction)
  ahead: Metres = if branch.heading == :up { at - start } else { start - at }
  if ahead >= 0 { ahead } else { none }
}

// Returns how far a place is from a route's last turn, or none if the route doesn't pass it.
pub fn distance_to(map: PathMap, register: Register, route: Route, place: Place) -> Metres? {
  last = route.last_branch() else {
    is_here = place is :branch(first) and map.entrances.get(route.entrance) == first.junction
    return if is_here { 0 } else { none }
  }

  :branch(branch) = register.entry(last).place else panic("a branch's code stands for a branch")
  distance_along(map, branch, place)
}

// The code orders signs by distance, and that's just the order that the claims mean.
pub proof fn distance_gives_walking_order(map: PathMap, register: Register, a: Code, b: Code) {
  require register.is_active(a), register.is_active(b), a.route == b.route, a.kind == b.kind
  claim if distance_to(map, register, a.route, register.entries[a].place) returns to_a
      and distance_to(map, register, b.route, register.entries[b].place) returns to_b {
    comes_before(map, register, a, b) == (to_a is some(near) and to_b is some(far) and near < far)
  }
}

// These signs are exactly the active ones that a walker can't follow.
pub spec fn lists_misleading(map: PathMap, register: Register, signs: Map<Code, Fault>) -> Bool {
  every code: Code {
    signs.has(code) == (register.is_active(code) and not leads_there(map, register, code))
  }
}

pub fn misleading_signs(map: PathMap, register: Register) -> Map<Code, Fault> {
  claim lists_misleading(map, register, result)

  var signs = Map<Code, Fault>(), known = Map<Code, Fault?>()
  for code, entry in register.entries {
    if entry.status == :active and follow(map, register, code, edit known) is some(fault) {
      signs[code] = fault
    }
  }

  signs
}

spec fn are_right(map: PathMap, register: Register, known: Map<Code, Fault?>) -> Bool {
  every code, fault in known { (fault is none) == leads_there(map, register, code) }
}

// Many codes begin with the same walk, so `known` keeps the answer for each branch.
fn follow(map: PathMap, register: Register, code: Code, edit known: Map<Code, Fault?>) -> Fault? {
  proved require register.is_active(code), are_right(map, register, known)
  claim are_right(map, register, known)
  claim (result is none) == leads_there(map, register, code)

  if known.get(code) is some(fault) { return fault }
  earlier = if code.route.last_branch() is some(previous) {
    follow(map, register, previous, edit known)
  } else {
    none
  }

  fault = earlier else last_step_fault(map, register, code)
  if code.kind == :branch { known[code] = fault }
  fault
}

fn last_step_fault(map: PathMap, register: Register, code: Code) -> Fault? {
  place = register.entry(code).place
  if distance_to(map, register, code.route, place) is none { return :not_passed(place) }
  :branch(branch) = place else return none
  if map.junction_position(branch.path, branch.junction) is none { return :not_at_junction(branch) }
  if map.is_open(branch.path) { none } else { :closed(branch.path) }
}
