// Turns `--reroute` into approvals: one for each covered sign, unless its door has to keep it.
import ./codes { Code }
import ./maps { Name, PathMap }
import ./numbering { Obstacle }
import ./promises
import ./registers { Register }
import ./revisions { Revision }
import ./scopes { Scope }
import ./waits { Waits }
import ./walks

// Why a covered door keeps its old code.
pub type Hold = off_the_map | would_wait(Obstacle)

// The covered signs that can be retired, and the doors that keep their codes. A covered branch
// that's kept is in neither.
type Plan { retiring: Set<Code> = Set(), kept: Map<Code, Hold> = Map() }

// `kept` is by each door's old code.
pub data Rerouted { revision: Revision, kept: Map<Code, Hold> }

pub fn revise(
  map: PathMap,
  previous: Register,
  approved: [Code],
  rerouted: Set<Scope>,
) -> Rerouted {
  claim if succeeds {
    promises.codes_retire_as_asked(result.revision.register, map, previous, approved, rerouted)
  }

  // With no rerouting, just the approved codes are retired.
  claim if succeeds and rerouted.is_empty() {
    revisions.retires_just_approved(result.revision.register, previous, approved)
  }

  // A sign that still works is only retired if the mapper named it.
  claim if succeeds {
    every code, _ in previous.entries {
      if walks.leads_there(map, previous, code) and not approved.has(code) {
        result.revision.register.is_active(code)
      }
    }
  }

  // No door on the map loses its code without getting another.
  claim if succeeds {
    every door, _ in map.doors {
      if previous.has_code(door) { result.revision.register.has_code(door) }
    }
  }

  // A covered door either loses its old code, or is listed as keeping it.
  claim if succeeds {
    every code, _ in previous.entries {
      if code.kind == :door and scopes.covers(map, previous, rerouted, code) {
        not result.revision.register.is_active(code) or result.kept.has(code)
      }
    }
  }

  if rerouted.is_empty() {
    return Rerouted { revision: revisions.revise(map, previous, approved), kept: Map() }
  }

  covered = scopes.covered_signs(map, previous, rerouted)
  Plan { retiring, kept } = plan_retirements(map, previous, approved, covered)
  Rerouted { revision: revisions.revise(map, previous, approved + retiring.keys()), kept }
}

spec fn is_off_the_map(map: PathMap, register: Register, code: Code) -> Bool {
  register.entries.get(code) is some(entry)
    and entry.place is :door(door)
    and not map.doors.has(door)
}

// The plan only retires covered signs, and never that of a door that's off the map.
spec fn Plan.is_safe(self, map: PathMap, previous: Register, covered: Set<Code>) -> Bool {
  every code in @retiring {
    covered.has(code) and not is_off_the_map(map, previous, code)
  }
}

spec fn Plan.settles_every_door(self, approved: [Code], covered: Set<Code>) -> Bool {
  every code in covered {
    code.kind == :branch or approved.has(code) or @retiring.has(code) or @kept.has(code)
  }
}

// Waits are judged in rounds, since a sign that's kept can hold up another door.
fn plan_retirements(
  map: PathMap,
  previous: Register,
  approved: [Code],
  covered: Set<Code>,
) -> Plan {
  claim if succeeds { result.is_safe(map, previous, covered) }
  claim if succeeds { result.settles_every_door(approved, covered) }

  // The first round takes every covered sign to be retired.
  trial = revisions.with_retirements(previous, approved + covered.keys())
  numbered = numbering.number(map, trial, walks.misleading_signs(map, trial))
  var plan = first_round(map, previous, approved, covered, numbered.waiting)

  var waits = Waits(map, trial, numbered.issued, plan.moving_doors(previous))
  plan.run_later_rounds(map, previous, edit waits)
  plan
}

// Keeps the covered doors that are off the map or `waiting`, and retires the other covered signs.
fn first_round(
  map: PathMap,
  previous: Register,
  approved: [Code],
  covered: Set<Code>,
  waiting: Map<Name, Obstacle>,
) -> Plan {
  claim result.is_safe(map, previous, covered) and result.settles_every_door(approved, covered)

  by_name = Set.of(approved)
  var plan = Plan {}
  for code in covered {
    invariant every done in covered {
      _rest.has(done) or approved.has(done) or plan.retiring.has(done) or plan.kept.has(done)
    }

    if by_name.has(code) { continue }
    match previous.entry(code).place {
      :door(door) if not map.doors.has(door) => plan.kept[code] = :off_the_map
      :door(door) if waiting.get(door) is some(obstacle) => plan.kept[code] = :would_wait(obstacle)
      else => _ = plan.retiring.add(code)
    }
  }

  plan
}

// Returns the old code of each door that's due to get a new one.
fn Plan.moving_doors(self, previous: Register) -> Map<Name, Code> {
  var old_codes = Map<Name, Code>()
  for code in @retiring {
    if previous.entry(code).place is :door(door) { old_codes[door] = code }
  }

  old_codes
}

// Each round puts back the doors that the last one kept, with the branches that lead to them, and
// keeps the doors that those hold up.
fn Plan.run_later_rounds(edit self, map: PathMap, previous: Register, edit waits: Waits) {
  claim every code in @retiring { (old @retiring).has(code) }
  claim every code, _ in old @kept { @kept.has(code) }
  claim every code in old @retiring {
    code.kind == :branch or @retiring.has(code) or @kept.has(code)
  }

  var held = @kept.keys(), needed = Set<Code>()
  while not held.is_empty() {
    invariant every code in held { @kept.has(code) }
    invariant every code in old @retiring {
      code.kind == :branch or @retiring.has(code) or @kept.has(code)
    }

    branches = branches_toward(held, edit needed).filter(branch => @retiring.has(branch))
    staying = held + branches
    for code in staying { _ = @retiring.swap_remove(code) }

    held_up = waits.put_back(map, previous, staying)
    for code, obstacle in held_up { @kept[code] = :would_wait(obstacle) }
    held = held_up.keys()
  }
}

// Returns the branches that these codes lead through, except those already `found`.
fn branches_toward(doors: [Code], edit found: Set<Code>) -> List<Code> {
  claim every branch in result { branch.kind == :branch }

  var branches = List<Code>()
  for door in doors {
    var route = copy door.route
    while route.last_branch() is some(branch) and found.add(branch) {
      route = branch.route
      branches.push(branch)
    }
  }

  branches
}
