// Works out the next register from the map, the previous register and the mapper's approvals.
import ./audit
import ./codes { Code }
import ./disorder
import ./maps { Name, PathMap }
import ./numbering { Obstacle }
import ./registers { Entry, Register }
import ./walks { Fault }

pub data Revision {
  register: Register,
  misleading: Map<Code, Fault>,
  waiting: Map<Name, Obstacle>,
  out_of_order: Map<Code, Code>,  // From a working sign to the higher one that's passed just before
}

// An approval that can't be carried out.
pub type Refusal =
  | unknown_code(Code)
  | branch_in_use(branch: Code, user: Code)
  | door_left_without(code: Code, door: Name, obstacle: Obstacle)

// Every earlier code still stands for the same place. It's retired if it was already, or if the
// mapper approved, and in no other case.
pub spec fn retires_just_approved(now: Register, previous: Register, approved: [Code]) -> Bool {
  every code, was in previous.entries {
    now.entries.get(code) is some(entry)
      and entry.place == was.place
      and (entry.status == :retired) == (was.status == :retired or approved.has(code))
  }
}

// A refusal names a code that the mapper approved, and what it says of the register is true. So a
// run with no approvals is never refused. This doesn't say that a door's obstacle is real.
pub spec fn is_grounded(
  refusal: Refusal,
  map: PathMap,
  previous: Register,
  approved: [Code],
) -> Bool {
  match refusal {
    :unknown_code(code) => approved.has(code) and not previous.entries.has(code)
    :branch_in_use(branch, user) => approved.has(branch)
      and user.route.last_branch() == branch
      and previous.is_active(user)
      and not approved.has(user)
    :door_left_without(code, door, _) => approved.has(code)
      and previous.entries.get(code) == Entry { place: :door(door), status: :active }
      and map.doors.has(door)
  }
}

pub fn revise(map: PathMap, previous: Register, approved: [Code]) -> Revision {
  claim if fails refusal { is_grounded(refusal, map, previous, approved) }
  claim if succeeds {
    every code in approved { previous.entries.has(code) }
  }

  claim if succeeds { retires_just_approved(result.register, previous, approved) }
  claim if succeeds {
    walks.lists_misleading(map, result.register, result.misleading)
  }

  claim if succeeds {
    disorder.is_listed(map, result.register, result.out_of_order)
  }

  claim if succeeds { audit.new_codes_lead_there(map, previous, result.register) }
  claim if succeeds {
    audit.new_codes_sort_as_walked(map, previous, result.register)
  }

  claim if succeeds {
    audit.new_codes_sort_with_returning_signs(map, previous, result.register)
  }

  claim if succeeds {
    audit.lists_waiting_doors(map, result.register, result.waiting)
  }

  // No door on the map loses its code without getting another.
  claim if succeeds {
    every door, _ in map.doors {
      if previous.has_code(door) { result.register.has_code(door) }
    }
  }

  var register = with_retirements(previous, approved)
  numbered = numbering.number(map, register, walks.misleading_signs(map, register))
  for (code, place) in numbered.issued { register.issue(code, place) }
  misleading = walks.misleading_signs(map, register)
  if not audit.new_codes_work(map, previous, register, misleading) {
    panic("a new code is misleading")
  }

  if not audit.new_codes_are_in_order(map, previous, register) {
    panic("a new code is out of order")
  }

  if not audit.no_door_is_forgotten(map, register, numbered.waiting) {
    panic("the list of waiting doors is wrong")
  }

  for code, entry in previous.entries {
    if entry.status == :active
        and entry.place is :door(door)
        and numbered.waiting.get(door) is some(obstacle) {
      fail Refusal.door_left_without(code, door, obstacle)
    }
  }

  out_of_order = disorder.find(map, register, misleading)
  Revision { register, misleading, waiting: numbered.waiting, out_of_order }
}

pub fn with_retirements(previous: Register, approved: [Code]) -> Register {
  claim if succeeds { retires_just_approved(result, previous, approved) }
  claim if succeeds {
    every code in approved { previous.entries.has(code) }
  }

  claim if fails refusal {
    every map: PathMap { is_grounded(refusal, map, previous, approved) }
  }

  for code in approved {
    if not previous.entries.has(code) { fail Refusal.unknown_code(code) }
  }

  retiring = Set.of(approved)
  for code, entry in previous.entries {
    branch = code.route.last_branch() else continue
    if entry.status == :active and retiring.has(branch) and not retiring.has(code) {
      fail Refusal.branch_in_use(branch, user: code)
    }
  }

  var register = copy previous
  register.retire(retiring)
  register
}
