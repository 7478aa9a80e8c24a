// Checks a finished register against the rules, with no help from the code that chose its new
// codes.
part proofs/audit

import ./codes { Code, Series }
import ./labels { Label }
import ./maps { Metres, Name, PathMap }
import ./numbering { Obstacle }
import ./registers { Register }
import ./walks { Fault }

type AuditedSign { label: Label, distance: Metres, is_new: Bool }

pub spec fn new_codes_lead_there(map: PathMap, previous: Register, now: Register) -> Bool {
  every code, _ in now.entries {
    previous.entries.has(code) or walks.leads_there(map, now, code)
  }
}

pub fn new_codes_work(
  map: PathMap,
  previous: Register,
  now: Register,
  misleading: Map<Code, Fault>,
) -> Bool {
  proved require walks.lists_misleading(map, now, misleading)
  claim result == new_codes_lead_there(map, previous, now)

  every code, entry in now.entries {
    previous.entries.has(code) or (entry.status == :active and not misleading.has(code))
  }
}

// Painted codes may be out of order with each other, but never with a new one.
pub spec fn new_codes_sort_as_walked(map: PathMap, previous: Register, now: Register) -> Bool {
  every a, _ in now.entries {
    every b, _ in now.entries {
      if walks.comes_before(map, now, a, b) {
        a.label < b.label or (previous.entries.has(a) and previous.entries.has(b))
      }
    }
  }
}

// A sign that's off its branch today is still on the wall. Whatever map brings it back, it's in
// order with every new code.
pub spec fn new_codes_sort_with_returning_signs(
  map: PathMap,
  previous: Register,
  now: Register,
) -> Bool {
  every later: PathMap {
    every back, _ in previous.entries {
      every code, _ in now.entries {
        if not previous.entries.has(code)
            and walks.is_placed(map, now, code)
            and comes_back(map, later, previous, now, back) {
          sort_as_walked(later, now, code, back)
        }
      }
    }
  }
}

// The register has no positions, so where the sign was is taken to be anywhere that's in order with
// the painted signs that stayed. The later map keeps the rest of its series in today's order.
spec fn comes_back(
  map: PathMap,
  later: PathMap,
  previous: Register,
  now: Register,
  back: Code,
) -> Bool {
  not walks.is_placed(map, now, back) and every a, _ in now.entries {
    if share_a_series(a, back) and walks.is_placed(map, now, a) {
      walks.is_placed(later, now, a)
        and (not previous.entries.has(a) or sort_as_walked(later, now, a, back))
        and every b, _ in now.entries {
          if walks.is_placed(map, now, b) {
            walks.comes_before(later, now, a, b) == walks.comes_before(map, now, a, b)
          }
        }
    }
  }
}

spec fn share_a_series(a: Code, b: Code) -> Bool { a.route == b.route and a.kind == b.kind }

spec fn sort_as_walked(map: PathMap, register: Register, a: Code, b: Code) -> Bool {
  (not walks.comes_before(map, register, a, b) or a.label < b.label)
    and (not walks.comes_before(map, register, b, a) or b.label < a.label)
}

pub fn new_codes_are_in_order(map: PathMap, previous: Register, now: Register) -> Bool {
  claim if result { new_codes_sort_as_walked(map, previous, now) }
  claim if result { new_codes_sort_with_returning_signs(map, previous, now) }

  var placed = Map<Series, List<AuditedSign>>(), unplaced = Map<Series, List<Label>>()
  for code, entry in now.entries {
    invariant every done, found in now.entries {
      if not _rest.has(done)
          and found.status == :active
          and walks.distance_to(map, now, done.route, found.place) is some(distance) {
        placed.get(done.series()) is some(signs) and signs.has(AuditedSign {
          label: done.label,
          distance,
          is_new: not previous.entries.has(done),
        })
      }
    }

    invariant every done, _ in now.entries {
      if not _rest.has(done) and now.is_active(done) and not walks.is_placed(map, now, done) {
        unplaced.get(done.series()) is some(labels) and labels.has(done.label)
      }
    }

    invariant has_only_placed_signs(map, previous, now, placed)

    if entry.status == :retired { continue }
    distance = walks.distance_to(map, now, code.route, entry.place) else {
      if not leaves_an_entrance(code) { unplaced.get_or_insert(code.series(), []).push(code.label) }
      continue
    }

    sign = AuditedSign { label: code.label, distance, is_new: not previous.entries.has(code) }
    placed.get_or_insert(code.series(), []).push(sign)
  }

  if not placed.all((_, signs) => is_in_order(signs)) { return false }
  for series, labels in unplaced {
    if placed.get(series) is some(signs) and not are_parted(signs, labels) { return false }
  }

  prove new_codes_sort_as_walked(map, previous, now)
  prove every code, _ in now.entries {
    if not previous.entries.has(code)
        and walks.is_placed(map, now, code)
        and not leaves_an_entrance(code) {
      placed.get(code.series()) is some(signs)
        and any sign in signs { sign.is_new and sign.label == code.label }
    }
  }

  prove new_codes_are_parted(map, previous, now)
  proof parted_signs_return_in_order(map, previous, now)
  true
}

// Such a branch can only come back at the entrance, level with the others there, so it can't be out
// of order with a new one. The audit doesn't ask `Series.is_all_level`, which is part of what it
// checks.
fn leaves_an_entrance(code: Code) -> Bool { code.route.turns.is_empty() }

// A painted sign sorts between each new one and each unplaced one, and so settles their order.
fn are_parted(signs: [AuditedSign], unplaced: [Label]) -> Bool {
  claim if result { parts_all(signs, unplaced) }

  painted = signs.filter(sign => not sign.is_new).map(sign => sign.label).sorted()
  prove painted.is_sorted()
  prove every label in painted {
    any other in signs { not other.is_new and other.label == label }
  }

  var held_gaps = Set<Size>()
  for at, label in unplaced {
    invariant every i in 0..at {
      any gap in held_gaps { is_gap_of(painted, unplaced[i], gap) }
    }

    held_gaps.add(gap_of(painted, label))
  }

  for at, sign in signs {
    invariant every i in 0..at {
      every label in unplaced {
        not signs[i].is_new or any middle in painted { parts(middle, signs[i].label, label) }
      }
    }

    if not sign.is_new { continue }
    gap = gap_of(painted, sign.label)
    if held_gaps.has(gap) { return false }
    prove every held in held_gaps {
      every label in unplaced {
        if is_gap_of(painted, label, held) { parts(painted[min(gap, held)], sign.label, label) }
      }
    }
  }

  true
}

fn gap_of(painted: [Label], label: Label) -> Size {
  proved require painted.is_sorted()
  claim is_gap_of(painted, label, result)

  painted.partition_point(other => other < label)
}

fn is_in_order(signs: [AuditedSign]) -> Bool {
  claim if result {
    every a in signs {
      every b in signs {
        if a.label < b.label and (a.is_new or b.is_new) { a.distance <= b.distance }
      }
    }
  }

  sorted = signs.sorted_by(sign => sign.label)
  var farthest: Metres = 0, farthest_new: Metres = 0
  for at, sign in sorted {
    invariant every i in 0..at {
      sorted[i].distance <= farthest
        and (not sorted[i].is_new or sorted[i].distance <= farthest_new)
    }

    invariant every j in 0..at {
      every i in 0..j {
        if sorted[i].is_new or sorted[j].is_new { sorted[i].distance <= sorted[j].distance }
      }
    }

    if sign.distance < if sign.is_new { farthest } else { farthest_new } { return false }
    farthest = max(farthest, sign.distance)
    if sign.is_new { farthest_new = sign.distance }
  }

  true
}

// The doors that wait are exactly those on the map that have no code.
pub spec fn lists_waiting_doors(map: PathMap, now: Register, waiting: Map<Name, Obstacle>) -> Bool {
  every door: Name {
    waiting.has(door) == (map.doors.has(door) and not now.has_code(door))
  }
}

pub fn no_door_is_forgotten(map: PathMap, now: Register, waiting: Map<Name, Obstacle>) -> Bool {
  claim result == lists_waiting_doors(map, now, waiting)

  waiting.all((door, _) => map.doors.has(door))
    and map.doors.all((door, _) => now.coded_doors.has(door) != waiting.has(door))
}
