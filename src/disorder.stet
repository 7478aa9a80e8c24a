// Finds the signs that still work, but that a walker meets out of the order of their codes.
import ./codes { Code, Kind, Route }
import ./labels { Label }
import ./maps { Metres, PathMap }
import ./registers { Register }
import ./walks { Fault }

// Signs that are level sort by their labels.
type Sign { distance: Metres, label: Label }

Sign is Ordered

// Both signs work, and a walker passes the first on the way to the second, whose code is lower.
spec fn are_out_of_order(map: PathMap, register: Register, passed: Code, code: Code) -> Bool {
  walks.leads_there(map, register, passed)
    and walks.leads_there(map, register, code)
    and walks.comes_before(map, register, passed, code)
    and code.label < passed.label
}

// Each pair that's listed is out of order, and wherever two signs are, their row has such a pair.
pub spec fn is_listed(map: PathMap, register: Register, pairs: Map<Code, Code>) -> Bool {
  (every code, passed in pairs { are_out_of_order(map, register, passed, code) })
    and every a, _ in register.entries {
      every b, _ in register.entries {
        if are_out_of_order(map, register, a, b) {
          any code, _ in pairs { code.route == a.route and code.kind == a.kind }
        }
      }
    }
}

// Maps each working sign whose code is lower than the one just before it to that one.
pub fn find(map: PathMap, register: Register, misleading: Map<Code, Fault>) -> Map<Code, Code> {
  proved require walks.lists_misleading(map, register, misleading)
  claim is_listed(map, register, result)

  rows = working_rows(map, register, misleading)
  var pairs = Map<Code, Code>()
  for (route, kind), signs in rows {
    invariant every code, passed in pairs { are_out_of_order(map, register, passed, code) }
    invariant every row, done in rows {
      _rest.has(row)
        or rise_as_walked(done)
        or any code, _ in pairs { (code.route, code.kind) == row }
    }

    spec before = pairs
    for at, (passed, sign) in steps_down(signs) {
      invariant every code, other in pairs { are_out_of_order(map, register, other, code) }
      invariant every code, _ in before { pairs.has(code) }
      invariant at == 0 or any code, _ in pairs { code.route == route and code.kind == kind }

      code = Code { route: copy route, kind, label: sign.label }
      higher = Code { ..code, label: passed.label }
      prove stands_at(map, register, code, sign.distance)
        and stands_at(map, register, higher, passed.distance)
      proof walks.distance_gives_walking_order(map, register, higher, code)
      pairs[code] = higher
    }
  }

  prove every a, _ in register.entries {
    every b, _ in register.entries {
      if are_out_of_order(map, register, a, b) {
        rows.get((a.route, a.kind)) is some(signs) and not rise_as_walked(signs)
      }
    }
  }

  pairs
}

// The sign works, and is this far along its branch.
spec fn stands_at(map: PathMap, register: Register, code: Code, distance: Metres) -> Bool {
  walks.leads_there(map, register, code)
    and register.entries.get(code) is some(entry)
    and walks.distance_to(map, register, code.route, entry.place) == distance
}

fn working_rows(
  map: PathMap,
  register: Register,
  misleading: Map<Code, Fault>,
) -> Map<(Route, Kind), List<Sign>> {
  proved require walks.lists_misleading(map, register, misleading)
  claim every row, signs in result {
    every sign in signs {
      stands_at(map, register, Code { route: row.0, kind: row.1, label: sign.label }, sign.distance)
    }
  }

  claim every code, _ in register.entries {
    if walks.leads_there(map, register, code) {
      result.get((code.route, code.kind)) is some(signs) and any sign in signs {
        sign.label == code.label and stands_at(map, register, code, sign.distance)
      }
    }
  }

  var rows = Map<(Route, Kind), List<Sign>>()
  for code, entry in register.entries {
    if entry.status == :retired or misleading.has(code) { continue }
    distance = walks.distance_to(map, register, code.route, entry.place)
      else panic("a working sign's route passes it")
    rows.get_or_insert((code.route, code.kind), []).push(Sign { distance, label: code.label })
  }

  rows
}

spec fn rise_as_walked(signs: [Sign]) -> Bool {
  every a in signs {
    every b in signs {
      if a.distance < b.distance { a.label <= b.label }
    }
  }
}

// Returns each two neighbors on the walk whose labels go down.
fn steps_down(signs: [Sign]) -> List<(Sign, Sign)> {
  claim every step in result {
    signs.has(step.0)
      and signs.has(step.1)
      and step.0.distance < step.1.distance
      and step.1.label < step.0.label
  }

  claim if result.is_empty() { rise_as_walked(signs) }

  walk = signs.sorted()
  var steps = List<(Sign, Sign)>()
  for at in 1..walk.size {
    invariant if steps.is_empty() {
      every j in 0..min(at, walk.size) {
        every i in 0..j { walk[i].label <= walk[j].label }
      }
    }

    if walk[at].label < walk[at - 1].label { steps.push((walk[at - 1], walk[at])) }
  }

  steps
}
