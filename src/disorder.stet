// Finds the signs that still work, but that a walker meets out of the order of their codes.
import ./codes { Code, Series }
import ./lineups { Sign }
import ./maps { Metres, PathMap }
import ./registers { Register }
import ./walks { Fault }

// Both signs work, and a walker passes the first on the way to the second, whose code is lower.
spec fn are_out_of_order(map: PathMap, register: Register, passed: Code, code: Code) -> Bool {
  walks.leads_there(map, register, passed)
    and walks.leads_there(map, register, code)
    and walks.comes_before(map, register, passed, code)
    and code.label < passed.label
}

// Each pair that's listed is out of order, and wherever two signs are, their series has such a
// pair.
pub spec fn is_listed(map: PathMap, register: Register, pairs: Map<Code, Code>) -> Bool {
  (every code, passed in pairs { are_out_of_order(map, register, passed, code) })
    and every a, _ in register.entries {
      every b, _ in register.entries {
        if are_out_of_order(map, register, a, b) {
          any code, _ in pairs { code.route == a.route and code.kind == a.kind }
        }
      }
    }
}

// Maps each working sign whose code is lower than the one just before it to that one.
pub fn find(map: PathMap, register: Register, misleading: Map<Code, Fault>) -> Map<Code, Code> {
  proved require walks.lists_misleading(map, register, misleading)
  claim is_listed(map, register, result)

  by_series = working_signs(map, register, misleading)
  var pairs = Map<Code, Code>()
  for series, signs in by_series {
    invariant every code, passed in pairs { are_out_of_order(map, register, passed, code) }
    invariant every other, done in by_series {
      _rest.has(other) or rise_as_walked(done) or any code, _ in pairs { code.series() == other }
    }

    spec before = pairs
    for at, (passed, sign) in steps_down(signs) {
      invariant every code, other in pairs { are_out_of_order(map, register, other, code) }
      invariant every code, _ in before { pairs.has(code) }
      invariant at == 0 or any code, _ in pairs { code.series() == series }

      code = series.code(sign.label)
      higher = series.code(passed.label)
      prove stands_at(map, register, code, sign.distance)
        and stands_at(map, register, higher, passed.distance)
      proof walks.distance_gives_walking_order(map, register, higher, code)
      pairs[code] = higher
    }
  }

  prove every a, _ in register.entries {
    every b, _ in register.entries {
      if are_out_of_order(map, register, a, b) {
        by_series.get(a.series()) is some(signs) and not rise_as_walked(signs)
      }
    }
  }

  pairs
}

// The sign works, and is this far along its branch.
spec fn stands_at(map: PathMap, register: Register, code: Code, distance: Metres) -> Bool {
  walks.leads_there(map, register, code)
    and register.entries.get(code) is some(entry)
    and walks.distance_to(map, register, code.route, entry.place) == distance
}

fn working_signs(
  map: PathMap,
  register: Register,
  misleading: Map<Code, Fault>,
) -> Map<Series, List<Sign>> {
  proved require walks.lists_misleading(map, register, misleading)
  claim every series, signs in result {
    every sign in signs {
      stands_at(map, register, series.code(sign.label), sign.distance)
    }
  }

  claim every code, _ in register.entries {
    if walks.leads_there(map, register, code) {
      result.get(code.series()) is some(signs) and any sign in signs {
        sign.label == code.label and stands_at(map, register, code, sign.distance)
      }
    }
  }

  var by_series = Map<Series, List<Sign>>()
  for code, entry in register.entries {
    if entry.status == :retired or misleading.has(code) { continue }
    distance = walks.distance_to(map, register, code.route, entry.place)
      else panic("a working sign's route passes it")
    by_series.get_or_insert(code.series(), []).push(Sign { distance, label: code.label })
  }

  by_series
}

spec fn rise_as_walked(signs: [Sign]) -> Bool {
  every a in signs {
    every b in signs {
      if a.distance < b.distance { a.label <= b.label }
    }
  }
}

// Returns each two neighbors on the walk whose labels go down.
fn steps_down(signs: [Sign]) -> List<(Sign, Sign)> {
  claim every step in result {
    signs.has(step.0)
      and signs.has(step.1)
      and step.0.distance < step.1.distance
      and step.1.label < step.0.label
  }

  claim if result.is_empty() { rise_as_walked(signs) }

  walk = signs.sorted()
  var steps = List<(Sign, Sign)>()
  for at in 1..walk.size {
    invariant if steps.is_empty() {
      every j in 0..min(at, walk.size) {
        every i in 0..j { walk[i].label <= walk[j].label }
      }
    }

    if walk[at].label < walk[at - 1].label { steps.push((walk[at - 1], walk[at])) }
  }

  steps
}
