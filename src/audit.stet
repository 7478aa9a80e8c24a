// Checks a finished register against the rules for new codes, with no help from the code that chose
// them.
import ./codes { Code, Kind, Route }
import ./labels { Label }
import ./maps { Metres, PathMap }
import ./registers { Register }
import ./walks

type Sign { label: Label, distance: Metres, is_new: Bool }

pub spec fn new_codes_lead_there(map: PathMap, previous: Register, now: Register) -> Bool {
  every code, _ in now.entries {
    previous.entries.has(code) or walks.leads_there(map, now, code)
  }
}

pub fn new_codes_work(map: PathMap, previous: Register, now: Register) -> Bool {
  claim if result { new_codes_lead_there(map, previous, now) }

  misleading = walks.misleading_signs(map, now)
  every code, entry in now.entries {
    previous.entries.has(code) or (entry.status == :active and not misleading.has(code))
  }
}

// Painted codes may be out of order with each other, but never with a new one.
pub fn new_codes_are_in_order(map: PathMap, previous: Register, now: Register) -> Bool {
  var rows = Map<(Route, Kind), List<Sign>>()
  for code, entry in now.entries {
    if entry.status == :retired { continue }
    distance = walks.distance_to(map, now, code.route, entry.place) else continue
    sign = Sign { label: code.label, distance, is_new: not previous.entries.has(code) }
    rows.get_or_insert((code.route, code.kind), []).push(sign)
  }

  rows.all((_, signs) => is_in_order(signs))
}

fn is_in_order(signs: [Sign]) -> Bool {
  var farthest: Metres = 0, farthest_new: Metres = 0
  for sign in signs.sorted_by(sign => sign.label) {
    if sign.distance < if sign.is_new { farthest } else { farthest_new } { return false }
    farthest = max(farthest, sign.distance)
    if sign.is_new { farthest_new = sign.distance }
  }

  true
}
