// Slow models of --approve, --reroute and --rename, which do what a mapper would without them.
import ../codes { Code }
import ../maps { PathMap }
import ../registers { Register }
import ../renames { Rename }
import ../reroutes { Hold }
import ../revisions
import ../samples { door_codes, door_names }
import ./model { can_walk }

// Carries out approvals as a mapper would in a text editor. That gives none if it leaves an active
// code on a retired branch.
pub fn retired_by_hand(register: Register, approved: [Code]) -> Register? {
  var text = register.to_csv()
  for code in approved { text = text.replace("\n{code},active,", "\n{code},retired,") }
  Register.read(text) catch _ { none }
}

// Follows the rounds of waits in NOTES.md, with a whole update for each. Returns the covered codes
// that aren't kept and the doors that are, or none if an approved branch is still in use.
pub fn rerouted_by_hand(
  map: PathMap,
  previous: Register,
  approved: [Code],
  starts: [Text],
) -> (List<Code>, Map<Code, Hold>)? {
  covered = previous.sorted_codes().filter(
    code => previous.is_active(code)
      and not can_walk(map, previous, code)
      and starts.any(start => "{code}" == start or is_beyond(code, start))
  )

  var kept = Map<Code, Hold>()
  loop {
    retiring =
      covered.filter(code => not kept.any((door, _) => door == code or is_beyond(door, "{code}")))
    waiting = revisions.revise(map, try retired_by_hand(previous, approved + retiring), []).waiting
    count = kept.size
    for door, code in door_codes(previous) {
      if not retiring.has(code) or approved.has(code) { continue }
      if not map.doors.has(door) { kept[code] = :off_the_map }
      if waiting.get(door) is some(obstacle) { kept[code] = :would_wait(obstacle) }
    }

    if kept.size == count { return (retiring, kept) }
  }
}

// Goes by how codes are written, so KB-1 reaches KB-1/2 and KB-1-2, but not KB-10.
fn is_beyond(code: Code, start: Str) -> Bool {
  "{code}".starts_with("{start}-") or "{code}".starts_with("{start}/")
}

// Renames doors as a mapper would in a text editor. That gives none if README.md's rules refuse a
// rename, if the register then has fewer names, or if it can't be read.
pub fn renamed_by_hand(map: PathMap, register: Register, given: [Rename]) -> Register? {
  var text = register.to_csv()
  for rename in given {
    (door, _) = try door_codes(register)
      .map((door, code) => (door, code))
      .first_where(pair => pair.1 == rename.code)
    if not map.doors.has(rename.name)
        or given.any(other => other.code == rename.code and other.name != rename.name)
        or (map.doors.has(door) and not given.any(other => other.name == door)) {
      return none
    }

    // The mark keeps a later rename from changing these rows again.
    text = text.replace(",{door},", ",*{rename.name},")
  }

  edited = Register.read(text.replace("*", "")) catch _ { return none }
  if door_names(edited).size == door_names(register).size { edited } else { none }
}
