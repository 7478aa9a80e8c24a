// Makes an update, and checks it against the rules. The checks come from the spec's words, and use
// none of the code that chooses or follows routes.
import ../codes { Code }
import ../maps { PathMap }
import ../registers { Place, Register }
import ../report
import ../reroutes
import ../revisions { Refusal, Revision }
import ../samples { door_codes, scope }
import ../updates { Request, Updated }
import ./by_hand { rerouted_by_hand, retired_by_hand }
import ./model { can_walk, is_before, last_stretch, paths_in_reach }

// Returns none if the approvals are refused, after checking that they had to be.
pub fn checked_revision(map: PathMap, previous: Register, approved: [Code]) -> Revision? {
  edited = retired_by_hand(previous, approved) else {
    expect revisions.revise(map, previous, approved) fails Refusal.branch_in_use(_, _)
    return none
  }

  expected = revisions.revise(map, edited, [])
  check_codes(map, edited, [], expected)
  check_doors(map, edited, expected)
  check_approaches(map, edited, expected)

  coded = door_codes(previous)
  revision = revisions.revise(map, previous, approved) catch refusal {
    expect refusal is :door_left_without(code, door, obstacle)
      and coded.get(door) == code
      and expected.waiting.get(door) == obstacle
    return none
  }

  expect revision == expected
  check_codes(map, previous, approved, revision)
  check_doors(map, previous, revision)
  check_report(map, previous, revision)
  revision
}

// If the approvals are refused, the history goes on without them.
pub fn checked_revision_or_plain(map: PathMap, previous: Register, approved: [Code]) -> Revision {
  checked_revision(map, previous, approved)
    else checked_revision(map, previous, [])
    else panic("with no approvals, there's nothing to refuse")
}

// Returns none if the run is refused, after checking that it had to be.
pub fn checked_rerouting(
  map: PathMap,
  previous: Register,
  approved: [Code],
  starts: [Text],
) -> Revision? {
  given = Set.of(starts.map(start => scope(start)))
  (retiring, kept) = rerouted_by_hand(map, previous, approved, starts) else {
    expect reroutes.revise(map, previous, approved, given) fails Refusal.branch_in_use(_, _)
    return none
  }

  expected = revisions.revise(map, previous, approved + retiring) catch refusal {
    expect refusal is :door_left_without(code, _, _) and approved.has(code)
    _ = reroutes.revise(map, previous, approved, given) catch Refusal(actual) {
      expect actual == refusal
      return none
    }

    panic("the rerouting should have been refused too")
  }

  result = reroutes.revise(map, previous, approved, given)
  expect result == reroutes.Rerouted { revision: expected, kept }
  check_codes(map, previous, approved + retiring, expected)
  check_doors(map, previous, expected)
  check_report(map, previous, expected)

  now = result.revision.register
  text = report.of(
    Request { approved, rerouted: given },
    Updated { previous, revision: result.revision, kept: result.kept },
  )
  plain = report.without_options(previous, expected)
  (first_lists, _) = plain.cut_text("Signs out of walking order: ")
  expect text.starts_with(first_lists) and text.ends_with(plain.trim_prefix(first_lists))
  expect listed(text, "Doors that keep their old code") == codes_where(now, code => kept.has(code))

  // Whatever the rounds decide, no working sign is lost, and no door's code.
  for code, entry in previous.entries {
    if approved.has(code) or entry.status == :retired { continue }
    if can_walk(map, previous, code) { expect can_walk(map, now, code) }
    if entry.place is :door(door) { expect now.coded_doors.has(door) }
  }

  expected
}

fn check_codes(map: PathMap, previous: Register, approved: [Code], revision: Revision) {
  now = revision.register
  for code, was in previous.entries {
    expect now.entry(code).place == was.place
    expect now.is_active(code) == (was.status == :active and not approved.has(code))
  }

  for code, _ in now.entries {
    expect revision.misleading.has(code) == (now.is_active(code) and not can_walk(map, now, code))
    if previous.entries.has(code) { continue }
    expect can_walk(map, now, code)
    for other, _ in now.entries {
      if is_before(map, now, code, other) { expect code.label < other.label }
      if is_before(map, now, other, code) { expect other.label < code.label }
    }

    // Nobody is asked to paint a branch that leads to no door.
    expect code.kind == :door or now.entries.any((other, _) => other.route == code.onward())
  }
}

fn check_doors(map: PathMap, previous: Register, revision: Revision) {
  coded = door_codes(revision.register)
  had_codes = door_codes(previous)
  reached = paths_in_reach(map)
  for name, door in map.doors {
    expect coded.has(name) != revision.waiting.has(name)
    if had_codes.has(name) { expect coded.has(name) }
    match revision.waiting.get(name) else continue {
      :no_open_route => expect not reached.has(door.path)
      :between_reversed(earlier, later) =>
        expect is_before(map, revision.register, earlier, later) and later.label < earlier.label
      :next_to_unplaced(code) =>
        expect revision.register.is_active(code) and last_stretch(map, previous, code) is none
    }
  }
}

// Each door that had no code is reached by its path's approach, or else is held up on the way.
fn check_approaches(map: PathMap, previous: Register, revision: Revision) {
  now = revision.register
  approaches = model.approaches(map, previous)
  had_codes = door_codes(previous)
  coded = door_codes(now)
  for name, door in map.doors {
    if had_codes.has(name) { continue }
    walk = approaches.get(door.path) else {
      expect revision.waiting.get(name) == :no_open_route
      continue
    }

    branches = model.branches_toward(map, walk, door.path, door.at)

    // Only the first sign that's missing can have painted ones around it.
    (painted_route, unpainted) = model.follow_signs(previous, walk.entrance, branches)
    first_new = if unpainted is some(branch) { Place.branch(branch) } else { Place.door(name) }
    if model.unplaced_in_gap(map, previous, painted_route, first_new) is some(unplaced) {
      expect revision.waiting.get(name) == :next_to_unplaced(unplaced)
      continue
    }

    (route, unsigned) = model.follow_signs(now, walk.entrance, branches)
    if coded.get(name) is some(code) {
      expect code.route == route and unsigned is none
      continue
    }

    place = if unsigned is some(branch) { Place.branch(branch) } else { Place.door(name) }
    expect revision.waiting.get(name) is some(:between_reversed(earlier, later))
      and (earlier.route, earlier.kind) == (route, place.kind())
      and model.stretch(map, now, route, place) is some(distance)
      and last_stretch(map, now, earlier) is some(near)
      and last_stretch(map, now, later) is some(far)
      and near < distance < far
  }
}

// The mapper only sees the report, so each of its lists has to be complete, and have no extras.
fn check_report(map: PathMap, previous: Register, revision: Revision) {
  now = revision.register
  coded = door_codes(now)
  text = report.without_options(previous, revision)
  expect listed(text, "Signs to paint") == codes_where(now, code => not previous.entries.has(code))
  expect listed(text, "Signs to paint out")
    == codes_where(now, code => previous.is_active(code) and not now.is_active(code))
  expect listed(text, "Misleading signs")
    == codes_where(now, code => now.is_active(code) and not can_walk(map, now, code))
  expect listed(text, "Doors waiting for a code")
    == map.doors.keys().filter(door => not coded.has(door)).map(door => "{door}:").sorted()

  // A door that changes code has both on each of its lines, and no other sign has a second code.
  var changed = 0
  for door, was in door_codes(previous) {
    if coded.get(door) is some(code) and code != was {
      expect text.contains("\n  {code}  door {door} (was {was})\n")
      expect text.contains("\n  {was}  door {door} (now {code})\n")
      changed += 1
    }
  }

  expect text.count("(") == 2 * changed
  check_order_is_reported(map, now, text)
}

fn check_order_is_reported(map: PathMap, now: Register, text: Str) {
  (_, rest) = text.cut_text("Signs out of walking order: ")
  lines = (rest else "").lines()

  // Wherever two working signs are out of order, however far apart, one on that branch is listed.
  signs = lines.filter_map(line => Code.read(line.trim().cut(' ').0))
  working = now.entries.keys().filter(code => can_walk(map, now, code))
  for a in working {
    if working.any(b => b.label < a.label and is_before(map, now, a, b)) {
      expect signs.any(sign => sign.route == a.route and sign.kind == a.kind)
    }
  }

  expected = now.sorted_codes().filter_map(code => {
    passed = try model.sign_before(map, now, code)
    if code.label < passed.label { (code, passed) } else { none }
  })

  if expected.is_empty() {
    expect rest is none
    return
  }

  expect lines[0] == "{expected.size}" and lines.size == 1 + expected.size
  for at, (code, passed) in expected {
    expect lines[1 + at].starts_with("  {code}  ")
      and lines[1 + at].ends_with(": the walk passes {passed} first")
  }
}

pub fn codes_where(register: Register, is_wanted: fn(Code) -> Bool) -> List<Text> {
  register.sorted_codes().filter(is_wanted).map(code => "{code}")
}

// Returns the first word of each line in one of a report's lists.
pub fn listed(text: Str, title: Str) -> List<Text> {
  (_, some(rest)) = text.cut_text("{title}: ") else panic("the report has this list")
  lines = rest.lines()
  end = 1 + (lines[1..].find_where(line => not line.starts_with("  ")) else lines.size - 1)
  expect lines[0] == "{end - 1}"
  lines[1..end].map(line => "{line.trim().cut(' ').0}")
}
