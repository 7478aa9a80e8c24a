// Lives through the changes of small random neighborhoods, and checks the rules after each one. The
// checks come from the spec's words, and use none of the code that chooses or follows routes.
import json
import random
import ./codes { Code }
import ./legacy { Legacy }
import ./maps { Door, Footpath, PathMap }
import ./registers { Place, Register }
import ./renames { BadRename, Rename }
import ./report
import ./reroutes { Hold }
import ./revisions { Refusal, Revision }
import ./samples { close, door_codes, door_names, scope }
import ./history/generators {
  add_path, any_approvals, any_map, any_path, any_position, any_register, any_renames, any_starts,
  any_street, any_survey, any_upheaval, change, put_any_door, shuffled,
}
import ./history/model { can_walk, is_before, last_stretch, paths_in_reach }

fn check_codes(map: PathMap, previous: Register, approved: [Code], revision: Revision) {
  now = revision.register
  for code, was in previous.entries {
    expect now.entry(code).place == was.place
    expect now.is_active(code) == (was.status == :active and not approved.has(code))
  }

  for code, _ in now.entries {
    expect revision.misleading.has(code) == (now.is_active(code) and not can_walk(map, now, code))
    if previous.entries.has(code) { continue }
    expect can_walk(map, now, code)
    for other, _ in now.entries {
      if is_before(map, now, code, other) { expect code.label < other.label }
      if is_before(map, now, other, code) { expect other.label < code.label }
    }

    // Nobody is asked to paint a branch that leads to no door.
    expect code.kind == :door or now.entries.any((other, _) => other.route == code.onward())
  }
}

fn check_doors(map: PathMap, previous: Register, revision: Revision) {
  coded = door_codes(revision.register)
  had_codes = door_codes(previous)
  reached = paths_in_reach(map)
  for name, door in map.doors {
    expect coded.has(name) != revision.waiting.has(name)
    if had_codes.has(name) { expect coded.has(name) }
    match revision.waiting.get(name) else continue {
      :no_open_route => expect not reached.has(door.path)
      :out_of_order(earlier, later) =>
        expect is_before(map, revision.register, earlier, later) and later.label < earlier.label
      :next_to_unplaced(code) =>
        expect revision.register.is_active(code) and last_stretch(map, previous, code) is none
    }
  }
}

// Each door that had no code is reached by its path's approach, or else is held up on the way.
fn check_approaches(map: PathMap, previous: Register, revision: Revision) {
  now = revision.register
  approaches = model.approaches(map, previous)
  had_codes = door_codes(previous)
  coded = door_codes(now)
  for name, door in map.doors {
    if had_codes.has(name) { continue }
    walk = approaches.get(door.path) else {
      expect revision.waiting.get(name) == :no_open_route
      continue
    }

    branches = model.branches_toward(map, walk, door.path, door.at)

    // Only the first sign that's missing can have painted ones around it.
    (painted_route, unpainted) = model.follow_signs(previous, walk.entrance, branches)
    first_new = if unpainted is some(branch) { Place.branch(branch) } else { Place.door(name) }
    if model.unplaced_in_gap(map, previous, painted_route, first_new) is some(unplaced) {
      expect revision.waiting.get(name) == :next_to_unplaced(unplaced)
      continue
    }

    (route, unsigned) = model.follow_signs(now, walk.entrance, branches)
    if coded.get(name) is some(code) {
      expect code.route == route and unsigned is none
      continue
    }

    place = if unsigned is some(branch) { Place.branch(branch) } else { Place.door(name) }
    expect revision.waiting.get(name) is some(:out_of_order(earlier, later))
      and (earlier.route, earlier.kind) == (route, place.kind())
      and model.stretch(map, now, route, place) is some(distance)
      and last_stretch(map, now, earlier) is some(near)
      and last_stretch(map, now, later) is some(far)
      and near < distance < far
  }
}

// The mapper only sees the report, so each of its lists has to be complete, and have no extras.
fn check_report(map: PathMap, previous: Register, revision: Revision) {
  now = revision.register
  coded = door_codes(now)
  text = report.of(previous, revision)
  expect listed(text, "Signs to paint") == codes_where(now, code => not previous.entries.has(code))
  expect listed(text, "Signs to paint out")
    == codes_where(now, code => previous.is_active(code) and not now.is_active(code))
  expect listed(text, "Misleading signs")
    == codes_where(now, code => now.is_active(code) and not can_walk(map, now, code))
  expect listed(text, "Doors waiting for a code")
    == map.doors.keys().filter(door => not coded.has(door)).map(door => "{door}:").sorted()

  // A door that changes code has both on each of its lines, and no other sign has a second code.
  var changed = 0
  for door, was in door_codes(previous) {
    if coded.get(door) is some(code) and code != was {
      expect text.contains("\n  {code}  door {door} (was {was})\n")
      expect text.contains("\n  {was}  door {door} (now {code})\n")
      changed += 1
    }
  }

  expect text.count("(") == 2 * changed
  check_order_is_reported(map, now, text)
}

fn check_order_is_reported(map: PathMap, now: Register, text: Str) {
  (_, rest) = text.cut_text("Signs out of walking order: ")
  lines = (rest else "").lines()

  // Wherever two working signs are out of order, however far apart, one on that branch is listed.
  signs = lines.filter_map(line => Code.read(line.trim().cut(' ').0))
  working = now.entries.keys().filter(code => can_walk(map, now, code))
  for a in working {
    if working.any(b => b.label < a.label and is_before(map, now, a, b)) {
      expect signs.any(sign => sign.route == a.route and sign.kind == a.kind)
    }
  }

  expected = now.sorted_codes().filter_map(code => {
    passed = try model.sign_before(map, now, code)
    if code.label < passed.label { (code, passed) } else { none }
  })

  if expected.is_empty() {
    expect rest is none
    return
  }

  expect lines[0] == "{expected.size}" and lines.size == 1 + expected.size
  for at, (code, passed) in expected {
    expect lines[1 + at].starts_with("  {code}  ")
      and lines[1 + at].ends_with(": the walk passes {passed} first")
  }
}

fn codes_where(register: Register, is_wanted: fn(Code) -> Bool) -> List<Text> {
  register.sorted_codes().filter(is_wanted).map(code => "{code}")
}

// Returns the first word of each line in one of a report's lists.
fn listed(text: Str, title: Str) -> List<Text> {
  (_, some(rest)) = text.cut_text("{title}: ") else panic("the report has this list")
  lines = rest.lines()
  end = 1 + (lines[1..].find_where(line => not line.starts_with("  ")) else lines.size - 1)
  expect lines[0] == "{end - 1}"
  lines[1..end].map(line => "{line.trim().cut(' ').0}")
}

// Carries out approvals as a mapper would in a text editor. That gives none if it leaves an active
// code on a retired branch.
fn retired_by_hand(register: Register, approved: [Code]) -> Register? {
  var text = register.to_csv()
  for code in approved { text = text.replace("\n{code},active,", "\n{code},retired,") }
  Register.read(text) catch _ { none }
}

// Returns none if the approvals are refused, after checking that they had to be.
fn checked_revision(map: PathMap, previous: Register, approved: [Code]) -> Revision? {
  edited = retired_by_hand(previous, approved) else {
    expect revisions.revise(map, previous, approved) fails Refusal.branch_in_use(_, _)
    return none
  }

  expected = revisions.revise(map, edited, [])
  check_codes(map, edited, [], expected)
  check_doors(map, edited, expected)
  check_approaches(map, edited, expected)

  coded = door_codes(previous)
  revision = revisions.revise(map, previous, approved) catch refusal {
    expect refusal is :door_left_without(code, door, obstacle)
      and coded.get(door) == code
      and expected.waiting.get(door) == obstacle
    return none
  }

  expect revision == expected
  check_codes(map, previous, approved, revision)
  check_doors(map, previous, revision)
  check_report(map, previous, revision)
  revision
}

test "the rules hold through years of changes" (seed: u64) {
  var rng = random.new(seed)
  var map = any_map(edit rng), register = Register.empty()
  for _ in 0..8 {
    revision = checked_revision(map, register, any_approvals(edit rng, register))
      else checked_revision(map, register, [])
      else panic("with no approvals, there's nothing to refuse")

    register = Register.read(legacy.check(json.encode(map), revision).csv)
    expect register.entries == revision.register.entries
    for _ in 0..5 { change(edit rng, edit map) }
  }
}

test "if nothing moves, the signs on the ground stay in order whatever the maps leave out" (
  seed: u64,
) {
  var rng = random.new(seed)
  var ground = any_map(edit rng), register = Register.empty()
  for _ in 0..8 {
    map = any_survey(edit rng, ground)
    revision = checked_revision(map, register, any_approvals(edit rng, register))
      else checked_revision(map, register, [])
      else panic("with no approvals, there's nothing to refuse")

    register = revision.register
    for a, _ in register.entries {
      for b, _ in register.entries {
        if is_before(ground, register, a, b) { expect a.label < b.label }
      }
    }

    add_path(edit rng, edit ground)
    for _ in 0..4 {
      door = Door { path: any_path(edit rng, ground), at: any_position(edit rng) }
      ground.doors["n{ground.doors.size}"] = door
    }
  }
}

test "the rules hold whatever was painted before" (seed: u64) {
  var rng = random.new(seed), map = any_map(edit rng)
  for _ in 0..30 { put_any_door(edit rng, edit map) }
  register = any_register(edit rng, map)
  for _ in 0..3 { change(edit rng, edit map) }
  _ = checked_revision(map, register, [])
  _ = checked_revision(map, register, any_approvals(edit rng, register))
}

// Goes by how codes are written, so KB-1 reaches KB-1/2 and KB-1-2, but not KB-10.
fn is_beyond(code: Code, start: Str) -> Bool {
  "{code}".starts_with("{start}-") or "{code}".starts_with("{start}/")
}

// Follows the ticket's words, with a whole update for each round. Returns the covered codes that
// aren't kept and the doors that are, or none if an approved branch is still in use.
fn rerouted_by_hand(
  map: PathMap,
  previous: Register,
  approved: [Code],
  starts: [Text],
) -> (List<Code>, Map<Code, Hold>)? {
  covered = previous.sorted_codes().filter(
    code => previous.is_active(code)
      and not can_walk(map, previous, code)
      and starts.any(start => "{code}" == start or is_beyond(code, start))
  )

  var kept = Map<Code, Hold>()
  loop {
    retiring =
      covered.filter(code => not kept.any((door, _) => door == code or is_beyond(door, "{code}")))
    waiting = revisions.revise(map, try retired_by_hand(previous, approved + retiring), []).waiting
    count = kept.size
    for door, code in door_codes(previous) {
      if not retiring.has(code) or approved.has(code) { continue }
      if not map.doors.has(door) { kept[code] = :off_the_map }
      if waiting.get(door) is some(obstacle) { kept[code] = :would_wait(obstacle) }
    }

    if kept.size == count { return (retiring, kept) }
  }
}

// Returns none if the run is refused, after checking that it had to be.
fn checked_rerouting(
  map: PathMap,
  previous: Register,
  approved: [Code],
  starts: [Text],
) -> Revision? {
  given = Set.of(starts.map(start => scope(start)))
  (retiring, kept) = rerouted_by_hand(map, previous, approved, starts) else {
    expect reroutes.revise(map, previous, approved, given) fails Refusal.branch_in_use(_, _)
    return none
  }

  expected = revisions.revise(map, previous, approved + retiring) catch refusal {
    expect refusal is :door_left_without(code, _, _) and approved.has(code)
    _ = reroutes.revise(map, previous, approved, given) catch Refusal(actual) {
      expect actual == refusal
      return none
    }

    panic("the rerouting should have been refused too")
  }

  result = reroutes.revise(map, previous, approved, given)
  expect result == reroutes.Rerouted { revision: expected, kept }
  check_codes(map, previous, approved + retiring, expected)
  check_doors(map, previous, expected)
  check_report(map, previous, expected)

  now = result.revision.register
  text = report.of(previous, result.revision, result.kept)
  plain = report.of(previous, expected)
  (first_lists, _) = plain.cut_text("Signs out of walking order: ")
  expect text.starts_with(first_lists) and text.ends_with(plain.trim_prefix(first_lists))
  expect listed(text, "Doors that keep their old code") == codes_where(now, code => kept.has(code))

  // Whatever the rounds decide, no working sign is lost, and no door's code.
  for code, entry in previous.entries {
    if approved.has(code) or entry.status == :retired { continue }
    if can_walk(map, previous, code) { expect can_walk(map, now, code) }
    if entry.place is :door(door) { expect now.coded_doors.has(door) }
  }

  expected
}

test "rerouting gives what a mapper would work out by hand" (seed: u64) {
  var rng = random.new(seed), ground = any_map(edit rng)
  for _ in 0..40 { put_any_door(edit rng, edit ground) }
  for register in [
    any_register(edit rng, ground),
    revisions.revise(ground, Register.empty(), []).register,
  ] {
    var map = copy ground
    any_upheaval(edit rng, edit map)
    starts = any_starts(edit rng, register)
    if starts.is_empty() { continue }
    _ = checked_rerouting(map, register, any_approvals(edit rng, register), starts)
    next =
      checked_rerouting(map, register, [], starts) else panic("only an approval is ever refused")

    // The ground goes back to how it was, and the new codes are rerouted in their turn.
    _ = checked_rerouting(ground, next.register, [], starts)
      else panic("only an approval is ever refused")
  }
}

test "the branches that a rerouting keeps hold up just the doors that they should" (seed: u64) {
  var rng = random.new(seed)
  register = revisions.revise(any_street(edit rng), Register.empty(), []).register
  if register.entries.is_empty() { return }
  for _ in 0..10 {
    var map = any_street(edit rng)
    for n in 0..12 {
      if rng.below(4) == 0 { close(edit map, "p{n}") }
    }

    expect checked_rerouting(map, register, [], ["E"]) is not none
  }
}

// Renames doors as a mapper would in a text editor. That gives none if the ticket refuses a rename,
// if the register then has fewer names, or if it can't be read.
fn renamed_by_hand(map: PathMap, register: Register, given: [Rename]) -> Register? {
  var text = register.to_csv()
  for rename in given {
    (door, _) = try door_codes(register)
      .map((door, code) => (door, code))
      .first_where(pair => pair.1 == rename.code)
    if not map.doors.has(rename.name)
        or given.any(other => other.code == rename.code and other.name != rename.name)
        or (map.doors.has(door) and not given.any(other => other.name == door)) {
      return none
    }

    // The mark keeps a later rename from changing these rows again.
    text = text.replace(",{door},", ",*{rename.name},")
  }

  edited = Register.read(text.replace("*", "")) catch _ { return none }
  if door_names(edited).size == door_names(register).size { edited } else { none }
}

test "renames give what a mapper would type by hand, and old addresses follow them" (seed: u64) {
  var rng = random.new(seed), map = any_map(edit rng), register = Register.empty()
  for _ in 0..20 { put_any_door(edit rng, edit map) }
  for _ in 0..8 {
    given = any_renames(edit rng, edit map, register)
    expected = renamed_by_hand(map, register, given) else {
      expect renames.apply(map, register, given) fails BadRename { .. }
      continue
    }

    renamed = renames.apply(map, register, given)
    expect renamed.register == expected
    revision = checked_revision(map, expected, any_approvals(edit rng, register))
      else checked_revision(map, expected, [])
      else panic("with no approvals, there's nothing to refuse")

    now = revision.register
    for rename in given {
      current = door_codes(now).get(rename.name) else panic("a renamed door has a code")
      for code, was in register.entries {
        leads_there = code == current or now.successor(code) == (rename.name, current)
        expect leads_there == (was.place == register.entry(rename.code).place)
      }
    }

    if not given.is_empty() {
      text = report.of(expected, revision, old_names: renamed.old_names)
      expect listed(text, "Doors renamed") == codes_where(
        register,
        code => register.is_active(code) and register.entry(code) != expected.entry(code),
      )
    }

    // A door is pulled down, and its code is retired.
    register = now
    if rng.choice(door_codes(register).entry_list()) is some(door) {
      _ = map.doors.swap_remove(door.key)
      register.retire(Set.of([door.value]))
    }

    for _ in 0..3 { change(edit rng, edit map) }
  }
}

test "the order of the map's lines and the register's rows doesn't matter" (seed: u64) {
  var rng = random.new(seed), map = any_map(edit rng)
  for _ in 0..30 { put_any_door(edit rng, edit map) }
  register = any_register(edit rng, map)

  var other_map = PathMap {
    entrances: shuffled(edit rng, map.entrances),
    paths: shuffled(edit rng, map.paths),
    doors: shuffled(edit rng, map.doors),
  }

  for name, path in map.paths {
    other_map.paths[name] = Footpath { ..path, junctions: shuffled(edit rng, path.junctions) }
  }

  text = register.to_csv()
  var lines = text.lines()
  rng.shuffle(edit lines[1..])
  expect revisions.revise(other_map, Register.read(lines.join("\n")), [])
    == revisions.revise(map, register, [])
}

test "a first register is the one that the old writer makes, and a second run changes nothing" (
  seed: u64,
) {
  var rng = random.new(seed), map = any_map(edit rng)
  for _ in 0..30 { change(edit rng, edit map) }
  first = revisions.revise(map, Register.empty(), []).register
  expect first.to_csv() == Legacy.write_register(json.encode(map))
  expect revisions.revise(map, first, []).register.entries == first.entries
}
