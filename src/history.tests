// Lives through the changes of small random neighborhoods, and checks the rules after each one. The
// generators, the models and the checks are in history/.
import json
import random
import ./legacy { Legacy }
import ./maps { Door, Footpath, PathMap }
import ./registers { Register }
import ./renames { BadRename }
import ./report
import ./revisions
import ./samples { close, door_codes }
import ./updates { Request, Updated }
import ./history/by_hand { renamed_by_hand }
import ./history/checks {
  checked_rerouting, checked_revision, checked_revision_or_plain, codes_where, listed,
}
import ./history/generators {
  add_path, any_approvals, any_map, any_path, any_position, any_register, any_renames, any_starts,
  any_street, any_survey, any_upheaval, change, put_any_door, shuffled,
}
import ./history/model { is_before }

test "the rules hold through years of changes" (seed: u64) {
  var rng = random.new(seed)
  var map = any_map(edit rng), register = Register.empty()
  for _ in 0..8 {
    revision = checked_revision_or_plain(map, register, any_approvals(edit rng, register))
    register = Register.read(legacy.check(json.encode(map), revision).csv)
    expect register.entries == revision.register.entries
    for _ in 0..5 { change(edit rng, edit map) }
  }
}

test "if nothing moves, the signs on the ground stay in order whatever the maps leave out" (
  seed: u64,
) {
  var rng = random.new(seed)
  var ground = any_map(edit rng), register = Register.empty()
  for _ in 0..8 {
    map = any_survey(edit rng, ground)
    revision = checked_revision_or_plain(map, register, any_approvals(edit rng, register))
    register = revision.register
    for a, _ in register.entries {
      for b, _ in register.entries {
        if is_before(ground, register, a, b) { expect a.label < b.label }
      }
    }

    add_path(edit rng, edit ground)
    for _ in 0..4 {
      door = Door { path: any_path(edit rng, ground), at: any_position(edit rng) }
      ground.doors["n{ground.doors.size}"] = door
    }
  }
}

test "the rules hold whatever was painted before" (seed: u64) {
  var rng = random.new(seed), map = any_map(edit rng)
  for _ in 0..30 { put_any_door(edit rng, edit map) }
  register = any_register(edit rng, map)
  for _ in 0..3 { change(edit rng, edit map) }
  _ = checked_revision(map, register, [])
  _ = checked_revision(map, register, any_approvals(edit rng, register))
}

test "rerouting gives what a mapper would work out by hand" (seed: u64) {
  var rng = random.new(seed), ground = any_map(edit rng)
  for _ in 0..40 { put_any_door(edit rng, edit ground) }
  for register in [
    any_register(edit rng, ground),
    revisions.revise(ground, Register.empty(), []).register,
  ] {
    var map = copy ground
    any_upheaval(edit rng, edit map)
    starts = any_starts(edit rng, register)
    if starts.is_empty() { continue }
    _ = checked_rerouting(map, register, any_approvals(edit rng, register), starts)
    next =
      checked_rerouting(map, register, [], starts) else panic("only an approval is ever refused")

    // The ground goes back to how it was, and the new codes are rerouted in their turn.
    _ = checked_rerouting(ground, next.register, [], starts)
      else panic("only an approval is ever refused")
  }
}

test "the branches that a rerouting keeps hold up just the doors that they should" (seed: u64) {
  var rng = random.new(seed)
  register = revisions.revise(any_street(edit rng), Register.empty(), []).register
  if register.entries.is_empty() { return }
  for _ in 0..10 {
    var map = any_street(edit rng)
    for n in 0..12 {
      if rng.below(4) == 0 { close(edit map, "p{n}") }
    }

    expect checked_rerouting(map, register, [], ["E"]) is not none
  }
}

test "renames give what a mapper would type by hand, and old addresses follow them" (seed: u64) {
  var rng = random.new(seed), map = any_map(edit rng), register = Register.empty()
  for _ in 0..20 { put_any_door(edit rng, edit map) }
  for _ in 0..8 {
    given = any_renames(edit rng, edit map, register)
    expected = renamed_by_hand(map, register, given) else {
      expect renames.apply(map, register, given) fails BadRename { .. }
      continue
    }

    renamed = renames.apply(map, register, given)
    expect renamed.register == expected
    revision = checked_revision_or_plain(map, expected, any_approvals(edit rng, register))
    now = revision.register
    for rename in given {
      current = door_codes(now).get(rename.name) else panic("a renamed door has a code")
      for code, was in register.entries {
        leads_there = code == current or now.successor(code) == (rename.name, current)
        expect leads_there == (was.place == register.entry(rename.code).place)
      }
    }

    if not given.is_empty() {
      text = report.of(
        Request { renames: given },
        Updated { previous: expected, revision, new_names: renamed.new_names },
      )
      expect listed(text, "Doors renamed") == codes_where(
        register,
        code => register.is_active(code) and register.entry(code) != expected.entry(code),
      )
    }

    // A door is pulled down, and its code is retired.
    register = now
    if rng.choice(door_codes(register).entry_list()) is some(door) {
      _ = map.doors.swap_remove(door.key)
      register.retire(Set.of([door.value]))
    }

    for _ in 0..3 { change(edit rng, edit map) }
  }
}

test "the order of the map's lines and the register's rows doesn't matter" (seed: u64) {
  var rng = random.new(seed), map = any_map(edit rng)
  for _ in 0..30 { put_any_door(edit rng, edit map) }
  register = any_register(edit rng, map)

  var other_map = PathMap {
    entrances: shuffled(edit rng, map.entrances),
    paths: shuffled(edit rng, map.paths),
    doors: shuffled(edit rng, map.doors),
  }

  for name, path in map.paths {
    other_map.paths[name] = Footpath { ..path, junctions: shuffled(edit rng, path.junctions) }
  }

  text = register.to_csv()
  var lines = text.lines()
  rng.shuffle(edit lines[1..])
  expect revisions.revise(other_map, Register.read(lines.join("\n")), [])
    == revisions.revise(map, register, [])
}

test "a first register is the one that the old writer makes, and a second run changes nothing" (
  seed: u64,
) {
  var rng = random.new(seed), map = any_map(edit rng)
  for _ in 0..30 { change(edit rng, edit map) }
  first = revisions.revise(map, Register.empty(), []).register
  expect first.to_csv() == Legacy.write_register(json.encode(map))
  expect revisions.revise(map, first, []).register.entries == first.entries
}
