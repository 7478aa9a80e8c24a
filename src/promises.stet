// What an update promises about the codes that it was given. `run` in main.stet claims all of this
// from the files that it reads to the one that it saves. The rules for new codes are in audit.stet.
import ./codes { Code }
import ./maps { PathMap }
import ./registers { Entry, Place, Register }
import ./renames { Rename }
import ./scopes { Scope }
import ./updates { Request }

// `previous` is the register as it was read. Retirements are judged after the renames, since a door
// that's on the map under its new name hasn't left it.
pub spec fn are_kept(now: Register, map: PathMap, previous: Register, request: Request) -> Bool {
  names_change_as_asked(now, previous, request.renames)
    and renamed_doors_have_codes(now, request.renames)
    and keeps_painted_codes(now, map, previous, request.renames)
    and keeps_doors_apart(now, previous)
    and renames.apply(map, previous, request.renames) returns renamed
    and codes_retire_as_asked(now, map, renamed.register, request.approved, request.rerouted)
}

// Each of a renamed door's rows has its new name, and every other row stands for the same place.
pub spec fn names_change_as_asked(now: Register, previous: Register, given: [Rename]) -> Bool {
  every code, was in previous.entries {
    now.entries.get(code) is some(entry)
      and (every rename in given {
        if applies_to(rename, previous, was.place) { entry.place == :door(rename.name) }
      })
      and (entry.place == was.place
        or any rename in given { applies_to(rename, previous, was.place) })
  }
}

// The place is the door whose active code the rename gives.
pub spec fn applies_to(rename: Rename, previous: Register, place: Place) -> Bool {
  place is :door(_) and previous.entries.get(rename.code) == Entry { place, status: :active }
}

// Each renamed door has an active code. Since all of its rows have the new name, that's all that
// `Register.successor` needs to follow its old addresses there.
pub spec fn renamed_doors_have_codes(now: Register, given: [Rename]) -> Bool {
  every rename in given { now.has_code(rename.name) }
}

// An active code still stands for its door, if that's on the map and its name isn't given to
// another.
pub spec fn keeps_painted_codes(
  now: Register,
  map: PathMap,
  previous: Register,
  given: [Rename],
) -> Bool {
  every code, was in previous.entries {
    if was.status == :active and was.place is :door(door) and map.doors.has(door) {
      (now.entries.get(code) is some(entry) and entry.place == was.place)
        or any rename in given { rename.name == door and rename.code != code }
    }
  }
}

// Two codes stand for the same place just if they did before, so one door's old address never comes
// to lead to another.
pub spec fn keeps_doors_apart(now: Register, previous: Register) -> Bool {
  every code, was in previous.entries {
    every other_code, other_was in previous.entries {
      now.entries.get(code) is some(entry)
        and now.entries.get(other_code) is some(other)
        and (entry.place == other.place) == (was.place == other_was.place)
    }
  }
}

// Every earlier code still stands for the same place. It's retired if it was already, or if the
// mapper approved it. Otherwise it's only retired if it's covered, and its door still has a code.
// With no rerouting, nothing is covered.
pub spec fn codes_retire_as_asked(
  now: Register,
  map: PathMap,
  previous: Register,
  approved: [Code],
  rerouted: Set<Scope>,
) -> Bool {
  every code, was in previous.entries {
    now.entries.get(code) is some(entry)
      and entry.place == was.place
      and if was.status == :retired or approved.has(code) {
        entry.status == :retired
      } else {
        (entry.status == :active or scopes.covers(map, previous, rerouted, code))
          and if was.place is :door(door) { now.has_code(door) } else { true }
      }
  }
}
