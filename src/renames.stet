// Carries out `--rename`. The rest of an update starts from the register that this gives, so it
// goes as if each door had always had its new name.
import ./codes { Code }
import ./maps { Name, PathMap, is_name }
import ./promises { applies_to }
import ./registers { Entry, Register }

// The door with this active code is now called `name`.
pub data Rename { code: Code, name: Name }

pub Rename is Shown {
  fn text(self) -> Text { "{@code}={@name}" }
}

pub Rename is FromText {
  misfit = "must be a code, an = and a name, such as KB-1/1=Zawadi"

  fn read(text: Str) -> Rename? {
    (code, some(name)) = text.cut('=') else return none
    if not is_name(name) { return none }
    Rename { code: try Code.read(code), name }
  }
}

// The five refusals, in the order in which they're checked. Only the first that's found is told.
pub type Objection =
  // Each rename is checked for these three before the next one is.
  | not_an_active_door
  | not_on_the_map
  | second_name(first: Name)
  // All of the renames are then checked for this one, and then all of them for the last.
  | name_taken(by: Code)
  | still_on_the_map(old_name: Name)

pub data BadRename { rename: Rename, objection: Objection }

// `new_names` is by each door's old name. A door that's given the name that it has is there too.
pub data Renamed { register: Register, new_names: Map<Name, Name> }

pub fn apply(map: PathMap, take previous: Register, given: [Rename]) -> Renamed {
  claim if fails bad { is_grounded(bad, map, previous, given) }
  claim if succeeds {
    every rename in given {
      is_active_door(previous, rename.code) and map.doors.has(rename.name)
    }
  }

  claim if given.is_empty() { succeeds and identical(result.register, previous) }
  claim if succeeds {
    promises.names_change_as_asked(result.register, previous, given)
  }

  claim if succeeds {
    promises.keeps_painted_codes(result.register, map, previous, given)
  }

  claim if succeeds { promises.keeps_doors_apart(result.register, previous) }
  claim if succeeds { promises.renamed_doors_have_codes(result.register, given) }

  // No code is added, dropped, retired or brought back.
  claim if succeeds {
    every code: Code {
      result.register.entries.has(code) == previous.entries.has(code)
        and result.register.is_active(code) == previous.is_active(code)
    }
  }

  if given.is_empty() { return Renamed { register: previous, new_names: Map() } }

  new_names = check_each_rename(map, previous, given)
  check_names_are_free(previous, given, new_names)
  check_old_names_are_gone(map, previous, given)
  Renamed { register: previous.with_names(new_names), new_names }
}

// Returns the doors' new names, by their old ones.
fn check_each_rename(map: PathMap, previous: Register, given: [Rename]) -> Map<Name, Name> {
  claim if fails bad { is_grounded(bad, map, previous, given) }
  claim if succeeds {
    lists_new_names(result, previous, given)
      and every rename in given { map.doors.has(rename.name) }
  }

  var new_names = Map<Name, Name>()
  for at, rename in given {
    invariant lists_new_names(new_names, previous, given[..at])

    some(Entry { place: :door(door), status: :active }) = previous.entries.get(rename.code)
      else fail BadRename { rename, objection: :not_an_active_door }
    if not map.doors.has(rename.name) { fail BadRename { rename, objection: :not_on_the_map } }
    if new_names.get(door) is some(first) and first != rename.name {
      fail BadRename { rename, objection: :second_name(first) }
    }

    new_names[door] = rename.name
  }

  new_names
}

// A door is known by its name, so two with the same one would share their addresses, even if one
// has gone. A name is free if its door is renamed too, which lets doors swap.
fn check_names_are_free(previous: Register, given: [Rename], new_names: Map<Name, Name>) {
  proved require lists_new_names(new_names, previous, given)
  claim if succeeds { previous.stays_distinct(new_names) }
  claim if fails bad {
    every map: PathMap { is_grounded(bad, map, previous, given) }
  }

  var holders = Map<Name, Code>()
  for code, entry in previous.entries {
    invariant every door, holder in holders {
      previous.entries.get(holder)?.place == :door(door) and not new_names.has(door)
    }

    invariant every done, found in previous.entries {
      if not _rest.has(done) and found.place is :door(door) and not new_names.has(door) {
        holders.has(door)
      }
    }

    :door(door) = entry.place else continue
    if new_names.has(door) { continue }

    // A refusal gives the door's active code, if it has one.
    if entry.status == :active or not holders.has(door) { holders[door] = code }
  }

  for at, rename in given {
    invariant every name, holder in holders { would_be_called(previous, given, holder, name) }
    invariant every done in given[..at] { holders.get(done.name) == done.code }
    invariant every _, entry in previous.entries {
      if entry.place is :door(door) and not new_names.has(door) {
        holders.get(door) is some(holder) and previous.entries.get(holder)?.place == entry.place
      }
    }

    if holders.get(rename.name) is some(holder) and holder != rename.code {
      fail BadRename { rename, objection: :name_taken(holder) }
    }

    holders[rename.name] = rename.code
  }
}

// An old name that's left on the map would count as a new door's. It's likelier that the code was
// mistyped, and that the door with that name is about to lose it.
fn check_old_names_are_gone(map: PathMap, previous: Register, given: [Rename]) {
  claim if fails bad { is_grounded(bad, map, previous, given) }
  claim if succeeds {
    every rename in given {
      every door, _ in map.doors {
        if applies_to(rename, previous, :door(door)) {
          any other in given { other.name == door }
        }
      }
    }
  }

  passed_on = Set.of(given.map(rename => rename.name))
  for rename in given {
    if previous.entry(rename.code) is Entry { place: :door(door), status: :active }
        and map.doors.has(door)
        and not passed_on.has(door) {
      fail BadRename { rename, objection: :still_on_the_map(door) }
    }
  }
}

// The objection is to one of the given renames, and what it says is true.
spec fn is_grounded(bad: BadRename, map: PathMap, previous: Register, given: [Rename]) -> Bool {
  Rename { code, name } = bad.rename
  given.has(bad.rename) and match bad.objection {
    :not_an_active_door => not is_active_door(previous, code)
    :not_on_the_map => not map.doors.has(name)
    :second_name(first) => first != name and given.has(Rename { code, name: first })
    :name_taken(holder) => would_be_called(previous, given, holder, name)
      and previous.entries.get(holder)?.place != previous.entries.get(code)?.place
    :still_on_the_map(old_name) => applies_to(bad.rename, previous, :door(old_name))
      and map.doors.has(old_name)
      and every rename in given { rename.name != old_name }
  }
}

spec fn is_active_door(register: Register, code: Code) -> Bool {
  register.is_active(code) and code.kind == :door
}

// The door that has or had this code would end up with the name, by a rename or for lack of one.
spec fn would_be_called(previous: Register, given: [Rename], code: Code, name: Name) -> Bool {
  given.has(Rename { code, name })
    or (previous.entries.get(code)?.place == :door(name)
      and every rename in given { not applies_to(rename, previous, :door(name)) })
}

// `new_names` has just what the renames say, by each door's old name.
spec fn lists_new_names(new_names: Map<Name, Name>, previous: Register, given: [Rename]) -> Bool {
  (every rename in given {
    previous.entries.get(rename.code) is some(Entry { place: :door(door), status: :active })
      and new_names.get(door) == rename.name
  })
    and every door, _ in new_names {
      any rename in given { applies_to(rename, previous, :door(door)) }
    }
}
