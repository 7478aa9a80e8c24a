// Carries out `--rename`. The rest of an update starts from the register that this gives, so it
// goes as if each door had always had its new name.
import ./codes { Code }
import ./maps { Name, PathMap, is_name }
import ./registers { Entry, Register }

// The door with this active code is now called `name`.
pub data Rename { code: Code, name: Name }

pub Rename is Shown {
  fn text(self) -> Text { "{@code}={@name}" }
}

pub Rename is FromText {
  misfit = "must be a code, an = and a name, such as KB-1/1=Zawadi"

  fn read(text: Str) -> Rename? {
    (code, some(name)) = text.cut('=') else return none
    if not is_name(name) { return none }
    Rename { code: try Code.read(code), name }
  }
}

pub type Objection =
  | not_an_active_door
  | not_on_the_map
  | second_name(first: Name)
  | name_taken(by: Code)

pub data BadRename { rename: Rename, objection: Objection }

// `old_names` is by the code of each door whose name has changed, and is none if there was no
// rename.
pub data Renamed { register: Register, old_names: Map<Code, Name>? }

pub fn apply(map: PathMap, take previous: Register, given: [Rename]) -> Renamed {
  if given.is_empty() { return Renamed { register: previous, old_names: none } }

  var new_names = Map<Name, Name>(), old_names = Map<Code, Name>()
  for rename in given {
    some(Entry { place: :door(door), status: :active }) = previous.entries.get(rename.code)
      else fail BadRename { rename, objection: :not_an_active_door }
    if not map.doors.has(rename.name) { fail BadRename { rename, objection: :not_on_the_map } }
    if new_names.get(door) is some(first) and first != rename.name {
      fail BadRename { rename, objection: :second_name(first) }
    }

    new_names[door] = rename.name
    if door != rename.name { old_names[rename.code] = door }
  }

  check_names_are_free(previous, given, new_names)
  Renamed { register: previous.with_names(new_names), old_names }
}

// A door is known by its name, so two with the same one would be a door with two active codes. A
// name is free if its door is renamed too, which lets doors swap.
fn check_names_are_free(previous: Register, given: [Rename], new_names: Map<Name, Name>) {
  var holders = Map<Name, Code>()
  for code, entry in previous.entries {
    if entry.status == :active and entry.place is :door(door) and not new_names.has(door) {
      holders[door] = code
    }
  }

  for rename in given {
    if holders.get(rename.name) is some(holder) and holder != rename.code {
      fail BadRename { rename, objection: :name_taken(holder) }
    }

    holders[rename.name] = rename.code
  }
}
