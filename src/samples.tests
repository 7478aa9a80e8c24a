// The sample neighborhood, which other tests change to suit them.
import ./codes { Code }
import ./labels { Label }
import ./maps { Door, Footpath, Name, PathMap, Position }
import ./registers { Register }
import ./scopes { Scope }

pub const map_text: Str = embed "../sample/map.json"
pub const later_text: Str = embed "../sample/later.json"
pub const register_text: Str = embed "../sample/register.csv"

// Chebet has been rerouted from KB-1-1/1 to RW-1-1/1.
pub const rerouted_text: Text = register_text
    .replace("KB-1-1,active", "KB-1-1,retired")
    .replace("KB-1-1/1,active", "KB-1-1/1,retired")
  + "RW-1-1,active,,Pump Alley,mango tree,down\nRW-1-1/1,active,Chebet,,,\n"

pub fn sample_map() -> PathMap { PathMap.read(map_text) }

pub fn sample_register() -> Register { Register.read(register_text) }

pub fn code(text: Str) -> Code { Code.read(text) else panic("{text} is a code") }

pub fn label(text: Str) -> Label { Label.read(text) else panic("{text} is a label") }

pub fn scope(text: Str) -> Scope { Scope.read(text) else panic("{text} is a scope") }

pub fn close(edit map: PathMap, path: Str) {
  edit found = map.paths.get(path) else panic("{path} is a path")
  found.closed = true
}

// Adds an open path, or replaces one.
pub fn put_path(edit map: PathMap, path: Str, junctions: [(Name, Position)]) {
  map.paths[Name(path)] = Footpath { junctions: Map.of_pairs(junctions) }
}

// Adds a door, or moves it.
pub fn put_door(edit map: PathMap, door: Str, path: Str, at: Position) {
  map.doors[Name(door)] = Door { path: Name(path), at }
}

// Returns the active code of each door that has one.
pub fn door_codes(register: Register) -> Map<Name, Code> {
  var doors = Map<Name, Code>()
  for door_code, entry in register.entries {
    if entry.status == :active and entry.place is :door(door) { doors[door] = door_code }
  }

  doors
}

// Returns the name of each door that has or had a code.
pub fn door_names(register: Register) -> Set<Name> {
  var names = Set<Name>()
  for _, entry in register.entries {
    if entry.place is :door(door) { names.add(door) }
  }

  names
}
