// The mapper's survey. Every path is measured from one of its ends, and paths meet wherever they
// share a junction's name.
import json { Json }
import ./codes

// The name of a path, a junction or a door.
pub type Name = Text where is_name(it), "can't be empty or have control characters"

pub type Metres = Decimal(2)
pub type Position = Metres where it >= 0

pub data Footpath { junctions: Map<Name, Position>, closed: Bool = false }
pub data Door { path: Name, at: Position }

pub data PathMap {
  entrances: Map<Text, Name>,  // Each entrance is at a junction.
  paths: Map<Name, Footpath>,
  doors: Map<Name, Door>,
}

pub PathMap is Json

pub data BadMap { message: Text }

pub fn is_name(text: Str) -> Bool {
  not text.is_empty()
    and text.char_list().all(char => char is not '\u{0}'..='\u{1f}' | '\u{7f}'..='\u{9f}')
}

pub fn PathMap.read(text: Str) -> PathMap {
  // A misspelled "closed" mustn't leave a path open, so unknown fields are refused.
  map = json.decode_strict<PathMap>(text) catch e { fail BadMap { message: "{e}" } }

  var junctions = Set<Name>()
  for _, path in map.paths { junctions.extend(path.junctions.keys()) }

  for name, junction in map.entrances {
    if not codes.is_entrance_name(name) {
      fail BadMap { message: "entrance {name} must be a capital, and then capitals or digits" }
    }

    if not junctions.has(junction) {
      fail BadMap { message: "entrance {name} is at {junction}, which isn't on any path" }
    }
  }

  for name, door in map.doors {
    if not map.paths.has(door.path) {
      fail BadMap { message: "door {name} is on {door.path}, which isn't a path" }
    }
  }

  map
}

pub fn PathMap.is_open(self, path: Str) -> Bool {
  @paths.get(path) is some(found) and not found.closed
}

// Returns none unless the junction is on that path.
pub fn PathMap.junction_position(self, path: Str, junction: Str) -> Position? {
  (try @paths.get(path)).junctions.get(junction)
}

// Returns none unless the door is on that path.
pub fn PathMap.door_position(self, path: Str, door: Str) -> Position? {
  found = try @doors.get(door)
  if found.path == path { found.at } else { none }
}
