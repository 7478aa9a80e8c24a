// The mapper's survey. Every path is measured from one of its ends, and paths meet wherever they
// share a junction's name.
import json { Json }
import scan
import ./codes

// The name of a path, a junction or a door.
pub type Name = Text where is_name(it), "can't be empty or have control characters"

pub type Metres = Decimal(2)
pub type Position = Metres where it >= 0

pub data Footpath { junctions: Map<Name, Position>, closed: Bool = false }
pub data Door { path: Name, at: Position }

pub data PathMap {
  entrances: Map<Text, Name>,  // Each entrance is at a junction.
  paths: Map<Name, Footpath>,
  doors: Map<Name, Door>,
}

pub PathMap is Json

pub data BadMap { message: Text }

pub fn is_name(text: Str) -> Bool {
  not text.is_empty()
    and text.char_list().all(char => char is not '\u{0}'..='\u{1f}' | '\u{7f}'..='\u{9f}')
}

pub fn PathMap.read(text: Str) -> PathMap {
  // A misspelled "closed" mustn't leave a path open, so unknown fields are refused.
  map = json.decode_strict<PathMap>(text) catch e {
    fail BadMap { message: describe_mistake(text, e) }
  }

  var junctions = Set<Name>()
  for _, path in map.paths { junctions.extend(path.junctions.keys()) }

  for name, junction in map.entrances {
    if not codes.is_entrance_name(name) {
      fail BadMap {
        message: "entrance {shown(name)} must be a capital, and then capitals or digits",
      }
    }

    if not junctions.has(junction) {
      fail BadMap { message: "entrance {name} is at {junction}, which isn't on any path" }
    }
  }

  for name, door in map.doors {
    if not map.paths.has(door.path) {
      fail BadMap { message: "door {name} is on {door.path}, which isn't a path" }
    }
  }

  map
}

// The error's own message hides the map's names, and its path cuts them short and keeps their
// escapes. So they're found from its offset.
fn describe_mistake(text: Str, error: json.Error) -> Text {
  reason = "{error.reason}"
  offset = error.offset else return reason
  var names = if error.cause is :not_json { [] } else { names_leading_to(text, offset) }
  if error.cause is :missing {
    (first, last) = error.path.cut_last('.')
    names.push(last else first)
  }

  message = if names.is_empty() { reason } else { "{describe_part(names)}: {reason}" }
  scan.Position { line, column } = scan.position(text, offset)
  if reason.contains("line {line}") { message } else { "{message} (line {line}, column {column})" }
}

// Returns the name of each member that holds this byte of a JSON value, from the outermost in.
fn names_leading_to(text: Str, offset: Size) -> List<Text> {
  var names = List<Text>(), value = text.trim_prefix("\u{feff}").trim_start(), end = text.size
  while value.starts_with("\{") and end - value.size < offset {
    var members = json.Parts.of(value)
    loop {
      (name, inner) = members.next_member() else return names
      if end - members.bytes_left() <= offset { continue }
      names.push(name)
      value = inner
      end -= members.bytes_left()
      break
    }
  }

  names
}

fn describe_part(names: [Text]) -> Text {
  match names {
    ["entrances", entrance] => "entrance {shown(entrance)}"
    ["doors", door] => "door {shown(door)}"
    ["doors", door, field] => "door {shown(door)}, {json.quote(field)}"
    ["paths", path] => "path {shown(path)}"
    ["paths", path, field] => "path {shown(path)}, {json.quote(field)}"
    ["paths", path, "junctions", junction] => "path {shown(path)}, junction {shown(junction)}"
    else => names.map(name => json.quote(name)).join(", ")
  }
}

fn shown(name: Str) -> Text {
  if is_name(name) { name } else { json.quote(name) }
}

pub fn PathMap.is_open(self, path: Str) -> Bool {
  @paths.get(path) is some(found) and not found.closed
}

// Returns none unless the junction is on that path.
pub fn PathMap.junction_position(self, path: Str, junction: Str) -> Position? {
  (try @paths.get(path)).junctions.get(junction)
}

// Returns none unless the door is on that path.
pub fn PathMap.door_position(self, path: Str, door: Str) -> Position? {
  found = try @doors.get(door)
  if found.path == path { found.at } else { none }
}
