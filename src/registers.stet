// The register lists every code that was ever issued. Its entries are private, so the claims here
// cover every change that the program can make to one.
import csv
import ./codes { Code, Kind }
import ./maps { Name, is_name }

// Positions grow on the way up a path.
pub type Heading = up | down

// A walk along a path from one of its junctions.
pub data Branch { path: Name, junction: Name, heading: Heading }

// What a code stands for.
pub type Place = door(Name) | branch(Branch)

pub type Status = active | retired
pub data Entry { place: Place, status: Status }

pub type Register { pub readonly entries: Map<Code, Entry>, pub readonly coded_doors: Set<Name> }
  claim has_one_code_per_door(@entries)
  claim lists_coded_doors(@coded_doors, @entries)

  // A door's code stands for a door, and a branch's for a branch.
  claim every code, entry in @entries { code.kind == entry.place.kind() }

  // Every branch that a code names is listed too, so it can't be issued a second time.
  claim every code, _ in @entries {
    if code.route.last_branch() is some(branch) { @entries.has(branch) }
  }

  // No active code leads past a sign that's retired.
  claim every code, entry in @entries {
    entry.status == :retired or is_on_active_branch(@entries, code)
  }

  // No code is dropped, given to another place or brought out of retirement.
  claim every method {
    every code, was in (old self).entries {
      @entries.get(code) is some(now)
        and now.place == was.place
        and (was.status == :active or now.status == :retired)
    }
  }

pub data BadRegister { message: Text }

const columns: List<Text> = ["code", "status", "door", "path", "junction", "heading"]

// This entry is the door's, and it's in use.
spec fn is_current_for(entry: Entry, door: Name) -> Bool {
  entry.status == :active and entry.place == :door(door)
}

// No door has two active codes.
spec fn has_one_code_per_door(entries: Map<Code, Entry>) -> Bool {
  every code, entry in entries {
    every other_code, other in entries {
      if entry.status == :active and entry.place is :door(door) and is_current_for(other, door) {
        code == other_code
      }
    }
  }
}

// `doors` has each door that has an active code, and no others.
spec fn lists_coded_doors(doors: Set<Name>, entries: Map<Code, Entry>) -> Bool {
  (every _, entry in entries {
    if entry.status == :active and entry.place is :door(door) { doors.has(door) }
  })
    and every door in doors {
      any _, entry in entries { is_current_for(entry, door) }
    }
}

// A code that starts at its entrance needs no branch.
fn is_on_active_branch(entries: Map<Code, Entry>, code: Code) -> Bool {
  branch = code.route.last_branch() else return true
  entries.get(branch) is some(entry) and entry.status == :active
}

pub fn Place.kind(self) -> Kind {
  match self {
    :door(_) => :door
    :branch(_) => :branch
  }
}

pub fn Place.with_name(self, new_names: Map<Name, Name>) -> Place {
  if self is :door(door) and new_names.get(door) is some(name) { :door(name) } else { self }
}

pub fn Register.empty() -> Register { Register { entries: Map(), coded_doors: Set() } }

pub fn Register.entry(self, code: Code) -> read Entry {
  @entries.get(code) else panic("the code is in the register")
}

pub fn Register.is_active(self, code: Code) -> Bool {
  @entries.get(code) is some(entry) and entry.status == :active
}

// The door has an active code.
pub spec fn Register.has_code(self, door: Name) -> Bool {
  any _, entry in @entries { is_current_for(entry, door) }
}

// Follows a door's retired code to that door and its active code, if it has one.
pub fn Register.successor(self, code: Code) -> (Name, Code)? {
  claim (result is not none)
    == (@entries.get(code) is some(Entry { place: :door(door), status: :retired })
      and @has_code(door))
  claim if result is some((door, current)) {
    @entries.get(code) == Entry { place: :door(door), status: :retired }
      and @entries.get(current) == Entry { place: :door(door), status: :active }
  }

  Entry { place: :door(door), status: :retired } = try @entries.get(code) else return none
  for current, entry in @entries {
    if entry.status == :active and entry.place == :door(door) { return (door, current) }
  }

  none
}

pub fn Register.sorted_codes(self) -> List<Code> {
  @entries.keys().sorted_by(code => code.sort_key())
}

pub fn Register.issue(edit self, code: Code, place: Place) {
  require not @entries.has(code), code.kind == place.kind(), is_on_active_branch(@entries, code)
  require not (place is :door(door) and @coded_doors.has(door))

  if place is :door(door) { @coded_doors.add(door) }
  @entries[code] = Entry { place, status: :active }
}

// A branch and the codes on it have to go together, so they're all retired in one call.
pub fn Register.retire(edit self, codes: Set<Code>) {
  proved require every code, entry in @entries {
    if entry.status == :active and code.route.last_branch() is some(branch) and codes.has(branch) {
      codes.has(code)
    }
  }

  claim every code: Code { @entries.has(code) == (old @entries).has(code) }
  claim every code: Code {
    @is_active(code) == ((old self).is_active(code) and not codes.has(code))
  }

  for code in codes {
    invariant lists_coded_doors(@coded_doors, @entries)
    invariant every other: Code { @entries.has(other) == (old @entries).has(other) }
    invariant every other, was in old @entries {
      @entries.get(other) is some(now)
        and now.place == was.place
        and (now.status == :retired)
          == (was.status == :retired or (codes.has(other) and not _rest.has(other)))
    }

    edit entry = @entries.get(code) else panic("the code is in the register")
    if entry.status == :active and entry.place is :door(door) { _ = @coded_doors.swap_remove(door) }
    entry.status = :retired
  }
}

// No two doors would get the same name, even if one has only retired codes.
pub spec fn Register.stays_distinct(self, new_names: Map<Name, Name>) -> Bool {
  every _, entry in @entries {
    every _, other in @entries {
      if entry.place.with_name(new_names) == other.place.with_name(new_names) {
        entry.place == other.place
      }
    }
  }
}

// Returns the register as it would be if these doors had always had their new names.
pub fn Register.with_names(self, new_names: Map<Name, Name>) -> Register {
  proved require @stays_distinct(new_names)

  claim every code: Code { result.entries.has(code) == @entries.has(code) }
  claim every code, was in @entries {
    result.entries.get(code) == Entry { place: was.place.with_name(new_names), status: was.status }
  }

  var entries = Map<Code, Entry>(), coded_doors = Set<Name>()
  for code, entry in @entries {
    invariant lists_coded_doors(coded_doors, entries)
    invariant every other: Code {
      entries.has(other) == (@entries.has(other) and not _rest.has(other))
    }

    invariant every done, now in entries {
      @entries.get(done) is some(was)
        and now == Entry { place: was.place.with_name(new_names), status: was.status }
    }

    place = entry.place.with_name(new_names)
    if entry.status == :active and place is :door(door) { coded_doors.add(door) }
    entries[code] = Entry { place, status: entry.status }
  }

  Register { entries, coded_doors }
}

pub fn Register.read(text: Str) -> Register {
  entries = read_entries(text) catch csv.ParseError(e) { fail BadRegister { message: "{e}" } }
  Register.of(entries)
}

fn Register.of(take entries: Map<Code, Entry>) -> Register {
  proved require every code, entry in entries { code.kind == entry.place.kind() }
  claim if succeeds { identical(result.entries, entries) }

  var coded_doors = Set<Name>()
  for code, entry in entries {
    invariant every done, found in entries {
      if not _rest.has(done) and found.status == :active and found.place is :door(door) {
        coded_doors.has(door) and every other_code, other in entries {
          _rest.has(other_code) or not is_current_for(other, door) or done == other_code
        }
      }
    }

    if entry.status == :retired {
      if code.route.last_branch() is some(branch) and not entries.has(branch) {
        fail BadRegister { message: "{code} is on {branch}, which isn't in the register" }
      }

      continue
    }

    if not is_on_active_branch(entries, code) and code.route.last_branch() is some(branch) {
      fail BadRegister { message: "{code} is on {branch}, which isn't an active branch" }
    }

    if entry.place is :door(door) and not coded_doors.add(door) {
      fail BadRegister { message: "{door} has two active codes" }
    }
  }

  Register { entries, coded_doors }
}

fn read_entries(text: Str) -> Map<Code, Entry> {
  claim if succeeds {
    every code, entry in result { code.kind == entry.place.kind() }
  }

  // Any other column would be lost when the register is written.
  var rows = csv.named_reader(text, ',')
  if rows.names.join(",") != columns.join(",") or rows.names.size != columns.size {
    fail BadRegister { message: "the columns must be {columns.join(",")}" }
  }

  var entries = Map<Code, Entry>()
  while rows.next() {
    (code, entry) = read_row(rows.row) catch e {
      fail BadRegister { message: "line {rows.line}: {e.message}" }
    }

    if entries.has(code) {
      fail BadRegister { message: "line {rows.line}: {code} is listed twice" }
    }

    entries[code] = entry
  }

  entries
}

fn read_row(cells: [Text]) -> (Code, Entry) {
  claim if succeeds { result.0.kind == result.1.place.kind() }

  [code_cell, status_cell, door, path, junction, heading_cell] =
    cells else panic("each row is as long as the header")
  code = Code.read(code_cell) else fail BadRegister { message: "{code_cell} isn't a code" }
  status = Status.from_name(status_cell)
    else fail BadRegister { message: "the status must be active or retired" }

  if code.kind == :door {
    if not is_name(door) or path != "" or junction != "" or heading_cell != "" {
      fail BadRegister { message: "{code} needs a door, and no path, junction or heading" }
    }

    return (code, Entry { place: :door(door), status })
  }

  heading = Heading.from_name(heading_cell)
    else fail BadRegister { message: "the heading must be up or down" }
  if door != "" or not is_name(path) or not is_name(junction) {
    fail BadRegister { message: "{code} needs a path and a junction, and no door" }
  }

  (code, Entry { place: :branch(Branch { path, junction, heading }), status })
}

// The saved text is the only record of what's painted and retired, so it's read back before it's
// used. A row that was lost or changed here would let a later run change or reuse its code.
pub fn Register.to_checked_csv(self) -> Text {
  claim Register.read(result).entries == @entries

  text = @to_csv()
  saved = Register.read(text) catch e { panic("the new register can't be read: {e.message}") }
  if saved.entries != @entries { panic("the new register reads back differently") }
  text
}

pub fn Register.to_csv(self) -> Text {
  var writer = csv.Writer.for_programs(',', line_ending: :lf)
  writer.write_row(columns)
  for code in @sorted_codes() {
    entry = @entry(code)
    writer.write_cell("{code}")
    writer.write_cell(entry.status.name)
    cells: [Str; 4] = match entry.place {
      :door(door) => [door, "", "", ""]
      :branch(branch) => ["", branch.path, branch.junction, branch.heading.name]
    }

    for cell in cells { writer.write_cell(cell) }
    writer.end_row()
  }

  writer.take_text()
}
