// The register lists every code that was ever issued. Its entries are private, so the claims here
// cover every change that the program can make to one.
import csv
import ./codes { Code, Kind }
import ./maps { Name, is_name }

// Positions grow on the way up a path.
pub type Heading = up | down

// A walk along a path from one of its junctions.
pub data Branch { path: Name, junction: Name, heading: Heading }

// What a code stands for.
pub type Place = door(Name) | branch(Branch)

pub type Status = active | retired
pub data Entry { place: Place, status: Status }

pub type Register { pub readonly entries: Map<Code, Entry> }
  // No code is dropped, given to another place or brought out of retirement.
  claim every method {
    every code, was in (old self).entries {
      @entries.get(code) is some(now)
        and now.place == was.place
        and (was.status == :active or now.status == :retired)
    }
  }

pub data BadRegister { message: Text }

const columns: List<Text> = ["code", "status", "door", "path", "junction", "heading"]

pub fn Place.kind(self) -> Kind {
  match self {
    :door(_) => :door
    :branch(_) => :branch
  }
}

pub fn Register.empty() -> Register { Register { entries: Map() } }

pub fn Register.entry(self, code: Code) -> read Entry {
  @entries.get(code) else panic("the code is in the register")
}

pub fn Register.is_active(self, code: Code) -> Bool {
  @entries.get(code) is some(entry) and entry.status == :active
}

// Returns the active code of each door that has one.
pub fn Register.door_codes(self) -> Map<Name, Code> {
  var doors = Map<Name, Code>()
  for code, entry in @entries {
    if entry.status == :active and entry.place is :door(door) { doors[door] = code }
  }

  doors
}

pub fn Register.sorted_codes(self) -> List<Code> {
  @entries.keys().sorted_by(code => code.sort_key())
}

pub fn Register.issue(edit self, code: Code, place: Place) {
  require not @entries.has(code), code.kind == place.kind()
  require code.route.last_branch() is none
    or code.route.last_branch() is some(branch) and @is_active(branch)

  @entries[code] = Entry { place, status: :active }
}

pub fn Register.retire(edit self, code: Code) {
  edit entry = @entries.get(code) else panic("the code is in the register")
  entry.status = :retired
}

pub fn Register.read(text: Str) -> Register {
  register = Register {
    entries: read_entries(text) catch csv.ParseError(e) { fail BadRegister { message: "{e}" } },
  }

  var coded_doors = Set<Name>()
  for code, entry in register.entries {
    if entry.status == :retired { continue }
    if code.route.last_branch() is some(branch) and not register.is_active(branch) {
      fail BadRegister { message: "{code} is on {branch}, which isn't an active branch" }
    }

    if entry.place is :door(door) and not coded_doors.add(door) {
      fail BadRegister { message: "{door} has two active codes" }
    }
  }

  register
}

fn read_entries(text: Str) -> Map<Code, Entry> {
  // Any other column would be lost when the register is written.
  var rows = csv.named_reader(text, ',')
  if rows.names.join(",") != columns.join(",") or rows.names.size != columns.size {
    fail BadRegister { message: "the columns must be {columns.join(",")}" }
  }

  var entries = Map<Code, Entry>()
  while rows.next() {
    (code, entry) = read_row(rows.row) catch e {
      fail BadRegister { message: "line {rows.line}: {e.message}" }
    }

    if entries.has(code) {
      fail BadRegister { message: "line {rows.line}: {code} is listed twice" }
    }

    entries[code] = entry
  }

  entries
}

fn read_row(cells: [Text]) -> (Code, Entry) {
  [code_cell, status_cell, door, path, junction, heading_cell] =
    cells else panic("each row is as long as the header")
  code = Code.read(code_cell) else fail BadRegister { message: "{code_cell} isn't a code" }
  status = Status.from_name(status_cell)
    else fail BadRegister { message: "the status must be active or retired" }

  if code.kind == :door {
    if not is_name(door) or path != "" or junction != "" or heading_cell != "" {
      fail BadRegister { message: "{code} needs a door, and no path, junction or heading" }
    }

    return (code, Entry { place: :door(door), status })
  }

  heading = Heading.from_name(heading_cell)
    else fail BadRegister { message: "the heading must be up or down" }
  if door != "" or not is_name(path) or not is_name(junction) {
    fail BadRegister { message: "{code} needs a path and a junction, and no door" }
  }

  (code, Entry { place: :branch(Branch { path, junction, heading }), status })
}

pub fn Register.to_csv(self) -> Text {
  var writer = csv.Writer.for_programs(',', line_ending: :lf)
  writer.write_row(columns)
  for code in @sorted_codes() {
    entry = @entry(code)
    writer.write_cell("{code}")
    writer.write_cell(entry.status.name)
    cells: [Str; 4] = match entry.place {
      :door(door) => [door, "", "", ""]
      :branch(branch) => ["", branch.path, branch.junction, branch.heading.name]
    }

    for cell in cells { writer.write_cell(cell) }
    writer.end_row()
  }

  writer.take_text()
}
