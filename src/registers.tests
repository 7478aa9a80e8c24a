import ./samples { code, register_text, sample_register }

fn problem(text: Str) -> Text {
  _ = Register.read(text) catch e { return e.message }
  "none"
}

expect sample_register().to_csv() == register_text

test "a spreadsheet's line endings, byte-order mark and order of rows don't matter" {
  lines = register_text.lines()
  text = "\u{feff}{lines[0]}\r\n{lines[1..].reversed().join("\r\n")}"
  expect Register.read(text).to_csv() == register_text
}

test "any name reads back" (door: Name, branch: Branch, status: Status) {
  entries = Map.of_pairs([
    (code("A-1"), Entry { place: :branch(branch), status: :active }),
    (code("A-1/1"), Entry { place: :door(door), status }),
  ])

  expect Register.read(Register.of(entries).to_csv()).entries == entries
}

test "a door has a code from when it's issued until it's retired" {
  var register = sample_register()
  register.retire(Set.of([code("KB-1/1")]))
  expect not register.coded_doors.has("Amina") and register.coded_doors.has("Baraka")

  // Retiring the old code again mustn't make the door look as if it had none.
  register.issue(code("KB-1/3"), :door("Amina"))
  register.retire(Set.of([code("KB-1/1")]))
  expect register.coded_doors == sample_register().coded_doors
}

table Mistake | row: Str                    | message: Str {
  repeated    | "KB-1/1,retired,Gathoni,,," | "line 12: KB-1/1 is listed twice"
  bad_code    | "KB-1/1A,active,Gathoni,,," | "line 12: KB-1/1A isn't a code"
  bad_status  | "KB-1/3,gone,Gathoni,,,"    | "line 12: the status must be active or retired"
  no_door     | "KB-1/3,active,,,,"         | "line 12: KB-1/3 needs a door, and no path, junction or heading"
  no_path     | "KB-2,active,,,pump,up"     | "line 12: KB-2 needs a path and a junction, and no door"
  bad_heading | "KB-2,active,,a,pump,left"  | "line 12: the heading must be up or down"
  two_codes   | "KB-1/3,active,Amina,,,"    | "Amina has two active codes"
  no_branch   | "KB-7/1,active,Gathoni,,,"  | "KB-7/1 is on KB-7, which isn't an active branch"
}

test "a mistake in a register is named" {
  mistake = each(Mistake.all)
  expect problem("{register_text}{mistake.row}") == mistake.message
}

expect problem(register_text.replace("KB-1-1,active", "KB-1-1,retired"))
  == "KB-1-1/1 is on KB-1-1, which isn't an active branch"

expect problem("{register_text}KB-1/3,active").contains("line 12")

// An empty file may be one that was lost, and starting afresh from it would renumber every door.
expect problem(each("", "code,status,door,path,junction,heading,notes\n"))
  == "the columns must be code,status,door,path,junction,heading"
