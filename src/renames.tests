import ./samples { code, put_door, register_text, sample_map }

// Amina and Baraka have each had another code, and Imani has gone.
const history = register_text + """
  KB-1/3,retired,Amina,,,
  KB-1/4,retired,Baraka,,,
  KB-1/5,retired,Imani,,,

  """

// Zawadi and Imani are on the map, with no active code, and the names in `without` aren't.
fn renamed(words: Str, without: Str = "") -> Renamed {
  var map = sample_map()
  for door in without.words() { _ = map.doors.swap_remove(door) }
  for door in ["Zawadi", "Imani"] { put_door(edit map, door, "Market Lane", 10) }
  given = words.words().map(word => Rename.read(word) else panic("{word} is a rename"))
  apply(map, Register.read(history), given)
}

fn has_rows(result: Renamed, text: Str) -> Bool {
  expected = Register.read(text)
  result.register.entries == expected.entries
    and result.register.coded_doors == expected.coded_doors
}

// Returns the old and the new name of each door whose name has changed.
fn Renamed.changes(self) -> List<Text> {
  @new_names.filter_map((old_name, name) => if name == old_name {
    none
  } else {
    "{old_name} {name}"
  })
}

expect Rename.read("KB-1/1= Duka, Bei=Poa")
  == Rename { code: code("KB-1/1"), name: " Duka, Bei=Poa" }

expect Rename.read(each("", "KB-1/1", "KB-1/1=", "=Zawadi", "Amina=Zawadi", "KB=Zawadi")) is none
expect Rename.read(each("KB-1/1 =Zawadi", "KB-1/1=Za\nwadi")) is none

test "a door is renamed in all of its rows, and no others" {
  words = each("KB-1/1=Zawadi", "KB-1/1=Zawadi KB-1/1=Zawadi", "KB-1/2=Baraka KB-1/1=Zawadi")
  result = renamed(words, without: "Amina")
  expect has_rows(result, history.replace("Amina", "Zawadi"))
  expect result.changes() == ["Amina Zawadi"]
}

test "a door that's given its own name is left alone" {
  result = renamed("KB-1/1=Amina")
  expect has_rows(result, history) and result.changes().is_empty()
  expect has_rows(renamed(""), history) and renamed("").changes().is_empty()
}

test "doors can swap names, or pass one on, in either order" {
  swapped = history.replace("Amina", "?").replace("Baraka", "Amina").replace("?", "Baraka")
  expect has_rows(
    renamed(each("KB-1/1=Baraka KB-1/2=Amina", "KB-1/2=Amina KB-1/1=Baraka")),
    swapped,
  )

  passed = history.replace("Baraka", "Zawadi").replace("Amina", "Baraka")
  expect has_rows(
    renamed(each("KB-1/1=Baraka KB-1/2=Zawadi", "KB-1/2=Zawadi KB-1/1=Baraka"), without: "Amina"),
    passed,
  )
}

test "a name that's only in retired rows is taken" {
  words = each("KB-1/1=Imani", "KB-1/1=Baraka KB-1/2=Imani")
  _ = renamed(words, without: "Amina") catch BadRename(e) {
    expect e.rename.name == "Imani" and e.objection == :name_taken(code("KB-1/5"))
    return
  }

  panic("the rename should have been refused")
}

// These are an unknown code, a branch's and a retired one.
expect renamed("{each("KB-1/9", "KB-1", "KB-1/3")}=Zawadi") fails BadRename {
  objection: :not_an_active_door,
  ..,
}

expect renamed("KB-1/1=zawadi") fails BadRename { objection: :not_on_the_map, .. }

expect renamed("KB-1/1=Zawadi KB-1/1={each("Imani", "Amina")}") fails BadRename {
  objection: :second_name("Zawadi"),
  ..,
}

// In a chain, it's the first door's name that's left over.
expect renamed(each("KB-1/1=Zawadi", "KB-1/2=Zawadi KB-1/1=Baraka")) fails BadRename {
  objection: :still_on_the_map("Amina"),
  ..,
}

test "no two doors with active codes get the same name" {
  words = each("KB-1/1=Baraka", "KB-1/2=Baraka KB-1/1=Baraka", "KB-1/2=Zawadi KB-1/1=Zawadi")
  _ = renamed(words) catch BadRename(e) {
    expect e.rename.code == code("KB-1/1") and e.objection == :name_taken(code("KB-1/2"))
    return
  }

  panic("the rename should have been refused")
}

test "of several mistakes, the one that's checked first is told" {
  expect renamed("KB-1/9=zawadi") fails BadRename { objection: :not_an_active_door, .. }
  expect renamed("KB-1/1=Zawadi KB-1/1=zawadi KB-1/9=Imani") fails BadRename {
    objection: :not_on_the_map,
    ..,
  }

  expect renamed("KB-1/2=Imani KB-1/1=Zawadi KB-1/1=Amina KB-1/9=Imani") fails BadRename {
    objection: :second_name("Zawadi"),
    ..,
  }

  expect renamed("KB-1/1=Zawadi KB-1/2=Imani") fails BadRename { objection: :name_taken(_), .. }
}
