// `update --rename`.
import server/scenarios { CommandResult, read_file, run_command, write_file }
import ../main { empty_lists, failure, preview_line, update, with_tool }
import ../maps { PathMap }
import ../samples {
  close, later_text, map_text, put_door, register_text, rerouted_text, sample_map,
}

fn with_zawadi() -> PathMap { PathMap.read(map_text.replace("Amina", "Zawadi")) }

fn swap_names(text: Str) -> Text {
  text.replace("Amina", "?").replace("Chebet", "Amina").replace("?", "Chebet")
}

test "a renamed door keeps its code" with scenarios {
  with_tool(() => {
    stdout = "Doors renamed: 1\n  KB-1/1  door Amina is now Zawadi\n" + empty_lists
    expect update(with_zawadi(), "old --rename KB-1/1=Zawadi --out new") == CommandResult { stdout }
    expect read_file("new") == register_text.replace("Amina", "Zawadi")

    directions = """
      Start at entrance KB, at bus stop.
      There, take branch 1, Market Lane.
      Walk 10 m, then find door 1, Zawadi.

      """
    expect run_command("directions changed new KB-1/1") == CommandResult { stdout: directions }
  })
}

test "renames are listed in the register's order, and old addresses follow them" with scenarios {
  with_tool(() => {
    var map =
      PathMap.read(map_text.replace("Chebet", "Duka, Bei=Poa").replace("Esther", "Mama Esther"))
    put_door(edit map, "Gathoni", "River Walk", 40)
    write_file("more", rerouted_text)
    stdout = """
      Doors renamed: 2
        RW-1/1  door Esther is now Mama Esther
        RW-1-1/1  door Chebet is now Duka, Bei=Poa
      Signs to paint: 1
        RW-1/1N  door Gathoni
      Signs to paint out: 0
      Misleading signs: 0
      Doors waiting for a code: 0

      """
    renames =
      `--rename "RW-1-1/1=Duka, Bei=Poa" --rename KB-1/2=Baraka --rename "RW-1/1=Mama Esther"`
    expect update(map, "more {renames} --out new") == CommandResult { stdout }

    directions = """
      KB-1-1/1 is retired. Duka, Bei=Poa now has RW-1-1/1.
      Start at entrance RW, at railway.
      There, take branch 1, River Walk.
      Walk 115 m, then take branch 1, Pump Alley.
      Walk 18 m, then find door 1, Duka, Bei=Poa.

      """
    expect run_command("directions changed new KB-1-1/1") == CommandResult { stdout: directions }
  })
}

test "a door can be renamed and rerouted in one run" with scenarios {
  with_tool(() => {
    var map = PathMap.read(map_text.replace("Chebet", "Wanjiru"))
    close(edit map, "Market Lane")
    stdout = """
      Doors renamed: 1
        KB-1-1/1  door Chebet is now Wanjiru
      Signs to paint: 2
        RW-1-1  down Pump Alley from mango tree
        RW-1-1/1  door Wanjiru (was KB-1-1/1)
      Signs to paint out: 2
        KB-1-1  up Pump Alley from pump
        KB-1-1/1  door Wanjiru (now RW-1-1/1)
      Misleading signs: 5
        KB-1  up Market Lane from bus stop: Market Lane is closed
        KB-1/1  door Amina: Market Lane is closed
        KB-1/2  door Baraka: Market Lane is closed
        KB-1-2  up Clinic Path from clinic: Market Lane is closed
        KB-1-2/1  door Faraji: Market Lane is closed
      Doors waiting for a code: 0
      Doors that keep their old code: 0

      """
    arguments = "old --reroute KB-1-1 --rename KB-1-1/1=Wanjiru"
    expect update(map, "{arguments} --preview") == CommandResult { stdout: preview_line + stdout }
    expect update(map, "{arguments} --out new") == CommandResult { stdout }
    expect run_command("directions changed new KB-1-1/1").stdout
      .starts_with("KB-1-1/1 is retired. Wanjiru now has RW-1-1/1.\n")
  })
}

test "a renamed door that has moved misleads, and a new door can take its old name later"
    with scenarios {
  with_tool(() => {
    var map = with_zawadi()
    put_door(edit map, "Zawadi", "River Walk", 100)
    stdout = """
      Doors renamed: 1
        KB-1/1  door Amina is now Zawadi
      Signs to paint: 0
      Signs to paint out: 0
      Misleading signs: 1
        KB-1/1  door Zawadi: the route no longer passes door Zawadi
      Doors waiting for a code: 0

      """
    expect update(map, "old --rename KB-1/1=Zawadi --out new") == CommandResult { stdout }

    put_door(edit map, "Amina", "Pump Alley", 20)
    expect update(map, "old --rename KB-1/1=Zawadi --out third").exit_code == 1
    stdout_later = """
      Signs to paint: 1
        KB-1-1/2  door Amina
      Signs to paint out: 0
      Misleading signs: 1
        KB-1/1  door Zawadi: the route no longer passes door Zawadi
      Doors waiting for a code: 0

      """
    expect update(map, "new --out third") == CommandResult { stdout: stdout_later }
  })
}

test "an update that swaps two names goes as if the doors had always had them" with scenarios {
  with_tool(() => {
    expect run_command("update map old -o second --approve KB-1/1").exit_code == 0
    rows = read_file("second") else panic("it was saved")
    write_file("edited", swap_names(rows))

    map = PathMap.read(swap_names(each(map_text, later_text)))
    options = each("", "--approve KB-1-1/1", "--reroute KB")
    swaps = "--rename KB-1-1/1=Amina --rename KB-1/1N=Chebet"
    renamed = "Doors renamed: 2\n  KB-1/1N  door Amina is now Chebet\n  KB-1-1/1  door Chebet is now Amina\n"
    stdout = renamed + update(map, "edited {options} -o expected").stdout
    expect update(map, "second {options} {swaps} -o new") == CommandResult { stdout }
    expect read_file("new") == read_file("expected")
  })
}

test "a name can be passed on by a door that has had another code" with scenarios {
  with_tool(() => {
    write_file("more", rerouted_text)
    map = PathMap.read(map_text.replace("Chebet", "Zawadi").replace("Amina", "Chebet"))
    renamed = "Doors renamed: 2\n  KB-1/1  door Amina is now Chebet\n  RW-1-1/1  door Chebet is now Zawadi\n"
    expect update(map, "more --rename KB-1/1=Chebet --rename RW-1-1/1=Zawadi --out new")
      == CommandResult { stdout: renamed + empty_lists }
    expect read_file("new") == rerouted_text.replace("Chebet", "Zawadi").replace("Amina", "Chebet")
  })
}

test "a rename that changes nothing only adds an empty list" with scenarios {
  with_tool(() => {
    expect run_command("update map old --rename KB-1/1=Amina -o new")
      == CommandResult { stdout: "Doors renamed: 0\n" + empty_lists }
    expect read_file("new") == register_text
  })
}

test "a rename that's refused says why, and saves nothing" with scenarios {
  with_tool(() => {
    map = with_zawadi()
    rest = "old {each("--preview", "-o new")} --rename"
    expect update(map, "{rest} KB-1/1=Zawady")
      == failure(1, "can't rename KB-1/1: Zawady isn't a door on the map")
    expect update(map, "{rest} KB-1/1=Amina")
      == failure(1, "can't rename KB-1/1: Amina isn't a door on the map")
    expect update(map, "{rest} KB-1-2=Zawadi")
      == failure(1, "can't rename KB-1-2: it isn't an active door's code")
    expect update(map, "{rest} KB-1/1=Zawadi --rename KB-1/1=Esther")
      == failure(1, "can't rename KB-1/1: it's given two names, Zawadi and Esther")
    for approval in ["", "--approve KB-1/2"] {
      expect update(map, "{rest} KB-1/1=Baraka {approval}")
        == failure(1, "can't rename KB-1/1: the door at KB-1/2 would be called Baraka too")
    }

    for malformed in ["Amina=Zawadi", "KB-1/1", "KB-1/1="] {
      expect update(map, "{rest} {malformed}") is CommandResult { exit_code: 2, stdout: "", .. }
    }

    expect read_file("new") is none
  })
}

test "a rename is refused while the door's old name is on the map" with scenarios {
  with_tool(() => {
    rest = "old {each("--preview", "-o new")} --rename"
    for (code, door) in [("KB-1/2", "Baraka"), ("KB-1-1/1", "Chebet")] {
      expect update(with_zawadi(), "{rest} {code}=Zawadi") == failure(
        1,
        "can't rename {code}: its old name, {door}, is still on the map, and no door is renamed to it",
      )
    }

    expect read_file("new") is none
    expect update(with_zawadi(), "old --rename KB-1/1=Zawadi --rename KB-1/2=Baraka --out new")
      == CommandResult {
        stdout: "Doors renamed: 1\n  KB-1/1  door Amina is now Zawadi\n" + empty_lists,
      }
  })
}

test "a rename can't take the name of a door that has gone, and a new door can" with scenarios {
  with_tool(() => {
    var map = sample_map()
    _ = map.doors.swap_remove("Faraji")
    expect update(map, "old --approve KB-1-2/1 --out gone").exit_code == 0

    _ = map.doors.swap_remove("Amina")
    put_door(edit map, "Faraji", "Market Lane", 10)
    expect update(map, "gone --rename KB-1/1=Faraji {each("--preview", "-o new")}")
      == failure(1, "can't rename KB-1/1: the door at KB-1-2/1 would be called Faraji too")
    expect read_file("new") is none
    expect run_command("directions changed gone KB-1-2/1") == failure(1, "KB-1-2/1 is retired")

    expect update(sample_map(), "gone --out new").stdout
      .starts_with("Signs to paint: 1\n  KB-1-2/2  door Faraji\n")
  })
}
