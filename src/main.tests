// These tests run the real main, and the real Python module, on a simulated machine. This file has
// the plain runs, and the helpers for the tests in commands/, which take one subject each.
import json
import server/scenarios { CommandResult, read_file, run_command, write_file }
import ./samples {
  close, later_text, map_text, put_door, put_path, register_text, rerouted_text, sample_map,
}

pub const preview_line = "Preview: nothing is saved, so paint nothing yet.\n"

const empty_lists = """
  Signs to paint: 0
  Signs to paint out: 0
  Misleading signs: 0
  Doors waiting for a code: 0

  """

// The disk starts with the sample's map as `map` and its register as `old`. The map in `grown` has
// a new door between the first two on Market Lane.
pub fn with_tool(scene: fn()) {
  grown = map_text.replace(`"Amina"`, `"Hamisi": {"path": "Market Lane", "at": 15}, "Amina"`)
  files: [(Str, [u8]); 3] = [("map", map_text), ("grown", grown), ("old", register_text)]
  scenarios.run(main, autostart: false, files: files, scene)
}

pub fn failure(exit_code: Int, message: Str) -> CommandResult {
  CommandResult { exit_code, stderr: "doorcodes: {message}\n" }
}

pub fn without_baraka() -> PathMap {
  var map = sample_map()
  _ = map.doors.swap_remove("Baraka")
  map
}

// Saves the map as `changed`, and runs an update from it.
pub fn update(map: PathMap, arguments: Str) -> CommandResult {
  write_file("changed", json.encode(map))
  run_command("update changed {arguments}")
}

test "start writes a first register" with scenarios {
  with_tool(() => {
    expect run_command("start map -o new").stdout.starts_with("Signs to paint: 10\n")
    expect read_file("new") == register_text
  })
}

test "update adds a code, and can be repeated" with scenarios {
  with_tool(() => {
    stdout = """
      Signs to paint: 1
        KB-1/1N  door Hamisi
      Signs to paint out: 0
      Misleading signs: 0
      Doors waiting for a code: 0

      """
    for _ in 0..2 {
      expect run_command("update grown old -o new") == CommandResult { stdout }
    }

    expect read_file("new") == register_text.replace("KB-1/2,", "KB-1/1N,active,Hamisi,,,\nKB-1/2,")
  })
}

test "approved codes are replaced" with scenarios {
  with_tool(() => {
    expect run_command("update map old -o new --approve KB-1/1 --approve KB-1/2").exit_code == 0
    rows = "KB-1/1,retired,Amina,,,\nKB-1/2,retired,Baraka,,,\nKB-1/3,active,Amina,,,\nKB-1/4,active,Baraka"
    expect read_file("new") is some(text) and text.contains(rows)
  })
}

test "a run that's refused says why, and saves nothing" with scenarios {
  with_tool(() => {
    write_file("empty", "")
    write_file("blocked", map_text.replace(`{"clinic": 0}`, `{"clinic": 0}, "closed": true`))
    write_file("typo", map_text.replace(`"path": "Pump Alley"`, `"path": "Pump"`))
    expect run_command("update map lost -o new") == failure(2, `"lost": no such file or folder`)
    expect run_command("update map empty -o new")
      == failure(1, "the register: the columns must be code,status,door,path,junction,heading")
    expect run_command("update typo old -o new")
      == failure(1, "the map: door Chebet is on Pump, which isn't a path")
    expect run_command("update map old -o new --approve KB-9")
      == failure(1, "can't retire KB-9: it isn't in the register")
    expect run_command("update map old -o new --approve KB-1-1")
      == failure(1, "can't retire KB-1-1: KB-1-1/1 still uses it")
    expect run_command("update blocked old -o new --approve KB-1-2/1") == failure(
      1,
      "can't retire KB-1-2/1: Faraji would have no code, since no open route leads there",
    )
    expect run_command(each("update map -o new", "update map old -o new --approve all")).exit_code
      == 2
    expect read_file("new") is none
  })
}

test "a mistake in a door's entry names the door" with scenarios {
  with_tool(() => {
    with_juma = map_text.replace(`"Amina"`, `"Juma": {"path": "Market Lane", "at": -1}, "Amina"`)
    write_file("typo", with_juma.replace("\n", ""))
    expect run_command("update typo old -o new")
      == failure(1, `the map: door Juma, "at": must be at least 0 (line 1, column 377)`)
    expect read_file("new") is none
  })
}

test "a retired code stays retired from one file to the next" with scenarios {
  with_tool(() => {
    expect run_command("update grown old -o second").exit_code == 0
    expect run_command("update map second -o third --approve KB-1/1N").exit_code == 0
    expect run_command("update map third -o fourth").exit_code == 0

    // The same door comes back to the same spot.
    expect run_command("update grown fourth -o fifth").stdout
      .starts_with("Signs to paint: 1\n  KB-1/1U  door Hamisi\n")
    expect run_command("directions grown fourth KB-1/1N") == failure(1, "KB-1/1N is retired")
    expect run_command("directions grown fifth KB-1/1N").stdout
      .starts_with("KB-1/1N is retired. Hamisi now has KB-1/1U.\n")
  })
}

test "a retired branch isn't issued again when only its door's row is left" with scenarios {
  with_tool(() => {
    rows = register_text.replace("KB-1-2,active,,Clinic Path,clinic,up\n", "")
    write_file("damaged", rows.replace("KB-1-2/1,active", "KB-1-2/1,retired"))
    expect run_command("update map damaged -o new")
      == failure(1, "the register: KB-1-2/1 is on KB-1-2, which isn't in the register")
  })
}

fn with_zawadi() -> PathMap { PathMap.read(map_text.replace("Amina", "Zawadi")) }

fn swap_names(text: Str) -> Text {
  text.replace("Amina", "?").replace("Chebet", "Amina").replace("?", "Chebet")
}

test "a renamed door keeps its code" with scenarios {
  with_tool(() => {
    stdout = "Doors renamed: 1\n  KB-1/1  door Amina is now Zawadi\n" + empty_lists
    expect update(with_zawadi(), "old --rename KB-1/1=Zawadi --out new") == CommandResult { stdout }
    expect read_file("new") == register_text.replace("Amina", "Zawadi")

    directions = """
      Start at entrance KB, at bus stop.
      There, take branch 1, Market Lane.
      Walk 10 m, then find door 1, Zawadi.

      """
    expect run_command("directions changed new KB-1/1") == CommandResult { stdout: directions }
  })
}

test "renames are listed in the register's order, and old addresses follow them" with scenarios {
  with_tool(() => {
    var map =
      PathMap.read(map_text.replace("Chebet", "Duka, Bei=Poa").replace("Esther", "Mama Esther"))
    put_door(edit map, "Gathoni", "River Walk", 40)
    write_file("more", rerouted_text)
    stdout = """
      Doors renamed: 2
        RW-1/1  door Esther is now Mama Esther
        RW-1-1/1  door Chebet is now Duka, Bei=Poa
      Signs to paint: 1
        RW-1/1N  door Gathoni
      Signs to paint out: 0
      Misleading signs: 0
      Doors waiting for a code: 0

      """
    renames =
      `--rename "RW-1-1/1=Duka, Bei=Poa" --rename KB-1/2=Baraka --rename "RW-1/1=Mama Esther"`
    expect update(map, "more {renames} --out new") == CommandResult { stdout }

    directions = """
      KB-1-1/1 is retired. Duka, Bei=Poa now has RW-1-1/1.
      Start at entrance RW, at railway.
      There, take branch 1, River Walk.
      Walk 115 m, then take branch 1, Pump Alley.
      Walk 18 m, then find door 1, Duka, Bei=Poa.

      """
    expect run_command("directions changed new KB-1-1/1") == CommandResult { stdout: directions }
  })
}

test "a door can be renamed and rerouted in one run" with scenarios {
  with_tool(() => {
    var map = PathMap.read(map_text.replace("Chebet", "Wanjiru"))
    close(edit map, "Market Lane")
    stdout = """
      Doors renamed: 1
        KB-1-1/1  door Chebet is now Wanjiru
      Signs to paint: 2
        RW-1-1  down Pump Alley from mango tree
        RW-1-1/1  door Wanjiru (was KB-1-1/1)
      Signs to paint out: 2
        KB-1-1  up Pump Alley from pump
        KB-1-1/1  door Wanjiru (now RW-1-1/1)
      Misleading signs: 5
        KB-1  up Market Lane from bus stop: Market Lane is closed
        KB-1/1  door Amina: Market Lane is closed
        KB-1/2  door Baraka: Market Lane is closed
        KB-1-2  up Clinic Path from clinic: Market Lane is closed
        KB-1-2/1  door Faraji: Market Lane is closed
      Doors waiting for a code: 0
      Doors that keep their old code: 0

      """
    arguments = "old --reroute KB-1-1 --rename KB-1-1/1=Wanjiru"
    expect update(map, "{arguments} --preview") == CommandResult { stdout: preview_line + stdout }
    expect update(map, "{arguments} --out new") == CommandResult { stdout }
    expect run_command("directions changed new KB-1-1/1").stdout
      .starts_with("KB-1-1/1 is retired. Wanjiru now has RW-1-1/1.\n")
  })
}

test "a renamed door that has moved misleads, and a new door can take its old name later"
    with scenarios {
  with_tool(() => {
    var map = with_zawadi()
    put_door(edit map, "Zawadi", "River Walk", 100)
    stdout = """
      Doors renamed: 1
        KB-1/1  door Amina is now Zawadi
      Signs to paint: 0
      Signs to paint out: 0
      Misleading signs: 1
        KB-1/1  door Zawadi: the route no longer passes door Zawadi
      Doors waiting for a code: 0

      """
    expect update(map, "old --rename KB-1/1=Zawadi --out new") == CommandResult { stdout }

    put_door(edit map, "Amina", "Pump Alley", 20)
    expect update(map, "old --rename KB-1/1=Zawadi --out third").exit_code == 1
    stdout_later = """
      Signs to paint: 1
        KB-1-1/2  door Amina
      Signs to paint out: 0
      Misleading signs: 1
        KB-1/1  door Zawadi: the route no longer passes door Zawadi
      Doors waiting for a code: 0

      """
    expect update(map, "new --out third") == CommandResult { stdout: stdout_later }
  })
}

test "an update that swaps two names goes as if the doors had always had them" with scenarios {
  with_tool(() => {
    expect run_command("update map old -o second --approve KB-1/1").exit_code == 0
    rows = read_file("second") else panic("it was saved")
    write_file("edited", swap_names(rows))

    map = PathMap.read(swap_names(each(map_text, later_text)))
    options = each("", "--approve KB-1-1/1", "--reroute KB")
    swaps = "--rename KB-1-1/1=Amina --rename KB-1/1N=Chebet"
    renamed = "Doors renamed: 2\n  KB-1/1N  door Amina is now Chebet\n  KB-1-1/1  door Chebet is now Amina\n"
    stdout = renamed + update(map, "edited {options} -o expected").stdout
    expect update(map, "second {options} {swaps} -o new") == CommandResult { stdout }
    expect read_file("new") == read_file("expected")
  })
}

test "a rename that changes nothing only adds an empty list" with scenarios {
  with_tool(() => {
    expect run_command("update map old --rename KB-1/1=Amina -o new")
      == CommandResult { stdout: "Doors renamed: 0\n" + empty_lists }
    expect read_file("new") == register_text
  })
}

test "a rename that's refused says why, and saves nothing" with scenarios {
  with_tool(() => {
    map = with_zawadi()
    rest = "old {each("--preview", "-o new")} --rename"
    expect update(map, "{rest} KB-1/1=Zawady")
      == failure(1, "can't rename KB-1/1: Zawady isn't a door on the map")
    expect update(map, "{rest} KB-1/1=Amina")
      == failure(1, "can't rename KB-1/1: Amina isn't a door on the map")
    expect update(map, "{rest} KB-1-2=Zawadi")
      == failure(1, "can't rename KB-1-2: it isn't an active door's code")
    expect update(map, "{rest} KB-1/1=Zawadi --rename KB-1/1=Esther")
      == failure(1, "can't rename KB-1/1: it's given two names, Zawadi and Esther")
    for approval in ["", "--approve KB-1/2"] {
      expect update(map, "{rest} KB-1/1=Baraka {approval}")
        == failure(1, "can't rename KB-1/1: the door at KB-1/2 would be called Baraka too")
    }

    for malformed in ["Amina=Zawadi", "KB-1/1", "KB-1/1="] {
      expect update(map, "{rest} {malformed}") is CommandResult { exit_code: 2, stdout: "", .. }
    }

    expect read_file("new") is none
  })
}

test "a rename is refused while the door's old name is on the map" with scenarios {
  with_tool(() => {
    rest = "old {each("--preview", "-o new")} --rename"
    for (code, door) in [("KB-1/2", "Baraka"), ("KB-1-1/1", "Chebet")] {
      expect update(with_zawadi(), "{rest} {code}=Zawadi") == failure(
        1,
        "can't rename {code}: its old name, {door}, is still on the map, and no door is renamed to it",
      )
    }

    expect read_file("new") is none
    expect update(with_zawadi(), "old --rename KB-1/1=Zawadi --rename KB-1/2=Baraka --out new")
      == CommandResult {
        stdout: "Doors renamed: 1\n  KB-1/1  door Amina is now Zawadi\n" + empty_lists,
      }
  })
}

test "a rename can't take the name of a door that has gone, and a new door can" with scenarios {
  with_tool(() => {
    var map = sample_map()
    _ = map.doors.swap_remove("Faraji")
    expect update(map, "old --approve KB-1-2/1 --out gone").exit_code == 0

    _ = map.doors.swap_remove("Amina")
    put_door(edit map, "Faraji", "Market Lane", 10)
    expect update(map, "gone --rename KB-1/1=Faraji {each("--preview", "-o new")}")
      == failure(1, "can't rename KB-1/1: the door at KB-1-2/1 would be called Faraji too")
    expect read_file("new") is none
    expect run_command("directions changed gone KB-1-2/1") == failure(1, "KB-1-2/1 is retired")

    expect update(sample_map(), "gone --out new").stdout
      .starts_with("Signs to paint: 1\n  KB-1-2/2  door Faraji\n")
  })
}

test "a name can be passed on by a door that has had another code" with scenarios {
  with_tool(() => {
    write_file("more", rerouted_text)
    map = PathMap.read(map_text.replace("Chebet", "Zawadi").replace("Amina", "Chebet"))
    renamed = "Doors renamed: 2\n  KB-1/1  door Amina is now Chebet\n  RW-1-1/1  door Chebet is now Zawadi\n"
    expect update(map, "more --rename KB-1/1=Chebet --rename RW-1-1/1=Zawadi --out new")
      == CommandResult { stdout: renamed + empty_lists }
    expect read_file("new") == rerouted_text.replace("Chebet", "Zawadi").replace("Amina", "Chebet")
  })
}

test "signs that are out of walking order are listed, and still work" with scenarios {
  with_tool(() => {
    var map = sample_map()
    put_door(edit map, "Amina", "Market Lane", 22.5)
    put_door(edit map, "Baraka", "Market Lane", 10)
    put_door(edit map, "Daudi", "River Walk", 60)  // This is level with Esther.
    stdout = empty_lists + """
      Signs out of walking order: 1
        KB-1/1  door Amina: the walk passes KB-1/2 first

      """
    expect update(map, "old --out new") == CommandResult { stdout }
    expect read_file("new") == register_text
    expect run_command("directions changed new KB-1/1").stdout
      .ends_with("Walk 22.5 m, then find door 1, Amina.\n")

    renamed =
      "Doors renamed: 2\n  KB-1/1  door Amina is now Baraka\n  KB-1/2  door Baraka is now Amina\n"
    expect update(map, "old --rename KB-1/1=Baraka --rename KB-1/2=Amina --out swapped")
      == CommandResult { stdout: renamed + empty_lists }
  })
}

test "the signs out of order come last, and leave out those that mislead" with scenarios {
  with_tool(() => {
    var map = sample_map()
    put_path(edit map, "Market Lane", [("bus stop", 0), ("pump", 40), ("clinic", 35)])
    close(edit map, "River Walk")
    put_door(edit map, "Amina", "Market Lane", 30)
    put_door(edit map, "Juma", "Market Lane", 25)
    put_door(edit map, "Daudi", "River Walk", 60)
    put_door(edit map, "Esther", "River Walk", 5)
    write_file("more", register_text.replace("KB-1/1,", "KB-1/0N,active,Juma,,,\nKB-1/1,"))
    stdout = preview_line + """
      Signs to paint: 0
      Signs to paint out: 0
      Misleading signs: 3
        RW-1  down River Walk from railway: River Walk is closed
        RW-1/1  door Esther: River Walk is closed
        RW-1/2  door Daudi: River Walk is closed
      Doors waiting for a code: 0
      Doors that keep their old code: 2
        RW-1/1  door Esther: no open route leads there
        RW-1/2  door Daudi: no open route leads there
      Signs out of walking order: 2
        KB-1/0N  door Juma: the walk passes KB-1/2 first
        KB-1-1  up Pump Alley from pump: the walk passes KB-1-2 first

      """
    expect update(map, "more --reroute RW --preview") == CommandResult { stdout }
  })
}

// The next four tests are of mistakes that the input can't show, and of README.md's advice on each.
test "a closure is only seen by the doors that were moved to the closed part" with scenarios {
  with_tool(() => {
    var map = sample_map()
    put_path(edit map, "River Walk", [("bridge", 100), ("railway", 140)])
    put_path(edit map, "River West", [("mango tree", 25), ("bridge", 100)])
    close(edit map, "River West")
    put_door(edit map, "Juma", "River Walk", 40)
    expect update(map, "old -o new").stdout
      == empty_lists.replace("paint: 0", "paint: 1\n  RW-1/1N  door Juma")

    put_door(edit map, "Esther", "River West", 60)
    put_door(edit map, "Juma", "River West", 40)
    put_door(edit map, "Daudi", "River West", 5)
    expect update(map, "new -o third").stdout.contains("Misleading signs: 3\n")
    expect update(map, "old --preview").stdout.ends_with("  Juma: no open route leads there\n")
  })
}

test "the signs beyond a split mislead until the parts are joined" with scenarios {
  with_tool(() => {
    var map = sample_map()
    put_path(edit map, "Market Lane", [("bus stop", 0), ("pump", 40)])
    put_path(edit map, "Market Top", [("pump", 40), ("clinic", 90)])
    expect update(map, "old -o new").stdout.contains("Misleading signs: 2\n  KB-1-2  ")
    expect update(sample_map(), "new -o third") == CommandResult { stdout: empty_lists }
  })
}

test "a path that's measured from its other end needs its headings swapped" with scenarios {
  with_tool(() => {
    var map = sample_map()
    put_path(edit map, "River Walk", [("railway", 0), ("mango tree", 115)])
    put_door(edit map, "Esther", "River Walk", 80)
    put_door(edit map, "Daudi", "River Walk", 135)
    put_door(edit map, "Juma", "River Walk", 150)
    lines = update(map, "old -o new").stdout
    expect lines.starts_with("Signs to paint: 2\n  RW-2  up River Walk from railway\n")
    expect lines.contains("Misleading signs: 2\n  RW-1/1  door Esther: ")

    write_file("edited", register_text.replace("railway,down", "railway,up"))
    expect update(map, "edited -o third").stdout
      == empty_lists.replace("paint: 0", "paint: 1\n  RW-1/3  door Juma")
  })
}

test "two mappers only get different codes if they take turns" with scenarios {
  with_tool(() => {
    var first = sample_map(), second = sample_map()
    put_door(edit first, "Juma", "Market Lane", 30)
    put_door(edit second, "Kamau", "Market Lane", 35)
    expect update(first, "old -o new").stdout.contains("  KB-1/3  door Juma\n")
    expect update(second, "old -o rival").stdout.contains("  KB-1/3  door Kamau\n")

    put_door(edit first, "Kamau", "Market Lane", 35)
    expect update(first, "new -o third").stdout.contains("  KB-1/4  door Kamau\n")
  })
}

test "the old reader takes every spelling of a map that this program does" with scenarios {
  with_tool(() => {
    (from, to) = each(
      ("22.5", `"22.5"`),
      (": 40", `: "40"`),
      ("22.5", "2.25e1"),
      (map_text, "\u{feff}{map_text}"),
    )
    write_file("respelled", map_text.replace(from, to))
    expect run_command("start respelled -o new").exit_code == 0
      and read_file("new") == register_text
  })
}
