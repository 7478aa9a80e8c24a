// These tests run the real main, and the real Python module, on a simulated machine. This file has
// the plain runs, and the helpers for the tests in commands/, which take one subject each.
import json
import server/scenarios { CommandResult, read_file, run_command, write_file }
import ./samples { close, map_text, put_door, put_path, register_text, sample_map }

pub const preview_line = "Preview: nothing is saved, so paint nothing yet.\n"

pub const empty_lists = """
  Signs to paint: 0
  Signs to paint out: 0
  Misleading signs: 0
  Doors waiting for a code: 0

  """

// The disk starts with the sample's map as `map` and its register as `old`. The map in `grown` has
// a new door between the first two on Market Lane.
pub fn with_tool(scene: fn()) {
  grown = map_text.replace(`"Amina"`, `"Hamisi": {"path": "Market Lane", "at": 15}, "Amina"`)
  files: [(Str, [u8]); 3] = [("map", map_text), ("grown", grown), ("old", register_text)]
  scenarios.run(main, autostart: false, files: files, scene)
}

pub fn failure(exit_code: Int, message: Str) -> CommandResult {
  CommandResult { exit_code, stderr: "doorcodes: {message}\n" }
}

pub fn without_baraka() -> PathMap {
  var map = sample_map()
  _ = map.doors.swap_remove("Baraka")
  map
}

// Saves the map as `changed`, and runs an update from it.
pub fn update(map: PathMap, arguments: Str) -> CommandResult {
  write_file("changed", json.encode(map))
  run_command("update changed {arguments}")
}

test "start writes a first register" with scenarios {
  with_tool(() => {
    expect run_command("start map -o new").stdout.starts_with("Signs to paint: 10\n")
    expect read_file("new") == register_text
  })
}

test "update adds a code, and can be repeated" with scenarios {
  with_tool(() => {
    stdout = """
      Signs to paint: 1
        KB-1/1N  door Hamisi
      Signs to paint out: 0
      Misleading signs: 0
      Doors waiting for a code: 0

      """
    for _ in 0..2 {
      expect run_command("update grown old -o new") == CommandResult { stdout }
    }

    expect read_file("new") == register_text.replace("KB-1/2,", "KB-1/1N,active,Hamisi,,,\nKB-1/2,")
  })
}

test "approved codes are replaced" with scenarios {
  with_tool(() => {
    expect run_command("update map old -o new --approve KB-1/1 --approve KB-1/2").exit_code == 0
    rows = "KB-1/1,retired,Amina,,,\nKB-1/2,retired,Baraka,,,\nKB-1/3,active,Amina,,,\nKB-1/4,active,Baraka"
    expect read_file("new") is some(text) and text.contains(rows)
  })
}

test "a run that's refused says why, and saves nothing" with scenarios {
  with_tool(() => {
    write_file("empty", "")
    write_file("blocked", map_text.replace(`{"clinic": 0}`, `{"clinic": 0}, "closed": true`))
    write_file("typo", map_text.replace(`"path": "Pump Alley"`, `"path": "Pump"`))
    expect run_command("update map lost -o new") == failure(2, `"lost": no such file or folder`)
    expect run_command("update map empty -o new")
      == failure(1, "the register: the columns must be code,status,door,path,junction,heading")
    expect run_command("update typo old -o new")
      == failure(1, "the map: door Chebet is on Pump, which isn't a path")
    expect run_command("update map old -o new --approve KB-9")
      == failure(1, "can't retire KB-9: it isn't in the register")
    expect run_command("update map old -o new --approve KB-1-1")
      == failure(1, "can't retire KB-1-1: KB-1-1/1 still uses it")
    expect run_command("update blocked old -o new --approve KB-1-2/1") == failure(
      1,
      "can't retire KB-1-2/1: Faraji would have no code, since no open route leads there",
    )
    expect run_command(each("update map -o new", "update map old -o new --approve all")).exit_code
      == 2
    expect read_file("new") is none
  })
}

test "a mistake in a door's entry names the door" with scenarios {
  with_tool(() => {
    with_juma = map_text.replace(`"Amina"`, `"Juma": {"path": "Market Lane", "at": -1}, "Amina"`)
    write_file("typo", with_juma.replace("\n", ""))
    expect run_command("update typo old -o new")
      == failure(1, `the map: door Juma, "at": must be at least 0 (line 1, column 377)`)
    expect read_file("new") is none
  })
}

test "a retired code stays retired from one file to the next" with scenarios {
  with_tool(() => {
    expect run_command("update grown old -o second").exit_code == 0
    expect run_command("update map second -o third --approve KB-1/1N").exit_code == 0
    expect run_command("update map third -o fourth").exit_code == 0

    // The same door comes back to the same spot.
    expect run_command("update grown fourth -o fifth").stdout
      .starts_with("Signs to paint: 1\n  KB-1/1U  door Hamisi\n")
    expect run_command("directions grown fourth KB-1/1N") == failure(1, "KB-1/1N is retired")
    expect run_command("directions grown fifth KB-1/1N").stdout
      .starts_with("KB-1/1N is retired. Hamisi now has KB-1/1U.\n")
  })
}

test "a retired branch isn't issued again when only its door's row is left" with scenarios {
  with_tool(() => {
    rows = register_text.replace("KB-1-2,active,,Clinic Path,clinic,up\n", "")
    write_file("damaged", rows.replace("KB-1-2/1,active", "KB-1-2/1,retired"))
    expect run_command("update map damaged -o new")
      == failure(1, "the register: KB-1-2/1 is on KB-1-2, which isn't in the register")
  })
}

test "signs that are out of walking order are listed, and still work" with scenarios {
  with_tool(() => {
    var map = sample_map()
    put_door(edit map, "Amina", "Market Lane", 22.5)
    put_door(edit map, "Baraka", "Market Lane", 10)
    put_door(edit map, "Daudi", "River Walk", 60)  // This is level with Esther.
    stdout = empty_lists + """
      Signs out of walking order: 1
        KB-1/1  door Amina: the walk passes KB-1/2 first

      """
    expect update(map, "old --out new") == CommandResult { stdout }
    expect read_file("new") == register_text
    expect run_command("directions changed new KB-1/1").stdout
      .ends_with("Walk 22.5 m, then find door 1, Amina.\n")

    renamed =
      "Doors renamed: 2\n  KB-1/1  door Amina is now Baraka\n  KB-1/2  door Baraka is now Amina\n"
    expect update(map, "old --rename KB-1/1=Baraka --rename KB-1/2=Amina --out swapped")
      == CommandResult { stdout: renamed + empty_lists }
  })
}

test "the signs out of order come last, and leave out those that mislead" with scenarios {
  with_tool(() => {
    var map = sample_map()
    put_path(edit map, "Market Lane", [("bus stop", 0), ("pump", 40), ("clinic", 35)])
    close(edit map, "River Walk")
    put_door(edit map, "Amina", "Market Lane", 30)
    put_door(edit map, "Juma", "Market Lane", 25)
    put_door(edit map, "Daudi", "River Walk", 60)
    put_door(edit map, "Esther", "River Walk", 5)
    write_file("more", register_text.replace("KB-1/1,", "KB-1/0N,active,Juma,,,\nKB-1/1,"))
    stdout = preview_line + """
      Signs to paint: 0
      Signs to paint out: 0
      Misleading signs: 3
        RW-1  down River Walk from railway: River Walk is closed
        RW-1/1  door Esther: River Walk is closed
        RW-1/2  door Daudi: River Walk is closed
      Doors waiting for a code: 0
      Doors that keep their old code: 2
        RW-1/1  door Esther: no open route leads there
        RW-1/2  door Daudi: no open route leads there
      Signs out of walking order: 2
        KB-1/0N  door Juma: the walk passes KB-1/2 first
        KB-1-1  up Pump Alley from pump: the walk passes KB-1-2 first

      """
    expect update(map, "more --reroute RW --preview") == CommandResult { stdout }
  })
}

// The next four tests are of mistakes that the input can't show, and of README.md's advice on each.
test "a closure is only seen by the doors that were moved to the closed part" with scenarios {
  with_tool(() => {
    var map = sample_map()
    put_path(edit map, "River Walk", [("bridge", 100), ("railway", 140)])
    put_path(edit map, "River West", [("mango tree", 25), ("bridge", 100)])
    close(edit map, "River West")
    put_door(edit map, "Juma", "River Walk", 40)
    expect update(map, "old -o new").stdout
      == empty_lists.replace("paint: 0", "paint: 1\n  RW-1/1N  door Juma")

    put_door(edit map, "Esther", "River West", 60)
    put_door(edit map, "Juma", "River West", 40)
    put_door(edit map, "Daudi", "River West", 5)
    expect update(map, "new -o third").stdout.contains("Misleading signs: 3\n")
    expect update(map, "old --preview").stdout.ends_with("  Juma: no open route leads there\n")
  })
}

test "the signs beyond a split mislead until the parts are joined" with scenarios {
  with_tool(() => {
    var map = sample_map()
    put_path(edit map, "Market Lane", [("bus stop", 0), ("pump", 40)])
    put_path(edit map, "Market Top", [("pump", 40), ("clinic", 90)])
    expect update(map, "old -o new").stdout.contains("Misleading signs: 2\n  KB-1-2  ")
    expect update(sample_map(), "new -o third") == CommandResult { stdout: empty_lists }
  })
}

test "a path that's measured from its other end needs its headings swapped" with scenarios {
  with_tool(() => {
    var map = sample_map()
    put_path(edit map, "River Walk", [("railway", 0), ("mango tree", 115)])
    put_door(edit map, "Esther", "River Walk", 80)
    put_door(edit map, "Daudi", "River Walk", 135)
    put_door(edit map, "Juma", "River Walk", 150)
    lines = update(map, "old -o new").stdout
    expect lines.starts_with("Signs to paint: 2\n  RW-2  up River Walk from railway\n")
    expect lines.contains("Misleading signs: 2\n  RW-1/1  door Esther: ")

    write_file("edited", register_text.replace("railway,down", "railway,up"))
    expect update(map, "edited -o third").stdout
      == empty_lists.replace("paint: 0", "paint: 1\n  RW-1/3  door Juma")
  })
}

test "two mappers only get different codes if they take turns" with scenarios {
  with_tool(() => {
    var first = sample_map(), second = sample_map()
    put_door(edit first, "Juma", "Market Lane", 30)
    put_door(edit second, "Kamau", "Market Lane", 35)
    expect update(first, "old -o new").stdout.contains("  KB-1/3  door Juma\n")
    expect update(second, "old -o rival").stdout.contains("  KB-1/3  door Kamau\n")

    put_door(edit first, "Kamau", "Market Lane", 35)
    expect update(first, "new -o third").stdout.contains("  KB-1/4  door Kamau\n")
  })
}

test "the old reader takes every spelling of a map that this program does" with scenarios {
  with_tool(() => {
    (from, to) = each(
      ("22.5", `"22.5"`),
      (": 40", `: "40"`),
      ("22.5", "2.25e1"),
      (map_text, "\u{feff}{map_text}"),
    )
    write_file("respelled", map_text.replace(from, to))
    expect run_command("start respelled -o new").exit_code == 0
      and read_file("new") == register_text
  })
}
