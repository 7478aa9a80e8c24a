// These tests run the real main, and the real Python module, on a simulated machine. This file has
// the plain runs, and the helpers for the tests in commands/, which take one subject each.
import json
import server/scenarios { CommandResult, read_file, run_command, write_file }
import ./samples { close, map_text, put_door, register_text, sample_map }

pub const preview_line = "Preview: nothing is saved, so paint nothing yet.\n"

pub const empty_lists = """
  Signs to paint: 0
  Signs to paint out: 0
  Misleading signs: 0
  Doors waiting for a code: 0

  """

// The disk starts with the sample's map as `map` and its register as `old`. The map in `grown` has
// a new door between the first two on Market Lane.
pub fn with_tool(scene: fn()) {
  grown = map_text.replace(`"Amina"`, `"Hamisi": {"path": "Market Lane", "at": 15}, "Amina"`)
  files: [(Str, [u8]); 3] = [("map", map_text), ("grown", grown), ("old", register_text)]
  scenarios.run(main, autostart: false, files: files, scene)
}

pub fn failure(exit_code: Int, message: Str) -> CommandResult {
  CommandResult { exit_code, stderr: "doorcodes: {message}\n" }
}

pub fn without_baraka() -> PathMap {
  var map = sample_map()
  _ = map.doors.swap_remove("Baraka")
  map
}

// Saves the map as `changed`, and runs an update from it.
pub fn update(map: PathMap, arguments: Str) -> CommandResult {
  write_file("changed", json.encode(map))
  run_command("update changed {arguments}")
}

test "start writes a first register" with scenarios {
  with_tool(() => {
    expect run_command("start map -o new").stdout.starts_with("Signs to paint: 10\n")
    expect read_file("new") == register_text
  })
}

test "a first register leaves out a door that can't be reached, and is ready to use"
    with scenarios {
  with_tool(() => {
    var map = sample_map()
    _ = map.entrances.swap_remove("RW")
    write_file("open", json.encode(map))
    close(edit map, "Clinic Path")
    write_file("blocked", json.encode(map))
    stdout = """
      Signs to paint: 9
        KB-1  up Market Lane from bus stop
        KB-1/1  door Amina
        KB-1/2  door Baraka
        KB-1-1  up Pump Alley from pump
        KB-1-1/1  door Chebet
        KB-1-1-1  down River Walk from mango tree
        KB-1-1-1/1  door Daudi
        KB-1-1-2  up River Walk from mango tree
        KB-1-1-2/1  door Esther
      Signs to paint out: 0
      Misleading signs: 0
      Doors waiting for a code: 1
        Faraji: no open route leads there

      """
    expect run_command("start blocked --out first") == CommandResult { stdout }
    expect run_command("update open first --out first") == failure(2, `"first": it already exists`)

    directions = """
      Start at entrance KB, at bus stop.
      There, take branch 1, Market Lane.
      Walk 40 m, then take branch 1, Pump Alley.
      Walk 30 m, then take branch 1, River Walk.

      """
    expect run_command("directions blocked first KB-1-1-1") == CommandResult { stdout: directions }
  })
}

test "update adds a code, and can be repeated" with scenarios {
  with_tool(() => {
    stdout = """
      Signs to paint: 1
        KB-1/1N  door Hamisi
      Signs to paint out: 0
      Misleading signs: 0
      Doors waiting for a code: 0

      """
    for _ in 0..2 {
      expect run_command("update grown old -o new") == CommandResult { stdout }
    }

    expect read_file("new") == register_text.replace("KB-1/2,", "KB-1/1N,active,Hamisi,,,\nKB-1/2,")
  })
}

test "new doors skip retired codes, and keep to the painted approach" with scenarios {
  with_tool(() => {
    var map = sample_map()
    map.entrances["MT"] = "mango tree"
    put_door(edit map, "Hamisi", "Market Lane", 15)
    put_door(edit map, "Kamau", "Market Lane", 30)
    put_door(edit map, "Gathoni", "Pump Alley", 28)
    write_file("more", register_text + "KB-1/1N,retired,Juma,,,\nKB-1/3,retired,Imani,,,\n")
    stdout = """
      Signs to paint: 3
        KB-1/1U  door Hamisi
        KB-1/4  door Kamau
        KB-1-1/2  door Gathoni
      Signs to paint out: 0
      Misleading signs: 0
      Doors waiting for a code: 0

      """
    expect update(map, "more --out new") == CommandResult { stdout }
  })
}

test "approved codes are replaced" with scenarios {
  with_tool(() => {
    expect run_command("update map old -o new --approve KB-1/1 --approve KB-1/2").exit_code == 0
    rows = "KB-1/1,retired,Amina,,,\nKB-1/2,retired,Baraka,,,\nKB-1/3,active,Amina,,,\nKB-1/4,active,Baraka"
    expect read_file("new") is some(text) and text.contains(rows)
  })
}

test "a run that's refused says why, and saves nothing" with scenarios {
  with_tool(() => {
    write_file("empty", "")
    write_file("twice", register_text + "RW-1/3,active,Amina,,,\n")
    write_file("blocked", map_text.replace(`{"clinic": 0}`, `{"clinic": 0}, "closed": true`))
    write_file("typo", map_text.replace(`"path": "Pump Alley"`, `"path": "Pump"`))
    expect run_command("update map lost -o new") == failure(2, `"lost": no such file or folder`)
    expect run_command("update {each("map", "typo", "lost")} empty -o new")
      == failure(1, "the register: the columns must be code,status,door,path,junction,heading")
    expect run_command("update map twice -o new")
      == failure(1, "the register: Amina has two active codes")
    expect run_command("update map old --reroute KB-9 --preview")
      == failure(1, "can't reroute KB-9: it isn't in the register")
    expect run_command("update typo old -o new")
      == failure(1, "the map: door Chebet is on Pump, which isn't a path")
    expect run_command("update map old -o new --approve KB-9")
      == failure(1, "can't retire KB-9: it isn't in the register")
    expect run_command("update map old -o new --approve KB-1-1")
      == failure(1, "can't retire KB-1-1: KB-1-1/1 still uses it")
    expect run_command("update blocked old -o new --approve KB-1-2/1") == failure(
      1,
      "can't retire KB-1-2/1: Faraji would have no code, since no open route leads there",
    )
    expect run_command(each("update map -o new", "update map old -o new --approve all")).exit_code
      == 2
    expect read_file("new") is none
  })
}

test "a mistake in a door's entry names the door" with scenarios {
  with_tool(() => {
    with_juma = map_text.replace(`"Amina"`, `"Juma": {"path": "Market Lane", "at": -1}, "Amina"`)
    write_file("typo", with_juma.replace("\n", ""))
    expect run_command("update typo old -o new")
      == failure(1, `the map: door Juma, "at": must be at least 0 (line 1, column 377)`)
    expect read_file("new") is none
  })
}

test "a retired code stays retired from one file to the next" with scenarios {
  with_tool(() => {
    expect run_command("update grown old -o second").exit_code == 0
    expect run_command("update map second -o third --approve KB-1/1N").exit_code == 0
    expect run_command("update map third -o fourth").exit_code == 0

    // The same door comes back to the same spot.
    expect run_command("update grown fourth -o fifth").stdout
      .starts_with("Signs to paint: 1\n  KB-1/1U  door Hamisi\n")
    expect run_command("directions grown fourth KB-1/1N") == failure(1, "KB-1/1N is retired")
    expect run_command("directions grown fifth KB-1/1N").stdout
      .starts_with("KB-1/1N is retired. Hamisi now has KB-1/1U.\n")
  })
}

test "a retired branch isn't issued again when only its door's row is left" with scenarios {
  with_tool(() => {
    rows = register_text.replace("KB-1-2,active,,Clinic Path,clinic,up\n", "")
    write_file("damaged", rows.replace("KB-1-2/1,active", "KB-1-2/1,retired"))
    expect run_command("update map damaged -o new")
      == failure(1, "the register: KB-1-2/1 is on KB-1-2, which isn't in the register")
  })
}

test "the old reader takes every spelling of a map that this program does" with scenarios {
  with_tool(() => {
    (from, to) = each(
      ("22.5", `"22.5"`),
      (": 40", `: "40"`),
      ("22.5", "2.25e1"),
      (map_text, "\u{feff}{map_text}"),
    )
    write_file("respelled", map_text.replace(from, to))
    expect run_command("start respelled -o new").exit_code == 0
      and read_file("new") == register_text
  })
}
