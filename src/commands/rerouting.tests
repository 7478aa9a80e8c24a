// `update --reroute`.
import json
import server/scenarios { CommandResult, read_file, run_command, write_file }
import ../main { failure, preview_line, update, with_tool }
import ../maps { PathMap }
import ../samples { close, later_text, put_door, put_path, register_text, sample_map }

test "rerouting changes the codes that can change, and lists the rest" with scenarios {
  with_tool(() => {
    var map = PathMap.read(later_text)
    stdout = """
      Signs to paint: 3
        RW-1/1N  door Gathoni
        RW-1-1  down Pump Alley from mango tree
        RW-1-1/1  door Chebet (was KB-1-1/1)
      Signs to paint out: 2
        KB-1-1  up Pump Alley from pump
        KB-1-1/1  door Chebet (now RW-1-1/1)
      Misleading signs: 5
        KB-1  up Market Lane from bus stop: Market Lane is closed
        KB-1/1  door Amina: Market Lane is closed
        KB-1/2  door Baraka: Market Lane is closed
        KB-1-2  up Clinic Path from clinic: Market Lane is closed
        KB-1-2/1  door Faraji: Market Lane is closed
      Doors waiting for a code: 1
        Hamisi: no open route leads there
      Doors that keep their old code: 3
        KB-1/1  door Amina: no open route leads there
        KB-1/2  door Baraka: no open route leads there
        KB-1-2/1  door Faraji: no open route leads there

      """
    expect update(map, "old --reroute KB --preview")
      == CommandResult { stdout: preview_line + stdout }
    expect update(map, "old --reroute KB-1 --out new") == CommandResult { stdout }

    directions = """
      KB-1-1/1 is retired. Chebet now has RW-1-1/1.
      Start at entrance RW, at railway.
      There, take branch 1, River Walk.
      Walk 115 m, then take branch 1, Pump Alley.
      Walk 18 m, then find door 1, Chebet.

      """
    expect run_command("directions changed new KB-1-1/1") == CommandResult { stdout: directions }

    close(edit map, "River Walk")
    write_file("flood", json.encode(map))
    expect run_command("directions flood new KB-1-1/1") == failure(
      1,
      "KB-1-1/1 is retired. Chebet now has RW-1-1/1. RW-1-1/1 is misleading: River Walk is closed",
    )
  })
}

test "rerouting leaves the signs that work, and those of other branches" with scenarios {
  with_tool(() => {
    var map = sample_map()
    put_path(edit map, "Market Lane", [("bus stop", 0), ("kiosk", 15)])
    put_path(edit map, "Market Gap", [("kiosk", 15), ("well", 20)])
    put_path(edit map, "Market Top", [("well", 20), ("pump", 40), ("clinic", 90)])
    put_path(edit map, "Goat Track", [("bus stop", 0)])
    for path in ["Market Gap", "Goat Track"] { close(edit map, path) }
    put_door(edit map, "Baraka", "Market Top", 22.5)
    put_door(edit map, "Juma", "Goat Track", 5)
    write_file(
      "more",
      register_text + "KB-10,active,,Goat Track,bus stop,up\nKB-10/1,active,Juma,,,\n",
    )
    stdout = """
      Signs to paint: 7
        RW-1-1  down Pump Alley from mango tree
        RW-1-1/1  door Chebet (was KB-1-1/1)
        RW-1-1-1  down Market Top from pump
        RW-1-1-1/1  door Baraka (was KB-1/2)
        RW-1-1-2  up Market Top from pump
        RW-1-1-2-1  up Clinic Path from clinic
        RW-1-1-2-1/1  door Faraji (was KB-1-2/1)
      Signs to paint out: 5
        KB-1/2  door Baraka (now RW-1-1-1/1)
        KB-1-1  up Pump Alley from pump
        KB-1-1/1  door Chebet (now RW-1-1/1)
        KB-1-2  up Clinic Path from clinic
        KB-1-2/1  door Faraji (now RW-1-1-2-1/1)
      Misleading signs: 2
        KB-10  up Goat Track from bus stop: Goat Track is closed
        KB-10/1  door Juma: Goat Track is closed
      Doors waiting for a code: 0
      Doors that keep their old code: 0

      """
    expect update(map, "more --reroute KB-1 --out new") == CommandResult { stdout }
  })
}

test "a door off the map keeps its branch, which holds up another until it's approved"
    with scenarios {
  with_tool(() => {
    var map = sample_map()
    _ = map.paths.swap_remove("Pump Alley")
    put_path(edit map, "Market Lane", [("bus stop", 0), ("well", 45), ("clinic", 90)])
    put_path(edit map, "New Alley", [("well", 0)])
    put_door(edit map, "Chebet", "New Alley", 12)
    write_file("more", register_text + "KB-1-1/2,active,Imani,,,\n")
    stdout = """
      Signs to paint: 0
      Signs to paint out: 0
      Misleading signs: 3
        KB-1-1  up Pump Alley from pump: the route no longer passes pump
        KB-1-1/1  door Chebet: the route no longer passes pump
        KB-1-1/2  door Imani: the route no longer passes pump
      Doors waiting for a code: 0
      Doors that keep their old code: 2
        KB-1-1/1  door Chebet: its sign would fall next to KB-1-1, which the map no longer has on that branch
        KB-1-1/2  door Imani: it's no longer on the map

      """
    expect update(map, "more --reroute KB-1-1 --out new") == CommandResult { stdout }

    stdout_later = """
      Signs to paint: 2
        KB-1-1N  up New Alley from well
        KB-1-1N/1  door Chebet (was KB-1-1/1)
      Signs to paint out: 3
        KB-1-1  up Pump Alley from pump
        KB-1-1/1  door Chebet (now KB-1-1N/1)
        KB-1-1/2  door Imani
      Misleading signs: 0
      Doors waiting for a code: 0
      Doors that keep their old code: 0

      """
    expect update(map, "new --reroute KB-1-1 --approve KB-1-1/2 --out third")
      == CommandResult { stdout: stdout_later }
  })
}

test "a rerouting that's refused says why, and saves nothing" with scenarios {
  with_tool(() => {
    map = PathMap.read(later_text)
    rest = "old {each("--preview", "-o new")} --reroute KB"
    expect update(map, "{rest} --approve KB-1-2")
      == failure(1, "can't retire KB-1-2: KB-1-2/1 still uses it")
    for unknown in ["KB-9", "K"] {
      expect update(map, "{rest} --reroute {unknown}")
        == failure(1, "can't reroute {unknown}: it isn't in the register")
    }

    expect update(map, "{rest} --reroute all").exit_code == 2
    expect read_file("new") is none
  })
}

test "a rerouting that covers nothing only adds an empty list" with scenarios {
  with_tool(() => {
    stdout = run_command("update grown old -o new").stdout + "Doors that keep their old code: 0\n"
    expect run_command("update grown old -o new --reroute KB") == CommandResult { stdout }
  })
}
