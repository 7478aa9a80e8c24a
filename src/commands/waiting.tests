// Doors that wait next to an unplaced sign, and those that needn't.
import server/scenarios { CommandResult, read_file, run_command, write_file }
import ../main { failure, update, with_tool, without_baraka }
import ../samples { close, map_text, put_door, put_path, sample_map }

test "a door waits next to a sign that's off the map, until that comes back" with scenarios {
  with_tool(() => {
    var map = without_baraka()
    put_door(edit map, "Juma", "Market Lane", 15)
    put_door(edit map, "Kamau", "Market Lane", 5)
    stdout = """
      Signs to paint: 1
        KB-1/0N  door Kamau
      Signs to paint out: 0
      Misleading signs: 1
        KB-1/2  door Baraka: the route no longer passes door Baraka
      Doors waiting for a code: 1
        Juma: its sign would fall next to KB-1/2, which the map no longer has on that branch

      """
    expect update(map, "old -o new") == CommandResult { stdout }

    put_door(edit map, "Baraka", "Market Lane", 22.5)
    stdout_later = """
      Signs to paint: 1
        KB-1/1N  door Juma
      Signs to paint out: 0
      Misleading signs: 0
      Doors waiting for a code: 0

      """
    expect update(map, "new -o third") == CommandResult { stdout: stdout_later }
  })
}

test "misspelled doors wait next to the lowest code that's off the map" with scenarios {
  with_tool(() => {
    write_file("typos", map_text.replace("Amina", "Aminah").replace("Baraka", "Barack"))
    stdout = """
      Signs to paint: 0
      Signs to paint out: 0
      Misleading signs: 2
        KB-1/1  door Amina: the route no longer passes door Amina
        KB-1/2  door Baraka: the route no longer passes door Baraka
      Doors waiting for a code: 2
        Aminah: its sign would fall next to KB-1/1, which the map no longer has on that branch
        Barack: its sign would fall next to KB-1/1, which the map no longer has on that branch

      """
    expect run_command("update typos old -o new") == CommandResult { stdout }
  })
}

test "a new branch waits next to one beyond a split, and a new door doesn't" with scenarios {
  with_tool(() => {
    var map = sample_map()
    put_path(edit map, "Market Lane", [("bus stop", 0), ("pump", 40), ("well", 60), ("kiosk", 70)])
    put_path(edit map, "Market Top", [("kiosk", 70), ("clinic", 90)])
    close(edit map, "Market Top")
    put_path(edit map, "Well Way", [("well", 0)])
    put_door(edit map, "Juma", "Well Way", 5)
    put_door(edit map, "Kamau", "Market Lane", 50)
    stdout = """
      Signs to paint: 1
        KB-1/3  door Kamau
      Signs to paint out: 0
      Misleading signs: 2
        KB-1-2  up Clinic Path from clinic: the route no longer passes clinic
        KB-1-2/1  door Faraji: the route no longer passes clinic
      Doors waiting for a code: 1
        Juma: its sign would fall next to KB-1-2, which the map no longer has on that branch

      """
    expect update(map, "old -o new") == CommandResult { stdout }
  })
}

test "an approval is refused if its door would wait next to a sign off the map" with scenarios {
  with_tool(() => {
    reason = "its sign would fall next to KB-1/2, which the map no longer has on that branch"
    expect update(without_baraka(), "old -o new --approve KB-1/1")
      == failure(1, "can't retire KB-1/1: Amina would have no code, since {reason}")
    expect read_file("new") is none
  })
}

test "a sign that's retired in this run holds nothing up" with scenarios {
  with_tool(() => {
    var map = without_baraka()
    put_door(edit map, "Juma", "Market Lane", 15)
    stdout = """
      Signs to paint: 1
        KB-1/3  door Juma
      Signs to paint out: 1
        KB-1/2  door Baraka
      Misleading signs: 0
      Doors waiting for a code: 0

      """
    expect update(map, "old -o new --approve KB-1/2") == CommandResult { stdout }
  })
}

test "a branch from an entrance doesn't wait for one that's no longer there" with scenarios {
  with_tool(() => {
    var map = sample_map()
    map.entrances["RW"] = "mango tree"
    put_path(edit map, "Goat Track", [("mango tree", 0)])
    put_door(edit map, "Juma", "Goat Track", 5)
    stdout = """
      Signs to paint: 2
        RW-2  up Goat Track from mango tree
        RW-2/1  door Juma
      Signs to paint out: 0
      Misleading signs: 3
        RW-1  down River Walk from railway: the route no longer passes railway
        RW-1/1  door Esther: the route no longer passes railway
        RW-1/2  door Daudi: the route no longer passes railway
      Doors waiting for a code: 0

      """
    expect update(map, "old -o new") == CommandResult { stdout }
  })
}
