// Mistakes that the input can't show, and README.md's advice on each.
import server/scenarios { CommandResult, read_file, write_file }
import ../main { empty_lists, failure, preview_line, update, with_tool, without_baraka }
import ../samples { close, put_door, put_path, register_text, sample_map }

test "a closure is only seen by the doors that were moved to the closed part" with scenarios {
  with_tool(() => {
    var map = sample_map()
    put_path(edit map, "River Walk", [("bridge", 100), ("railway", 140)])
    put_path(edit map, "River West", [("mango tree", 25), ("bridge", 100)])
    close(edit map, "River West")
    put_door(edit map, "Juma", "River Walk", 40)
    expect update(map, "old -o new").stdout
      == empty_lists.replace("paint: 0", "paint: 1\n  RW-1/1N  door Juma")

    put_door(edit map, "Esther", "River West", 60)
    put_door(edit map, "Juma", "River West", 40)
    put_door(edit map, "Daudi", "River West", 5)
    expect update(map, "new -o third").stdout.contains("Misleading signs: 3\n")
    expect update(map, "old --preview").stdout.ends_with("  Juma: no open route leads there\n")
  })
}

test "the signs beyond a split mislead until the parts are joined" with scenarios {
  with_tool(() => {
    var map = sample_map()
    put_path(edit map, "Market Lane", [("bus stop", 0), ("pump", 40)])
    put_path(edit map, "Market Top", [("pump", 40), ("clinic", 90)])
    expect update(map, "old -o new").stdout.contains("Misleading signs: 2\n  KB-1-2  ")
    expect update(sample_map(), "new -o third") == CommandResult { stdout: empty_lists }
  })
}

test "a path that's measured from its other end needs its headings swapped" with scenarios {
  with_tool(() => {
    var map = sample_map()
    put_path(edit map, "River Walk", [("railway", 0), ("mango tree", 115)])
    put_door(edit map, "Esther", "River Walk", 80)
    put_door(edit map, "Daudi", "River Walk", 135)
    put_door(edit map, "Juma", "River Walk", 150)
    lines = update(map, "old -o new").stdout
    expect lines.starts_with("Signs to paint: 2\n  RW-2  up River Walk from railway\n")
    expect lines.contains("Misleading signs: 2\n  RW-1/1  door Esther: ")

    write_file("edited", register_text.replace("railway,down", "railway,up"))
    expect update(map, "edited -o third").stdout
      == empty_lists.replace("paint: 0", "paint: 1\n  RW-1/3  door Juma")
  })
}

test "two mappers only get different codes if they take turns" with scenarios {
  with_tool(() => {
    var first = sample_map(), second = sample_map()
    put_door(edit first, "Juma", "Market Lane", 30)
    put_door(edit second, "Kamau", "Market Lane", 35)
    expect update(first, "old -o new").stdout.contains("  KB-1/3  door Juma\n")
    expect update(second, "old -o rival").stdout.contains("  KB-1/3  door Kamau\n")

    put_door(edit first, "Kamau", "Market Lane", 35)
    expect update(first, "new -o third").stdout.contains("  KB-1/4  door Kamau\n")
  })
}

test "approving a door's code doesn't free its name, and editing its rows does" with scenarios {
  with_tool(() => {
    var map = sample_map()
    _ = map.doors.swap_remove("Faraji")
    expect update(map, "old --approve KB-1-2/1 -o gone").exit_code == 0

    _ = map.doors.swap_remove("Amina")
    put_door(edit map, "Faraji", "Market Lane", 10)
    for previous in ["old --approve KB-1-2/1", "gone"] {
      expect update(map, "{previous} --rename KB-1/1=Faraji -o new")
        == failure(1, "can't rename KB-1/1: the door at KB-1-2/1 would be called Faraji too")
    }

    rows = read_file("gone") else panic("it was saved")
    write_file("edited", rows.replace("Faraji", "Faraji's old house"))
    expect update(map, "edited --rename KB-1/1=Faraji -o new").stdout
      == "Doors renamed: 1\n  KB-1/1  door Amina is now Faraji\n" + empty_lists
  })
}

test "a mistyped code gets through if its door is off the map, and a preview shows it"
    with scenarios {
  with_tool(() => {
    var map = without_baraka()
    _ = map.doors.swap_remove("Amina")
    put_door(edit map, "Zawadi", "Market Lane", 10)
    expect update(map, "old --rename KB-1/2=Zawadi --preview").stdout
      .starts_with(preview_line + "Doors renamed: 1\n  KB-1/2  door Baraka is now Zawadi\n")
  })
}
