// The report's list of signs that are out of walking order.
import server/scenarios { CommandResult, read_file, run_command, write_file }
import ../main { empty_lists, preview_line, update, with_tool }
import ../samples { close, put_door, put_path, register_text, sample_map }

test "signs that are out of walking order are listed, and still work" with scenarios {
  with_tool(() => {
    var map = sample_map()
    put_door(edit map, "Amina", "Market Lane", 22.5)
    put_door(edit map, "Baraka", "Market Lane", 10)
    put_door(edit map, "Daudi", "River Walk", 60)  // This is level with Esther.
    stdout = empty_lists + """
      Signs out of walking order: 1
        KB-1/1  door Amina: the walk passes KB-1/2 first

      """
    expect update(map, "old --out new") == CommandResult { stdout }
    expect read_file("new") == register_text
    expect run_command("directions changed new KB-1/1").stdout
      .ends_with("Walk 22.5 m, then find door 1, Amina.\n")

    renamed =
      "Doors renamed: 2\n  KB-1/1  door Amina is now Baraka\n  KB-1/2  door Baraka is now Amina\n"
    expect update(map, "old --rename KB-1/1=Baraka --rename KB-1/2=Amina --out swapped")
      == CommandResult { stdout: renamed + empty_lists }
  })
}

test "the signs out of order come last, and leave out those that mislead" with scenarios {
  with_tool(() => {
    var map = sample_map()
    put_path(edit map, "Market Lane", [("bus stop", 0), ("pump", 40), ("clinic", 35)])
    close(edit map, "River Walk")
    put_door(edit map, "Amina", "Market Lane", 30)
    put_door(edit map, "Juma", "Market Lane", 25)
    put_door(edit map, "Daudi", "River Walk", 60)
    put_door(edit map, "Esther", "River Walk", 5)
    write_file("more", register_text.replace("KB-1/1,", "KB-1/0N,active,Juma,,,\nKB-1/1,"))
    stdout = preview_line + """
      Signs to paint: 0
      Signs to paint out: 0
      Misleading signs: 3
        RW-1  down River Walk from railway: River Walk is closed
        RW-1/1  door Esther: River Walk is closed
        RW-1/2  door Daudi: River Walk is closed
      Doors waiting for a code: 0
      Doors that keep their old code: 2
        RW-1/1  door Esther: no open route leads there
        RW-1/2  door Daudi: no open route leads there
      Signs out of walking order: 2
        KB-1/0N  door Juma: the walk passes KB-1/2 first
        KB-1-1  up Pump Alley from pump: the walk passes KB-1-2 first

      """
    expect update(map, "more --reroute RW --preview") == CommandResult { stdout }
  })
}
