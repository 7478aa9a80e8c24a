// Which lists a report has, and in what order.
import server/scenarios { CommandResult, run_command }
import ../main { empty_lists, update, with_tool }
import ../maps { PathMap }
import ../samples { close, map_text, put_door }

test "an option's list is there even if it's empty" with scenarios {
  with_tool(() => {
    stdout = "Doors renamed: 0\n{empty_lists}Doors that keep their old code: 0\n"
    expect run_command("update map old --rename KB-1/1=Amina --reroute KB --out new")
      == CommandResult { stdout }
  })
}

test "one report can have all seven lists" with scenarios {
  with_tool(() => {
    var map = PathMap.read(map_text.replace("Chebet", "Wanjiru"))
    close(edit map, "Market Lane")
    put_door(edit map, "Esther", "River Walk", 1)
    put_door(edit map, "Hamisi", "River Walk", 3)
    stdout = """
      Doors renamed: 1
        KB-1-1/1  door Chebet is now Wanjiru
      Signs to paint: 2
        RW-1-1  down Pump Alley from mango tree
        RW-1-1/1  door Wanjiru (was KB-1-1/1)
      Signs to paint out: 2
        KB-1-1  up Pump Alley from pump
        KB-1-1/1  door Wanjiru (now RW-1-1/1)
      Misleading signs: 5
        KB-1  up Market Lane from bus stop: Market Lane is closed
        KB-1/1  door Amina: Market Lane is closed
        KB-1/2  door Baraka: Market Lane is closed
        KB-1-2  up Clinic Path from clinic: Market Lane is closed
        KB-1-2/1  door Faraji: Market Lane is closed
      Doors waiting for a code: 1
        Hamisi: its sign would fall between RW-1/2 and RW-1/1, which are out of order
      Doors that keep their old code: 3
        KB-1/1  door Amina: no open route leads there
        KB-1/2  door Baraka: no open route leads there
        KB-1-2/1  door Faraji: no open route leads there
      Signs out of walking order: 1
        RW-1/1  door Esther: the walk passes RW-1/2 first

      """
    expect update(map, "old --rename KB-1-1/1=Wanjiru --reroute KB --out new")
      == CommandResult { stdout }
  })
}
