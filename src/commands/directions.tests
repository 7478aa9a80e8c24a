// The `directions` command.
import json
import server/scenarios { CommandResult, run_command, write_file }
import ../main { failure, with_tool, without_baraka }

test "the old reader gives directions for a new code" with scenarios {
  with_tool(() => {
    expect run_command("update grown old -o new").exit_code == 0
    stdout = """
      Start at entrance KB, at bus stop.
      There, take branch 1, Market Lane.
      Walk 15 m, then find door 1N, Hamisi.

      """
    expect run_command("directions grown new KB-1/1N") == CommandResult { stdout }
    expect run_command("directions map new KB-1/1N")
      == failure(1, "KB-1/1N is misleading: the route doesn't pass Hamisi")
    expect run_command("directions old new KB-1/1N").stderr.starts_with("doorcodes: the map: ")
  })
}

test "directions follow a door's retired code, however many times it has changed" with scenarios {
  with_tool(() => {
    expect run_command("update map old -o second --approve KB-1-1 --approve KB-1-1/1").exit_code
      == 0
    expect run_command("update map second -o third --approve KB-1-1N/1").exit_code == 0
    retired = each("KB-1-1/1", "KB-1-1N/1")
    stdout = """
      {retired} is retired. Chebet now has KB-1-1N/2.
      Start at entrance KB, at bus stop.
      There, take branch 1, Market Lane.
      Walk 40 m, then take branch 1N, Pump Alley.
      Walk 12 m, then find door 2, Chebet.

      """
    expect run_command("directions map third {retired}") == CommandResult { stdout }
    expect run_command("directions map third KB-1-1") == failure(1, "KB-1-1 is retired")
  })
}

test "a retired code gives no directions if its door's new one is misleading" with scenarios {
  with_tool(() => {
    expect run_command("update map old -o new --approve KB-1/2").exit_code == 0
    write_file("changed", json.encode(without_baraka()))
    expect run_command("directions changed new KB-1/2") == failure(
      1,
      "KB-1/2 is retired. Baraka now has KB-1/3. KB-1/3 is misleading: the route doesn't pass Baraka",
    )
  })
}
