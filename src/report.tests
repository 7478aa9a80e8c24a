import ./revisions { Revision }
import ./samples { close, code, put_door, sample_map, sample_register }

// The report of a run that had no --rename or --reroute.
pub fn without_options(previous: Register, revision: Revision) -> Text {
  of(Request {}, Updated { previous, revision })
}

test "a report lists what to paint, what to paint out, what misleads and who waits" {
  var map = sample_map()
  close(edit map, "Market Lane")
  put_door(edit map, "Gathoni", "Clinic Path", 3)
  put_door(edit map, "Esther", "River Walk", 1)
  put_door(edit map, "Hamisi", "River Walk", 3)
  revision = revisions.revise(map, sample_register(), [code("KB-1-1/1")])
  expect without_options(sample_register(), revision) == """
    Signs to paint: 2
      RW-1-1  down Pump Alley from mango tree
      RW-1-1/1  door Chebet (was KB-1-1/1)
    Signs to paint out: 1
      KB-1-1/1  door Chebet (now RW-1-1/1)
    Misleading signs: 6
      KB-1  up Market Lane from bus stop: Market Lane is closed
      KB-1/1  door Amina: Market Lane is closed
      KB-1/2  door Baraka: Market Lane is closed
      KB-1-1  up Pump Alley from pump: Market Lane is closed
      KB-1-2  up Clinic Path from clinic: Market Lane is closed
      KB-1-2/1  door Faraji: Market Lane is closed
    Doors waiting for a code: 2
      Gathoni: no open route leads there
      Hamisi: its sign would fall between RW-1/2 and RW-1/1, which are out of order
    Signs out of walking order: 1
      RW-1/1  door Esther: the walk passes RW-1/2 first

    """
}

test "a report says how the map has left a sign behind" {
  var map = sample_map()
  _ = map.doors.swap_remove("Amina")
  _ = map.paths.swap_remove("Clinic Path")
  _ = map.entrances.swap_remove("RW")
  lines = without_options(sample_register(), revisions.revise(map, sample_register(), []))
  expect lines.contains("KB-1/1  door Amina: the route no longer passes door Amina\n")
  expect lines.contains("KB-1-2/1  door Faraji: Clinic Path no longer meets clinic\n")
  expect lines.contains("RW-1/2  door Daudi: the route no longer passes railway\n")
}

test "a door's codes are only paired if it loses one and gets the other in the same run" {
  var map = sample_map()
  _ = map.doors.swap_remove("Baraka")
  gone = revisions.revise(map, sample_register(), [code("KB-1/2")])
  expect without_options(sample_register(), gone)
    .contains("Signs to paint out: 1\n  KB-1/2  door Baraka\n")

  back = revisions.revise(sample_map(), gone.register, [])
  expect without_options(gone.register, back)
    .starts_with("Signs to paint: 1\n  KB-1/3  door Baraka\n")

  again = revisions.revise(sample_map(), back.register, [code("KB-1/2"), code("KB-1/3")])
  expect without_options(back.register, again).starts_with("""
    Signs to paint: 1
      KB-1/4  door Baraka (was KB-1/3)
    Signs to paint out: 1
      KB-1/3  door Baraka (now KB-1/4)

    """)
}
