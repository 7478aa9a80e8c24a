import ./samples { close, code, put_door, sample_map, sample_register }

// Gives a code to a new door between Market Lane's first two.
fn passes(map: PathMap, new_code: Str) -> (Bool, Bool) {
  var with_door = copy map, now = sample_register()
  put_door(edit with_door, "Gathoni", "Market Lane", 15)
  now.issue(code(new_code), :door("Gathoni"))
  works = new_codes_work(with_door, sample_register(), now, walks.misleading_signs(with_door, now))
  (works, new_codes_are_in_order(with_door, sample_register(), now))
}

expect passes(sample_map(), "KB-1/1N") == (true, true)
expect passes(sample_map(), each("KB-1/0N", "KB-1/3")) == (true, false)
expect passes(sample_map(), "RW-1/3") == (false, true)

test "only a new code is faulted for a closed path" {
  var map = sample_map()
  close(edit map, "Pump Alley")
  expect passes(map, "KB-1/1N") == (true, true)
  close(edit map, "Market Lane")
  expect passes(map, "KB-1/1N") == (false, true)
}

test "painted codes may be out of order with each other" {
  var map = sample_map()
  put_door(edit map, "Amina", "Market Lane", 30)
  expect passes(map, "KB-1/0N") == (true, true)
}

test "a new code can't share a gap with a sign that's off the map" {
  var map = sample_map()
  _ = map.doors.swap_remove("Baraka")
  expect passes(map, each("KB-1/1N", "KB-1/3")) == (true, false)

  map = sample_map()
  put_door(edit map, "Baraka", "Market Lane", 12)
  _ = map.doors.swap_remove("Amina")
  expect passes(map, "KB-1/3") == (true, true)
}

test "a door on the map has to have a code or be listed as waiting, and not both" {
  var map = sample_map()
  put_door(edit map, "Gathoni", "Market Lane", 15)
  expect is_accepted(map, ["Gathoni"])
  expect not is_accepted(map, [])
  expect not is_accepted(map, ["Gathoni", each("Amina", "Nobody")])
}

fn is_accepted(map: PathMap, waiting: [Name]) -> Bool {
  no_door_is_forgotten(
    map,
    sample_register(),
    Map.of(waiting, door => (door, Obstacle.no_open_route)),
  )
}
