import ./samples { close, code, put_door, sample_map, sample_register }

fn misleading(map: PathMap) -> Text {
  misleading_signs(map, sample_register()).keys().map(sign => "{sign}").join(" ")
}

expect misleading(sample_map()) == ""

test "a closed path spoils the signs on it and beyond it" {
  var map = sample_map()
  close(edit map, "Pump Alley")
  expect misleading(map) == "KB-1-1 KB-1-1/1"

  close(edit map, "Market Lane")
  expect misleading(map) == "KB-1 KB-1/1 KB-1/2 KB-1-1 KB-1-1/1 KB-1-2 KB-1-2/1"
  expect misleading_signs(map, sample_register()).get(code("KB-1-1/1")) == :closed("Market Lane")
}

test "a sign is misleading once its door is gone, on another path or behind the walker" {
  var map = sample_map()
  _ = map.doors.swap_remove("Amina")
  put_door(edit map, "Chebet", "Clinic Path", 12)
  put_door(edit map, "Esther", "River Walk", 140.01)
  put_door(edit map, "Daudi", "River Walk", 140)
  expect misleading(map) == "KB-1/1 KB-1-1/1 RW-1/1"
}

test "a sign is misleading once its entrance has moved or its path is gone" {
  var map = sample_map()
  map.entrances["RW"] = "mango tree"
  _ = map.paths.swap_remove("Clinic Path")
  expect misleading(map) == "KB-1-2 KB-1-2/1 RW-1 RW-1/1 RW-1/2"
}
