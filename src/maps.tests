import ./samples { map_text, sample_map }

fn problem(from: Str, to: Str) -> Text {
  _ = PathMap.read(map_text.replace(from, to)) catch e { return e.message }
  "none"
}

test "a map says where things are" {
  map = sample_map()
  expect map.is_open("Market Lane") and not map.is_open("Nowhere")
  expect map.junction_position("Market Lane", "pump") == 40
  expect map.junction_position("Market Lane", "railway") is none
  expect map.door_position("Market Lane", "Baraka") == 22.5
  expect map.door_position("Pump Alley", "Baraka") is none
}

test "a mistake in a map is named" {
  expect problem(`"KB"`, `"K-B"`) == "entrance K-B must be a capital, and then capitals or digits"
  expect problem(`"RW": "railway"`, `"RW": "rail"`)
    == "entrance RW is at rail, which isn't on any path"
  expect problem(`"path": "Pump Alley"`, `"path": "Pump"`)
    == "door Chebet is on Pump, which isn't a path"
  expect problem("Baraka", "Amina").ends_with(`line 11": appears twice`)
  expect problem("Baraka", each("", `a\nb`, `\u009b`)).contains("can't be empty or have control")
  expect problem("22.5", each("-1", "22.555", `"far"`)).contains("at, line 11")
  expect problem(`{"clinic": 0}`, `{"clinic": 0}, "clossed": true`).contains("clossed")
}
