import ./samples { code, map_text, register_text, sample_map, sample_register }

fn objection(map: Str) -> Text {
  _ = check(map, revisions.revise(sample_map(), sample_register(), [])) catch Objection(e) {
    return e.reason
  }

  "none"
}

test "the old module is called" {
  expect Legacy.write_register(map_text) == register_text
  expect Legacy.directions(map_text, register_text, "RW-1/1").last()
    == "Walk 80 m, then find door 1, Esther."
  expect Legacy.directions(map_text, register_text, "RW-2") fails NoDirections {
    reason: "RW-2 isn't in the register",
  }

  expect Legacy.read_codes(map_text, "nonsense") fails glue.LibraryError { .. }
}

test "the old reader confirms a good register" { expect objection(map_text) == "none" }

test "the old reader objects to a code that doesn't work on its map" {
  expect objection(map_text.replace("Chebet", "Gathoni")) == "it reads KB-1-1/1 differently"
}

test "a code that the old reader misses or adds is an objection" {
  readings = Legacy.read_codes(map_text, register_text)
  var fewer = copy readings, more = copy readings
  _ = fewer.swap_remove("KB-1")
  Legacy.read_codes.answer_next(fewer)
  expect objection(map_text) == "it reads KB-1 differently"

  more["KB-2"] = each(Reading.all)
  Legacy.read_codes.answer_next(more)
  expect objection(map_text) == "it also finds KB-2"
}

test "the old reader has to find each retired code, and take it to be retired" {
  revision = revisions.revise(sample_map(), sample_register(), [code("KB-1/1")])
  var readings = Legacy.read_codes(map_text, check(map_text, revision).csv)
  expect readings.swap_remove("KB-1/1") == :retired

  if each<Reading?>(none, :works, :misleading) is some(reading) { readings["KB-1/1"] = reading }
  Legacy.read_codes.answer_next(readings)
  expect check(map_text, revision) fails Objection { reason: "it reads KB-1/1 differently" }
}

test "it's an objection if the old reader fails" { expect objection("not a map") != "none" }
