import ./samples { map_text, register_text, sample_map, sample_register }

fn objection(map: Str) -> Text {
  _ = check(map, revisions.revise(sample_map(), sample_register(), [])) catch Objection(e) {
    return e.reason
  }

  "none"
}

test "the old module is called" {
  expect Legacy.write_register(map_text) == register_text
  expect Legacy.directions(map_text, register_text, "RW-1/1").last()
    == "Walk 80 m, then find door 1, Esther."
  expect Legacy.directions(map_text, register_text, "RW-2") fails NoDirections {
    reason: "RW-2 isn't in the register",
  }

  expect Legacy.read_codes(map_text, "nonsense") fails glue.LibraryError { .. }
}

test "the old reader confirms a good register" { expect objection(map_text) == "none" }

test "the old reader objects to a code that doesn't work on its map" {
  expect objection(map_text.replace("Chebet", "Gathoni")) == "it reads KB-1-1/1 differently"
}

test "a code that the old reader misses or adds is an objection" {
  readings = Legacy.read_codes(map_text, register_text)
  Legacy.read_codes.answer_next(copy readings[1..])
  expect objection(map_text) == "it reads {readings[0].code} differently"

  Legacy.read_codes.answer_next(readings + [Reading { code: "KB-2", is_misleading: false }])
  expect objection(map_text) == "it also finds KB-2"
}
