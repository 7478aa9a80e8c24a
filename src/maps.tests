import ./samples { map_text, sample_map }

fn refusal(text: Str) -> Text {
  _ = PathMap.read(text) catch e { return e.message }
  "none"
}

fn problem(from: Str, to: Str) -> Text { refusal(map_text.replace(from, to)) }

test "a map says where things are" {
  map = sample_map()
  expect map.is_open("Market Lane") and not map.is_open("Nowhere")
  expect map.junction_position("Market Lane", "pump") == 40
  expect map.junction_position("Market Lane", "railway") is none
  expect map.door_position("Market Lane", "Baraka") == 22.5
  expect map.door_position("Pump Alley", "Baraka") is none
}

test "a mistake in a map is named" {
  expect problem(`"KB"`, `"K-B"`) == "entrance K-B must be a capital, and then capitals or digits"
  expect problem(`"RW": "railway"`, `"RW": "rail"`)
    == "entrance RW is at rail, which isn't on any path"
  expect problem(`"path": "Pump Alley"`, `"path": "Pump"`)
    == "door Chebet is on Pump, which isn't a path"
  expect problem("Baraka", "Amina") == "door Amina: appears twice (line 11, column 14)"
  expect problem("Baraka", each("", `a\nb`, `\u009b`)).contains("can't be empty or have control")
  bad_position = problem("22.5", each("-1", "22.555", `"far"`))
  expect bad_position.starts_with(`door Baraka, "at": `)
  expect bad_position.ends_with("(line 11, column 45)")
  expect problem(`{"clinic": 0}`, `{"clinic": 0}, "clossed": true`).contains("clossed")
}

// Each is an entry's value, and what's said of it after the entry's name. JUNCTION is another name.
const mistakes: List<(Text, Text, Text)> = [
  ("door", `{"path": "p", "at": -1}`, `, "at": must be at least 0`),
  ("door", `{"path": "p", "at": 0.001}`, `, "at": must have at most 2 digits`),
  ("door", `{"path": "p", "at": 1e99}`, `, "at": is out of range`),
  ("door", `{"path": "p", "at": {"at": 1}}`, `, "at": must be a number`),
  ("door", `{"at": null, "path": "p"}`, `, "at": is null`),
  ("door", `{"path": "p"}`, `, "at": is needed`),
  ("door", `{"path": "p", "at": 1, "at": 1}`, `, "at": appears twice`),
  ("door", `{"path": "", "at": 1}`, `, "path": can't be empty`),
  ("door", `{"path": "{\ud800", "at": 1}`, `, "path": has half of a surrogate pair`),
  ("door", `{"path": "p", "at": 1, "top floor": 1}`, `, "top floor": `),
  ("door", `{"path": "q", "at": 1}`, " is on q, which isn't a path"),
  ("door", `[{"path": "p", "at": 1}]`, ": must be an object"),
  ("path", `{}`, `, "junctions": is needed`),
  ("path", `{"junctions": []}`, `, "junctions": must be an object`),
  ("path", `{"junctions": {}, "closed": 1}`, `, "closed": must be true or false`),
  ("path", `{"junctions": {}, "clossed": true}`, `, "clossed": `),
  ("path", `{"junctions": {JUNCTION: -1}}`, ", junction JUNCTION: must be at least 0"),
  ("path", `{"junctions": {JUNCTION: "far"}}`, ", junction JUNCTION: must be a number"),
  ("path", `{"junctions": {JUNCTION: 0, JUNCTION: 0}}`, ", junction JUNCTION: appears twice"),
  ("path", `{"junctions": {"j": 0, "": 0}}`, `, junction "": its name can't be empty`),
  ("path", "null", ": is null"),
  ("entrance", "3", ": must be a string"),
  ("entrance", `""`, ": can't be empty"),
]

// Many writers of JSON escape all that isn't ASCII.
fn escaped(name: Str) -> Text {
  var text = ""
  for char in json.quote(name).chars {
    if 0x7f < Int(char) <= 0xffff {
      text.add(`\u` + Int(char).hex(4))
    } else {
      text.push_char(char)
    }
  }

  text
}

// Puts an entry between two sound ones whose names begin alike.
fn map_with(kind: Str, name: Str, value: Str, spacing: Str) -> Text {
  sound: [(Str, Str, Str); 3] = [
    ("entrance", `"E": "j"`, `"j"`),
    ("path", `"p": {"junctions": {"j": 0}}`, `{"junctions": {}}`),
    ("door", `"d": {"path": "p", "at": 0}`, `{"path": "p", "at": 0}`),
  ]

  sections = sound.map(((section, first, filler)) => {
    var entries: List<Text> = [first]
    if section == kind {
      entries.push("{escaped("{name}.at")}:{filler}")
      entries.push("{escaped(name)}:{spacing}{value}")
      entries.push("{escaped("{name} ")}:{filler}")
    }

    "\"{section}s\":{spacing}\{{entries.join("{spacing},")}}"
  })

  "{spacing}\{{sections.join(",{spacing}")}}"
}

test "any mistake in an entry is told with the entry's whole name" (
  ending: Name,
  junction: Name,
  is_long: Bool,
  is_on_one_line: Bool,
  has_order_mark: Bool,
) {
  name = "{"Wanjirũ".repeat(if is_long { 20 } else { 1 })}{ending}"
  for (kind, value, problem) in mistakes {
    entry = value.replace("JUNCTION", escaped(junction))
    text = map_with(kind, name, entry, if is_on_one_line { "" } else { " \r\n" })
    expected = "{kind} {name}{problem.replace("JUNCTION", junction)}"
    expect refusal(if has_order_mark { "\u{feff}{text}" } else { text }).starts_with(expected)
  }
}

test "a name that isn't allowed is shown in quotes" {
  expect problem("Baraka", `a\nb`).starts_with(`door "a\nb": its name can't`)
  expect problem(`"Clinic Path":`, `"":`).starts_with(`path "": its name can't`)
  expect problem(`"KB"`, `""`) == `entrance "" must be a capital, and then capitals or digits`
}

test "a mistake outside any entry has a line and a column" {
  expect refusal(`{"doors": {},, }`).contains("line 1, column 14")
  expect refusal("\{\n\"doors\": \{},, }").contains("line 2, column 13")
  expect refusal(`{"doors": {}, "doors": {}}`) == `"doors": appears twice (line 1, column 24)`
  expect refusal(` {"doors": {}, "paths": {}}`) == `"entrances": is needed (line 1, column 2)`
  expect refusal(`[{"doors": {}}]`) == "must be an object (line 1, column 1)"
  expect refusal(`{"doors": {"d": {"path": "\ud800, "at": 1}}}`).contains("line 1, column 27")
  expect refusal(each("", "\u{feff}")).starts_with("must be JSON")
}
