// Tells the mapper what a revision means on the ground.
import ./codes { Code }
import ./maps { Name }
import ./numbering { Obstacle }
import ./registers { Place, Register }
import ./renames { BadRename }
import ./reroutes { Hold }
import ./revisions { Refusal, Revision }
import ./walks { Fault }

pub fn of(
  previous: Register,
  revision: Revision,
  kept: Map<Code, Hold>? = none,
  old_names: Map<Code, Name>? = none,
) -> Text {
  var renamed = List<Text>(), out_of_order = List<Text>()
  var issued = List<Text>(), retired = List<Text>(), misleading = List<Text>(), held = List<Text>()
  old_codes = codes_only_in(previous, revision.register)
  new_codes = codes_only_in(revision.register, previous)
  for code in revision.register.sorted_codes() {
    entry = revision.register.entry(code)
    sign = "{code}  {describe_place(entry.place)}"
    if old_names?.get(code) is some(old_name) and entry.place is :door(door) {
      renamed.push("{code}  door {old_name} is now {door}")
    }

    if not previous.entries.has(code) { issued.push(sign + pairing("was", old_codes, entry.place)) }
    if entry.status == :retired and previous.is_active(code) {
      retired.push(sign + pairing("now", new_codes, entry.place))
    }

    if revision.misleading.get(code) is some(fault) {
      misleading.push("{sign}: {describe_fault(fault)}")
    }

    if kept?.get(code) is some(hold) { held.push("{sign}: {describe_hold(hold)}") }
    if revision.out_of_order.get(code) is some(passed) {
      out_of_order.push("{sign}: the walk passes {passed} first")
    }
  }

  waiting =
    revision.waiting.map((door, obstacle) => "{door}: {describe_obstacle(obstacle)}").sorted()
  sections = [
    if old_names is none { "" } else { section("Doors renamed", renamed) },
    section("Signs to paint", issued),
    section("Signs to paint out", retired),
    section("Misleading signs", misleading),
    section("Doors waiting for a code", waiting),
    if kept is none { "" } else { section("Doors that keep their old code", held) },
    if out_of_order.is_empty() { "" } else { section("Signs out of walking order", out_of_order) },
  ]

  sections.join("")
}

// Returns each door's code that's active in the first register and not in the other.
fn codes_only_in(register: Register, other: Register) -> Map<Name, Code> {
  var codes = Map<Name, Code>()
  for code, entry in register.entries {
    if entry.status == :active and entry.place is :door(door) and not other.is_active(code) {
      codes[door] = code
    }
  }

  codes
}

// Names a door's code on the other side of this run, if it has one there.
fn pairing(word: Str, codes: Map<Name, Code>, place: Place) -> Text {
  if place is :door(door) and codes.get(door) is some(code) { " ({word} {code})" } else { "" }
}

fn section(title: Str, lines: [Text]) -> Text {
  var text = "{title}: {lines.size}\n"
  for line in lines { text.add("  {line}\n") }
  text
}

pub fn describe_refusal(refusal: Refusal) -> Text {
  match refusal {
    :unknown_code(code) => "can't retire {code}: it isn't in the register"
    :branch_in_use(branch, user) => "can't retire {branch}: {user} still uses it"
    :door_left_without(code, door, obstacle) =>
      "can't retire {code}: {door} would have no code, since {describe_obstacle(obstacle)}"
  }
}

pub fn describe_bad_rename(bad: BadRename) -> Text {
  name = bad.rename.name
  reason = match bad.objection {
    :not_an_active_door => "it isn't an active door's code"
    :not_on_the_map => "{name} isn't a door on the map"
    :second_name(first) => "it's given two names, {first} and {name}"
    :name_taken(holder) => "the door at {holder} would be called {name} too"
    :still_on_the_map(old_name) =>
      "its old name, {old_name}, is still on the map, and no door is renamed to it"
  }

  "can't rename {bad.rename.code}: {reason}"
}

fn describe_place(place: Place) -> Text {
  match place {
    :door(door) => "door {door}"
    :branch(branch) => "{branch.heading.name} {branch.path} from {branch.junction}"
  }
}

fn describe_fault(fault: Fault) -> Text {
  match fault {
    :closed(path) => "{path} is closed"
    :not_at_junction(branch) => "{branch.path} no longer meets {branch.junction}"
    :not_passed(:door(door)) => "the route no longer passes door {door}"
    :not_passed(:branch(branch)) => "the route no longer passes {branch.junction}"
  }
}

fn describe_hold(hold: Hold) -> Text {
  match hold {
    :off_the_map => "it's no longer on the map"
    :would_wait(obstacle) => describe_obstacle(obstacle)
  }
}

fn describe_obstacle(obstacle: Obstacle) -> Text {
  match obstacle {
    :no_open_route => "no open route leads there"
    :between_reversed(earlier, later) =>
      "its sign would fall between {earlier} and {later}, which are out of order"
    :next_to_unplaced(code) =>
      "its sign would fall next to {code}, which the map no longer has on that branch"
  }
}
