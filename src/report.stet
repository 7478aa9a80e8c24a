// Tells the mapper what an update means on the ground, or why it was refused.
import ./codes { Code }
import ./maps { Name }
import ./numbering { Obstacle }
import ./registers { Entry, Place, Register }
import ./renames { BadRename }
import ./reroutes { Hold }
import ./revisions { Refusal }
import ./scopes { UnknownScope }
import ./updates { Request, Updated }
import ./walks { Fault }

// Four lists are always there. An option's list is there if it was given, even when it's empty.
pub fn of(request: Request, updated: Updated) -> Text {
  Updated { previous, revision, new_names, kept } = updated
  now = revision.register
  codes = now.sorted_codes()

  var text = ""
  if not request.renames.is_empty() {
    text.add(section("Doors renamed", renamed_doors(previous, codes, new_names)))
  }

  text.add(section("Signs to paint", signs_to_paint(previous, now, codes)))
  text.add(section("Signs to paint out", signs_to_paint_out(previous, now, codes)))
  text.add(
    section("Misleading signs", with_reasons(now, codes, revision.misleading, describe_fault))
  )
  text.add(section("Doors waiting for a code", waiting_doors(revision.waiting)))
  if not request.rerouted.is_empty() {
    text.add(
      section("Doors that keep their old code", with_reasons(now, codes, kept, describe_hold))
    )
  }

  if not revision.out_of_order.is_empty() {
    lines =
      with_reasons(now, codes, revision.out_of_order, passed => "the walk passes {passed} first")
    text.add(section("Signs out of walking order", lines))
  }

  text
}

fn section(title: Str, lines: [Text]) -> Text {
  var text = "{title}: {lines.size}\n"
  for line in lines { text.add("  {line}\n") }
  text
}

// Each door is listed by the code that it had before the run, even if that's now retired.
fn renamed_doors(previous: Register, codes: [Code], new_names: Map<Name, Name>) -> List<Text> {
  old_names = Map.of_pairs(new_names.map((old_name, name) => (name, old_name)))
  codes.filter_map(code => {
    Entry { place: :door(door), status: :active } = try previous.entries.get(code) else return none
    old_name = try old_names.get(door)
    if old_name == door { none } else { "{code}  door {old_name} is now {door}" }
  })
}

fn signs_to_paint(previous: Register, now: Register, codes: [Code]) -> List<Text> {
  old_codes = codes_only_in(previous, now)
  var lines = List<Text>()
  for code in codes {
    if previous.entries.has(code) { continue }
    place = now.entry(code).place
    lines.push(describe_sign(code, place) + pairing("was", old_codes, place))
  }

  lines
}

fn signs_to_paint_out(previous: Register, now: Register, codes: [Code]) -> List<Text> {
  new_codes = codes_only_in(now, previous)
  var lines = List<Text>()
  for code in codes {
    Entry { place, status: :retired } = now.entry(code) else continue
    if previous.is_active(code) {
      lines.push(describe_sign(code, place) + pairing("now", new_codes, place))
    }
  }

  lines
}

// Lists the signs that have a reason, in the order of `codes`.
fn with_reasons<R>(
  now: Register,
  codes: [Code],
  reasons: Map<Code, R>,
  describe: fn(R) -> Text,
) -> List<Text> {
  codes.filter_map(code => {
    reason = try reasons.get(code)
    "{describe_sign(code, now.entry(code).place)}: {describe(reason)}"
  })
}

fn waiting_doors(waiting: Map<Name, Obstacle>) -> List<Text> {
  waiting.map((door, obstacle) => "{door}: {describe_obstacle(obstacle)}").sorted()
}

// Returns each door's code that's active in the first register and not in the other.
fn codes_only_in(register: Register, other: Register) -> Map<Name, Code> {
  var codes = Map<Name, Code>()
  for code, entry in register.entries {
    if entry.status == :active and entry.place is :door(door) and not other.is_active(code) {
      codes[door] = code
    }
  }

  codes
}

// Names a door's code on the other side of this run, if it has one there.
fn pairing(word: Str, codes: Map<Name, Code>, place: Place) -> Text {
  if place is :door(door) and codes.get(door) is some(code) { " ({word} {code})" } else { "" }
}

pub fn describe_refusal(refusal: Refusal) -> Text {
  match refusal {
    :unknown_code(code) => "can't retire {code}: it isn't in the register"
    :branch_in_use(branch, user) => "can't retire {branch}: {user} still uses it"
    :door_left_without(code, door, obstacle) =>
      "can't retire {code}: {door} would have no code, since {describe_obstacle(obstacle)}"
  }
}

pub fn describe_unknown_scope(unknown: UnknownScope) -> Text {
  "can't reroute {unknown.scope}: it isn't in the register"
}

pub fn describe_bad_rename(bad: BadRename) -> Text {
  name = bad.rename.name
  reason = match bad.objection {
    :not_an_active_door => "it isn't an active door's code"
    :not_on_the_map => "{name} isn't a door on the map"
    :second_name(first) => "it's given two names, {first} and {name}"
    :name_taken(holder) => "the door at {holder} would be called {name} too"
    :still_on_the_map(old_name) =>
      "its old name, {old_name}, is still on the map, and no door is renamed to it"
  }

  "can't rename {bad.rename.code}: {reason}"
}

fn describe_sign(code: Code, place: Place) -> Text {
  match place {
    :door(door) => "{code}  door {door}"
    :branch(branch) => "{code}  {branch.heading.name} {branch.path} from {branch.junction}"
  }
}

fn describe_fault(fault: Fault) -> Text {
  match fault {
    :closed(path) => "{path} is closed"
    :not_at_junction(branch) => "{branch.path} no longer meets {branch.junction}"
    :not_passed(:door(door)) => "the route no longer passes door {door}"
    :not_passed(:branch(branch)) => "the route no longer passes {branch.junction}"
  }
}

fn describe_hold(hold: Hold) -> Text {
  match hold {
    :off_the_map => "it's no longer on the map"
    :would_wait(obstacle) => describe_obstacle(obstacle)
  }
}

fn describe_obstacle(obstacle: Obstacle) -> Text {
  match obstacle {
    :no_open_route => "no open route leads there"
    :between_reversed(earlier, later) =>
      "its sign would fall between {earlier} and {later}, which are out of order"
    :next_to_unplaced(code) =>
      "its sign would fall next to {code}, which the map no longer has on that branch"
  }
}
