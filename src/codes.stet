// A door's code, such as KB-1-2/7, names an entrance, the branches to take, and the door's place
// along the last of them. KB-1-2 is the code of that branch.
import ./labels { Label }

const entrance_bytes = ascii_set("ABCDEFGHIJKLMNOPQRSTUVWXYZ0123456789")

pub fn is_entrance_name(text: Str) -> Bool {
  text.get(0) is some('A'..='Z') and text.bytes.all(byte => entrance_bytes.has(byte))
}

pub data Route { entrance: Text, turns: List<Label> = [] }

pub table Kind | separator: Str {
  door         | "/"
  branch       | "-"
}

// `route` leads to where the sign stands, so for the branch KB-1-2 it's KB-1.
pub data Code { route: Route, kind: Kind, label: Label }

// The codes of one kind on one route: a branch's doors, or the branches that leave it. They differ
// only in their labels, and it's within a series that signs have a walking order.
pub data Series { route: Route, kind: Kind }

pub fn Code.series(self) -> Series { Series { route: @route, kind: @kind } }

pub fn Series.code(self, label: Label) -> Code { Code { route: @route, kind: @kind, label } }

// Branches that leave straight from an entrance all stand at its junction. They have no walking
// order, so none of them holds up another, even while the map has it elsewhere.
pub fn Series.is_all_level(self) -> Bool { @route.turns.is_empty() }

// Returns the code of the last branch that's taken, or none at the entrance.
pub fn Route.last_branch(self) -> Code? {
  // The claims about walks all rely on this function, so it has claims of its own.
  claim (result is none) == @turns.is_empty()
  claim if result is some(branch) {
    branch.kind == :branch
      and branch.route.entrance == @entrance
      and branch.route.turns + [branch.label] == @turns
  }

  label = try @turns.last()
  route = Route { entrance: @entrance, turns: @turns[..@turns.size - 1] }
  Code { route, kind: :branch, label }
}

// Returns the route that goes on to take this branch.
pub fn Code.onward(self) -> Route {
  Route { entrance: @route.entrance, turns: @route.turns + [@label] }
}

// Puts each branch before its doors, and those before the branches that leave it.
pub fn Code.sort_key(self) -> (Text, List<Label>, Label) {
  match @kind {
    :door => (@route.entrance, @route.turns, @label)
    :branch => (@route.entrance, @onward().turns, labels.floor)
  }
}

// The signs of a series are listed in the order of their labels.
pub proof fn sort_key_follows_label(a: Code, b: Code) {
  require a.route == b.route, a.kind == b.kind, a.label < b.label
  claim a.sort_key() < b.sort_key()
}

pub Code is Shown {
  fn text(self) -> Text {
    var text = copy @route.entrance
    for turn in @route.turns { text.add("-{turn}") }
    "{text}{@kind.separator}{@label}"
  }
}

pub Code is FromText {
  misfit = "must be a code, such as KB-1-2/7"

  fn read(text: Str) -> Code? {
    (walk, door) = text.cut('/')
    (entrance, some(branches)) = walk.cut('-') else return none
    if not is_entrance_name(entrance) { return none }

    var route = Route { entrance }
    for turn in branches.split('-') { route.turns.push(try Label.read(turn)) }
    label = door else return route.last_branch()
    Code { route, kind: :door, label: try Label.read(label) }
  }
}
