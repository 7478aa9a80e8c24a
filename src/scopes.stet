// Finds the signs that `--reroute` covers: the misleading ones at a code or an entrance, or beyond.
import ./codes { Code }
import ./maps { PathMap }
import ./registers { Register }
import ./walks

pub type Scope = entrance(Text) | sign(Code)

pub data UnknownScope { scope: Scope }

pub Scope is Shown {
  fn text(self) -> Text {
    match self {
      :entrance(name) => name
      :sign(code) => code.text()
    }
  }
}

pub Scope is FromText {
  misfit = "must be a code or an entrance, such as KB-1 or KB"

  fn read(text: Str) -> Scope? {
    if codes.is_entrance_name(text) { :entrance(text) } else { :sign(try Code.read(text)) }
  }
}

// The code is one of the scopes, or its route starts at one or takes one.
spec fn is_within(scopes: Set<Scope>, code: Code) -> Bool {
  claim if result { not scopes.is_empty() }
  decreases code.route.turns.size

  if scopes.has(:sign(code)) { return true }
  branch = code.route.last_branch() else return scopes.has(:entrance(code.route.entrance))
  is_within(scopes, branch)
}

pub spec fn covers(map: PathMap, register: Register, scopes: Set<Scope>, code: Code) -> Bool {
  is_within(scopes, code)
    and register.is_active(code)
    and not walks.leads_there(map, register, code)
}

spec fn is_known(register: Register, scope: Scope) -> Bool {
  match scope {
    :entrance(name) => any code, _ in register.entries { code.route.entrance == name }
    :sign(code) => register.entries.has(code)
  }
}

pub fn covered_signs(map: PathMap, register: Register, scopes: Set<Scope>) -> Set<Code> {
  claim succeeds == every scope in scopes { is_known(register, scope) }
  claim if succeeds {
    every code: Code { result.has(code) == covers(map, register, scopes, code) }
  }

  var entrances = Set<Text>()
  for code, _ in register.entries { entrances.add(code.route.entrance) }

  for scope in scopes {
    is_listed = match scope {
      :entrance(name) => entrances.has(name)
      :sign(code) => register.entries.has(code)
    }

    if not is_listed { fail UnknownScope { scope } }
  }

  var covered = Set<Code>(), known = Map<Code, Bool>()
  for code, _ in walks.misleading_signs(map, register) {
    if is_reached(scopes, code, edit known) { covered.add(code) }
  }

  covered
}

spec fn are_right(scopes: Set<Scope>, known: Map<Code, Bool>) -> Bool {
  every code, answer in known { answer == is_within(scopes, code) }
}

// Many codes begin with the same walk, so `known` keeps the answer for each branch.
fn is_reached(scopes: Set<Scope>, code: Code, edit known: Map<Code, Bool>) -> Bool {
  proved require are_right(scopes, known)
  claim are_right(scopes, known) and result == is_within(scopes, code)

  if scopes.has(:sign(code)) { return true }
  if known.get(code) is some(answer) { return answer }
  branch = code.route.last_branch() else return scopes.has(:entrance(code.route.entrance))
  answer = is_reached(scopes, branch, edit known)
  if code.kind == :branch { known[code] = answer }
  answer
}
