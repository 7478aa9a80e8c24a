// Finds a code for each door that has none, and for each new branch on the way to one.
import ./approaches { Approaches, Way }
import ./codes { Code, Kind, Series }
import ./lineups { Lineup, Sign }
import ./maps { Metres, Name, PathMap }
import ./registers { Branch, Place, Register }
import ./walks { Fault }

// Why a door has to wait for its code.
pub type Obstacle =
  | no_open_route
  | between_reversed(earlier: Code, later: Code)
  | next_to_unplaced(Code)

// In `issued`, a branch comes before the signs on it.
pub data Numbering { issued: List<(Code, Place)> = [], waiting: Map<Name, Obstacle> = Map() }

type WantedSign { distance: Metres, place: Place }

// What becomes of a sign that's wanted.
pub type Outcome = issued(Code) | held_up(Obstacle)

pub fn number(map: PathMap, register: Register, misleading: Map<Code, Fault>) -> Numbering {
  chosen = approaches.choose(map, register, misleading)
  var numbering = Numbering {}
  var wanted = Map<(Way, Kind), List<WantedSign>>()
  var planned = Set<Branch>()
  for name, door in map.doors {
    if register.coded_doors.has(name) { continue }
    branch = chosen.branch_toward(map, door.path, door.at) else {
      numbering.waiting[name] = :no_open_route
      continue
    }

    // Works back from the door until it meets a route that has a code, or is due to get one.
    var way = chosen.way_along(branch), place = Place.door(name)
    loop {
      sign = WantedSign { distance: distance_on(map, register, way, place), place }
      wanted.get_or_insert((copy way, place.kind()), []).push(sign)
      :unsigned(new_branch) = take way else break
      if not planned.add(new_branch) { break }
      way = (chosen.of_path(new_branch.path) else panic("a branch's path has an approach")).from
      place = :branch(new_branch)
    }
  }

  numbering.label_signs(wanted, lineups_of(map, register))
  numbering
}

// Works outward from the routes that have codes, since a code begins with its branch's.
fn Numbering.label_signs(
  edit self,
  wanted: Map<(Way, Kind), List<WantedSign>>,
  lineups: Map<Series, Lineup>,
) {
  var pending = List<(Way, Series)>()
  for (way, kind), _ in wanted {
    if way is :signed(route) { pending.push((way, Series { route, kind })) }
  }

  while pending.pop() is some((way, series)) {
    signs = (wanted.get((way, series.kind)) else continue).sorted_by(sign => sign.walking_order())
    distances = signs.map(sign => sign.distance)
    for at, outcome in fit_signs(series, lineups.get(series) else Lineup {}, distances) {
      place = signs[at].place
      match outcome {
        :held_up(obstacle) => @hold_up(place, obstacle, wanted)
        :issued(code) => {
          @issued.push((code, place))
          :branch(branch) = place else continue
          for kind in Kind.all {
            pending.push((:unsigned(branch), Series { route: code.onward(), kind }))
          }
        }
      }
    }
  }
}

// Every door at this place or beyond it waits, for the same reason.
fn Numbering.hold_up(
  edit self,
  place: Place,
  obstacle: Obstacle,
  wanted: Map<(Way, Kind), List<WantedSign>>,
) {
  var pending: List<Place> = [place]
  while pending.pop() is some(next) {
    match next {
      :door(door) => @waiting[door] = obstacle
      :branch(branch) => for kind in Kind.all {
        for sign in wanted.get((Way.unsigned(branch), kind)) else continue {
          pending.push(sign.place)
        }
      }
    }
  }
}

pub fn fit_signs(series: Series, lineup: Lineup, distances: [Metres]) -> List<Outcome> {
  lineup.fit(distances).map(fitting => match fitting {
    :fitted(label) => Outcome.issued(series.code(label))
    :between_reversed(earlier, later) =>
      Outcome.held_up(:between_reversed(series.code(earlier), series.code(later)))
    :next_to_unplaced(label) => Outcome.held_up(:next_to_unplaced(series.code(label)))
  })
}

// Signs that are level go by name, so that the order of the map's lines doesn't matter.
fn WantedSign.walking_order(self) -> (Metres, Str, Str) {
  match @place {
    :door(door) => (@distance, door, "")
    :branch(branch) => (@distance, branch.path, branch.heading.name)
  }
}

fn distance_on(map: PathMap, register: Register, way: Way, place: Place) -> Metres {
  distance = match way {
    :signed(route) => walks.distance_to(map, register, route, place)
    :unsigned(branch) => walks.distance_along(map, branch, place)
  }

  distance else panic("the way was chosen to pass this place")
}

pub fn lineups_of(map: PathMap, register: Register) -> Map<Series, Lineup> {
  var lineups = Map<Series, Lineup>()
  for code, entry in register.entries {
    series = code.series()
    edit lineup = lineups.get_or_insert(series, Lineup {})
    lineup.taken.add(code.label)
    if entry.status == :retired { continue }
    if walks.distance_to(map, register, code.route, entry.place) is some(distance) {
      lineup.standing.push(Sign { distance, label: code.label })
    } else if not series.is_all_level() {
      lineup.unplaced.push(code.label)
    }
  }

  lineups
}
