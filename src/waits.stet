// Finds the rerouted doors that would have to wait, if some old signs aren't retired after all.
//
// A sign that's kept can hold up a door, whose own sign then holds up another, so there can be as
// many rounds as doors. Numbering the whole map for each would take hours, and little changes. Only
// misleading signs are kept, and approaches ignore those, so every door still goes the same way.
// Only the first new sign on that way has painted ones around it, so only its series matters.
import ./codes { Code, Route, Series }
import ./labels { Label }
import ./lineups { Lineup, Sign }
import ./maps { Metres, Name, PathMap }
import ./numbering { Obstacle }
import ./registers { Place, Register }
import ./walks

pub type Waits { sites: Map<Series, Site> }

// A painted series that's due to get new signs.
type Site {
  series: Series,
  lineup: Lineup,
  doors: Map<Metres, List<Code>> = Map(),  // The old codes of those that need a sign at a distance
  standing: List<Label> = [],              // In order, so that they part the series into gaps
  gaps: Map<Size, List<Metres>> = Map(),   // The distances of the new signs in each
}

// `trial` has every covered sign retired, and `issued` is its numbering. `old_codes` has the doors
// to watch.
pub fn Waits.new(
  map: PathMap,
  trial: Register,
  issued: [(Code, Place)],
  old_codes: Map<Name, Code>,
) -> Waits {
  lineups = numbering.lineups_of(map, trial)
  var sites = Map<Series, Site>(), first_signs = Map<Route, Size>()
  for at, (code, place) in issued {
    // A branch is issued before the signs on it.
    first_at = first_signs.get(code.route) else at
    :door(door) = place else {
      first_signs[code.onward()] = first_at
      continue
    }

    old_code = old_codes.get(door) else continue
    (first_code, first_place) = issued[first_at]
    distance = walks.distance_to(map, trial, first_code.route, first_place)
      else panic("a new sign is placed")
    edit site = sites.get_or_insert_by(first_code.series(), () => Site {
      series: first_code.series(),
      lineup: lineups.get(first_code.series()) else Lineup {},
    })

    site.doors.get_or_insert(distance, []).push(old_code)
  }

  var held = Map<Code, Obstacle>()
  for _, edit site in sites { site.refit(edit held) }
  if not held.is_empty() { panic("these signs were just fitted") }
  Waits { sites }
}

// Puts these signs back, all at once. Returns the old codes of the doors that this holds up.
pub fn Waits.put_back(
  edit self,
  map: PathMap,
  previous: Register,
  signs: [Code],
) -> Map<Code, Obstacle> {
  var changed = Set<Series>(), unplaced = List<Code>()
  for code in signs {
    series = code.series()
    if series.is_all_level() { continue }
    edit site = @sites.get(series) else continue
    if walks.distance_to(map, previous, code.route, previous.entry(code).place) is some(distance) {
      site.lineup.standing.push(Sign { distance, label: code.label })
      changed.add(series)
    } else {
      site.lineup.unplaced.push(code.label)
      unplaced.push(code)
    }
  }

  var held = Map<Code, Obstacle>()
  for series in changed { @site(series).refit(edit held) }

  // An unplaced sign only affects its own gap, and the lowest one there is named.
  for code in unplaced.sorted_by(sign => sign.label) {
    edit site = @site(code.series())
    for distance in site.gaps.swap_remove(site.gap_of(code.label)) else continue {
      site.hold(distance, :next_to_unplaced(code), edit held)
    }
  }

  held
}

fn Waits.site(self, series: Series) -> edit Site {
  @sites.get(series) else panic("the series has a site")
}

fn Site.refit(edit self, edit held: Map<Code, Obstacle>) {
  @standing = @lineup.standing.map(sign => sign.label).sorted()
  @gaps.clear()
  distances = @doors.keys().sorted()
  for at, outcome in numbering.fit_signs(@series, @lineup, distances) {
    match outcome {
      :issued(code) => @gaps.get_or_insert(@gap_of(code.label), []).push(distances[at])
      :held_up(obstacle) => @hold(distances[at], obstacle, edit held)
    }
  }
}

fn Site.gap_of(self, label: Label) -> Size { @standing.partition_point(other => other < label) }

fn Site.hold(edit self, distance: Metres, obstacle: Obstacle, edit held: Map<Code, Obstacle>) {
  for code in @doors.swap_remove(distance) else panic("a sign is wanted there") {
    held[code] = obstacle
  }
}
