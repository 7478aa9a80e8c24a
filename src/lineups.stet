// A lineup is what has been painted in one series of codes. This fits new signs into it.
part proofs/lineups

import ./labels { Label }
import ./maps { Metres }

// A sign, and how far along its branch it stands. Those that are level sort by their labels.
pub data Sign { distance: Metres, label: Label }

pub Sign is Ordered

pub data Lineup {
  standing: List<Sign> = [],   // Active signs that the route passes
  unplaced: List<Label> = [],  // Active signs that the map no longer has on the route
  taken: Set<Label> = Set(),   // Every label that was ever issued here
}

// Two signs are reversed if `earlier` stands before `later` but has the higher label, so nothing
// sorts between them.
pub type Fitting =
  | fitted(Label)
  | between_reversed(earlier: Label, later: Label)
  | next_to_unplaced(Label)

// A new sign goes after those that the walker has passed. It goes after one that's level with it
// too, unless that would put it out of order with one further on.
spec fn goes_after(standing: [Sign], distance: Metres, sign: Sign) -> Bool {
  sign.distance < distance or (sign.distance == distance and not has_lower_beyond(standing, sign))
}

spec fn has_lower_beyond(standing: [Sign], sign: Sign) -> Bool {
  any other in standing { other.distance > sign.distance and other.label < sign.label }
}

// The label is above those of the signs that a new one goes after, and below the rest.
spec fn is_in_gap(lineup: Lineup, distance: Metres, label: Label) -> Bool {
  label > labels.floor and every sign in lineup.standing {
    if goes_after(lineup.standing, distance, sign) {
      sign.label < label
    } else {
      label < sign.label
    }
  }
}

// A label has to be free and in its gap. If unplaced signs are in that gap, the new one could stand
// on either side of them, so it waits for the lowest. Otherwise it's only blocked by a sign short
// of it and one beyond it, which leave no label in walking order.
spec fn suits(lineup: Lineup, distance: Metres, fitting: Fitting) -> Bool {
  match fitting {
    :fitted(label) => is_in_gap(lineup, distance, label)
      and not lineup.taken.has(label)
      and every other in lineup.unplaced { not is_in_gap(lineup, distance, other) }
    :next_to_unplaced(label) => is_in_gap(lineup, distance, label)
      and lineup.unplaced.has(label)
      and every other in lineup.unplaced {
        label <= other or not is_in_gap(lineup, distance, other)
      }
    :between_reversed(earlier, later) => later < earlier
      and (any sign in lineup.standing { sign.distance < distance and sign.label == earlier })
      and (any sign in lineup.standing { sign.distance > distance and sign.label == later })
  }
}

spec fn rises(first: Fitting, second: Fitting) -> Bool {
  if first is :fitted(a) and second is :fitted(b) { a < b } else { true }
}

spec fn are_rising(fittings: [Fitting]) -> Bool {
  every j in 0..fittings.size {
    every i in 0..j { rises(fittings[i], fittings[j]) }
  }
}

// Returns a fitting for each new sign.
pub fn Lineup.fit(self, distances: [Metres]) -> List<Fitting> {
  require distances.is_sorted()
  claim result.size == distances.size
  claim every at, fitting in result { suits(self, distances[at], fitting) }
  claim are_rising(result)

  unplaced = @unplaced.sorted()
  prove unplaced.is_sorted()

  standing = @standing.sorted()
  prove are_sorted(standing)

  lows = highest_before(standing)
  highs = lowest_after(standing)
  gap_ends = passing_points(standing, highs)

  // Signs that fall in the same gap are fitted together, so that they share its room.
  var fittings = List<Fitting>()
  while fittings.size < distances.size {
    // The signs so far suit their places, and a standing sign parts them from the next gap's.
    invariant every at, fitting in fittings { suits(self, distances[at], fitting) }
    invariant if 0 < fittings.size < distances.size {
      any end in gap_ends {
        distances[fittings.size - 1] < end <= distances[fittings.size]
      }
    }

    rest = distances[fittings.size..]
    (gap, count) = first_gap(gap_ends, rest)
    run = fit_gap(lows[gap], highs[gap], count, @taken, unplaced)
    prove every i in 0..count { suits(self, rest[i], run[i]) } by {
      gap_suits(self, standing, unplaced, gap, lows[gap], highs[gap], rest[i], run[i])
    }

    prove every i in 0..fittings.size {
      every j in 0..count { rises(fittings[i], run[j]) }
    } by {
      sign_between_orders(self, standing, gap_ends, distances[i], fittings[i], rest[j], run[j])
    }

    fittings.append(run)
  }

  fittings
}

// Returns the distance from which new signs go after each standing one. That's where it stands, or
// just beyond if a lower label follows it.
fn passing_points(signs: [Sign], highs: [Label?]) -> List<Metres> {
  proved require are_sorted(signs), highs.size == signs.size + 1
  proved require every gap, high in highs { is_lowest_after(signs, gap, high) }
  claim result.is_sorted() and are_passing_points(signs, result)

  var points = List<Metres>()
  for at, Sign { distance, label } in signs {
    invariant points.size == at and every i, point in points {
      point
        == signs[i].distance + if has_lower_beyond(signs, signs[i]) { Metres.units(1) } else { 0 }
    }

    is_reversed = highs[at + 1] is some(lowest) and lowest < label

    // Level signs are sorted by label, so a lower one that follows must stand further on.
    prove is_reversed == has_lower_beyond(signs, signs[at])
    points.push(if is_reversed { distance + Metres.units(1) } else { distance })
  }

  points
}

// Returns the gap that the first new sign falls in, and how many fall there. Gap 0 is before the
// first standing sign, gap 1 is after it, and so on.
fn first_gap(gap_ends: [Metres], distances: [Metres]) -> (Size, Size) {
  proved require gap_ends.is_sorted(), distances.is_sorted(), distances.size > 0
  claim result.0 <= gap_ends.size and 0 < result.1 <= distances.size
  claim every at, end in gap_ends {
    every distance in distances[..result.1] { (end <= distance) == (at < result.0) }
  }

  claim result.1 == distances.size
    or (result.0 < gap_ends.size and gap_ends[result.0] <= distances[result.1])

  gap = gap_ends.partition_point(end => end <= distances[0])
  next = gap_ends.get(gap) else return (gap, distances.size)
  (gap, distances.partition_point(distance => distance < next))
}

fn fit_gap(
  low: Label,
  high: Label?,
  count: Size,
  taken: Set<Label>,
  unplaced: [Label],
) -> List<Fitting> {
  proved require unplaced.is_sorted()
  claim result.size == count and are_rising(result)
  claim every fitting in result { is_within(low, high, taken, unplaced, fitting) }

  if high is some(later) and later < low {
    return List.filled(count, Fitting.between_reversed(earlier: low, later))
  }

  next_unplaced = unplaced.get(unplaced.partition_point(label => label <= low))
  if next_unplaced is some(label) and labels.is_below(label, high) {
    return List.filled(count, Fitting.next_to_unplaced(label))
  }

  labels.fit(low, high, count, taken).map(label => Fitting.fitted(label))
}

// Returns the highest label before each gap.
fn highest_before(signs: [Sign]) -> List<Label> {
  claim result.size == signs.size + 1
  claim every gap, low in result { is_highest_before(signs, gap, low) }

  var highest: List<Label> = [labels.floor]
  for at, sign in signs { highest.push(max(highest[at], sign.label)) }
  highest
}

// Returns the lowest label after each gap, which is none for the last.
fn lowest_after(signs: [Sign]) -> List<Label?> {
  claim result.size == signs.size + 1
  claim every gap, high in result { is_lowest_after(signs, gap, high) }

  var lowest = List<Label?>.filled(signs.size + 1, none)
  for at, Sign { label, .. } in reverse signs {
    lowest[at] = if labels.is_below(label, lowest[at + 1]) { label } else { lowest[at + 1] }
  }

  lowest
}
