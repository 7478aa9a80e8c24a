// A row is the signs of one kind along one route: its doors, or the branches that leave it.
part proofs/rows

import ./labels { Label }
import ./maps { Metres }

pub data Row {
  standing: List<(Metres, Label)> = [],  // Active signs that the route passes, and how far along
  unplaced: List<Label> = [],            // Active signs that the map no longer has on the route
  taken: Set<Label> = Set(),             // Every label that was ever issued here
}

// `earlier` stands before `later` but has the higher label, so nothing sorts between them.
pub data Disorder { earlier: Label, later: Label }

pub type Fitting = fitted(Label) | blocked(Disorder) | next_to_unplaced(Label)

// A new sign goes after those that the walker has passed. It goes after one that's level with it
// too, unless that would put it out of order with one further on.
spec fn goes_after(standing: [(Metres, Label)], distance: Metres, sign: (Metres, Label)) -> Bool {
  sign.0 < distance or (sign.0 == distance and not has_lower_beyond(standing, sign))
}

spec fn has_lower_beyond(standing: [(Metres, Label)], sign: (Metres, Label)) -> Bool {
  any other in standing { other.0 > sign.0 and other.1 < sign.1 }
}

// The label is above those of the signs that a new one goes after, and below the rest.
spec fn is_in_gap(row: Row, distance: Metres, label: Label) -> Bool {
  label > labels.floor and every sign in row.standing {
    if goes_after(row.standing, distance, sign) { sign.1 < label } else { label < sign.1 }
  }
}

// A label has to be free and in its gap. If unplaced signs are in that gap, the new one could stand
// on either side of them, so it waits for the lowest. Otherwise it's only blocked by a sign short
// of it and one beyond it, which leave no label in walking order.
spec fn suits(row: Row, distance: Metres, fitting: Fitting) -> Bool {
  match fitting {
    :fitted(label) => is_in_gap(row, distance, label)
      and not row.taken.has(label)
      and every other in row.unplaced { not is_in_gap(row, distance, other) }
    :next_to_unplaced(label) => is_in_gap(row, distance, label)
      and row.unplaced.has(label)
      and every other in row.unplaced { label <= other or not is_in_gap(row, distance, other) }
    :blocked(disorder) => disorder.later < disorder.earlier
      and (any sign in row.standing { sign.0 < distance and sign.1 == disorder.earlier })
      and (any sign in row.standing { sign.0 > distance and sign.1 == disorder.later })
  }
}

spec fn rises(first: Fitting, second: Fitting) -> Bool {
  if first is :fitted(a) and second is :fitted(b) { a < b } else { true }
}

spec fn are_rising(fittings: [Fitting]) -> Bool {
  every j in 0..fittings.size {
    every i in 0..j { rises(fittings[i], fittings[j]) }
  }
}

// Returns a fitting for each new sign.
pub fn Row.fit(self, distances: [Metres]) -> List<Fitting> {
  require distances.is_sorted()
  claim result.size == distances.size
  claim every at, fitting in result { suits(self, distances[at], fitting) }
  claim are_rising(result)

  unplaced = @unplaced.sorted()
  prove unplaced.is_sorted()

  standing = @standing.sorted()
  prove are_sorted(standing)

  lows = highest_before(standing)
  highs = lowest_after(standing)
  gap_ends = passing_points(standing, highs)

  // Signs that fall in the same gap are fitted together, so that they share its room.
  var fittings = List<Fitting>()
  while fittings.size < distances.size {
    // The signs so far suit their places, and a standing sign parts them from the next gap's.
    invariant every at, fitting in fittings { suits(self, distances[at], fitting) }
    invariant if 0 < fittings.size < distances.size {
      any end in gap_ends {
        distances[fittings.size - 1] < end <= distances[fittings.size]
      }
    }

    rest = distances[fittings.size..]
    (gap, count) = first_gap(gap_ends, rest)
    run = fit_gap(lows[gap], highs[gap], count, @taken, unplaced)
    prove every i in 0..count { suits(self, rest[i], run[i]) } by {
      gap_suits(self, standing, unplaced, gap, lows[gap], highs[gap], rest[i], run[i])
    }

    prove every i in 0..fittings.size {
      every j in 0..count { rises(fittings[i], run[j]) }
    } by {
      sign_between_orders(self, standing, gap_ends, distances[i], fittings[i], rest[j], run[j])
    }

    fittings.append(run)
  }

  fittings
}

// Returns the distance from which new signs go after each standing one. That's where it stands, or
// just beyond if a lower label follows it.
fn passing_points(signs: [(Metres, Label)], highs: [Label?]) -> List<Metres> {
  proved require are_sorted(signs), highs.size == signs.size + 1
  proved require every gap, high in highs { is_lowest_after(signs, gap, high) }
  claim result.is_sorted() and are_passing_points(signs, result)

  var points = List<Metres>()
  for at, (distance, label) in signs {
    invariant points.size == at and every i, point in points {
      point == signs[i].0 + if has_lower_beyond(signs, signs[i]) { Metres.units(1) } else { 0 }
    }

    is_out_of_order = highs[at + 1] is some(lowest) and lowest < label

    // Level signs are sorted by label, so a lower one that follows must stand further on.
    prove is_out_of_order == has_lower_beyond(signs, signs[at])
    points.push(if is_out_of_order { distance + Metres.units(1) } else { distance })
  }

  points
}

// Returns the gap that the first new sign falls in, and how many fall there. Gap 0 is before the
// first standing sign, gap 1 is after it, and so on.
fn first_gap(gap_ends: [Metres], distances: [Metres]) -> (Size, Size) {
  proved require gap_ends.is_sorted(), distances.is_sorted(), distances.size > 0
  claim result.0 <= gap_ends.size and 0 < result.1 <= distances.size
  claim every at, end in gap_ends {
    every distance in distances[..result.1] { (end <= distance) == (at < result.0) }
  }

  claim result.1 == distances.size
    or (result.0 < gap_ends.size and gap_ends[result.0] <= distances[result.1])

  gap = gap_ends.partition_point(end => end <= distances[0])
  next = gap_ends.get(gap) else return (gap, distances.size)
  (gap, distances.partition_point(distance => distance < next))
}

fn fit_gap(
  low: Label,
  high: Label?,
  count: Size,
  taken: Set<Label>,
  unplaced: [Label],
) -> List<Fitting> {
  proved require unplaced.is_sorted()
  claim result.size == count and are_rising(result)
  claim every fitting in result { is_within(low, high, taken, unplaced, fitting) }

  if high is some(later) and later < low {
    return List.filled(count, Fitting.blocked(Disorder { earlier: low, later }))
  }

  next_unplaced = unplaced.get(unplaced.partition_point(label => label <= low))
  if next_unplaced is some(label) and labels.is_below(label, high) {
    return List.filled(count, Fitting.next_to_unplaced(label))
  }

  labels.fit(low, high, count, taken).map(label => Fitting.fitted(label))
}

// Returns the highest label before each gap.
fn highest_before(signs: [(Metres, Label)]) -> List<Label> {
  claim result.size == signs.size + 1
  claim every gap, low in result { is_highest_before(signs, gap, low) }

  var highest: List<Label> = [labels.floor]
  for at, (_, label) in signs { highest.push(max(highest[at], label)) }
  highest
}

// Returns the lowest label after each gap, which is none for the last.
fn lowest_after(signs: [(Metres, Label)]) -> List<Label?> {
  claim result.size == signs.size + 1
  claim every gap, high in result { is_lowest_after(signs, gap, high) }

  var lowest = List<Label?>.filled(signs.size + 1, none)
  for at, (_, label) in reverse signs {
    lowest[at] = if labels.is_below(label, lowest[at + 1]) { label } else { lowest[at + 1] }
  }

  lowest
}
