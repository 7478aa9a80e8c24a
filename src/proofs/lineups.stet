// Why fitting each gap by itself keeps a whole lineup in order.
part of lineups

spec fn are_sorted(signs: [Sign]) -> Bool {
  every j in 0..signs.size {
    every i in 0..j { signs[i] <= signs[j] }
  }
}

spec fn are_passing_points(signs: [Sign], points: [Metres]) -> Bool {
  points.size == signs.size and every at, sign in signs {
    every distance: Metres {
      (points[at] <= distance) == goes_after(signs, distance, sign)
    }
  }
}

spec fn is_highest_before(signs: [Sign], gap: Int, low: Label) -> Bool {
  0 <= gap <= signs.size
    and low >= labels.floor
    and (every at in 0..gap { signs[at].label <= low })
    and (low == labels.floor or any at in 0..gap { signs[at].label == low })
}

spec fn is_lowest_after(signs: [Sign], gap: Int, high: Label?) -> Bool {
  limit = high else return gap == signs.size
  0 <= gap <= signs.size
    and (every at in gap..signs.size { limit <= signs[at].label })
    and any at in gap..signs.size { signs[at].label == limit }
}

spec fn is_between(low: Label, high: Label?, label: Label) -> Bool {
  low < label and labels.is_below(label, high)
}

spec fn is_within(
  low: Label,
  high: Label?,
  taken: Set<Label>,
  unplaced: [Label],
  fitting: Fitting,
) -> Bool {
  match fitting {
    :fitted(label) => is_between(low, high, label)
      and not taken.has(label)
      and every other in unplaced { not is_between(low, high, other) }
    :next_to_unplaced(label) => is_between(low, high, label)
      and unplaced.has(label)
      and every other in unplaced { label <= other or not is_between(low, high, other) }
    :between_reversed(earlier, later) => earlier == low and high == later and later < low
  }
}

proof fn gap_suits(
  lineup: Lineup,
  signs: [Sign],
  unplaced: [Label],
  gap: Int,
  low: Label,
  high: Label?,
  distance: Metres,
  fitting: Fitting,
) {
  require every sign in lineup.standing { signs.has(sign) }
  require every sign in signs { lineup.standing.has(sign) }
  require every label in lineup.unplaced { unplaced.has(label) }
  require every label in unplaced { lineup.unplaced.has(label) }
  require are_sorted(signs)
  require every at, sign in signs { goes_after(signs, distance, sign) == (at < gap) }
  require is_highest_before(signs, gap, low), is_lowest_after(signs, gap, high)
  require is_within(low, high, lineup.taken, unplaced, fitting)
  claim suits(lineup, distance, fitting)
}

// Two new signs are in order if a standing one is between them.
proof fn sign_between_orders(
  lineup: Lineup,
  signs: [Sign],
  points: [Metres],
  near: Metres,
  first: Fitting,
  far: Metres,
  second: Fitting,
) {
  require every sign in lineup.standing { signs.has(sign) }
  require every sign in signs { lineup.standing.has(sign) }
  require suits(lineup, near, first), suits(lineup, far, second)
  require are_passing_points(signs, points), any point in points { near < point <= far }
  claim rises(first, second)

  prove every sign in signs {
    has_lower_beyond(signs, sign) == has_lower_beyond(lineup.standing, sign)
  }

  prove every at, sign in signs {
    (points[at] <= near) == goes_after(lineup.standing, near, sign)
  }

  prove every at, sign in signs {
    (points[at] <= far) == goes_after(lineup.standing, far, sign)
  }

  prove any sign in lineup.standing {
    not goes_after(lineup.standing, near, sign) and goes_after(lineup.standing, far, sign)
  }
}
