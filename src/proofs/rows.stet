// Why fitting each gap by itself keeps a whole row in order.
part of rows

spec fn are_sorted(signs: [(Metres, Label)]) -> Bool {
  every j in 0..signs.size {
    every i in 0..j { signs[i] <= signs[j] }
  }
}

spec fn are_passing_points(signs: [(Metres, Label)], points: [Metres]) -> Bool {
  points.size == signs.size and every at, sign in signs {
    every distance: Metres {
      (points[at] <= distance) == goes_after(signs, distance, sign)
    }
  }
}

spec fn is_highest_before(signs: [(Metres, Label)], gap: Int, low: Label) -> Bool {
  0 <= gap <= signs.size
    and low >= labels.floor
    and (every at in 0..gap { signs[at].1 <= low })
    and (low == labels.floor or any at in 0..gap { signs[at].1 == low })
}

spec fn is_lowest_after(signs: [(Metres, Label)], gap: Int, high: Label?) -> Bool {
  limit = high else return gap == signs.size
  0 <= gap <= signs.size
    and (every at in gap..signs.size { limit <= signs[at].1 })
    and any at in gap..signs.size { signs[at].1 == limit }
}

spec fn is_between(low: Label, high: Label?, label: Label) -> Bool {
  low < label and labels.is_below(label, high)
}

spec fn is_within(
  low: Label,
  high: Label?,
  taken: Set<Label>,
  unplaced: [Label],
  fitting: Fitting,
) -> Bool {
  match fitting {
    :fitted(label) => is_between(low, high, label)
      and not taken.has(label)
      and every other in unplaced { not is_between(low, high, other) }
    :next_to_unplaced(label) => is_between(low, high, label)
      and unplaced.has(label)
      and every other in unplaced { label <= other or not is_between(low, high, other) }
    :blocked(disorder) =>
      disorder.earlier == low and high == disorder.later and disorder.later < low
  }
}

proof fn gap_suits(
  row: Row,
  signs: [(Metres, Label)],
  unplaced: [Label],
  gap: Int,
  low: Label,
  high: Label?,
  distance: Metres,
  fitting: Fitting,
) {
  require every sign in row.standing { signs.has(sign) }
  require every sign in signs { row.standing.has(sign) }
  require every label in row.unplaced { unplaced.has(label) }
  require every label in unplaced { row.unplaced.has(label) }
  require are_sorted(signs)
  require every at, sign in signs { goes_after(signs, distance, sign) == (at < gap) }
  require is_highest_before(signs, gap, low), is_lowest_after(signs, gap, high)
  require is_within(low, high, row.taken, unplaced, fitting)
  claim suits(row, distance, fitting)
}

// Two new signs are in order if a standing one is between them.
proof fn sign_between_orders(
  row: Row,
  signs: [(Metres, Label)],
  points: [Metres],
  near: Metres,
  first: Fitting,
  far: Metres,
  second: Fitting,
) {
  require every sign in row.standing { signs.has(sign) }
  require every sign in signs { row.standing.has(sign) }
  require suits(row, near, first), suits(row, far, second)
  require are_passing_points(signs, points), any point in points { near < point <= far }
  claim rises(first, second)

  prove every sign in signs {
    has_lower_beyond(signs, sign) == has_lower_beyond(row.standing, sign)
  }

  prove every at, sign in signs { (points[at] <= near) == goes_after(row.standing, near, sign) }
  prove every at, sign in signs { (points[at] <= far) == goes_after(row.standing, far, sign) }
  prove any sign in row.standing {
    not goes_after(row.standing, near, sign) and goes_after(row.standing, far, sign)
  }
}
