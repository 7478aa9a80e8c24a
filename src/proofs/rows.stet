// Why fitting each gap by itself keeps a whole row in order.
part of rows

spec fn is_highest_before(signs: [(Metres, Label)], gap: Int, low: Label) -> Bool {
  0 <= gap <= signs.size
    and low >= labels.floor
    and (every at in 0..gap { signs[at].1 <= low })
    and (low == labels.floor or any at in 0..gap { signs[at].1 == low })
}

spec fn is_lowest_after(signs: [(Metres, Label)], gap: Int, high: Label?) -> Bool {
  limit = high else return gap == signs.size
  0 <= gap <= signs.size
    and (every at in gap..signs.size { limit <= signs[at].1 })
    and any at in gap..signs.size { signs[at].1 == limit }
}

spec fn is_within(low: Label, high: Label?, taken: Set<Label>, fitting: Fitting) -> Bool {
  match fitting {
    :fitted(label) => low < label and labels.is_below(label, high) and not taken.has(label)
    :blocked(disorder) =>
      disorder.earlier == low and high == disorder.later and disorder.later < low
  }
}

proof fn gap_suits(
  row: Row,
  signs: [(Metres, Label)],
  gap: Int,
  low: Label,
  high: Label?,
  distance: Metres,
  fitting: Fitting,
) {
  require every sign in row.standing { signs.has(sign) }
  require every sign in signs { row.standing.has(sign) }
  require every at, sign in signs { (sign.0 <= distance) == (at < gap) }
  require is_highest_before(signs, gap, low), is_lowest_after(signs, gap, high)
  require is_within(low, high, row.taken, fitting)
  claim suits(row, distance, fitting)
}

// Two new signs are in order if a standing one is between them.
proof fn sign_between_orders(row: Row, near: Metres, first: Fitting, far: Metres, second: Fitting) {
  require suits(row, near, first), suits(row, far, second)
  require any sign in row.standing { near < sign.0 <= far }
  claim rises(first, second)
}
