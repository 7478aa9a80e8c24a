import ./samples { label }

fn fitted(
  standing: [(Metres, Str)],
  distances: [Metres],
  retired: Str = "",
  unplaced: Str = "",
) -> Text {
  var lineup = Lineup { unplaced: unplaced.words().map(label) }
  for (distance, text) in standing {
    lineup.standing.push(Sign { distance, label: label(text) })
    lineup.taken.add(label(text))
  }

  lineup.taken.extend(retired.words().map(label))
  lineup.taken.extend(unplaced.words().map(label))
  lineup.fit(distances)
    .map(fitting => match fitting {
      :fitted(found) => "{found}"
      :between_reversed(earlier, later) => "{earlier}>{later}"
      :next_to_unplaced(found) => "{found}?"
    })
    .join(" ")
}

expect fitted([], [0, 5, 5]) == "1 2 3"
expect fitted([(20, "2"), (10, "1")], [5, 12, 14, 16, 30]) == "0N 1G 1N 1U 3"
expect fitted([(10, "1"), (30, "3")], [20, 40], retired: "2 4") == "2N 5"

// A door that faces painted ones goes after them.
expect fitted([(10, "2"), (10, "1"), (20, "3")], [10]) == "2N"

// Painted signs that are out of order only hold up those between them.
expect fitted([(10, "3"), (20, "1"), (30, "2")], [5, 15, 25, 35]) == "0N 3>1 3>2 4"

// One that's level with such a sign isn't between them, and shares the gap before it.
expect fitted([(10, "3"), (10, "1"), (20, "2")], [5, 10, 10.01, 20]) == "0N 1N 3>2 4"
expect fitted([(10, "2"), (10.01, "1")], [5, 10, 10.01]) == "0G 0N 3"

// Unplaced signs hold up their own gap, and the lowest is named.
expect fitted([], [0, 5], unplaced: "10 9") == "9? 9?"
expect fitted([(10, "2"), (20, "5"), (30, "6")], [5, 15, 25, 35], unplaced: "7 4 3") == "1 3? 5N 7?"

// A level sign is in the gap that it would have had its label from.
expect fitted([(10, "2")], [9.99, 10], unplaced: "1") == "1? 3"
expect fitted([(10, "1")], [9.99, 10], unplaced: "2") == "0N 2?"

// Signs that are out of order have no gap between them for an unplaced one to be in.
expect fitted([(10, "3"), (20, "1")], [5, 15, 25], unplaced: "2") == "0N 3>1 4"
