// A row is the signs of one kind along one route: its doors, or the branches that leave it.
import ./labels { Label }
import ./maps { Metres }

pub data Row {
  standing: List<(Metres, Label)> = [],  // Active signs that the route passes, and how far along
  taken: Set<Label> = Set(),             // Every label that was ever issued here
}

// `earlier` stands before `later` but has the higher label, so nothing sorts between them.
pub data Disorder { earlier: Label, later: Label }

pub type Fitting = fitted(Label) | blocked(Disorder)

// Returns a fitting for each new sign. One that's level with a standing sign goes after it.
pub fn Row.fit(self, distances: [Metres]) -> List<Fitting> {
  require distances.is_sorted()

  standing = @standing.sorted()
  var highest_before: List<Label> = [labels.floor]
  for at, (_, label) in standing { highest_before.push(max(highest_before[at], label)) }

  var lowest_after = List<Label?>.filled(standing.size + 1, none)
  for at, (_, label) in reverse standing {
    lowest_after[at] = if labels.is_below(label, lowest_after[at + 1]) {
      label
    } else {
      lowest_after[at + 1]
    }
  }

  // Signs that fall in the same gap are fitted together, so that they share its room.
  gaps = distances.map(distance => standing.partition_point(sign => sign.0 <= distance))
  var fittings = List<Fitting>()
  for run in gaps.chunks_by(gap => gap) {
    low = highest_before[run[0]]
    high = lowest_after[run[0]]
    if high is some(later) and later < low {
      fittings.grow_by(run.size, :blocked(Disorder { earlier: low, later }))
      continue
    }

    for label in labels.fit(low, high, run.size, @taken) { fittings.push(:fitted(label)) }
  }

  fittings
}
