# Notes

## Rules that must always hold
A *sign* is a door's code or a branch's, and every active one counts as painted. The rules are judged by
the map and the register that a run is given. README.md's limits have the mistakes that those can't show.

1. A painted code never changes without the mapper's approval, by `--approve` or `--reroute`. Nor does
   a rename take it from a door that's on the map, unless that door's name is given to another.
2. A retired code is never reused.
3. A new code sorts in walking order with every painted sign of its kind on its branch, even one that's
   off the map for now and comes back where it was. The register has no positions, so where it was is
   judged by its code and the painted signs that stayed.
4. Every newly issued code describes a route along paths that are open.
5. Every sign that a closed path makes misleading is listed, and no sign that still works.
6. If the working signs on a branch are out of walking order, the report says so.
7. No door loses its code without getting another, unless it's off the map and that code is given to
   `--approve`.
8. A door has at most one active code, and no active code leads past a retired sign.
9. A door waits only if no open route reaches it, or a sign that it needs falls between codes that are
   out of order or next to an unplaced one. Every door that waits is listed.
10. Rerouting retires only covered signs, so never one that still works.
11. A rename changes only the name in that door's rows. Its old addresses still lead to it, and no
    door's old address comes to lead to another.
12. A register is saved whole, only after the old reader has checked it, and never over another.
13. A preview changes no file, and shows just what the real run would do.

## Other rules
These are the ones that neither SPEC.md nor README.md gives.

### Choosing a route
- A path's new doors all count from one junction, which is its *approach*. A path that's entered in the
  middle has a branch each way.
- A path keeps a painted approach while that works, even if a shorter one opens. Of several, the one
  with the most doors wins, counting both ways from its junction, and then the nearest.
- Any other path is entered at the junction with the shortest walk, and then the fewest turns. That
  walk takes each path from its approach, or is the painted way to another path at the same junction.
- Walks that tie go by the names of their last junction and path. Then one that needs no new sign
  wins, and then the lower code.
- A branch gets a sign only when there's a door to reach by it.

### Walking order and waits
- Walking order is for each branch, not for the whole path. After a detour, a walker on one path can
  pass KB-1-1/1, RW-1-1/1 and KB-1-1/2 in that order.
- New signs that are level go in order of their names. They go after a painted one that's level with
  them, or before it if a lower code stands further on.
- A wait between codes that are out of order names two of them. The mapper can approve changing those,
  and may have to change others too.
- A new sign has to sort after some of the placed, painted signs of its kind, and before the rest. It's
  *next to* an unplaced sign whose code sorts there too, and the lowest such code is named.
- Branches that leave straight from an entrance are all level, so they never wait for an unplaced one.
- A door whose branch waits is given the branch's reason. It takes no other approach, even if one is open.
- A retired sign holds nothing up, even in the run that retires it.

### Approving and rerouting
- A sign whose place has left the map is listed as misleading until it's retired.
- A misleading sign works again, with the same code, when its path reopens.
- Approving a code that's already retired does nothing.
- Nothing is beyond a door's code, so rerouting it covers that door alone. A retired code covers
  nothing. The register has an entrance if any of its codes, even a retired one, starts there.
- A covered branch is retired unless a code that's kept leads through it.
- Waits are judged in rounds. The first takes every covered sign to be retired, even that of a door
  off the map. Each later one puts back, all at once, the signs that have been kept so far. A door
  that's kept stays kept, and the report gives its reason from the round that first held it up.
- A rerouting saves, or is refused, as if every covered code that isn't kept had been approved too. If a
  code that's neither covered nor approved uses an approved branch, the refusal names that code, since
  no waits can be judged.
- The report only pairs a door's codes if it loses one and gets the other in the same run.

### Renaming
- Each CODE has to be active in the register that's read, and the report lists that code even if the run
  retires it.
- Giving a door the name that it already has is checked like any rename. So it's refused if that name
  isn't on the map, or if the code is given another name too. The same rename given twice counts once.
- The refusal of a name that's taken gives the other door's active code, or else its first retired one
  in the file. If a run has another mistake in its renames, that's told before an old name that's still
  on the map.

### Files and directions
- The order of the lines in the map and the register never changes the report, the saved register or
  whether a run is refused. If a refusal could name several mistakes or codes, it can decide which.
- Unknown fields in the map and extra columns in the register are refused. So is an empty file, and
  a register that has a code, even a retired one, but no row for its branch.
- A run may be repeated with the same `--out` if it gives the same register.
- `directions` refuses a retired branch's code, and the retired code of a door with no active one.
