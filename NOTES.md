# Notes

## Open questions
None.

## Rules that must always hold
They're judged by the map and the register that a run is given. README.md's limits have the mistakes
that those can't show.

1. A painted code never changes without the mapper's approval, by `--approve` or `--reroute`.
2. A retired code is never reused.
3. A new code sorts in walking order with every painted sign on its branch, even one that's off the
   map for now and comes back where it was. The register has no positions, so where it was is judged
   by its code and the painted signs that stayed. README.md gives that limit.
4. Every newly issued code describes a route along paths that are open.
5. Every sign that a closed path makes misleading is listed, and no sign that still works.
6. No door on the map loses its code without getting another, and every door left waiting is listed.
7. A register is saved whole, only after the old reader has checked it, and never over another.
8. A door has at most one active code, and no active code leads past a retired sign.
9. A door waits only if no open route reaches it, or a sign that it needs falls between codes that
   are out of order or next to an unplaced one.
10. Rerouting retires only covered signs, so never one that still works. A sign is *covered* if it's
    misleading, and at or beyond a code or an entrance that was given to `--reroute`.
11. Rerouting never leaves a door without a code, on the map or off it.
12. A preview changes no file, and shows just what the real run would do.
13. A renamed door's old addresses still lead to it.
14. A rename changes only the name in that door's rows.
15. Judged by the register as it was read, a door on the map keeps its painted code, unless that's
    approved or rerouted, or a rename gives its name to another door.
16. A rename never makes one door's old address lead to another door.
17. If the working signs on a branch are out of walking order, the report says so.

## Other rules
- A sign is a door's code or a branch's, and the rules hold for both. Doors and branches are ordered
  separately.
- Every active code counts as painted, and only an approval retires one. A sign whose place has left
  the map is listed as misleading until then.
- There are no ids, so a door's rows are those with its name. The mapper renames a door by `--rename`,
  and a path or a junction by editing the register. Otherwise the old name counts as gone, and the
  other as new.
- A run's renames are made all at once, before anything else, so doors can swap names. Each CODE has
  to be active in the register that's read, and the report lists that code even if the run retires it.
- A name stays taken even if its door's code is approved or rerouted in the same run. The refusal
  gives that door's active code, or else its first retired one in the file. If a run has another
  mistake in its renames, that's told before an old name that's still on the map.
- Giving a door the name that it already has is checked like any rename. So it's refused if that name
  isn't on the map, or if the code is given another name too. The same rename given twice counts once.
- A register that's consistent is taken on trust. So two updates from the same one can issue one code
  to different doors.
- A door is on the path that its entry names, whatever its position. After a split, one that's left on
  the open part's name counts as reachable, even if it stands on the closed part.
- A branch's heading goes by the map's metres. If its path is measured from the other end, it points the
  other way, and the walk that it marked counts as having no sign.
- Walking order is for each branch, not for the whole path. After a detour, a path can have KB-1-1/1,
  RW-1-1/1 and KB-1-1/2 in a row.
- A path's new doors all count from one junction. One that's entered in the middle has a branch each
  way, and each branch has its own walking order.
- A path keeps a painted approach while that works, even if a shorter one opens. Of several, the one
  with the most doors wins, counting both ways from its junction, and then the nearest.
- Any other path is entered at the junction with the shortest walk, and then the fewest turns. That
  walk takes each path from its approach, or is the painted way to another path at the same junction.
- Walks that tie go by the names of their last junction and path. Then one that needs no new sign
  wins, and then the lower code. The order of the lines in the map and the register never matters.
- A branch gets a sign only when there's a door to reach by it.
- New signs that are level go in order of their names. They go after a painted one that's level with
  them, or before it if a lower code stands further on.
- A new sign waits between painted codes that are out of walking order, and two of them are named.
  The mapper can approve changing those, and may have to change others too.
- An active sign is *unplaced* if the map no longer has its door or junction on the sign's branch.
  A new sign has to sort after some of the placed, painted signs of its kind, and before the rest. It
  waits if an unplaced sign's code sorts there too, and the lowest such code is named.
- Branches that leave straight from an entrance are all level, so they never wait for an unplaced one.
- If a branch's sign waits, so does every door that needs it, with the same reason. It takes no other
  approach, even if one is open.
- A retired sign holds nothing up, even in the run that retires it.
- A misleading sign works again, with the same code, when its path reopens. One beyond a split only
  does when the parts are joined again, even if both are open.
- An approval is refused, and nothing is saved, if the code is unknown, if it's a branch that active
  codes still use, or if its door is on the map and can't get a new code. Approving a code that's
  already retired does nothing.
- Nothing is beyond a door's code, so rerouting it covers that door alone. A retired code covers
  nothing. The register has an entrance if any of its codes, even a retired one, starts there.
- A covered door keeps its code if it's off the map, or would wait for a new one. A covered branch is
  retired unless a code that's kept leads through it.
- Waits are judged in rounds. The first takes every covered sign to be retired, even that of a door
  off the map. Each later one puts back, all at once, the signs that have been kept so far. A door
  that's kept stays kept, and the report gives its reason from the round that first held it up.
- An approved code is never kept. The run saves, or is refused, as if every covered code that isn't
  kept had been approved too. If a code that's neither covered nor approved uses an approved branch,
  the refusal names that code, since no waits can be judged.
- The report only pairs a door's codes if it loses one and gets the other in the same run.
- A preview has no `--out`, so it can't tell whether the real run's file is free or can be written.
- `directions` follows a door's retired code to the active code of the door with that name. It
  refuses a retired branch, a door with no active code, and an active code that's misleading.
- A mistake in the entry of a door, a path or an entrance names that entry, and a junction's names
  its path too. Text that isn't JSON gets a line and a column.
- Unknown fields in the map and extra columns in the register are refused. So is an empty file, and
  a register that has a code, even a retired one, but no row for its branch.
- A run may be repeated with the same `--out` if it gives the same register.
