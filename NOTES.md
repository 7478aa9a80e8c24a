# Notes

## Open questions about the spec
- **Which codes are painted?** The spec doesn't say how the program would know. Every code that's in
  use in the previous register is treated as painted.
- **Is a code retired when its door leaves the map?** Only with approval, since the door may have
  been left out by mistake. Until then its sign is listed as misleading.
- **What if a new door stands between painted codes that are out of walking order,** as after a
  door was moved? No code can then sort in order, so the door waits for one, and the report names
  the two painted codes. The mapper can approve changing either.
- **What is a sign?** Both a door's code and the number of a branch at its junction. The rules
  below hold for both.

## Rules that must always hold
1. A painted code never changes without the mapper's approval.
2. A retired code is never reused.
3. New codes sort in walking order along their path.
4. Every newly issued code describes a route along paths that are open.
5. Every sign that a closed path makes misleading is listed, and no sign that still works.
6. No door on the map loses its code without getting another, and every door left waiting is listed.
7. A register is saved whole, only after the old reader has checked it, and never over another.
8. A door has at most one active code, and no active code leads past a retired sign.

## Other rules
- A path's new doors all count from one junction. One that's entered in the middle has a branch each
  way, and each branch has its own walking order.
- A path keeps a painted approach while that works, even if a shorter one opens. Of several, the one
  with the most doors wins, counting both ways from its junction, and then the nearest.
- Any other path is entered at the junction with the shortest walk, and then the fewest turns. That
  walk takes each path from its approach, or is the painted way to another path at the same junction.
- Walks that tie go by the names of their last junction and path. Then one that needs no new sign
  wins, and then the lower code. The order of the lines in the map and the register never matters.
- A branch gets a sign only when there's a door to reach by it.
- New signs that are level go in order of their names. They go after a painted one that's level with
  them, or before it if a lower code stands further on.
- A sign whose door or junction is no longer on its branch keeps its number, but has no place in the
  walking order.
- Doors, paths and junctions are known by their names, so a renamed one counts as gone and new.
- A misleading sign works again, with the same code, when its path reopens.
- An approval is refused, and nothing is saved, if the code is unknown, if it's a branch that active
  codes still use, or if its door is on the map and can't get a new code. Approving a code that's
  already retired does nothing.
- Unknown fields in the map and extra columns in the register are refused. So is an empty file, and
  a register that has a code, even a retired one, but no row for its branch.
- A run may be repeated with the same `--out` if it gives the same register.
