# Notes

## Open questions about the spec
- **Can a door or a path be renamed?** Today the old name counts as gone and the other as new, even
  if they differ by a space. So a renamed door gets a second code with no approval, and its painted
  one is listed as misleading. To avoid that, rename it in the register too, before the update. The
  alternative is to give doors and paths ids, or to ask for approval.
- **Must the program notice a stale register, or one that has lost rows?** It takes the file on trust
  as long as it's consistent, and then gives out the missing codes again, retired or not. Noticing
  would take a checksum or a record outside the file, and the old reader allows no extra row or column.
- **Is walking order for a whole path, or for each approach?** Today it's for each. After a detour, a
  path can have KB-1-1/1, RW-1-1/1 and KB-1-1/2 in a row. The alternative is to repaint it.
- **Which codes are painted?** The spec doesn't say how the program would know. Every code that's in
  use in the previous register is treated as painted.
- **Is a code retired when its door leaves the map?** Only with approval, since the door may have
  been left out by mistake. Until then its sign is listed as misleading.
- **What if a new door stands between painted codes that are out of walking order,** as after a
  door was moved? No code can then sort in order, so the door waits for one, and the report names
  two painted codes. The mapper can approve changing them, and may have to change others too.
- **Should a door take a longer way if its branch's sign is held up like that?** Today it waits, even
  if its path has another open approach, since a code is for good and the wait can be ended.
- **What is a sign?** Both a door's code and the number of a branch at its junction. The rules
  below hold for both.

## Rules that must always hold
1. A painted code never changes without the mapper's approval.
2. A retired code is never reused.
3. A new code sorts in walking order with every painted sign on its branch, even one that's off the
   map for now and comes back where it was.
4. Every newly issued code describes a route along paths that are open.
5. Every sign that a closed path makes misleading is listed, and no sign that still works.
6. No door on the map loses its code without getting another, and every door left waiting is listed.
7. A register is saved whole, only after the old reader has checked it, and never over another.
8. A door has at most one active code, and no active code leads past a retired sign.
9. A door waits only if no open route reaches it, or a sign that it needs falls between codes that
   are out of order or next to an unplaced one.

## Other rules
- A path's new doors all count from one junction. One that's entered in the middle has a branch each
  way, and each branch has its own walking order.
- A path keeps a painted approach while that works, even if a shorter one opens. Of several, the one
  with the most doors wins, counting both ways from its junction, and then the nearest.
- Any other path is entered at the junction with the shortest walk, and then the fewest turns. That
  walk takes each path from its approach, or is the painted way to another path at the same junction.
- Walks that tie go by the names of their last junction and path. Then one that needs no new sign
  wins, and then the lower code. The order of the lines in the map and the register never matters.
- A branch gets a sign only when there's a door to reach by it.
- New signs that are level go in order of their names. They go after a painted one that's level with
  them, or before it if a lower code stands further on.
- An active sign is *unplaced* if the map no longer has its door or junction on the sign's branch.
  A new sign has to sort after some of the placed, painted signs of its kind, and before the rest. It
  waits if an unplaced sign's code sorts there too, and the lowest such code is named.
- Branches that leave straight from an entrance are all level, so they never wait for an unplaced one.
- If a branch's sign waits, so does every door that needs it, with the same reason.
- A retired sign holds nothing up, even in the run that retires it.
- Junctions are known by their names too, so a renamed one counts as gone and new.
- A misleading sign works again, with the same code, when its path reopens.
- An approval is refused, and nothing is saved, if the code is unknown, if it's a branch that active
  codes still use, or if its door is on the map and can't get a new code. Approving a code that's
  already retired does nothing.
- Unknown fields in the map and extra columns in the register are refused. So is an empty file, and
  a register that has a code, even a retired one, but no row for its branch.
- A run may be repeated with the same `--out` if it gives the same register.
