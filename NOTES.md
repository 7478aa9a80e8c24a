# Notes

## Open questions about the spec
- **Which codes are painted?** The spec doesn't say how the program would know. Every code that's in
  use in the previous register is treated as painted.
- **Is a code retired when its door leaves the map?** Only with approval, since the door may have
  been left out by mistake. Until then its sign is listed as misleading.
- **What if a new door stands between painted codes that are out of walking order,** as after a
  door was moved? No code can then sort in order, so the door waits for one, and the report names
  the two painted codes. The mapper can approve changing either.
- **What is a sign?** Both a door's code and the number of a branch at its junction. The rules
  below hold for both.

## Rules that must always hold
1. A painted code never changes without the mapper's approval.
2. A retired code is never reused.
3. New codes sort in walking order along their path.
4. Every newly issued code describes a route along paths that are open.
5. Every sign that a closed path makes misleading is listed, and no sign that still works.
6. No door that had a code is left without one, and every door left waiting is listed.
7. A register is saved whole, only after the old reader has checked it, and never over another.
