# Reviews

## 2027-01-09, after `--rename` (7ceb396)
**No bug found.**

### What was tried, on the built program
- About 380 random histories, with 5,300 updates that mix closures, moved doors and junctions,
  approvals, rerouting and renames, including swaps and chains. A separate checker tested what's retired,
  open routes, walking order, the report's lists and old addresses. Each update was compared with a
  rename by hand on shuffled files. Only the code that a refusal names can depend on the files' order.
- Odd names (commas, quotes, `=`, outer spaces, accents, 5,000 letters), malformed `--rename` values,
  repeated keys and odd numbers in the map, and registers with CR LF, a byte-order mark or stray quotes.
- The sample register cut at every byte, inputs from pipes, `--out` as an input, a link or a device,
  repeated runs, and three runs racing for one `--out`.
- A grid of 117,600 doors (7 s, and 11 s to reroute), a ring of 1,000 paths, 120,000 doors on one lane,
  and 40,000 approvals in one run.

### For the owner to decide
README.md or NOTES.md allows each of these, but each could hurt a user. The worst is first. All start
from sample/map.json and sample/register.csv, and exit with 0 unless it says otherwise.

1. **A rename can take over the address of a door that has gone, and renaming back doesn't undo it.**
   This is the open question in NOTES.md. Take Faraji off the map, and `--approve KB-1-2/1`. Then call
   Amina's door Faraji, with `--rename KB-1/1=Faraji`. `directions KB-1-2/1`, which was refused, now
   leads to that other house, and the report gave no warning. Rename it back with
   `--rename KB-1/1=Amina`, and the gone door's row becomes `KB-1-2/1,retired,Amina`. The ticket says
   that a rename changes only its own door's rows, which holds here only because rows go by name.
   Common names will recur. Should such a rename be refused, or the report name the codes it takes over?
2. **A rename with the wrong code gives away a painted one.** Call Amina's door Zawadi on the map, and
   mistype the option as `--rename KB-1/2=Zawadi`. Baraka's KB-1/2 now leads to Zawadi, and Baraka, who
   hasn't moved, gets KB-1/3. Nothing is listed to paint out, though Baraka's wall still says KB-1/2.
   The report does say "door Baraka is now Zawadi". Should it warn when the old name is still on the map?
3. **Names that are swapped on the map alone go unnoticed.** Put Amina at 22.5 m and Baraka at 10 m, as
   when they swap houses, and give no `--rename`. All four lists are empty, and `directions KB-1/1` leads
   to the wall that's painted KB-1/2. Should the report list painted codes that are out of walking order?
4. **A door can't take the name of one that's retired in the same run.** Faraji's house is pulled down,
   and Faraji moves into Amina's. `--rename KB-1/1=Faraji --approve KB-1-2/1` exits with 1, for a reason
   that the ticket doesn't list. And once a forgotten `--rename` has given a door a second code (call
   Amina's door Zawadi, and move it to Pump Alley), `--rename KB-1/1=Zawadi` is refused in the same way.

Earlier tickets accepted these two limits, and both are still there:
- **A register that's cut at the end of a row is trusted.** Drop its last row, and add Juma at 30 m on
  River Walk. Juma gets RW-1/2, which is painted on Daudi's door, and Daudi gets RW-1/3.
- **A door that's moved past an unplaced sign can put a new code out of order.** Leave Baraka off the
  map, move Amina to 30 m, and add Juma at 25 m. Once Baraka is back, Market Lane reads 2, 0N, 1.
