# Reviews

## 2027-01-09, after `--rename` (7ceb396)
**No bug found.**

### What was tried, on the built program
- About 380 random histories, with 5,300 updates that mix closures, moved doors and junctions,
  approvals, rerouting and renames, including swaps and chains. A separate checker tested what's retired,
  open routes, walking order, the report's lists and old addresses. Each update was compared with a
  rename by hand on shuffled files. Only the code that a refusal names can depend on the files' order.
- Odd names (commas, quotes, `=`, outer spaces, accents, 5,000 letters), malformed `--rename` values,
  repeated keys and odd numbers in the map, and registers with CR LF, a byte-order mark or stray quotes.
- The sample register cut at every byte, inputs from pipes, `--out` as an input, a link or a device,
  repeated runs, and three runs racing for one `--out`.
- A grid of 117,600 doors (7 s, and 11 s to reroute), a ring of 1,000 paths, 120,000 doors on one lane,
  and 40,000 approvals in one run.

### For the owner to decide
README.md or NOTES.md allows each of these, but each could hurt a user. The worst is first. All start
from sample/map.json and sample/register.csv, and exit with 0 unless it says otherwise.

1. **A rename can take over the address of a door that has gone, and renaming back doesn't undo it.**
   This is the open question in NOTES.md. Take Faraji off the map, and `--approve KB-1-2/1`. Then call
   Amina's door Faraji, with `--rename KB-1/1=Faraji`. `directions KB-1-2/1`, which was refused, now
   leads to that other house, and the report gave no warning. Rename it back with
   `--rename KB-1/1=Amina`, and the gone door's row becomes `KB-1-2/1,retired,Amina`. The ticket says
   that a rename changes only its own door's rows, which holds here only because rows go by name.
   Common names will recur. Should such a rename be refused, or the report name the codes it takes over?
2. **A rename with the wrong code gives away a painted one.** Call Amina's door Zawadi on the map, and
   mistype the option as `--rename KB-1/2=Zawadi`. Baraka's KB-1/2 now leads to Zawadi, and Baraka, who
   hasn't moved, gets KB-1/3. Nothing is listed to paint out, though Baraka's wall still says KB-1/2.
   The report does say "door Baraka is now Zawadi". Should it warn when the old name is still on the map?
3. **Names that are swapped on the map alone go unnoticed.** Put Amina at 22.5 m and Baraka at 10 m, as
   when they swap houses, and give no `--rename`. All four lists are empty, and `directions KB-1/1` leads
   to the wall that's painted KB-1/2. Should the report list painted codes that are out of walking order?
4. **A door can't take the name of one that's retired in the same run.** Faraji's house is pulled down,
   and Faraji moves into Amina's. `--rename KB-1/1=Faraji --approve KB-1-2/1` exits with 1, for a reason
   that the ticket doesn't list. And once a forgotten `--rename` has given a door a second code (call
   Amina's door Zawadi, and move it to Pump Alley), `--rename KB-1/1=Zawadi` is refused in the same way.

Earlier tickets accepted these two limits, and both are still there:
- **A register that's cut at the end of a row is trusted.** Drop its last row, and add Juma at 30 m on
  River Walk. Juma gets RW-1/2, which is painted on Daudi's door, and Daudi gets RW-1/3.
- **A door that's moved past an unplaced sign can put a new code out of order.** Leave Baraka off the
  map, move Amina to 30 m, and add Juma at 25 m. Once Baraka is back, Market Lane reads 2, 0N, 1.

## 2027-01-09, a second look (41d4eba)
**No bug found.**

### What was tried, on the built program
- The rules that are only tested, against a new model written from NOTES.md: each new door's approach,
  who waits and why, which covered signs are kept, and which runs are refused. It agreed on all 6,400
  updates of 400 random histories, with split paths, moved entrances and many ties. So did 5,300 runs
  of `directions`, on which codes are refused and how far the walk is.
- Each spelling of the options, odd names for `--out`, closed or full standard streams, and a stray
  `csv.py` or PYTHONPATH. Other encodings, a register given twice over, and huge or very long labels.
- 150 runs killed by a signal, half of them as the save began. Each left a whole register or none, and
  the next run succeeded and left no stray file.
- 40,000 alleys rerouted seven times (19 s for the last), 40,000 entrances at one junction, 40,000 level
  doors moved back and forth, and a route of 3,000 turns with its rows reversed (13 s).

### For the owner to decide
The list above still stands. These follow from the rules too, but each could hurt a user. The worst is
first. All start from sample/map.json and sample/register.csv, and exit with 0 unless it says otherwise.

1. **A door that's left on the wrong part of a split path is sent through the closure.** Split River
   Walk as README.md says: keep `{"bridge": 100, "railway": 140}`, and add a closed River Walk West with
   `{"mango tree": 25, "bridge": 100}`. Forget to move Esther (60 m) and Daudi (5 m) to it, and add Juma
   at 40 m on River Walk. Nothing is listed as misleading, Juma gets RW-1/1N, and its directions walk
   100 m, of which the last 60 are closed. A path has no length, so the program can't tell. Should the
   map give one, or README.md say that the doors have to be moved too?
2. **Reopening a part of a path doesn't bring its signs back.** Take the clinic off Market Lane, and add
   a closed Market Lane North with `{"pump": 0, "clinic": 50}`. Later, set `"closed": false`. The ground
   is as it was, but KB-1-2 and KB-1-2/1 stay misleading, `directions KB-1-2/1` exits with 1, and
   `--reroute KB` retires both for good, giving Faraji KB-1-3-1/1. README.md calls such signs unplaced,
   but NOTES.md says that a sign works again when its path reopens. Joining the two parts again clears
   the report, and neither file says to. Should they?
3. **Measuring a path from its other end gives one walk two branch signs.** Make River Walk
   `{"railway": 0, "mango tree": 115}`, with Esther at 80 m and Daudi at 135 m, and add Juma at 150 m.
   Both painted doors are called misleading, though nothing has moved. RW-2 is issued for the walk that
   RW-1 already marks, and `--reroute RW` then repaints both doors. RW-1 is never listed, though it now
   points off the path's end. Should README.md's limits say to keep measuring from the same end?
4. **Two updates from one register give two doors the same code.** One mapper adds Juma at 30 m on Market
   Lane, and another adds Kamau at 35 m, each with their own `--out`. Both are told to paint KB-1/3. This
   is the accepted limit on stale registers, but each mapper did start from the newest one. Should
   README.md say that only one person may update at a time?
