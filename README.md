# doorcodes

Gives a neighborhood's doors codes that describe the walk there. `KB-1-2/7` means: start at entrance
KB, take branch 1, then branch 2, and find door 7.

It replaces the writer in legacy/door_register.py, which numbers everything afresh. This one keeps
what's painted, and fits new doors between with suffixes. The reader in that Python module checks
every register before it's saved.

## Running it
Build with `stet release -o out/doorcodes`, which needs Python 3.11 and a C compiler. Keep the
folder out/ together, since it holds the Python module too.

    out/doorcodes start sample/map.json --out first.csv

Later, Market Lane closes and two doors are built. The mapper approves a new code for Chebet:

    out/doorcodes update sample/later.json first.csv --approve KB-1-1/1 --out second.csv

    Signs to paint: 3
      RW-1/1N  door Gathoni
      RW-1-1  down Pump Alley from mango tree
      RW-1-1/1  door Chebet (was KB-1-1/1)
    Signs to paint out: 1
      KB-1-1/1  door Chebet (now RW-1-1/1)
    Misleading signs: 6
      KB-1  up Market Lane from bus stop: Market Lane is closed
      KB-1/1  door Amina: Market Lane is closed
      ...
    Doors waiting for a code: 1
      Hamisi: no open route leads there

    out/doorcodes directions sample/later.json second.csv RW-1-1/1

    Start at entrance RW, at railway.
    There, take branch 1, River Walk.
    Walk 115 m, then take branch 1, Pump Alley.
    Walk 18 m, then find door 1, Chebet.

Always update from the newest register, since it's the only record of what's painted and retired.
`--approve` can be repeated, and `--out` never replaces another file. With `--preview` in place of
`--out`, an update makes the same checks and prints the same report, but saves nothing.

The exit code is 0 on success, even if signs mislead or doors wait. It's 1 for a mistake in the map,
the register, an approval, a rerouting or a rename, or a code with no directions, 2 for a wrong command
line or a file that can't be read or written, and 3 if the old reader objects. It's 101 if the program
fails one of its own checks, or Python crashes.

## Rerouting
`--reroute CODE` approves every misleading sign at that code or beyond it, which are called *covered*.
CODE is a door's, a branch's or an entrance's name, and has to be in the register. KB-1 covers KB-1/2
and KB-1-2/7, but not KB-10 or KB-1N. The option can be repeated, and `--approve` works beside it.

    out/doorcodes update sample/later.json first.csv --reroute KB-1 --preview

    Preview: nothing is saved, so paint nothing yet.
    Signs to paint: 3
      ...
    Signs to paint out: 2
      KB-1-1  up Pump Alley from pump
      KB-1-1/1  door Chebet (now RW-1-1/1)
    ...
    Doors that keep their old code: 3
      KB-1/1  door Amina: no open route leads there
      ...

A covered door keeps its old code if it's off the map, or would have to wait for a new one. So do the
branches that lead to it. Those signs can hold up other covered doors, which then keep their codes
too. An approved code is never kept, so approving a door that has gone for good can free the others.

An old address still leads to its door, however many times the code has changed:

    out/doorcodes directions sample/later.json second.csv KB-1-1/1

    KB-1-1/1 is retired. Chebet now has RW-1-1/1.
    Start at entrance RW, at railway.
    ...

If the door's active code is misleading, there are no directions, and the error gives both codes.

## Renaming a door
When Amina's door becomes Zawadi's, change its name on the map, and give its active code to
`--rename CODE=NAME`. NAME is everything after the first `=`, spelled exactly as on the map.

    out/doorcodes update renamed.json first.csv --rename KB-1/1=Zawadi --out second.csv

    Doors renamed: 1
      KB-1/1  door Amina is now Zawadi
    Signs to paint: 0
    ...

The new name goes in all of that door's rows, retired ones too, so its old addresses still lead to it.
The rest of the update, with any `--approve`, `--reroute` or `--preview`, goes as if the door had
always had that name. The option can be repeated, in any order, and doors can swap names in one run.
Giving a door the name that it already has does nothing, and isn't listed.

A rename is refused, even in a preview, if:
- CODE isn't an active door's code.
- NAME isn't a door on the map.
- One code is given two names.
- Another door's rows, even retired ones, would have the same name afterwards. So a rename can't take
  the name of a door that has gone.
- The door's old name is still on the map, and no door is renamed to it in that run, as when CODE is
  mistyped. A new door can take that name in a later update.

## When a door waits
A door waits for its code if no open route reaches it, or if its sign, or that of a new branch on the
way, would fall between codes that are out of order. It also waits next to an *unplaced* sign, whose
door or junction the map no longer has on that branch, since their order can't be known:

    Juma: its sign would fall next to KB-1/2, which the map no longer has on that branch

That wait ends when you put the place back on the map, or approve retiring its code. A branch can
only be retired along with the codes on it. An approval is refused if its own door would have to wait.

## Signs out of walking order
If doors or junctions have moved past each other, the report ends with one more list:

    Signs out of walking order: 1
      KB-1/1  door Amina: the walk passes KB-1/2 first

It takes each branch's signs that are active after the update and aren't misleading, doors and branches
separately. They're put in walking order, and level ones in the order of their codes. Each whose code
is lower than the one just before it is listed, with that one. So a lane that reads 3, 1, 2 lists only 1.

The list only informs, and is left out when it's empty. These signs still work, so `--reroute` leaves
them alone. If the map is right, use `--rename` for doors that have swapped names, or `--approve` to
give a door a code that's in order.

## The files
**The map** is JSON, as in [sample/map.json](sample/map.json).
- `paths` gives each path's `junctions`, in metres from one of its ends, to two decimal places.
  Paths meet where they share a junction's name. `"closed": true` closes a whole path, so split a
  path to close a part of it, or to map a ring. Keep the name for the part where its painted branch
  begins, and move each door to the part that it's on. The signs beyond the split are then unplaced,
  so new ones next to them wait. "Limits" has more on splitting and measuring.
- `entrances` puts each entrance at a junction. Its name is a capital, and then capitals or digits.
- `doors` puts each door `at` a position on a `path`.

A mistake in the map is told with its door, path or entrance, or else by line and column:

    doorcodes: the map: path Market Lane, junction pump: must be at least 0 (line 4, column 58)

**The register** is CSV, as in [sample/register.csv](sample/register.csv). It has a row for each
door's code and each branch's, `active` or `retired`. A branch follows a path from a junction, `up`
if the metres grow that way and otherwise `down`.

**Codes sort** by number and then by suffix: 0N, 1, 1G, 1N, 2, 10. The register is in that order,
which a plain alphabetical sort isn't. A suffix has no I or O, and never ends in A, so there's always
room for another door.

## Limits
- **A rename on the map alone isn't recognized,** since there are no ids. Give `--rename` for a door.
  To rename a path or a junction, rename it in the register too, before the update. Otherwise the old
  name counts as gone and the other as new, even if they differ by a space. Without `--rename`, a door
  usually waits next to its old code, but it can get a second one with no approval, as when it has
  moved too, or is level with another door. Its name is then taken, so it's too late for `--rename`.
- **A name in another door's rows stays taken,** even if that door's code is approved or rerouted, in the
  same run or an earlier one. So `--rename` can't give it. Choose another name, or else first change
  that name in the other door's rows of the register.
- **A mistyped code in `--rename` gets through if its door is off the map too,** since that looks like
  a real rename. So run with `--preview` first, and check the old names under "Doors renamed".
- **Old and new codes are matched by the door's name.** A new door may take the name of one that has
  gone, as it may be the old one come back. `directions` then follows the first door's retired codes to
  the new one, and a later `--rename` changes those rows too. So give a different door a different name.
- **A preview doesn't try the save,** so the real run can still fail on its `--out`.
- **A consistent register is taken on trust.** If it's stale, or has lost rows, its missing codes are
  given out again, retired or not.
- **Two updates from one register can give one code to different doors,** such as KB-1/3. So take
  turns, each from the last one's map and register. If it has happened, discard one run's register, and
  paint out any signs from its report. Then make its changes again, from the other's map and register.
- **Doors have to move with a split.** A path has no length, so a door that's left on the open part's
  name counts as being on that part. Its sign isn't listed as misleading, and a new door there is sent
  through the closure. So when you split a path, set each door's `path` to the part that it's on. If
  you forgot, do it now, and the next update lists those signs.
- **Opening a part of a split path doesn't bring its signs back.** The painted branch follows one path,
  so the signs beyond the split stay misleading, and `--reroute` would retire them for good. Join the
  parts again under the old name, with all their junctions and doors, and those signs work as before.
- **Measuring a path from its other end turns its branches around,** since `up` and `down` go by the
  metres. Its doors become misleading, and a new door gets a second branch, such as RW-2 for the walk
  that RW-1 marks. So keep measuring from the same end, or else swap `up` and `down` in that path's rows
  of the register, before the update. If you forgot, redo that update before you paint anything.
- **The register has no positions,** so only its code says where an unplaced sign stands. If a door
  has been moved past it, the code misleads, and a new sign in another gap can be out of order with
  it. So bring such a sign back to the map, or retire it, before you add doors on that branch.

## How sure it is
These rules start from the map, the register and the options as they were read. A door is known only by
its name, so its rows are all those with that name, even the retired rows of an earlier door that had it.

**Proved,** for any map, register, approvals, rerouting and renames:
- An active code whose door is on the map still stands for that door in the saved register, unless a
  rename gives its name to another door.
- A rename changes the name in all of that door's rows, and nothing else. In the saved register, the
  door's old codes have its new name, and it has an active code. No other door's old code has that name.
  The rules below apply after the renames.
- A rename is refused for each of the five reasons under "Renaming a door", and for no other.
- An update keeps every code that it read, for the same door or branch. It retires those given to
  `--approve`, and no others unless `--reroute` covers them. A retired one stays retired, so it's
  never reused.
- Rerouting never retires a sign that still works, and never leaves a door without a code, on the map
  or off it. That it gives a covered door a new code when it can is only tested.
- No door has two active codes, and no active code leads past a retired sign. Every branch that a code
  names is in the register, so none is issued a second time.
- The signs found to be misleading are exactly the active ones that a walker can't follow, along open
  paths and past active signs, to their door or branch. A sign that's only out of walking order doesn't count.
- If two working signs of one kind on a branch are out of walking order, at least one such pair there is
  found for the report. Every pair that's found is out of order. That they're just the neighbors on the
  walk is only tested.
- Without `--reroute`, an approval is only refused if its code is unknown, if it's a branch that an
  unapproved code still uses, or if its door is on the map and is found to have to wait. Whether the
  door really has to wait is only tested.
- Given the signs along a branch, each code fitted among them is unused, in walking order, and not next
  to an unplaced sign. Those signs only hold up a new one if it falls next to an unplaced sign, or
  between two that are out of order. Gathering the signs and choosing the branch aren't proved, so the
  result is checked, as below.
- Only a register that the old reader has checked is saved, and never over a file that holds something
  different. A real run's report only comes after the save.
- A preview changes no file, and only reports on a register that has passed the same checks as one
  that's saved.

**Checked on every run.** These checks are proved to let nothing else through, and to come before the
save. That a run passes them is only tested. One that doesn't saves nothing, and exits with 101, or
with 3 if it's the old reader that objects.
- Every new code can be followed along open paths and past active signs.
- Every new code sorts in walking order with the active signs on its branch: doors with doors, and
  branches with branches. That covers an unplaced sign too, if it comes back in order with the painted
  signs that stayed, and none of the others has changed places.
- Every door on the map has a code or is listed as waiting, and one that had a code still has one.
- The text that's saved reads back as the same register, so the next update starts from it.
- The old reader reads that text with the same map. It finds the same codes, takes the same ones to
  be retired, and is misled by the same ones.

**Only tested:**
- That the map, the register and the options are read as their text means. Nothing checks that the
  register is the newest or has all its rows, or that each renamed door was given to `--rename` by its
  own code.
- That the report lists just the doors whose names changed. Renames in random histories are compared
  with edits by hand.
- That a mistake in the map names its entry.
- The choice of approaches, and that a door only waits for one of the reasons above. Random histories
  and random registers of small maps are compared with a plain model, and first registers with the
  old writer's.
- Which covered doors and branches are kept, and why, and that a rerouting is only refused for an
  unknown code or for an approval beside it. Random maps are compared with a plain model, which makes
  a whole update for each round of waits.
- The printed report, whose lists and pairs of codes are checked on those random maps too, and that a
  preview's is the same as the real run's.
- That a save is all or nothing, even in a power cut or beside another run.
- The Python module and the `directions` command, including that an old address leads to its door.

An update of 120,000 doors on 5,000 paths takes 4 to 8 seconds, and about 680 MB. Rerouting half of
them takes about twice as long, and 1.4 GB. Renaming 45,000 doors adds under a second.
