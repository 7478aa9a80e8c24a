# doorcodes

doorcodes is a command for community mappers. It gives each door in a neighborhood a code that describes
the walk there. `KB-1-2/7` means: start at entrance KB, take branch 1, then branch 2, and find door 7.

You give it a map of the footpaths and doors, and it writes a *register* of their codes. It also prints a
report of the *signs* to paint, one for each door and one for each branch on the way. When the map changes,
it keeps the codes that are painted, and fits new doors between them with suffixes, such as 1N between 1
and 2. A painted code only changes if you approve it, and the old code is then *retired* for good.
The report also lists the signs that a closed path has spoiled, and the doors that can't have a code yet.

It replaces the writer in legacy/door_register.py, which numbers everything afresh. The old reader in that
Python module still checks every register before it's saved.

## Running it
Build it with `stet release -o out/doorcodes`, which needs Python 3.11 and a C compiler. Keep the folder
out/ together, since it holds the Python module too. The commands on this page run in order, from the
project's top folder, and each shows all of its output.

Use `start` to write a neighborhood's first register:

    $ out/doorcodes start sample/map.json --out first.csv
    Signs to paint: 10
      KB-1  up Market Lane from bus stop
      KB-1/1  door Amina
      KB-1/2  door Baraka
      KB-1-1  up Pump Alley from pump
      KB-1-1/1  door Chebet
      KB-1-2  up Clinic Path from clinic
      KB-1-2/1  door Faraji
      RW-1  down River Walk from railway
      RW-1/1  door Esther
      RW-1/2  door Daudi
    Signs to paint out: 0
    Misleading signs: 0
    Doors waiting for a code: 0

After that, use `update` whenever the map changes. In sample/later.json, Market Lane has closed and two
doors have been built. Chebet's code leads along that lane, so the mapper approves a new one:

    $ out/doorcodes update sample/later.json first.csv --approve KB-1-1/1 --out second.csv
    Signs to paint: 3
      RW-1/1N  door Gathoni
      RW-1-1  down Pump Alley from mango tree
      RW-1-1/1  door Chebet (was KB-1-1/1)
    Signs to paint out: 1
      KB-1-1/1  door Chebet (now RW-1-1/1)
    Misleading signs: 6
      KB-1  up Market Lane from bus stop: Market Lane is closed
      KB-1/1  door Amina: Market Lane is closed
      KB-1/2  door Baraka: Market Lane is closed
      KB-1-1  up Pump Alley from pump: Market Lane is closed
      KB-1-2  up Clinic Path from clinic: Market Lane is closed
      KB-1-2/1  door Faraji: Market Lane is closed
    Doors waiting for a code: 1
      Hamisi: no open route leads there

A sign is *misleading* if a walker can't follow it any more. It keeps its code until you approve a change.

Always update from the newest register, since it's the only record of what's painted and retired.
`--out` never replaces another file. With `--preview` in place of `--out`, an update makes the same checks
and prints the same report, but saves nothing.

`--approve` can be repeated. It's refused, and nothing is saved, if the code isn't in the register, or if
its door is on the map and would have to wait for a new one. A branch can only be retired along with the
codes on it.

Use `directions` to read a code as a walk:

    $ out/doorcodes directions sample/later.json second.csv RW-1-1/1
    Start at entrance RW, at railway.
    There, take branch 1, River Walk.
    Walk 115 m, then take branch 1, Pump Alley.
    Walk 18 m, then find door 1, Chebet.

An old address still leads to its door, however many times the code has changed:

    $ out/doorcodes directions sample/later.json second.csv KB-1-1/1
    KB-1-1/1 is retired. Chebet now has RW-1-1/1.
    Start at entrance RW, at railway.
    There, take branch 1, River Walk.
    Walk 115 m, then take branch 1, Pump Alley.
    Walk 18 m, then find door 1, Chebet.

If the door's active code is misleading, there are no directions, and the error gives both codes.

## Rerouting
`--reroute CODE` approves every misleading sign at that code or beyond it, which are called *covered*.
CODE is a door's, a branch's or an entrance's name, and has to be in the register. KB-1 covers KB-1/2
and KB-1-2/7, but not KB-10 or KB-1N. The option can be repeated, and `--approve` works beside it.

This preview shows what the update above would have done with `--reroute` in place of `--approve`:

    $ out/doorcodes update sample/later.json first.csv --reroute KB-1 --preview
    Preview: nothing is saved, so paint nothing yet.
    Signs to paint: 3
      RW-1/1N  door Gathoni
      RW-1-1  down Pump Alley from mango tree
      RW-1-1/1  door Chebet (was KB-1-1/1)
    Signs to paint out: 2
      KB-1-1  up Pump Alley from pump
      KB-1-1/1  door Chebet (now RW-1-1/1)
    Misleading signs: 5
      KB-1  up Market Lane from bus stop: Market Lane is closed
      KB-1/1  door Amina: Market Lane is closed
      KB-1/2  door Baraka: Market Lane is closed
      KB-1-2  up Clinic Path from clinic: Market Lane is closed
      KB-1-2/1  door Faraji: Market Lane is closed
    Doors waiting for a code: 1
      Hamisi: no open route leads there
    Doors that keep their old code: 3
      KB-1/1  door Amina: no open route leads there
      KB-1/2  door Baraka: no open route leads there
      KB-1-2/1  door Faraji: no open route leads there

A covered door keeps its old code if it's off the map, or would have to wait for a new one. So do the
branches that lead to it. Those signs can hold up other covered doors, which then keep their codes
too. An approved code is never kept, so approving a door that has gone for good can free the others.

## Renaming a door
When a door's name changes, change it on the map, and give the door's active code to `--rename CODE=NAME`.
NAME is everything after the first `=`, spelled exactly as on the map. In sample/renamed.json, Amina's door
has become Zawadi's. Market Lane has opened again too, so its signs work, and Hamisi gets a code:

    $ out/doorcodes update sample/renamed.json second.csv --rename KB-1/1=Zawadi --out third.csv
    Doors renamed: 1
      KB-1/1  door Amina is now Zawadi
    Signs to paint: 1
      KB-1-2/2  door Hamisi
    Signs to paint out: 0
    Misleading signs: 0
    Doors waiting for a code: 0

The new name goes in all of that door's rows, retired ones too, so its old addresses still lead to it.
The rest of the update, with any `--approve`, `--reroute` or `--preview`, goes as if the door had
always had that name. The option can be repeated, in any order, and doors can swap names in one run.
Giving a door the name that it already has does nothing, and isn't listed.

A rename is refused, even in a preview, if:
- CODE isn't an active door's code.
- NAME isn't a door on the map.
- One code is given two names.
- Another door's rows, even retired ones, would have the same name afterwards. So a rename can't take
  the name of a door that has gone.
- The door's old name is still on the map, and no door is renamed to it in that run, as when CODE is
  mistyped. A new door can take that name in a later update.

## When a door waits
A door waits for its code if no open route reaches it, or if its sign, or that of a new branch on the
way, would fall between codes that are out of order. It also waits next to an *unplaced* sign, whose
door or junction the map no longer has on that branch, since their order can't be known:

    Juma: its sign would fall next to KB-1/2, which the map no longer has on that branch

That wait ends when you put the place back on the map, or approve retiring its code.

## Signs out of walking order
If doors or junctions have moved past each other, the report ends with one more list:

    Signs out of walking order: 1
      KB-1/1  door Amina: the walk passes KB-1/2 first

It takes each branch's signs that are active after the update and aren't misleading, doors and branches
separately. They're put in walking order, and level ones in the order of their codes. Each whose code
is lower than the one just before it is listed, with that one. So a lane that reads 3, 1, 2 lists only 1.

The list only informs, and is left out when it's empty. These signs still work, so `--reroute` leaves
them alone. If the map is right, use `--rename` for doors that have swapped names, or `--approve` to
give a door a code that's in order.

## The files
**The map** is JSON, as in [sample/map.json](sample/map.json).
- `paths` gives each path's `junctions`, in metres from one of its ends, to two decimal places.
  Paths meet where they share a junction's name. `"closed": true` closes a whole path, so split a
  path to close a part of it, or to map a ring. Keep the name for the part where its painted branch
  begins, and move each door to the part that it's on. The signs beyond the split are then unplaced,
  so new ones next to them wait. "Limits" has more on splitting and measuring.
- `entrances` puts each entrance at a junction. Its name is a capital, and then capitals or digits.
- `doors` puts each door `at` a position on a `path`.

A mistake in the map is told with its door, path or entrance, or else by line and column:

    doorcodes: the map: path Market Lane, junction pump: must be at least 0 (line 4, column 58)

**The register** is CSV, as in [sample/register.csv](sample/register.csv). It has a row for each
door's code and each branch's, `active` or `retired`. A branch follows a path from a junction, `up`
if the metres grow that way and otherwise `down`.

**Codes sort** by number and then by suffix: 0N, 1, 1G, 1N, 2, 10. The register is in that order,
which a plain alphabetical sort isn't. A suffix has no I or O, and never ends in A, so there's always
room for another door.

## Exit codes
| Code | Meaning |
|-|-|
| 0 | The run succeeded, even if signs mislead or doors wait. |
| 1 | The map, the register, an approval, a rerouting or a rename has a mistake, or a code has no directions. |
| 2 | The command line is wrong, or a file can't be read or written. |
| 3 | The old reader objects. |
| 101 | The program failed one of its own checks, or Python crashed. |

## Limits
- **A rename on the map alone isn't recognized,** since there are no ids. Give `--rename` for a door.
  To rename a path or a junction, rename it in the register too, before the update. Otherwise the old
  name counts as gone and the other as new, even if they differ by a space. Without `--rename`, a door
  usually waits next to its old code, but it can get a second one with no approval, as when it has
  moved too, or is level with another door. Its name is then taken, so it's too late for `--rename`.
- **A name in another door's rows stays taken,** even if that door's code is approved or rerouted, in the
  same run or an earlier one. So `--rename` can't give it. Choose another name, or else first change
  that name in the other door's rows of the register.
- **A mistyped code in `--rename` gets through if its door is off the map too,** since that looks like
  a real rename. So run with `--preview` first, and check the old names under "Doors renamed".
- **Old and new codes are matched by the door's name.** A new door may take the name of one that has
  gone, as it may be the old one come back. `directions` then follows the first door's retired codes to
  the new one, and a later `--rename` changes those rows too. So give a different door a different name.
- **A preview doesn't try the save,** so the real run can still fail on its `--out`.
- **A consistent register is taken on trust.** If it's stale, or has lost rows, its missing codes are
  given out again, retired or not.
- **Two updates from one register can give one code to different doors,** such as KB-1/3. So take
  turns, each from the last one's map and register. If it has happened, discard one run's register, and
  paint out any signs from its report. Then make its changes again, from the other's map and register.
- **Doors have to move with a split.** A path has no length, so a door that's left on the open part's
  name counts as being on that part. Its sign isn't listed as misleading, and a new door there is sent
  through the closure. So when you split a path, set each door's `path` to the part that it's on. If
  you forgot, do it now, and the next update lists those signs.
- **Opening a part of a split path doesn't bring its signs back.** The painted branch follows one path,
  so the signs beyond the split stay misleading, and `--reroute` would retire them for good. Join the
  parts again under the old name, with all their junctions and doors, and those signs work as before.
- **Measuring a path from its other end turns its branches around,** since `up` and `down` go by the
  metres. Its doors become misleading, and a new door gets a second branch, such as RW-2 for the walk
  that RW-1 marks. So keep measuring from the same end, or else swap `up` and `down` in that path's rows
  of the register, before the update. If you forgot, redo that update before you paint anything.
- **The register has no positions,** so only its code says where an unplaced sign stands. If a door
  has been moved past it, the code misleads, and a new sign in another gap can be out of order with
  it. So bring such a sign back to the map, or retire it, before you add doors on that branch.

## What's proved, and what's only tested
A rule that's *proved* holds for every map, register and option. One that's *tested* has held in the cases
that were tried. Both go by the files that you give, so neither can catch the mistakes under "Limits".

### Proved
**Your codes are kept.**
- An update keeps every code, for the same door or branch, apart from the names that you change.
- It retires the codes that you approve, and no others unless `--reroute` covers them. A retired code stays
  retired, so it's never reused.
- Rerouting never retires a sign that still works, and never leaves a door without a code.
- No door has two active codes, and no active code leads past a retired sign.

**A rename changes only a name.**
- All of the door's old codes get its new name, and it still has an active one. No other door's old code
  has that name.
- A rename never takes the code of a door that's on the map, unless that door's name is given to another.
- A rename is refused for the five reasons under "Renaming a door", and for no other.

**Signs are judged rightly.**
- The signs that are found to be misleading are exactly the active ones that a walker can't follow.
- If a branch's working doors, or the branches that leave it, are out of walking order, at least one such
  pair is found. No pair that's in order is.
- Given the signs on a branch, a code that's fitted among them is unused and in walking order. Choosing
  the branch and gathering its signs aren't proved, so the result is checked, as below.

**Your files are safe.**
- A register is only saved once the old reader has checked it, and never over a file that holds something else.
- You aren't told to paint a code until it has been saved. A preview makes the same checks of the register,
  and changes no file.

### Checked on every run
The program checks these rules before it saves, and the checks are proved to let no breach through. If
one fails, nothing is saved, and the exit code is 101, or 3 if it's the old reader that objects.
- Every new code can be followed along open paths.
- Every new code is in walking order with the active signs of its kind on its branch. That includes an
  unplaced sign that comes back in order with the painted ones, so long as the others haven't changed places.
- Every door on the map has a code or is found to be waiting, and one that had a code still has one.
- The saved file reads back as the same register.
- The old reader agrees on which codes there are, which are retired and which mislead.

### Only tested
- Runs pass the checks above.
- The map, the register and the options are read correctly, and a mistake in the map names its entry.
- Each new door gets the right route, and only waits for one of the reasons under "When a door waits".
- Rerouting gives a covered door a new code whenever it can, and keeps just the signs that it has to.
- An approval or a rerouting is only refused for a reason on this page. For an approval by itself, that's
  proved, except that its door really would have to wait.
- The printed report lists just what was found, its signs out of order are neighbors on the walk, and a
  preview's is the same as the real run's.
- A save is all or nothing, even in a power cut or beside another run.
- The Python module and `directions` work, including for an old address.

Many of these tests take random neighborhoods through years of changes, and compare each update with a slow,
plain model. To run the proofs and the tests, use `stet prove` and `stet test --scripts`.

## Speed
An update of 120,000 doors on 5,000 paths takes 3 to 8 seconds, and about 680 MB. Rerouting half of
them takes about twice as long, and 1.2 GB. Renaming 45,000 doors adds under a second.
