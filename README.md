# doorcodes

Gives a neighborhood's doors codes that describe the walk there. `KB-1-2/7` means: start at entrance
KB, take branch 1, then branch 2, and find door 7.

It replaces the writer in legacy/door_register.py, which numbers everything afresh. This one keeps
what's painted, and fits new doors between with suffixes. The reader in that Python module checks
every register before it's saved.

## Running it
Build with `stet release -o out/doorcodes`, which needs Python 3.11 and a C compiler. Keep the
folder out/ together, since it holds the Python module too.

    out/doorcodes start sample/map.json --out first.csv

Later, Market Lane closes and two doors are built. The mapper approves a new code for Chebet:

    out/doorcodes update sample/later.json first.csv --approve KB-1-1/1 --out second.csv

    Signs to paint: 3
      RW-1/1N  door Gathoni
      RW-1-1  down Pump Alley from mango tree
      RW-1-1/1  door Chebet
    Signs to paint out: 1
      KB-1-1/1  door Chebet
    Misleading signs: 6
      KB-1  up Market Lane from bus stop: Market Lane is closed
      KB-1/1  door Amina: Market Lane is closed
      ...
    Doors waiting for a code: 1
      Hamisi: no open route leads there

    out/doorcodes directions sample/later.json second.csv RW-1-1/1

    Start at entrance RW, at railway.
    There, take branch 1, River Walk.
    Walk 115 m, then take branch 1, Pump Alley.
    Walk 18 m, then find door 1, Chebet.

Always update from the newest register, since it's the only record of what's painted and retired.
`--approve` can be repeated, and `--out` never replaces another file.

The exit code is 0 on success, even if signs mislead or doors wait. It's 1 for a mistake in the map,
the register or an approval, or a code with no directions, 2 for a wrong command line or a file that
can't be read or written, and 3 if the old reader objects.

## The files
**The map** is JSON, as in [sample/map.json](sample/map.json).
- `paths` gives each path's `junctions`, in metres from one of its ends, to two decimal places.
  Paths meet where they share a junction's name. `"closed": true` closes a whole path, so split a
  path to close a part of it, or to map a ring.
- `entrances` puts each entrance at a junction. Its name is a capital, and then capitals or digits.
- `doors` puts each door `at` a position on a `path`.

**The register** is CSV, as in [sample/register.csv](sample/register.csv). It has a row for each
door's code and each branch's, `active` or `retired`. A branch follows a path from a junction, `up`
if the metres grow that way and otherwise `down`.

**Codes sort** by number and then by suffix: 0N, 1, 1G, 1N, 2, 10. The register is in that order,
which a plain alphabetical sort isn't. A suffix has no I or O, and never ends in A, so there's always
room for another door.

## How sure it is
**Proved**, of the step that makes the next register from a map, a register and the approvals:
- Every earlier code stays in the register, for the same door or branch. It's retired only if the
  mapper approved, and then stays retired, so it's never reused.
- The signs found to be misleading are exactly the active ones that a walker can't follow along open
  paths to their door or branch.
- Numbers and suffixes that are fitted into a gap lie inside it, in order, and differ from those
  given as taken. Finding the right gap is covered below.

**Checked on every run**, which stops before saving if a check fails:
- Every new code can be followed along open paths. That check is proved to let no other through.
- Every new code is in walking order with the active codes on its branch, and wasn't issued before.
- The old reader reads the very text that's saved, finds the same active codes, and is misled by the
  same ones.

**Only tested:** reading and writing the files, the printed report, the choice of approaches, that
every door gets a code or is listed as waiting, that no approval leaves a door on the map without a
code, that a save is all or nothing, and the Python module. Random histories of small maps are checked
against all the rules for codes, and first registers are compared with the old writer's. An update of
120,000 doors on 5,000 paths takes about 8 seconds and 650 MB.
