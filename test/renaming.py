#!/usr/bin/env python3
"""Has the built program, $PROGRAM, rename 10,000 of 120,000 doors, each of which has an old address."""
import json
from pathlib import Path

from harness import run

ALLEYS, DOORS_PER_ALLEY = 5000, 24
places = [(alley, at) for alley in range(1, ALLEYS + 1) for at in range(1, DOORS_PER_ALLEY + 1)]


def code(alley, at):
    return f"A-1-{alley}/{DOORS_PER_ALLEY + at}"


def register(names, retired):
    rows = ["code,status,door,path,junction,heading", "A-1,active,,street,corner 1,up"]
    for alley in range(1, ALLEYS + 1):
        doors = [(at, names[alley, at]) for at in range(1, DOORS_PER_ALLEY + 1)]
        rows.append(f"A-1-{alley},active,,alley {alley},corner {alley},up")
        rows += [f"A-1-{alley}/{at},retired,{name},,," for at, name in doors if (alley, at) in retired]
        rows += [f"{code(alley, at)},active,{name},,," for at, name in doors]
    return "\n".join(rows) + "\n"


# Each of the chosen doors takes the name of the next, and the last gets a new one.
chosen = places[::12]
old_names = {(alley, at): f"door {alley} {at}" for alley, at in places}
new_names = old_names | dict(zip(chosen, [old_names[place] for place in chosen[1:]] + ["Wanjirũ"]))

paths = {f"alley {n}": {"junctions": {f"corner {n}": 0}} for n in range(1, ALLEYS + 1)}
paths["street"] = {"junctions": {f"corner {n}": n for n in range(1, ALLEYS + 1)}}
doors = {name: {"path": f"alley {alley}", "at": at} for (alley, at), name in new_names.items()}
Path("map").write_text(json.dumps({"entrances": {"A": "corner 1"}, "paths": paths, "doors": doors}))
Path("old").write_text(register(old_names, set(chosen)))

options = [f"--rename={code(*place)}={new_names[place]}" for place in reversed(chosen)]
report = run("update", "map", "old", *options, "--out", "new")
assert report.splitlines() == [
    "Doors renamed: 10000",
    *(f"  {code(*place)}  door {old_names[place]} is now {new_names[place]}" for place in chosen),
    "Signs to paint: 0",
    "Signs to paint out: 0",
    "Misleading signs: 0",
    "Doors waiting for a code: 0",
]
assert Path("new").read_text(encoding="utf-8") == register(new_names, set(chosen))
assert run("directions", "map", "new", "A-1-5000/13").startswith("A-1-5000/13 is retired. Wanjirũ now has A-1-5000/37.\n")
