#!/usr/bin/env python3
"""Has the built program, $PROGRAM, report on a lane whose 120,000 doors are in reverse order."""
import json
from pathlib import Path

from harness import run

DOORS = 120_000
numbers = range(1, DOORS + 1)

rows = ["code,status,door,path,junction,heading", "A-1,active,,lane,gate,up"]
Path("old").write_text("\n".join(rows + [f"A-1/{n},active,d{n},,," for n in numbers]) + "\n")
doors = {f"d{n}": {"path": "lane", "at": DOORS - n} for n in numbers}
Path("map").write_text(json.dumps({"entrances": {"A": "gate"}, "paths": {"lane": {"junctions": {"gate": 0}}}, "doors": doors}))

report = run("update", "map", "old", "--out", "new")
assert report.splitlines() == [
    "Signs to paint: 0",
    "Signs to paint out: 0",
    "Misleading signs: 0",
    "Doors waiting for a code: 0",
    f"Signs out of walking order: {DOORS - 1}",
    *(f"  A-1/{n}  door d{n}: the walk passes A-1/{n + 1} first" for n in numbers[:-1]),
]
assert Path("new").read_text() == Path("old").read_text()
