#!/usr/bin/env python3
"""Takes the built program, $PROGRAM, through a year of a large settlement, and two odd shapes."""
import csv
import json
import random
from pathlib import Path

from harness import run
import door_register

rng = random.Random(1)


def add_doors(survey, count):
    paths = list(survey["paths"])
    for _ in range(count):
        door = {"path": rng.choice(paths), "at": rng.randrange(6000) / 100}
        survey["doors"][f"door {len(survey['doors'])}"] = door


def rows(file):
    with open(file, newline="") as lines:
        return {row["code"]: row for row in csv.DictReader(lines)}


def check_year(name, survey, door_count, closed_count):
    """Starts from the old writer's register, adds a fifth more doors, and closes some paths."""
    map_file, old, first, new = (f"{name}-{part}" for part in ["map", "old", "first", "new"])
    add_doors(survey, door_count)
    Path(map_file).write_text(json.dumps(survey))
    Path(old).write_text(door_register.write_register(json.dumps(survey)))
    run("start", map_file, "--out", first)
    assert Path(first).read_text() == Path(old).read_text()

    add_doors(survey, door_count // 5)
    for path in rng.sample(list(survey["paths"]), closed_count):
        survey["paths"][path]["closed"] = True
    Path(map_file).write_text(json.dumps(survey))
    report = run("update", map_file, old, "--out", new)

    before, after = rows(old), rows(new)
    assert before.items() <= after.items()
    problems = door_register.Reader(json.dumps(survey), Path(new).read_text()).problems
    misleading = {code for code, problem in problems.items() if problem}
    assert misleading <= before.keys() and bool(misleading) == bool(closed_count)
    assert f"Misleading signs: {len(misleading)}\n" in report
    waiting = survey["doors"].keys() - {row["door"] for row in after.values()}
    assert f"Doors waiting for a code: {len(waiting)}\n" in report

    longest = max(after.keys() - misleading, key=len)
    assert run("directions", map_file, new, longest).startswith("Start at entrance")


def survey_of(entrances, paths):
    return {"entrances": entrances, "paths": {name: {"junctions": stops} for name, stops in paths}, "doors": {}}


def grid(side):
    for x in range(side):
        for y in range(side):
            yield f"east {x} {y}", {f"{x} {y}": 0, f"{x + 1} {y}": rng.randrange(40, 61)}
            yield f"north {x} {y}", {f"{x} {y}": 0, f"{x} {y + 1}": rng.randrange(40, 61)}


check_year("grid", survey_of({"A": "0 0", "B": "49 49", "C": "0 49"}, grid(50)), 100_000, 50)
check_year("street", survey_of({"A": "gate"}, [("street", {"gate": 0})]), 50_000, 0)
chain = [(f"lane {n}", {f"{n}": 0, f"{n + 1}": 60}) for n in range(1000)]
check_year("chain", survey_of({"A": "0"}, chain), 2000, 0)
