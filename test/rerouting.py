#!/usr/bin/env python3
"""Has the built program, $PROGRAM, reroute half of 120,000 doors, and follow long chains of waits."""
import json
from pathlib import Path

from harness import run
import door_register


def reroute(name, survey, change):
    """Numbers a survey, changes it, and reroutes entrance A. Returns the lines of each list."""
    Path(f"{name}-old").write_text(door_register.write_register(json.dumps(survey)))
    change(survey)
    Path(f"{name}-map").write_text(json.dumps(survey))
    report = run("update", f"{name}-map", f"{name}-old", "--reroute", "A", "--out", f"{name}-new")

    lists = {}
    for line in report.splitlines():
        if line.startswith(" "):
            lines.append(line.strip())
        else:
            lines = lists[line.split(":")[0]] = []
    assert lists["Doors waiting for a code"] == []
    return lists


def survey_of(entrances, paths, doors_per_path):
    doors = {f"{path} {at}": {"path": path, "at": at} for path in paths for at in range(1, doors_per_path + 1)}
    return {"entrances": entrances, "paths": {path: {"junctions": stops} for path, stops in paths.items()}, "doors": doors}


def check_closure():
    """A grid has an entrance at two corners, and one of them is cut off."""
    paths = {"gate": {"gate": 0, "0 0": 30}}
    for x in range(50):
        for y in range(50):
            paths[f"east {x} {y}"] = {f"{x} {y}": 0, f"{x + 1} {y}": 30}
            paths[f"north {x} {y}"] = {f"{x} {y}": 0, f"{x} {y + 1}": 30}

    survey = survey_of({"A": "gate", "B": "49 49"}, paths, 24)
    lists = reroute("closure", survey, lambda changed: changed["paths"]["gate"].update(closed=True))
    behind = sum(line.startswith("A-") and "/" in line for line in Path("closure-old").read_text().splitlines())
    assert behind > 55_000 and len(lists["Doors that keep their old code"]) == 24
    assert sum("(was A-" in line for line in lists["Signs to paint"]) == behind - 24
    assert sum("(now B-" in line for line in lists["Signs to paint out"]) == behind - 24
    assert len(lists["Misleading signs"]) == 25


def check_chain(name, survey, doors):
    """Each of these doors takes the place of the one before, and the first leaves the map."""
    def shift(changed):
        places = [changed["doors"].pop(door) for door in doors]
        changed["doors"].update(zip(doors[1:], places))

    lists = reroute(name, survey, shift)
    rows = [line.split(",") for line in Path(f"{name}-old").read_text().splitlines()]
    codes = {row[2]: row[0] for row in rows}
    reasons = ["it's no longer on the map"] + [
        f"its sign would fall next to {codes[door]}, which the map no longer has on that branch" for door in doors[:-1]
    ]
    expected = {f"{codes[door]}  door {door}: {reason}" for door, reason in zip(doors, reasons)}
    assert set(lists["Doors that keep their old code"]) == expected
    assert Path(f"{name}-new").read_text() == Path(f"{name}-old").read_text()


check_closure()

alleys = {f"alley {n}": {f"corner {n}": 0} for n in range(5000)}
comb = survey_of({"A": "corner 0"}, {"street": {f"corner {n}": n for n in range(5000)}, **alleys}, 24)
check_chain("alleys", comb, [f"{alley} 12" for alley in alleys])

streets = survey_of({"A": "gate"}, {"left": {"gate": 0}, "right": {"gate": 0}}, 60_000)
check_chain("streets", streets, [f"{street} {at}" for at in range(1, 60_000, 2) for street in ["left", "right"]])
