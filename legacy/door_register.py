"""The old tools for address registers. README.md describes the map, the codes and the register.

write_register numbers everything afresh, so one new door renumbers all those beyond it.
"""
import csv
import heapq
import io
import json
from collections import defaultdict, namedtuple
from decimal import Decimal

COLUMNS = ["code", "status", "door", "path", "junction", "heading"]

# A walk along a path from one of its junctions. Positions grow when the heading is "up".
Branch = namedtuple("Branch", "path junction heading")


class PathMap:
    def __init__(self, text):
        fields = json.loads(text.removeprefix("\ufeff"), parse_float=Decimal)
        self.entrances = fields["entrances"]
        self.doors = fields["doors"]
        self.junctions = {name: path["junctions"] for name, path in fields["paths"].items()}
        self.closed = {name for name, path in fields["paths"].items() if path.get("closed")}

    def branch_toward(self, path, junction, position):
        """Returns the branch that leads from a junction to a position, and how far that is."""
        start = self.junctions[path][junction]
        heading = "up" if position > start or start == 0 else "down"
        return Branch(path, junction, heading), abs(position - start)


def _find_approaches(path_map):
    """Maps each path in reach to its nearest junction, and the entrance or branch leading there."""
    open_paths = defaultdict(list)
    for path in path_map.junctions.keys() - path_map.closed:
        for junction in path_map.junctions[path]:
            open_paths[junction].append(path)

    approaches = {}
    queue = sorted((0, 0, junction, name, name) for name, junction in path_map.entrances.items())
    while queue:
        walked, turns, junction, _, origin = heapq.heappop(queue)
        for path in open_paths.pop(junction, []):
            if path not in approaches:
                approaches[path] = (junction, origin)
                for other, position in path_map.junctions[path].items():
                    branch, along = path_map.branch_toward(path, junction, position)
                    heapq.heappush(queue, (walked + along, turns + 1, other, path, branch))
    return approaches


def write_register(map_text):
    """Returns a register for a map. Doors that no open route reaches are left out."""
    path_map = PathMap(map_text)
    approaches = _find_approaches(path_map)

    doors, branches = defaultdict(list), defaultdict(set)
    for name, door in path_map.doors.items():
        if door["path"] not in approaches:
            continue
        junction, _ = approaches[door["path"]]
        branch, along = path_map.branch_toward(door["path"], junction, door["at"])
        doors[branch].append((along, name))
        while isinstance(branch, Branch):
            junction, origin = approaches[branch.path]
            along = 0
            if isinstance(origin, Branch):
                positions = path_map.junctions[origin.path]
                along = abs(positions[junction] - positions[origin.junction])
            if (along, branch) in branches[origin]:
                break
            branches[origin].add((along, branch))
            branch = origin

    output = io.StringIO()
    rows = csv.writer(output, lineterminator="\n")
    rows.writerow(COLUMNS)
    stack = [(name, name) for name in sorted(path_map.entrances, reverse=True)]
    while stack:
        code, origin = stack.pop()
        if isinstance(origin, Branch):
            rows.writerow([code, "active", "", *origin])
        for number, (_, name) in enumerate(sorted(doors[origin]), 1):
            rows.writerow([f"{code}/{number}", "active", name, "", "", ""])
        numbered = list(enumerate(sorted(branches[origin]), 1))
        stack += [(f"{code}-{number}", branch) for number, (_, branch) in reversed(numbered)]
    return output.getvalue()
