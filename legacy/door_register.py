"""The old tools for address registers. README.md describes the map, the codes and the register.

write_register numbers everything afresh, so one new door renumbers all those beyond it.
Reader reads a register's codes as directions.
"""
import csv
import heapq
import io
import json
import re
import sys
from collections import defaultdict, namedtuple
from decimal import Decimal

COLUMNS = ["code", "status", "door", "path", "junction", "heading"]

# The writer never adds letters to a number, but the reader has always allowed for them.
_SUFFIX = "[A-HJ-NP-Z]*[B-HJ-NP-Z]"
_LABEL = f"(?:[1-9][0-9]*(?:{_SUFFIX})?|0{_SUFFIX})"
_CODE = re.compile(f"[A-Z][A-Z0-9]*(?:-{_LABEL})+(?:/{_LABEL})?")

# A walk along a path from one of its junctions. Positions grow when the heading is "up".
Branch = namedtuple("Branch", "path junction heading")


class PathMap:
    def __init__(self, text):
        fields = json.loads(text.removeprefix("\ufeff"), parse_float=Decimal)
        self.entrances = fields["entrances"]
        # A position may be in quotes, as a survey form's export often has it.
        self.doors = {name: {**door, "at": Decimal(door["at"])} for name, door in fields["doors"].items()}
        self.junctions = {
            name: {junction: Decimal(at) for junction, at in path["junctions"].items()}
            for name, path in fields["paths"].items()
        }
        self.closed = {name for name, path in fields["paths"].items() if path.get("closed")}

    def branch_toward(self, path, junction, position):
        """Returns the branch that leads from a junction to a position, and how far that is."""
        start = self.junctions[path][junction]
        heading = "up" if position > start or start == 0 else "down"
        return Branch(path, junction, heading), abs(position - start)


def _find_approaches(path_map):
    """Maps each path in reach to its nearest junction, and the entrance or branch leading there."""
    open_paths = defaultdict(list)
    for path in path_map.junctions.keys() - path_map.closed:
        for junction in path_map.junctions[path]:
            open_paths[junction].append(path)

    approaches = {}
    queue = sorted((0, 0, junction, name, name) for name, junction in path_map.entrances.items())
    while queue:
        walked, turns, junction, _, origin = heapq.heappop(queue)
        for path in open_paths.pop(junction, []):
            if path not in approaches:
                approaches[path] = (junction, origin)
                for other, position in path_map.junctions[path].items():
                    branch, along = path_map.branch_toward(path, junction, position)
                    heapq.heappush(queue, (walked + along, turns + 1, other, path, branch))
    return approaches


def write_register(map_text):
    """Returns a register for a map. Doors that no open route reaches are left out."""
    path_map = PathMap(map_text)
    approaches = _find_approaches(path_map)

    doors, branches = defaultdict(list), defaultdict(set)
    for name, door in path_map.doors.items():
        if door["path"] not in approaches:
            continue
        junction, _ = approaches[door["path"]]
        branch, along = path_map.branch_toward(door["path"], junction, door["at"])
        doors[branch].append((along, name))
        while isinstance(branch, Branch):
            junction, origin = approaches[branch.path]
            along = 0
            if isinstance(origin, Branch):
                positions = path_map.junctions[origin.path]
                along = abs(positions[junction] - positions[origin.junction])
            if (along, branch) in branches[origin]:
                break
            branches[origin].add((along, branch))
            branch = origin

    output = io.StringIO()
    rows = csv.writer(output, lineterminator="\n")
    rows.writerow(COLUMNS)
    stack = [(name, name) for name in sorted(path_map.entrances, reverse=True)]
    while stack:
        code, origin = stack.pop()
        if isinstance(origin, Branch):
            rows.writerow([code, "active", "", *origin])
        for number, (_, name) in enumerate(sorted(doors[origin]), 1):
            rows.writerow([f"{code}/{number}", "active", name, "", "", ""])
        numbered = list(enumerate(sorted(branches[origin]), 1))
        stack += [(f"{code}-{number}", branch) for number, (_, branch) in reversed(numbered)]
    return output.getvalue()


class BadRegister(Exception):
    """The register can't be read at all."""


class NoDirections(Exception):
    """A code doesn't lead to what it names."""


def _split_last(code):
    """Splits KB-1-2/7 into KB-1-2 and 7, and KB-1-2 into KB-1 and 2."""
    route, _, label = code.rpartition("/" if "/" in code else "-")
    return route, label


def _read_rows(text):
    csv.field_size_limit(sys.maxsize)
    lines = csv.reader(io.StringIO(text.removeprefix("\ufeff"), newline=""))
    table = [cells for cells in lines if cells]
    if table[:1] != [COLUMNS] or any(len(cells) != len(COLUMNS) for cells in table):
        raise BadRegister(f"the columns must be {','.join(COLUMNS)}")

    rows, coded_doors = {}, set()
    for code, status, door, path, junction, heading in table[1:]:
        if not _CODE.fullmatch(code):
            raise BadRegister(f"{code} isn't a code")
        if code in rows:
            raise BadRegister(f"{code} is listed twice")
        if "/" in code:
            sign, is_complete = door, door and not (path or junction or heading)
        else:
            sign = Branch(path, junction, heading)
            is_complete = not door and path and junction and heading in ("up", "down")
        if not is_complete or status not in ("active", "retired"):
            raise BadRegister(f"the row for {code} is malformed")
        if door and status == "active":
            if door in coded_doors:
                raise BadRegister(f"{door} has two codes")
            coded_doors.add(door)
        rows[code] = (status == "active", sign)
    return rows


class Reader:
    def __init__(self, map_text, register_text):
        self.map = PathMap(map_text)
        rows = _read_rows(register_text)
        self.signs = {code: sign for code, (is_active, sign) in rows.items() if is_active}
        self.retired = rows.keys() - self.signs.keys()

        # A route is shorter than the codes on it, so it's read before them.
        self.problems = {}
        for code in sorted(self.signs, key=len):
            route, _ = _split_last(code)
            if "-" in route and route not in self.signs:
                raise BadRegister(f"{code} is on {route}, which isn't an active branch")
            self.problems[code] = self.problems.get(route) or self._last_step_problem(code)

    def directions(self, code):
        """Returns the steps of the walk that a code describes, as sentences."""
        if code in self.retired:
            raise NoDirections(f"{code} is retired")
        if code not in self.signs:
            raise NoDirections(f"{code} isn't in the register")
        if self.problems[code]:
            raise NoDirections(f"{code} is misleading: {self.problems[code]}")

        steps = []
        while code in self.signs:
            route, label = _split_last(code)
            sign, metres = self.signs[code], self._distance(code)
            walk = f"Walk {metres.normalize():f} m, then" if metres else "There,"
            if isinstance(sign, Branch):
                steps.append(f"{walk} take branch {label}, {sign.path}.")
            else:
                steps.append(f"{walk} find door {label}, {sign}.")
            code = route
        steps.append(f"Start at entrance {code}, at {self.map.entrances[code]}.")
        return steps[::-1]

    def _last_step_problem(self, code):
        """Says what's wrong with a code's last step, given that the steps before it work."""
        sign = self.signs[code]
        if self._distance(code) is None:
            place = sign.junction if isinstance(sign, Branch) else sign
            return f"the route doesn't pass {place}"
        if isinstance(sign, Branch):
            if sign.path in self.map.closed:
                return f"{sign.path} is closed"
            if sign.junction not in self.map.junctions.get(sign.path, {}):
                return f"{sign.path} doesn't meet {sign.junction}"
        return None

    def _distance(self, code):
        """Returns how far a sign is from the last turn, or None if the route doesn't pass it."""
        route, _ = _split_last(code)
        sign = self.signs[code]
        if route not in self.signs:
            return 0 if self.map.entrances.get(route) == sign.junction else None

        branch = self.signs[route]
        junctions = self.map.junctions[branch.path]
        if isinstance(sign, Branch):
            position = junctions.get(sign.junction)
        else:
            door = self.map.doors.get(sign)
            position = door["at"] if door and door["path"] == branch.path else None
        if position is None:
            return None
        ahead = (position - junctions[branch.junction]) * (1 if branch.heading == "up" else -1)
        return ahead if ahead >= 0 else None
