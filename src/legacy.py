"""The Python side of legacy.stet."""
import door_register
from stet import NoDirections, Reading


def read_codes(map_text, register_text):
    reader = door_register.Reader(map_text, register_text)
    readings = dict.fromkeys(reader.retired, Reading.retired)
    for code, problem in reader.problems.items():
        readings[code] = Reading.works if problem is None else Reading.misleading
    return readings


def directions(map_text, register_text, code):
    try:
        return door_register.Reader(map_text, register_text).directions(code)
    except door_register.NoDirections as reason:
        raise NoDirections(str(reason))


def write_register(map_text):
    return door_register.write_register(map_text)
