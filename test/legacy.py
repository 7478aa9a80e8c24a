#!/usr/bin/env python3
"""Tests the old Python module by itself."""
import json
import sys
import unittest
from pathlib import Path

PROJECT = Path(__file__).resolve().parent.parent
sys.dont_write_bytecode = True
sys.path.insert(0, str(PROJECT / "legacy"))

from door_register import write_register

MAP = (PROJECT / "sample/map.json").read_text()
REGISTER = (PROJECT / "sample/register.csv").read_text()


def changed_map(closed=None, **doors):
    fields = json.loads(MAP)
    fields["doors"].update({name: {"path": path, "at": at} for name, (path, at) in doors.items()})
    if closed:
        fields["paths"][closed]["closed"] = True
    return json.dumps(fields)


class WriterTests(unittest.TestCase):
    def test_numbers_the_sample(self):
        self.assertEqual(write_register(MAP), REGISTER)

    def test_a_new_door_renumbers_those_beyond_it(self):
        register = write_register(changed_map(Gathoni=("Market Lane", 15)))
        self.assertIn("KB-1/2,active,Gathoni,,,\nKB-1/3,active,Baraka,,,\n", register)

    def test_goes_around_a_closed_path(self):
        register = write_register(changed_map(closed="Market Lane"))
        self.assertIn("RW-1-1,active,,Pump Alley,mango tree,down\nRW-1-1/1,active,Chebet", register)
        self.assertNotIn("Amina", register)


unittest.main()
