#!/usr/bin/env python3
"""Tests the old Python module by itself."""
import json
import unittest

from harness import SAMPLE
from door_register import BadRegister, NoDirections, Reader, write_register

MAP = (SAMPLE / "map.json").read_text()
REGISTER = (SAMPLE / "register.csv").read_text()


def changed_map(closed=None, **doors):
    fields = json.loads(MAP)
    fields["doors"].update({name: {"path": path, "at": at} for name, (path, at) in doors.items()})
    if closed:
        fields["paths"][closed]["closed"] = True
    return json.dumps(fields)


class WriterTests(unittest.TestCase):
    def test_numbers_the_sample(self):
        self.assertEqual(write_register(MAP), REGISTER)

    def test_a_new_door_renumbers_those_beyond_it(self):
        register = write_register(changed_map(Gathoni=("Market Lane", 15)))
        self.assertIn("KB-1/2,active,Gathoni,,,\nKB-1/3,active,Baraka,,,\n", register)

    def test_goes_around_a_closed_path(self):
        register = write_register(changed_map(closed="Market Lane"))
        self.assertIn("RW-1-1,active,,Pump Alley,mango tree,down\nRW-1-1/1,active,Chebet", register)
        self.assertNotIn("Amina", register)


def misleading(map_text):
    return {code: why for code, why in Reader(map_text, REGISTER).problems.items() if why}


class ReaderTests(unittest.TestCase):
    def test_reads_a_code_as_directions(self):
        self.assertEqual(Reader(MAP, REGISTER).directions("KB-1-1/1"), [
            "Start at entrance KB, at bus stop.",
            "There, take branch 1, Market Lane.",
            "Walk 40 m, then take branch 1, Pump Alley.",
            "Walk 12 m, then find door 1, Chebet.",
        ])

    def test_reads_a_suffix(self):
        reader = Reader(MAP, REGISTER.replace("KB-1/2,", "KB-1/1N,"))
        self.assertEqual(reader.directions("KB-1/1N")[-1], "Walk 22.5 m, then find door 1N, Baraka.")

    def test_a_closed_path_spoils_the_codes_through_it(self):
        self.assertEqual(misleading(MAP), {})
        why = "Pump Alley is closed"
        self.assertEqual(misleading(changed_map("Pump Alley")), {"KB-1-1": why, "KB-1-1/1": why})

    def test_a_door_behind_the_walker_is_not_passed(self):
        self.assertEqual(misleading(changed_map(Esther=("River Walk", 141))),
                         {"RW-1/1": "the route doesn't pass Esther"})

    def test_gives_no_directions_for_a_code_that_does_not_work(self):
        reader = Reader(changed_map("Pump Alley"), REGISTER + "KB-1/3,retired,Amina,,,\n")
        for code, why in [("KB-1/3", "retired"), ("KB-1/4", "isn't in"), ("KB-1-1/1", "closed")]:
            self.assertRaisesRegex(NoDirections, why, reader.directions, code)

    def test_refuses_a_bad_register(self):
        for row, why in [
            ("KB-1/1,active,Gathoni,,,", "twice"),
            ("KB-1/3,active,Amina,,,", "two codes"),
            ("KB-7/1,active,Gathoni,,,", "isn't an active branch"),
            ("KB-1/1A,active,Gathoni,,,", "isn't a code"),
            ("KB-2,active,,Market Lane,bus stop,left", "malformed"),
            ("KB-1/3,active,Gathoni", "columns"),
        ]:
            self.assertRaisesRegex(BadRegister, why, Reader, MAP, REGISTER + row)


unittest.main()
