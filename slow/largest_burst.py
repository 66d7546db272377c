#!/usr/bin/env python3
"""Sends the largest honest burst to the largest team, which can take a minute.

    stet build && PORT=8090 PROGRAM=tmp/main kit/bin/with-database slow/largest_burst.py

The database has to be empty.
"""
import pathlib
import sys

sys.path.insert(0, str(pathlib.Path(__file__).parent.parent / "test"))
from helpers.bulk import add_largest_team
from helpers.load import check_honest_burst
from helpers.servers import run


def the_largest_team_takes_in_a_burst():
    check_honest_burst(add_largest_team("huge", room=0)[0])


run([the_largest_team_takes_in_a_burst])
