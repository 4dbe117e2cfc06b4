#!/usr/bin/env python3
"""Starts the built server on what the last build saved before holds were counted.

old_data.zip has two published examples. In the newer, Gus's hold has expired, and Hal was turned away
for Under 18. In the older, Jo has finished, and Ivy began a hold and answered one question."""
import shutil
import urllib.error
from pathlib import Path

from client import running_server, signed_in

TOTALS = ["finished", "answering", "timed_out", "turned_away", "screened_out"]


def totals(admin, id):
    progress = admin.call("fieldwork/progress", id=id)
    return [progress[name] for name in TOTALS]


def use_up_holds(person, id):
    for count in range(4):
        person.call("taking/leave", id=id)
        try:
            assert person.call("taking/screen", id=id, picks=[11, 20])
        except urllib.error.HTTPError as refusal:
            assert b"no tries left" in refusal.read()
            return count


def main():
    shutil.unpack_archive(Path(__file__).with_name("old_data.zip"))
    with running_server():
        admin, gus, hal, ivy = map(signed_in, ["admin", "gus", "hal", "ivy"])
        newer, older = [survey["id"] for survey in admin.call("surveys/list")]
        assert totals(admin, newer) == [0, 0, 1, 1, 0]
        assert not hal.call("taking/retry", id=newer)
        assert totals(admin, newer) == [0, 0, 1, 0, 1]
        assert use_up_holds(gus, newer) == 2

    with running_server():
        assert use_up_holds(gus, newer) == 0
        assert admin.call("results/tally", id=older)["base"] == 1
        assert ivy.call("taking/sitting", id=older)["picks"] == [11, 22, 31]
        assert use_up_holds(ivy, older) == 2


main()
