#!/usr/bin/env python3
"""Starts the built server on the data that two earlier builds saved."""
import shutil
from pathlib import Path

from client import refusal_of, running_server, signed_in
from surveys import listed_surveys

TOTALS = ["finished", "answering", "timed_out", "turned_away", "screened_out"]

# The build from before there were conditions sent these.
OLD_COUNTS = [[13, 1], [22, 1], [31, 1], [40, 1], [41, 1], [50, 1]]
OLD_SHEET = (
    "\ufeffHow old are you?,Where do you live?,How many cups do you drink on a typical day?,"
    "Where do you buy your coffee?,What matters most when you choose?\r\n"
    '"\'55+","South","One","Supermarket; Café","Taste"\r\n'
)


def start_from(archive):
    shutil.rmtree("data", ignore_errors=True)
    shutil.unpack_archive(Path(__file__).with_name(archive))


def totals(survey):
    progress = survey.progress()
    return [progress[name] for name in TOTALS]


def use_up_holds(survey, person):
    for count in range(4):
        person.call("taking/leave", id=survey.id)
        if refusal := refusal_of(survey.screen, person, [11, 20]):
            assert "no tries left" in refusal
            return count
        assert "holding" in person.call("taking/sitting", id=survey.id)["stage"]


def check_data_before_hold_counts():
    """The build at commit 84c5f04 saved this, in the layout of saved/0002.

    It has two published examples. In the newer, Gus's hold has expired, and Hal was turned away for
    Under 18. In the older, Jo has finished, and Ivy began a hold and answered one question."""
    start_from("data_before_hold_counts.zip")
    with running_server():
        admin, gus, hal, ivy = map(signed_in, ["admin", "gus", "hal", "ivy"])
        newer, older = listed_surveys(admin)
        assert totals(newer) == [0, 0, 1, 1, 0]
        assert not hal.call("taking/retry", id=newer.id)
        assert totals(newer) == [0, 0, 1, 0, 1]
        assert use_up_holds(newer, gus) == 2

    with running_server():
        assert use_up_holds(newer, gus) == 0
        assert older.tally()["base"] == 1
        assert older.picks_of(ivy) == [11, 22, 31]
        assert use_up_holds(older, ivy) == 2


def check_data_before_conditions():
    """The build at commit f59189b saved this, in the layout of saved/0003.

    It has the published example. Jo has finished, and Kit began a hold and answered None."""
    start_from("data_before_conditions.zip")
    with running_server():
        admin, kit = signed_in("admin"), signed_in("kit")
        [survey] = listed_surveys(admin)
        tally = survey.tally()
        assert (tally["base"], tally["counts"]) == (1, OLD_COUNTS)
        assert list(tally["asked"].values()) == [1] * 5
        assert survey.download().read().decode() == OLD_SHEET

        assert kit.call("taking/retry", id=survey.id)  # The saved hold has run out by now.
        assert survey.picks_of(kit) == [11, 20, 30]
        for prompt, pick in [("Where do you buy", 40), ("What matters most", 50)]:
            assert prompt in refusal_of(survey.finish, kit, survey.picks_of(kit))
            kit.call("taking/answer", id=survey.id, question_id=f"example-{pick}", picks=[pick])
        survey.finish(kit, survey.picks_of(kit))


check_data_before_hold_counts()
check_data_before_conditions()
