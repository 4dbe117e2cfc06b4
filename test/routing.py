#!/usr/bin/env python3
"""Starts the built server on what the last build saved before there were conditions, and then gives
it the longest chain of them, and the largest ones.

unrouted_data.zip has the published example. Jo has finished, and Kit began a hold and answered None."""
import os
import shutil
import urllib.error
from pathlib import Path

from client import joined, running_server, signed_in

QUESTIONS, CHOICES = 50, 20

# The last build sent these.
OLD_COUNTS = [[13, 1], [22, 1], [31, 1], [40, 1], [41, 1], [50, 1]]
OLD_SHEET = (
    "\ufeffHow old are you?,Where do you live?,How many cups do you drink on a typical day?,"
    "Where do you buy your coffee?,What matters most when you choose?\r\n"
    '"\'55+","South","One","Supermarket; Café","Taste"\r\n'
)


def sheet(admin, id):
    return admin.browser.open(f"{os.environ['URL']}/surveys/{id}/results.csv").read().decode()


def saved_picks(person, id):
    return person.call("taking/sitting", id=id)["picks"]


def finish(person, id):
    """Returns why it was refused, if it was."""
    try:
        person.call("taking/finish", id=id, shown=saved_picks(person, id))
    except urllib.error.HTTPError as refusal:
        return refusal.read().decode()


def check_old_data(admin, kit):
    [id] = [survey["id"] for survey in admin.call("surveys/list")]
    tally = admin.call("results/tally", id=id)
    assert (tally["base"], tally["counts"]) == (1, OLD_COUNTS)
    assert list(tally["asked"].values()) == [1] * 5
    assert sheet(admin, id) == OLD_SHEET

    assert kit.call("taking/retry", id=id)  # The saved hold has run out by now.
    assert saved_picks(kit, id) == [11, 20, 30]
    for prompt, pick in [("Where do you buy", 40), ("What matters most", 50)]:
        assert prompt in finish(kit, id)
        kit.call("taking/answer", id=id, question_id=f"example-{pick}", picks=[pick])
    assert finish(kit, id) is None


def publish(admin, condition_for):
    id = admin.call("surveys/create", details=dict(title="Tea"))
    for number in range(QUESTIONS):
        choices = [dict(id=number * CHOICES + i, label=str(i)) for i in range(CHOICES)]
        kind, condition = ("multiple", condition_for(number)) if number > 0 else ("screening", [])
        admin.call("questions/add", survey_id=id, wording=dict(prompt="Which?", kind=kind, choices=choices, condition=condition))
    design = admin.call("surveys/design", id=id)
    admin.call("surveys/publish", seen=design)
    return id, design["questions"]


def check_chain(admin, hal, ida, condition_for, main_picks):
    """Both answer everything, and then Hal changes the answer that it all hangs on."""
    id, questions = publish(admin, condition_for)
    for person in [hal, ida]:
        assert person.call("taking/screen", id=id, picks=[0])
        for question in questions[1:]:
            person.call("taking/answer", id=id, question_id=question["id"], picks=main_picks)
        assert saved_picks(person, id) == [0, *main_picks]

    assert hal.call("taking/screen", id=id, picks=[1])
    assert saved_picks(hal, id) == [1]
    assert finish(hal, id) is None and finish(ida, id) is None
    assert list(admin.call("results/tally", id=id)["asked"].values()) == [2] + [1] * (QUESTIONS - 1)
    assert sheet(admin, id).splitlines()[2] == "1" + "," * (QUESTIONS - 1)


def main():
    shutil.unpack_archive(Path(__file__).with_name("unrouted_data.zip"))
    with running_server():
        admin, hal, ida = signed_in("admin"), joined("hal"), joined("ida")
        check_old_data(admin, signed_in("kit"))

        main_choices = list(range(CHOICES, QUESTIONS * CHOICES))
        check_chain(admin, hal, ida, lambda number: [(number - 1) * CHOICES], main_choices[::CHOICES])
        check_chain(admin, hal, ida, lambda number: [0, *range(CHOICES, number * CHOICES)], main_choices)


main()
