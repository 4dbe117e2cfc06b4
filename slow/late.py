#!/usr/bin/env python3
"""Has a crowd run out of time in a survey with all the questions, conditions and quotas that it allows,
and then rush for its few places with "Finish now", twice each. The shortest hold takes a minute."""
import sys
import time
import urllib.error
from concurrent.futures import ThreadPoolExecutor
from pathlib import Path

sys.path.append(str(Path(__file__).resolve().parents[1] / "test"))
from client import joined, running_server, signed_in_admin

CROWD, PLACES = 8, 3
QUESTIONS, CHOICES, QUOTAS = 50, 20, 100
MAIN_PICKS = list(range(CHOICES, QUESTIONS * CHOICES))


def publish_largest_survey(admin):
    id = admin.call("surveys/create", details=dict(title="Tea", hold_minutes=1))
    for number in range(QUESTIONS):
        choices = [dict(id=number * CHOICES + i, label=f"{i:é<100}") for i in range(CHOICES)]
        kind = "multiple" if number > 0 else "screening"
        wording = dict(prompt="é" * 300, kind=kind, choices=choices, condition=list(range(number * CHOICES)))
        admin.call("questions/add", survey_id=id, wording=wording)
    for _ in range(QUOTAS):
        admin.call("quotas/add", survey_id=id, terms=dict(name="All", cap=CROWD, choice_ids=list(range(CHOICES))))
    design = admin.call("surveys/design", id=id)
    admin.call("surveys/publish", seen=design)
    return design


def answer_everything(person, design):
    assert person.call("taking/screen", id=design["id"], picks=[0])
    for question in design["questions"][1:]:
        person.call("taking/answer", id=design["id"], question_id=question["id"], picks=MAIN_PICKS)


def lower_last_cap(admin, design):
    quota = design["quotas"][-1]
    terms = {name: quota[name] for name in ["name", "cap", "choice_ids"]}
    change = dict(was=terms, now=terms | dict(cap=PLACES))
    admin.call("quotas/update", survey_id=design["id"], quota_id=quota["id"], change=change)


def finish_now(person, id):
    """Returns why it was refused, if it was."""
    try:
        person.call("taking/finish_now", id=id)
    except urllib.error.HTTPError as refusal:
        return refusal.read().decode()


def main():
    with running_server():
        admin, crowd = signed_in_admin(), [joined(f"person{i}") for i in range(CROWD)]
        design = publish_largest_survey(admin)
        id = design["id"]
        for person in crowd:
            answer_everything(person, design)
        time.sleep(60)
        lower_last_cap(admin, design)
        assert all(person.call("taking/sitting", id=id)["may_finish_now"] for person in crowd)

        began = time.monotonic()
        with ThreadPoolExecutor(2 * CROWD) as pool:
            refusals = list(filter(None, pool.map(lambda person: finish_now(person, id), crowd * 2)))
        print(f"{2 * CROWD} presses took {time.monotonic() - began:.2f} s")
        assert len(refusals) == CROWD - PLACES and all("don't have a place" in it for it in refusals)

    with running_server():
        progress = admin.call("fieldwork/progress", id=id)
        assert (progress["finished"], progress["turned_away"]) == (PLACES, CROWD - PLACES)
        assert [fill["completed"] for fill in progress["fills"]] == [PLACES] * QUOTAS
        assert admin.call("results/tally", id=id)["counts"] == [[pick, PLACES] for pick in [0, *MAIN_PICKS]]


main()
