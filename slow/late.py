#!/usr/bin/env python3
"""Has a crowd run out of time in a survey with all the questions, conditions and quotas that it allows,
and then rush for its few places with "Finish now", twice each. The shortest hold takes a minute."""
import sys
import time
from concurrent.futures import ThreadPoolExecutor
from pathlib import Path

sys.path.append(str(Path(__file__).resolve().parents[1] / "test"))
from client import joined, refusal_of, running_server, signed_in_admin
from surveys import CHOICES, QUESTIONS, QUOTAS, longest_draft

CROWD, PLACES = 8, 3
MAIN_PICKS = list(range(CHOICES, QUESTIONS * CHOICES))


def publish_largest_survey(admin):
    draft = longest_draft(
        admin, prompt="é" * 300, label=lambda i: f"{i:é<100}", condition=lambda number: list(range(number * CHOICES))
    )
    draft.set_time_limit(1)
    for _ in range(QUOTAS):
        draft.add_quota("All", CROWD, list(range(CHOICES)))
    return draft.publish()


def main():
    with running_server():
        admin, crowd = signed_in_admin(), [joined(f"person{i}") for i in range(CROWD)]
        survey = publish_largest_survey(admin)
        for person in crowd:
            assert survey.screen(person, [0])
            survey.answer_all_questions(person, MAIN_PICKS)
        time.sleep(60)
        survey.set_cap(survey.design()["quotas"][-1], PLACES)
        assert all(person.call("taking/sitting", id=survey.id)["may_finish_now"] for person in crowd)

        began = time.monotonic()
        with ThreadPoolExecutor(2 * CROWD) as pool:
            replies = pool.map(lambda person: refusal_of(person.call, "taking/finish_now", id=survey.id), crowd * 2)
            refusals = list(filter(None, replies))
        print(f"{2 * CROWD} presses took {time.monotonic() - began:.2f} s")
        assert len(refusals) == CROWD - PLACES and all("don't have a place" in it for it in refusals)

    with running_server():
        progress = survey.progress()
        assert (progress["finished"], progress["turned_away"]) == (PLACES, CROWD - PLACES)
        assert [fill["completed"] for fill in progress["fills"]] == [PLACES] * QUOTAS
        assert survey.tally()["counts"] == [[pick, PLACES] for pick in [0, *MAIN_PICKS]]


main()
