#!/usr/bin/env python3
"""Gives the built server a survey with all the questions and quotas that it allows, has a crowd rush
for its few places on real cores, and checks that the figures outlast a kill."""
from concurrent.futures import ThreadPoolExecutor

from client import joined, running_server, signed_in_admin

CROWD, PLACES = 8, 3
QUESTIONS, SCREENING, CHOICES = 50, 5, 20


def publish_largest_survey(admin):
    id = admin.call("surveys/create", details=dict(title="é" * 100, introduction="é" * 1000))
    for number in range(QUESTIONS):
        choices = [dict(id=number * CHOICES + i, label=f"{i:é<100}") for i in range(CHOICES)]
        kind = "screening" if number < SCREENING else "multiple"
        admin.call("questions/add", survey_id=id, wording=dict(prompt="é" * 300, kind=kind, choices=choices))
    questions = admin.call("surveys/design", id=id)["questions"]
    for question in questions[:SCREENING]:
        admin.call("quotas/split", survey_id=id, question_id=question["id"], cap=PLACES)
    admin.call("surveys/publish", seen=admin.call("surveys/design", id=id))
    return id, questions


def take(person, id, questions):
    first_choices = [question["choices"][0]["id"] for question in questions[:SCREENING]]
    if not person.call("taking/screen", id=id, picks=first_choices):
        return False
    everything = list(range(QUESTIONS * CHOICES))
    for question in questions[SCREENING:]:
        person.call("taking/answer", id=id, question_id=question["id"], picks=everything)
    person.call("taking/finish", id=id, shown=first_choices + everything[SCREENING * CHOICES :])
    return True


def main():
    with running_server():
        admin = signed_in_admin()
        id, questions = publish_largest_survey(admin)
        crowd = [joined(f"person{i}") for i in range(CROWD)]
        with ThreadPoolExecutor(CROWD) as pool:
            assert sum(pool.map(lambda person: take(person, id, questions), crowd)) == PLACES

    with running_server():
        progress = admin.call("fieldwork/progress", id=id)
        assert (progress["finished"], progress["turned_away"]) == (PLACES, CROWD - PLACES)
        open_places = [fill["open"] for fill in progress["fills"]]
        assert open_places == ([0] + [PLACES] * (CHOICES - 1)) * SCREENING
        assert admin.call("results/tally", id=id)["base"] == PLACES


main()
