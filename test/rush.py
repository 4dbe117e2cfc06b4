#!/usr/bin/env python3
"""Gives the built server a survey with all the questions and quotas that it allows, has a crowd rush
for its few places on real cores, and checks that the figures outlast a kill."""
from concurrent.futures import ThreadPoolExecutor

from client import joined, running_server, signed_in_admin
from surveys import CHOICES, QUESTIONS, longest_draft

CROWD, PLACES, SCREENING = 8, 3, 5


def publish_largest_survey(admin):
    draft = longest_draft(
        admin, title="é" * 100, introduction="é" * 1000, prompt="é" * 300, label=lambda i: f"{i:é<100}",
        kind=lambda number: "screening" if number < SCREENING else "multiple",
    )
    for question in draft.design()["questions"][:SCREENING]:
        admin.call("quotas/split", survey_id=draft.id, question_id=question["id"], cap=PLACES)
    return draft.publish()


def take(survey, person):
    everything = list(range(QUESTIONS * CHOICES))
    first_choices = everything[: SCREENING * CHOICES : CHOICES]
    if not survey.screen(person, first_choices):
        return False
    survey.answer_all_questions(person, everything)
    survey.finish(person, first_choices + everything[SCREENING * CHOICES :])
    return True


def main():
    with running_server():
        survey = publish_largest_survey(signed_in_admin())
        crowd = [joined(f"person{i}") for i in range(CROWD)]
        with ThreadPoolExecutor(CROWD) as pool:
            assert sum(pool.map(lambda person: take(survey, person), crowd)) == PLACES

    with running_server():
        progress = survey.progress()
        assert (progress["finished"], progress["turned_away"]) == (PLACES, CROWD - PLACES)
        open_places = [fill["open"] for fill in progress["fills"]]
        assert open_places == ([0] + [PLACES] * (CHOICES - 1)) * SCREENING
        assert survey.tally()["base"] == PLACES


main()
