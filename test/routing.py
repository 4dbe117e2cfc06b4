#!/usr/bin/env python3
"""Gives the built server the longest chain of conditions, and then the largest ones."""
from client import joined, running_server, signed_in_admin
from surveys import CHOICES, QUESTIONS, longest_draft


def check_chain(admin, hal, ida, condition_for, main_picks):
    """Both answer everything, and then Hal changes the answer that it all hangs on."""
    survey = longest_draft(admin, condition=lambda number: condition_for(number) if number > 0 else []).publish()
    for person in [hal, ida]:
        assert survey.screen(person, [0])
        survey.answer_all_questions(person, main_picks)
        assert survey.picks_of(person) == [0, *main_picks]

    assert survey.screen(hal, [1])
    assert survey.picks_of(hal) == [1]
    for person in [hal, ida]:
        survey.finish(person, survey.picks_of(person))
    assert list(survey.tally()["asked"].values()) == [2] + [1] * (QUESTIONS - 1)
    assert survey.download().read().decode().splitlines()[2] == "1" + "," * (QUESTIONS - 1)


def main():
    with running_server():
        admin, hal, ida = signed_in_admin(), joined("hal"), joined("ida")
        main_choices = list(range(CHOICES, QUESTIONS * CHOICES))
        check_chain(admin, hal, ida, lambda number: [(number - 1) * CHOICES], main_choices[::CHOICES])
        check_chain(admin, hal, ida, lambda number: [0, *range(CHOICES, number * CHOICES)], main_choices)


main()
