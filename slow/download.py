#!/usr/bin/env python3
"""Downloads a spreadsheet of over 150 MB from the built server. README.md says how to run it."""
import csv
import io
import sys
import urllib.error
from concurrent.futures import ThreadPoolExecutor
from pathlib import Path

sys.path.append(str(Path(__file__).resolve().parents[1] / "test"))
from client import joined, running_server, signed_in_admin
from surveys import CHOICES, QUESTIONS, longest_draft

CROWD = 400
LABELS = [chr(ord("a") + i) + "🍵" * 99 for i in range(CHOICES)]
MAIN_PICKS = list(range(CHOICES, QUESTIONS * CHOICES))


def tick_everything(survey, person):
    assert survey.screen(person, [0])
    survey.answer_all_questions(person, MAIN_PICKS)
    survey.finish(person, [0, *MAIN_PICKS])


def start_download(survey):
    try:
        return survey.download()
    except urllib.error.HTTPError as refusal:
        return refusal


def check_sheet(reply):
    assert reply.headers["Content-Type"] == "text/csv; charset=utf-8"
    assert reply.headers.get_filename() == "results.csv"
    assert reply.read(3) == "\ufeff".encode()
    rows = csv.reader(io.TextIOWrapper(reply, "utf-8", newline=""))
    assert next(rows) == ["Which?"] * QUESTIONS
    expected = [LABELS[0]] + ["; ".join(LABELS)] * (QUESTIONS - 1)
    assert [row == expected for row in rows] == [True] * CROWD


def main():
    with running_server():
        survey = longest_draft(signed_in_admin(), label=lambda i: LABELS[i]).publish()
        crowd = [joined(f"person{i}") for i in range(CROWD)]
        with ThreadPoolExecutor(8) as pool:
            list(pool.map(lambda person: tick_everything(survey, person), crowd))

        replies = [start_download(survey) for _ in range(5)]
        assert [reply.status for reply in replies] == [200, 200, 200, 200, 429]
        check_sheet(replies[0])


main()
