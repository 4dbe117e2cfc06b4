#!/usr/bin/env python3
"""Downloads a spreadsheet of over 150 MB from the built server. README.md says how to run it."""
import csv
import io
import os
import sys
import urllib.error
from concurrent.futures import ThreadPoolExecutor
from pathlib import Path

sys.path.append(str(Path(__file__).resolve().parents[1] / "test"))
from client import joined, running_server, signed_in_admin

CROWD, QUESTIONS, CHOICES = 400, 50, 20
LABELS = [chr(ord("a") + i) + "🍵" * 99 for i in range(CHOICES)]


def publish_long_survey(admin):
    id = admin.call("surveys/create", details=dict(title="Tea"))
    for number in range(QUESTIONS):
        choices = [dict(id=number * CHOICES + i, label=label) for i, label in enumerate(LABELS)]
        kind = "multiple" if number > 0 else "screening"
        admin.call("questions/add", survey_id=id, wording=dict(prompt="Which?", kind=kind, choices=choices))
    design = admin.call("surveys/design", id=id)
    admin.call("surveys/publish", seen=design)
    return design


def tick_everything(person, design):
    assert person.call("taking/screen", id=design["id"], picks=[0])
    for question in design["questions"][1:]:
        picks = [choice["id"] for choice in question["choices"]]
        person.call("taking/answer", id=design["id"], question_id=question["id"], picks=picks)
    person.call("taking/finish", id=design["id"], shown=[0, *range(CHOICES, QUESTIONS * CHOICES)])


def start_download(person, url):
    try:
        return person.browser.open(url, timeout=60)
    except urllib.error.HTTPError as refusal:
        return refusal


def check_sheet(reply):
    assert reply.headers["Content-Type"] == "text/csv; charset=utf-8"
    assert reply.headers.get_filename() == "results.csv"
    assert reply.read(3) == "\ufeff".encode()
    rows = csv.reader(io.TextIOWrapper(reply, "utf-8", newline=""))
    assert next(rows) == ["Which?"] * QUESTIONS
    expected = [LABELS[0]] + ["; ".join(LABELS)] * (QUESTIONS - 1)
    assert [row == expected for row in rows] == [True] * CROWD


def main():
    with running_server():
        admin = signed_in_admin()
        design = publish_long_survey(admin)
        crowd = [joined(f"person{i}") for i in range(CROWD)]
        with ThreadPoolExecutor(8) as pool:
            list(pool.map(lambda person: tick_everything(person, design), crowd))

        url = f"{os.environ['URL']}/surveys/{design['id']}/results.csv"
        replies = [start_download(admin, url) for _ in range(5)]
        assert [reply.status for reply in replies] == [200, 200, 200, 200, 429]
        check_sheet(replies[0])


main()
