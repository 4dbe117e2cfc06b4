#!/usr/bin/env python3
"""Gives the built server the largest survey that it allows, has a crowd rush for its few places on
real cores, and checks that the figures outlast a kill."""
import json
import os
import re
import subprocess
import time
import urllib.request
import uuid
from concurrent.futures import ThreadPoolExecutor
from contextlib import contextmanager
from pathlib import Path

CROWD, PLACES = 8, 3
QUESTIONS, SCREENING, CHOICES = 50, 5, 20
PASSWORD = "a-long-password"
LOG = Path("server.log")


def wait_for_log(pattern):
    for _ in range(600):
        if found := re.search(pattern, LOG.read_text(), re.S):
            return found
        time.sleep(0.05)
    raise TimeoutError(f"the server never logged {pattern}:\n{LOG.read_text()[-2000:]}")


@contextmanager
def running_server():
    settings = dict(DATA="data", SMTP="log", ADMIN_EMAIL="admin@example.com", ADMIN_PASSWORD=PASSWORD)
    with LOG.open("w") as log:
        server = subprocess.Popen([os.environ["PROGRAM"]], env=os.environ | settings, stdout=log, stderr=log)
    try:
        wait_for_log("listening on")
        yield
    finally:
        server.kill()
        server.wait()


class Person:
    def __init__(self):
        self.browser = urllib.request.build_opener(
            urllib.request.ProxyHandler({}), urllib.request.HTTPCookieProcessor()
        )

    def call(self, export, **arguments):
        headers = {"Content-Type": "application/json", "Idempotency-Key": str(uuid.uuid4())}
        url = f"{os.environ['URL']}/_calls/{export}"
        request = urllib.request.Request(url, json.dumps(arguments).encode(), headers)
        return json.load(self.browser.open(request, timeout=60))


def joined(name):
    person, details = Person(), dict(name=name, email=f"{name}@example.com", password=PASSWORD)
    person.call("account/join", **details)
    code = wait_for_log(rf"{name}@example\.com.*?mail: +([\w-]+)\n")[1]
    person.call("account/join", code=code, **details)
    return person


def publish_largest_survey(admin):
    id = admin.call("surveys/create", details=dict(title="é" * 100, introduction="é" * 1000))
    for number in range(QUESTIONS):
        choices = [dict(id=number * CHOICES + i, label=f"{i:é<100}") for i in range(CHOICES)]
        kind = "screening" if number < SCREENING else "multiple"
        admin.call("questions/add", survey_id=id, wording=dict(prompt="é" * 300, kind=kind, choices=choices))
    questions = admin.call("surveys/design", id=id)["questions"]
    for question in questions[:SCREENING]:
        admin.call("quotas/split", survey_id=id, question_id=question["id"], cap=PLACES)
    admin.call("surveys/publish", seen=admin.call("surveys/design", id=id))
    return id, questions


def take(person, id, questions):
    first_choices = [question["choices"][0]["id"] for question in questions[:SCREENING]]
    if not person.call("taking/screen", id=id, picks=first_choices):
        return False
    everything = list(range(QUESTIONS * CHOICES))
    for question in questions[SCREENING:]:
        person.call("taking/answer", id=id, question_id=question["id"], picks=everything)
    person.call("taking/finish", id=id)
    return True


def main():
    admin = Person()
    with running_server():
        admin.call("account/sign_in", email="admin@example.com", password=PASSWORD)
        id, questions = publish_largest_survey(admin)
        crowd = [joined(f"person{i}") for i in range(CROWD)]
        with ThreadPoolExecutor(CROWD) as pool:
            assert sum(pool.map(lambda person: take(person, id, questions), crowd)) == PLACES

    with running_server():
        progress = admin.call("fieldwork/progress", id=id)
        assert (progress["finished"], progress["turned_away"]) == (PLACES, CROWD - PLACES)
        open_places = [fill["open"] for fill in progress["fills"]]
        assert open_places == ([0] + [PLACES] * (CHOICES - 1)) * SCREENING
        assert admin.call("results/tally", id=id)["base"] == PLACES


main()
