#!/usr/bin/env python3
"""Has 10,000 people hold 98 places each, all at once, and run out of time before anyone else asks for
one. Each way of needing those places is then tried first, on its own copy of the data."""
import os
import re
import shutil
import sys
import time
from concurrent.futures import ThreadPoolExecutor
from pathlib import Path

sys.path.append(str(Path(__file__).resolve().parents[1] / "test"))
from client import LOG, PASSWORD, Person, joined, running_server, signed_in, signed_in_admin
from surveys import example_draft, listed_surveys

CROWD, HOLD_MINUTES = 10_000, 6
YOUNG_SOUTHERNER, EVERYTHING = [11, 22], [31, 41, 50]


def join_crowd():
    """One address may only sign so many people up, so each has their own."""
    def join(i, code=None):
        crowd[i].call("account/join", name=f"p{i}", email=f"p{i}@example.com", password=PASSWORD, code=code)

    crowd = [Person(address=f"127.1.{i // 250}.{i % 250 + 1}") for i in range(CROWD)]
    with ThreadPoolExecutor(8) as pool, LOG.open() as log:
        for first in range(0, CROWD, 100):
            batch, mail, codes = range(first, first + 100), "", {}
            list(pool.map(join, batch))
            while len(codes) < len(batch):
                time.sleep(0.05)
                mail += log.read()
                codes = dict(re.findall(r"p(\d+)@example\.com.*?mail: +([\w-]+)\n", mail, re.S))
            list(pool.map(lambda i: join(i, codes[str(i)]), batch))
    return crowd


def publish_roomy_example(admin):
    draft = example_draft(admin)
    draft.set_time_limit(HOLD_MINUTES)
    for quota in draft.design()["quotas"]:
        if quota["name"] != "Minors":
            draft.set_cap(quota, 100_000)
    for i in range(94):
        draft.add_quota(f"All {i}", 100_000, [])
    return draft.publish()


def let_crowd_run_out():
    with running_server():
        admin, crowd = signed_in_admin(), join_crowd()
        survey = publish_roomy_example(admin)
        joined("newcomer")
        with ThreadPoolExecutor(8) as pool:
            assert all(pool.map(lambda person: survey.screen(person, YOUNG_SOUTHERNER), crowd))
        survey.answer_all_questions(crowd[-1], EVERYTHING)
        assert survey.progress()["answering"] == CROWD
        time.sleep(HOLD_MINUTES * 60)


def check_figures(survey):
    progress = survey.progress()
    assert [progress["fills"][0][name] for name in ["completed", "held", "open"]] == [1, 2, 47]
    assert progress["timed_out"] == CROWD - 2


def take_steps(first):
    with running_server():
        admin, newcomer, returner, finisher = map(signed_in, ["admin", "newcomer", f"p{CROWD - 2}", f"p{CROWD - 1}"])
        [survey] = listed_surveys(admin)
        whole_sample = survey.design()["quotas"][0]
        steps = [
            ("screening", lambda: survey.screen(newcomer, YOUNG_SOUTHERNER)),
            ("a new place", lambda: returner.call("taking/retry", id=survey.id)),
            ("Finish now", lambda: finisher.call("taking/finish_now", id=survey.id)),
            ("a lower cap", lambda: survey.set_cap(whole_sample, 50)),
        ]
        for name, step in steps[first:] + steps[:first]:
            began = time.monotonic()
            step()
            print(f"{name} took {time.monotonic() - began:.2f} s")
        check_figures(survey)

    with running_server():
        check_figures(survey)


def main():
    let_crowd_run_out()
    os.rename("data", "ran_out")
    for first in range(4):
        shutil.copytree("ran_out", "data")
        take_steps(first)
        shutil.rmtree("data")


main()
