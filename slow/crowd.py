#!/usr/bin/env python3
"""Has 10,000 people hold 98 places each, all at once, and run out of time before anyone else asks for
one. Each way of needing those places is then tried first, on its own copy of the data."""
import os
import re
import shutil
import sys
import time
from concurrent.futures import ThreadPoolExecutor
from pathlib import Path

sys.path.append(str(Path(__file__).resolve().parents[1] / "test"))
from client import LOG, PASSWORD, Person, joined, running_server, signed_in, signed_in_admin

CROWD, HOLD_MINUTES = 10_000, 6
YOUNG_SOUTHERNER, EVERYTHING = [11, 22], [31, 41, 50]


def join_crowd():
    """One address may only sign so many people up, so each has their own."""
    def join(i, code=None):
        crowd[i].call("account/join", name=f"p{i}", email=f"p{i}@example.com", password=PASSWORD, code=code)

    crowd = [Person(address=f"127.1.{i // 250}.{i % 250 + 1}") for i in range(CROWD)]
    with ThreadPoolExecutor(8) as pool, LOG.open() as log:
        for first in range(0, CROWD, 100):
            batch, mail, codes = range(first, first + 100), "", {}
            list(pool.map(join, batch))
            while len(codes) < len(batch):
                time.sleep(0.05)
                mail += log.read()
                codes = dict(re.findall(r"p(\d+)@example\.com.*?mail: +([\w-]+)\n", mail, re.S))
            list(pool.map(lambda i: join(i, codes[str(i)]), batch))
    return crowd


def set_cap(admin, id, quota, cap):
    terms = {name: quota[name] for name in ["name", "cap", "choice_ids"]}
    admin.call("quotas/update", survey_id=id, quota_id=quota["id"], change=dict(was=terms, now=terms | dict(cap=cap)))


def publish_roomy_example(admin):
    id = admin.call("surveys/create_example")
    design = admin.call("surveys/design", id=id)
    change = dict(was=design["details"], now=design["details"] | dict(hold_minutes=HOLD_MINUTES))
    admin.call("surveys/update", id=id, change=change)
    for quota in design["quotas"]:
        if quota["name"] != "Minors":
            set_cap(admin, id, quota, 100_000)
    for i in range(94):
        admin.call("quotas/add", survey_id=id, terms=dict(name=f"All {i}", cap=100_000, choice_ids=[]))
    design = admin.call("surveys/design", id=id)
    admin.call("surveys/publish", seen=design)
    return design


def let_crowd_run_out():
    with running_server():
        admin, crowd = signed_in_admin(), join_crowd()
        design = publish_roomy_example(admin)
        id = design["id"]
        joined("newcomer")
        with ThreadPoolExecutor(8) as pool:
            assert all(pool.map(lambda person: person.call("taking/screen", id=id, picks=YOUNG_SOUTHERNER), crowd))
        for question in design["questions"][2:]:
            crowd[-1].call("taking/answer", id=id, question_id=question["id"], picks=EVERYTHING)
        assert admin.call("fieldwork/progress", id=id)["answering"] == CROWD
        time.sleep(HOLD_MINUTES * 60)


def check_figures(admin, id):
    progress = admin.call("fieldwork/progress", id=id)
    assert [progress["fills"][0][name] for name in ["completed", "held", "open"]] == [1, 2, 47]
    assert progress["timed_out"] == CROWD - 2


def take_steps(first):
    with running_server():
        admin, newcomer, returner, finisher = map(signed_in, ["admin", "newcomer", f"p{CROWD - 2}", f"p{CROWD - 1}"])
        id = admin.call("surveys/list")[0]["id"]
        whole_sample = admin.call("surveys/design", id=id)["quotas"][0]
        steps = [
            ("screening", lambda: newcomer.call("taking/screen", id=id, picks=YOUNG_SOUTHERNER)),
            ("a new place", lambda: returner.call("taking/retry", id=id)),
            ("Finish now", lambda: finisher.call("taking/finish_now", id=id)),
            ("a lower cap", lambda: set_cap(admin, id, whole_sample, 50)),
        ]
        for name, step in steps[first:] + steps[:first]:
            began = time.monotonic()
            step()
            print(f"{name} took {time.monotonic() - began:.2f} s")
        check_figures(admin, id)

    with running_server():
        check_figures(admin, id)


def main():
    let_crowd_run_out()
    os.rename("data", "ran_out")
    for first in range(4):
        shutil.copytree("ran_out", "data")
        take_steps(first)
        shutil.rmtree("data")


main()
