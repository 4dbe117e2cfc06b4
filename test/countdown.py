#!/usr/bin/env python3
"""Reads the countdown on devices whose clocks are wrong, and compares it with the server's deadline."""
import random
import re
import time
from concurrent.futures import ThreadPoolExecutor
from contextlib import ExitStack

from chromium import open_tab
from client import joined, running_server, signed_in_admin
from surveys import example_draft

HOLD_SECONDS = 120

# `skew` is how many seconds fast the device's clock is, and `asleep` how many its stopwatch has missed.
WRONG_CLOCK = """
    window.skew = %d, window.asleep = 0;
    const stopwatch = performance.now.bind(performance);
    performance.now = () => stopwatch() - asleep * 1000;
    const TrueDate = Date;
    window.Date = class extends TrueDate {
        constructor(...parts) { parts.length ? super(...parts) : super(Date.now()) }
        static now() { return TrueDate.now() + skew * 1000 }
    };"""


class Device:
    def __init__(self, tab, person, survey, skew):
        self.tab = tab
        tab.send("Page.addScriptToEvaluateOnNewDocument", source=WRONG_CLOCK % skew)
        tab.visit(person, f"/take/{survey.id}")
        tab.wait_for("Continue")
        assert survey.screen(person, [11, 20])
        self.began = time.monotonic()
        tab.wait_for("held for")

    def seconds_held(self):
        return time.monotonic() - self.began

    def check_until(self, second, needs_figure=False):
        """Any figure that's shown has to be within three seconds of the truth."""
        while True:
            most = HOLD_SECONDS - self.seconds_held()
            text = self.tab.text()
            least = HOLD_SECONDS - self.seconds_held()
            if figure := re.search(r"Your place is held for (\d+):(\d+)", text):
                shown = int(figure[1]) * 60 + int(figure[2])
                assert least - 3 <= shown <= most + 3, f"it said {figure[0]}, with {least:.0f} s left"
            else:
                assert "Your place is held" in text and not needs_figure, text
            if self.seconds_held() >= second:
                return
            time.sleep(0.25)

    def go_back_offline(self):
        self.tab.click("Quorum")
        self.tab.wait_for("Place held")
        self.tab.set_network(offline=True)
        self.tab.run("history.back()")
        self.tab.wait_for("Your place is held")

    def set_clock(self, skew):
        self.tab.run(f"skew = {skew}")

    def sleep(self, seconds, stops_clock):
        self.tab.send("Debugger.enable")
        self.tab.send("Debugger.pause")
        time.sleep(seconds)
        self.tab.run(f"asleep += {seconds}; skew -= {seconds if stops_clock else 0}")
        self.tab.send("Debugger.disable")


def go_back_and_correct_clock(device):
    device.go_back_offline()
    device.check_until(15)
    device.tab.set_network()
    device.check_until(30)
    device.check_until(30, needs_figure=True)
    device.set_clock(0)
    device.check_until(45)
    device.check_until(50, needs_figure=True)


MISHAPS = [
    lambda device: device.set_clock(3_600),
    lambda device: device.set_clock(-10),
    lambda device: device.sleep(6, stops_clock=False),
    lambda device: device.sleep(6, stops_clock=True),
    lambda device: device.tab.set_network(offline=True),
    lambda device: device.tab.set_network(latency=8_000),
]


def suffer(mishaps):
    def history(device):
        for mishap in mishaps:
            mishap(device)
            time.sleep(2)
        device.tab.set_network()
        time.sleep(15)
        device.check_until(device.seconds_held() + 3, needs_figure=True)

    return history


def main():
    cases = [(-300, go_back_and_correct_clock), (300, go_back_and_correct_clock)]
    draw = random.Random(1)
    for last in MISHAPS:
        cases.append((draw.choice([-300, 0, 300]), suffer(draw.choices(MISHAPS, k=2) + [last])))
    with running_server(), ExitStack() as tabs, ThreadPoolExecutor(len(cases)) as pool:
        survey = example_draft(signed_in_admin())
        survey.set_time_limit(HOLD_SECONDS // 60)
        survey.publish()
        plays = []
        # The browsers start in turn. Starting all at once starves the scripts that run beside this one.
        for number, (skew, history) in enumerate(cases):
            device = Device(tabs.enter_context(open_tab()), joined(f"person{number}"), survey, skew)
            plays.append(pool.submit(history, device))
        for play in plays:
            play.result()


main()
