"""Starts the built server and calls it, for the scripts beside this."""
import http.client
import http.cookiejar
import json
import os
import re
import subprocess
import time
import urllib.error
import urllib.request
import uuid
from contextlib import contextmanager
from pathlib import Path

PASSWORD = "a-long-password"
LOG = Path("server.log")


def wait_for_log(pattern):
    for _ in range(600):
        if found := re.search(pattern, LOG.read_text(), re.S):
            return found
        time.sleep(0.05)
    raise TimeoutError(f"the server never logged {pattern}:\n{LOG.read_text()[-2000:]}")


@contextmanager
def running_server():
    settings = dict(DATA="data", SMTP="log", ADMIN_EMAIL="admin@example.com", ADMIN_PASSWORD=PASSWORD)
    with LOG.open("w") as log:
        server = subprocess.Popen([os.environ["PROGRAM"]], env=os.environ | settings, stdout=log, stderr=log)
    try:
        wait_for_log("listening on")
        yield
    finally:
        server.kill()
        server.wait()


class From(urllib.request.HTTPHandler):
    """Connects from one of the loopback addresses."""

    def __init__(self, address):
        super().__init__()
        self.address = address

    def http_open(self, request):
        return self.do_open(http.client.HTTPConnection, request, source_address=(self.address, 0))


class Person:
    def __init__(self, address="127.0.0.1"):
        self.cookies = http.cookiejar.CookieJar()
        self.browser = urllib.request.build_opener(
            urllib.request.ProxyHandler({}), urllib.request.HTTPCookieProcessor(self.cookies), From(address)
        )

    def call(self, export, **arguments):
        headers = {"Content-Type": "application/json", "Idempotency-Key": str(uuid.uuid4())}
        url = f"{os.environ['URL']}/_calls/{export}"
        body = json.dumps(arguments, ensure_ascii=False, separators=(",", ":")).encode()  # as the page does
        request = urllib.request.Request(url, body, headers)
        return json.load(self.browser.open(request, timeout=60))


def refusal_of(call, *arguments, **named):
    """Makes the call, and returns the server's reply if it was refused, or else None."""
    try:
        call(*arguments, **named)
    except urllib.error.HTTPError as refusal:
        return refusal.read().decode()


def joined(name):
    person, details = Person(), dict(name=name, email=f"{name}@example.com", password=PASSWORD)
    person.call("account/join", **details)
    code = wait_for_log(rf"{name}@example\.com.*?mail: +([\w-]+)\n")[1]
    person.call("account/join", code=code, **details)
    return person


def signed_in(name):
    person = Person()
    person.call("account/sign_in", email=f"{name}@example.com", password=PASSWORD)
    return person


def signed_in_admin():
    return signed_in("admin")
