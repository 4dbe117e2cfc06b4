"""Drives Chromium, for what a scene's browser can't do, such as have a wrong clock."""
import fcntl
import json
import os
import shutil
import subprocess
import tempfile
import time
from contextlib import contextmanager


class Tab:
    def __init__(self, commands, replies):
        self.commands, self.replies, self.unread, self.sent, self.session = commands, replies, b"", 0, {}
        target = self.send("Target.createTarget", url="about:blank")
        self.session = self.send("Target.attachToTarget", flatten=True, **target)
        self.send("Page.enable")
        self.send("Network.enable")

    def send(self, method, **params):
        self.sent += 1
        os.write(self.commands, json.dumps(dict(id=self.sent, method=method, params=params, **self.session)).encode() + b"\0")
        while True:
            while b"\0" not in self.unread:
                chunk = os.read(self.replies, 1 << 16)
                assert chunk, "Chromium has gone"
                self.unread += chunk
            text, self.unread = self.unread.split(b"\0", 1)
            if (reply := json.loads(text)).get("id") == self.sent:
                assert "error" not in reply, reply
                return reply["result"]

    def run(self, script):
        result = self.send("Runtime.evaluate", expression=script, returnByValue=True)
        assert "exceptionDetails" not in result, result
        return result["result"].get("value")

    def text(self):
        return self.run("document.body?.innerText ?? ''")

    def wait_for(self, words):
        deadline = time.monotonic() + 30
        while words not in self.text():
            assert time.monotonic() < deadline, f"the page never said {words}:\n{self.text()}"
            time.sleep(0.05)

    def visit(self, person, path):
        for cookie in person.cookies:
            self.send("Network.setCookie", name=cookie.name, value=cookie.value, url=os.environ["URL"])
        self.send("Page.navigate", url=os.environ["URL"] + path)

    def click(self, label):
        self.run(f"""[...document.querySelectorAll('a, button, label')]
            .find(it => (it.ariaLabel ?? it.innerText.trim()) == {json.dumps(label)}).click()""")

    def set_network(self, offline=False, latency=0):
        self.send("Network.emulateNetworkConditions", offline=offline, latency=latency, downloadThroughput=-1, uploadThroughput=-1)


@contextmanager
def open_tab():
    """Chromium reads its commands from descriptor 3, and replies on 4."""
    program = os.environ.get("CHROME_PATH") or shutil.which("chromium") or shutil.which("google-chrome")
    (their_input, commands), (replies, their_output) = os.pipe(), os.pipe()
    ends = [fcntl.fcntl(end, fcntl.F_DUPFD, 10) for end in (their_input, their_output)]
    with tempfile.TemporaryDirectory(ignore_cleanup_errors=True) as profile:
        browser = subprocess.Popen(
            ["bash", "-c", f'exec "$@" 3<&{ends[0]} 4>&{ends[1]}', "-", program, "--headless", "--no-sandbox",
             "--no-proxy-server", "--remote-debugging-pipe", f"--user-data-dir={profile}"],
            pass_fds=ends, stdout=subprocess.DEVNULL, stderr=subprocess.DEVNULL,
        )
        for end in [their_input, their_output, *ends]:
            os.close(end)
        try:
            yield Tab(commands, replies)
        finally:
            browser.terminate()
            browser.wait()
