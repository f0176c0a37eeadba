"""Starts the built server, and calls it as the page would."""
import contextlib
import json
import os
import re
import subprocess
import time
import urllib.request

PASSWORD = "a-password"
SLOWEST_SECONDS = 10


class Client:
    def __init__(self):
        self.opener = urllib.request.build_opener(
            urllib.request.HTTPCookieProcessor(), urllib.request.ProxyHandler({}))

    def call(self, export, **arguments):
        request = urllib.request.Request(
            f"{os.environ['URL']}/_calls/{export}",
            json.dumps(arguments).encode(),
            {"content-type": "application/json", "origin": os.environ["URL"]})
        with self.opener.open(request, timeout=30) as reply:
            return json.load(reply)

    def timed(self, export, **arguments):
        began = time.monotonic()
        result = self.call(export, **arguments)
        seconds = time.monotonic() - began
        print(f"{export}: {seconds:.3f} s")
        assert seconds < SLOWEST_SECONDS
        return result

    def answer(self, gig_id, answer):
        self.call("replies/send", seen=self.call("replies/my_question", gig_id=gig_id), answer=answer)


def signed_in(email):
    client = Client()
    client.call("account/sign_in", email=email, password=PASSWORD)
    return client


def logged(pattern, count=1):
    """Waits until the server's log has that many matches, and returns the last."""
    for _ in range(1000):
        with open("server.log") as log:
            found = re.findall(pattern, log.read())
        if len(found) >= count:
            return found[-1]
        time.sleep(0.02)
    raise TimeoutError(pattern)


@contextlib.contextmanager
def server():
    settings = {"SMTP": "log", "ADMIN_EMAIL": "leader@example.com", "ADMIN_PASSWORD": PASSWORD}
    with open("server.log", "w") as output:
        process = subprocess.Popen([os.environ["PROGRAM"]], env=os.environ | settings, stdout=output, stderr=output)
    try:
        logged(r"ready \d+")
        yield
    finally:
        process.terminate()
        process.wait()
