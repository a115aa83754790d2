"""Runs the built program for a script, and calls it as the manager."""
import contextlib
import datetime
import fractions
import json
import os
import secrets
import subprocess
import time
import urllib.error
import urllib.request

TOKEN = secrets.token_hex(16)

# It's about noon in this zone, so the day can't change while a script runs.
NOW = datetime.datetime.now(datetime.timezone.utc)
ZONE = f"Etc/GMT{NOW.hour - 12:+d}"


def day(offset):
    return str(NOW.date() + datetime.timedelta(days=offset))


def call(method, path, body=None):
    """Returns the reply's JSON with exact numbers, and fails unless its status is 2xx."""
    request = urllib.request.Request(
        os.environ["URL"] + path,
        method=method,
        data=None if body is None else json.dumps(body, default=float).encode(),
        headers={"authorization": f"Bearer {TOKEN}", "content-type": "application/json"},
    )
    with urllib.request.urlopen(request, timeout=60) as reply:
        return json.loads(reply.read() or "null", parse_float=fractions.Fraction)


def timed(method, path, body=None):
    start = time.monotonic()
    reply = call(method, path, body)
    print(f"{time.monotonic() - start:.2f} s for {method} {path}")
    return reply


def refusal(method, path, body=None):
    try:
        call(method, path, body)
    except urllib.error.HTTPError as error:
        return json.load(error)["code"]
    raise AssertionError(f"{method} {path} wasn't refused")


@contextlib.contextmanager
def running():
    settings = {**os.environ, "ADMIN_TOKEN": TOKEN, "BARN_ZONE": ZONE}
    server = subprocess.Popen([os.environ["PROGRAM"]], env=settings)
    try:
        for _ in range(300):
            with contextlib.suppress(OSError):
                call("GET", "/groups")
                break
            time.sleep(0.1)
        yield
    finally:
        server.terminate()
        server.wait()
