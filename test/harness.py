"""Starts the built server and calls it, for the scripts here and in slow/.

This file has no #! line, so `stet test --scripts` doesn't run it as a test.
"""
import json
import os
import secrets
import subprocess
import time
import urllib.error
import urllib.request
from contextlib import contextmanager

ADMIN = secrets.token_hex(16)


def call(token, method, path, body=None, status=200):
    """Returns the reply's JSON, if it has that status."""
    request = urllib.request.Request(
        os.environ["URL"] + path,
        method=method,
        data=None if body is None else json.dumps(body, ensure_ascii=False).encode(),
        headers={"authorization": f"Bearer {token}", "content-type": "application/json"},
    )
    try:
        reply = urllib.request.urlopen(request, timeout=60)
    except urllib.error.HTTPError as refusal:
        reply = refusal
    text = reply.read()
    assert reply.status == status, (method, path, reply.status, text[:300])
    return json.loads(text) if text else None


def hire(role, name):
    """Returns the new account's token."""
    account = call(ADMIN, "POST", "/accounts", {"name": name, "role": role}, 201)
    return call(ADMIN, "POST", f"/accounts/{account['id']}/token", status=201)["token"]


def wait_until_up():
    for _ in range(600):
        try:
            return call(ADMIN, "GET", "/checks")
        except urllib.error.URLError:
            time.sleep(0.1)
    raise AssertionError("the server didn't start")


@contextmanager
def running_server():
    """Runs $PROGRAM until the block ends, and prints the end of its log if that fails."""
    with open("server.log", "w") as log:
        settings = {**os.environ, "ADMIN_TOKEN": ADMIN}
        server = subprocess.Popen([os.environ["PROGRAM"]], env=settings, stderr=log)
        try:
            wait_until_up()
            yield
        except Exception:
            print(open("server.log").read()[-2000:])
            raise
        finally:
            server.terminate()
            server.wait()
