#!/usr/bin/env python3
"""Combines 100 fully approved applications whose texts are costly to compare.

Only the built server has a limit on a request's CPU time.
"""
import json
import os
import random
import secrets
import subprocess
import time
import urllib.error
import urllib.request

ADMIN = secrets.token_hex(16)
DOCUMENTS = "passport national_id driving_license work_permit registration insurance".split()
rng = random.Random(1)


def call(token, method, path, body=None):
    request = urllib.request.Request(
        os.environ["URL"] + path,
        method=method,
        data=None if body is None else json.dumps(body, ensure_ascii=False).encode(),
        headers={"authorization": f"Bearer {token}", "content-type": "application/json"},
    )
    return json.loads(urllib.request.urlopen(request, timeout=60).read() or "null")


def wait_until_up():
    for _ in range(600):
        try:
            return call(ADMIN, "GET", "/checks")
        except urllib.error.URLError:
            time.sleep(0.1)
    raise AssertionError("the server didn't start")


def hire(role):
    account = call(ADMIN, "POST", "/accounts", {"name": role, "role": role})
    return call(ADMIN, "POST", f"/accounts/{account['id']}/token")["token"]


def facts_with(text):
    return {
        "name": text,
        "birth_date": "1990-05-17",
        "city": "porto",
        "phone": "+351910000001",
        "address": text,
        "vehicle": {"kind": "van", "number": "V1"},
        **{document: {"issuer": text, "number": "N1"} for document in DOCUMENTS},
    }


def combine(clerk, reviewer, spell):
    """`spell` returns the same text each time, as the next clerk types it."""
    checks = [each["check"] for each in call(clerk, "GET", "/checks")]

    def apply():
        form = {"center": "north", "facts": facts_with(spell())}
        id = call(clerk, "POST", "/applications", form)["id"]
        for check in checks:
            version = call(clerk, "PATCH", f"/applications/{id}/facts", facts_with(spell()))["version"]
            call(reviewer, "POST", f"/applications/{id}/approvals", {"check": check, "version": version})
        return {"other": id, "other_version": version}

    def seen():
        return {"version": call(clerk, "GET", path)["version"]}

    first, *others, spare = [apply() for _ in range(101)]
    path = f"/applications/{first['other']}"
    for page in ["/applications", "/applications?matches=open", f"{path}/duplicates"]:
        assert len(call(clerk, "GET", page)["items"]) == 100

    for other in others:
        assert call(clerk, "POST", f"{path}/merge", {**seen(), **other})["kept"] == checks

    history = call(clerk, "GET", f"{path}/approvals")["items"]
    assert len(history) == 100 and not any("reopened_at" in approval for approval in history)

    applicant = call(clerk, "POST", f"{path}/token")["token"]
    for _ in range(10):
        assert len(call(clerk, "GET", path)["sources"]) == 100
        assert call(applicant, "GET", "/checklist")["checklist"]["passed"] == checks

    correction = {**seen(), "applied_on": "2020-01-01"}
    assert call(clerk, "PUT", f"{path}/applied_on", correction)["applied_on"] == "2020-01-01"
    assert call(clerk, "PATCH", f"{path}/facts", {"phone": "+351910000002"})["reopened"] == ["phone"]
    call(reviewer, "POST", f"{path}/approvals", {**seen(), "check": "phone"})
    call(reviewer, "POST", f"{path}/rulings", {**seen(), **spare, "verdict": "same", "reason": "Met"})
    call(reviewer, "POST", f"{path}/rejections", {"check": "passport", "reason": "Forged"})
    assert call(clerk, "GET", path)["checklist"]["status"] == "rejected"


def respelled():
    """No character costs more to compare. Invisible ones vary it, so no two approvals are alike."""
    return "\U0001d162" * 197 + "".join(chr(rng.randrange(0xE0100, 0xE01F0)) for _ in range(3))


def run():
    clerk, reviewer = hire("clerk"), hire("reviewer")
    call(ADMIN, "PUT", "/centers/north", {"name": "North"})
    call(ADMIN, "PUT", "/cities/porto", {"name": "Porto", "requirements": []})

    # This comes first, so that it fills the first page of each list.
    combine(clerk, reviewer, respelled)
    for words in ["서울특별시 지방경찰청장 ", "\U0001d160"]:
        combine(clerk, reviewer, lambda: (words * 200)[:200])


with open("server.log", "w") as log:
    settings = {**os.environ, "ADMIN_TOKEN": ADMIN}
    server = subprocess.Popen([os.environ["PROGRAM"]], env=settings, stderr=log)
    try:
        wait_until_up()
        run()
    except Exception:
        print(open("server.log").read()[-2000:])
        raise
    finally:
        server.terminate()
        server.wait()
