#!/usr/bin/env python3
"""Combines 100 fully approved applications whose texts are costly to compare.

Only the built server has a limit on a request's CPU time.
"""
import json
import os
import secrets
import subprocess
import time
import urllib.error
import urllib.request

ADMIN = secrets.token_hex(16)
DOCUMENTS = "passport national_id driving_license work_permit registration insurance".split()


def call(token, method, path, body=None):
    request = urllib.request.Request(
        os.environ["URL"] + path,
        method=method,
        data=None if body is None else json.dumps(body, ensure_ascii=False).encode(),
        headers={"authorization": f"Bearer {token}", "content-type": "application/json"},
    )
    return json.loads(urllib.request.urlopen(request, timeout=60).read() or "null")


def wait_until_up():
    for _ in range(600):
        try:
            return call(ADMIN, "GET", "/checks")
        except urllib.error.URLError:
            time.sleep(0.1)
    raise AssertionError("the server didn't start")


def hire(role):
    account = call(ADMIN, "POST", "/accounts", {"name": role, "role": role})
    return call(ADMIN, "POST", f"/accounts/{account['id']}/token")["token"]


def facts_with(text):
    return {
        "name": text,
        "birth_date": "1990-05-17",
        "city": "porto",
        "phone": "+351910000001",
        "address": text,
        "vehicle": {"kind": "van", "number": "V1"},
        **{document: {"issuer": text, "number": "N1"} for document in DOCUMENTS},
    }


def combine(clerk, reviewer, texts):
    checks = [each["check"] for each in call(clerk, "GET", "/checks")]

    def apply(text):
        id = call(clerk, "POST", "/applications", {"center": "north", "facts": facts_with(text)})["id"]
        for check in checks:
            call(reviewer, "POST", f"/applications/{id}/approvals", {"check": check, "version": 1})
        return id

    first, *others = map(apply, texts)
    path = f"/applications/{first}"
    for version, other in enumerate(others, 1):
        merge = {"version": version, "other": other, "other_version": 1}
        assert call(clerk, "POST", f"{path}/merge", merge)["kept"] == checks

    applicant = call(clerk, "POST", f"{path}/token")["token"]
    for _ in range(10):
        assert len(call(clerk, "GET", path)["sources"]) == 100
        assert call(applicant, "GET", "/checklist")["checklist"]["passed"] == checks

    correction = {"version": 100, "applied_on": "2020-01-01"}
    assert call(clerk, "PUT", f"{path}/applied_on", correction)["version"] == 101
    assert call(clerk, "PATCH", f"{path}/facts", {"phone": None})["reopened"] == ["phone"]
    call(reviewer, "POST", f"{path}/rejections", {"check": "passport", "reason": "Forged"})
    assert call(clerk, "GET", path)["checklist"]["status"] == "rejected"


def run():
    clerk, reviewer = hire("clerk"), hire("reviewer")
    call(ADMIN, "PUT", "/centers/north", {"name": "North"})
    call(ADMIN, "PUT", "/cities/porto", {"name": "Porto", "requirements": []})
    for words in ["서울특별시 지방경찰청장 ", "\U0001d160"]:
        combine(clerk, reviewer, [(words * 200)[:200]] * 100)


with open("server.log", "w") as log:
    settings = {**os.environ, "ADMIN_TOKEN": ADMIN}
    server = subprocess.Popen([os.environ["PROGRAM"]], env=settings, stderr=log)
    try:
        wait_until_up()
        run()
    except Exception:
        print(open("server.log").read()[-2000:])
        raise
    finally:
        server.terminate()
        server.wait()
