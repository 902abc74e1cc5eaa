#!/usr/bin/env python3
"""Combines 100 fully approved applications whose texts are costly to compare.

Only the built server has a limit on a request's CPU time.
"""
import random

from harness import ADMIN, call, hire, running_server

DOCUMENTS = "passport national_id driving_license work_permit registration insurance".split()
rng = random.Random(1)


def facts_with(text):
    return {
        "name": text,
        "birth_date": "1990-05-17",
        "city": "porto",
        "phone": "+351910000001",
        "address": text,
        "vehicle": {"kind": "van", "number": "V1"},
        **{document: {"issuer": text, "number": "N1"} for document in DOCUMENTS},
    }


def combine(clerk, reviewer, spell):
    """`spell` returns the same text each time, as the next clerk types it."""
    checks = [each["check"] for each in call(clerk, "GET", "/checks")]

    def apply():
        form = {"center": "north", "facts": facts_with(spell())}
        id = call(clerk, "POST", "/applications", form, 201)["id"]
        for check in checks:
            version = call(clerk, "PATCH", f"/applications/{id}/facts", facts_with(spell()))["version"]
            approval = {"check": check, "version": version}
            call(reviewer, "POST", f"/applications/{id}/approvals", approval, 201)
        return {"other": id, "other_version": version}

    def seen():
        return {"version": call(clerk, "GET", path)["version"]}

    first, *others, spare = [apply() for _ in range(101)]
    path = f"/applications/{first['other']}"
    for page in ["/applications", "/applications?matches=open", f"{path}/duplicates"]:
        assert len(call(clerk, "GET", page)["items"]) == 100

    for other in others:
        assert call(clerk, "POST", f"{path}/merge", {**seen(), **other})["kept"] == checks

    history = call(clerk, "GET", f"{path}/approvals")["items"]
    assert len(history) == 100 and not any("reopened_at" in approval for approval in history)

    applicant = call(clerk, "POST", f"{path}/token", status=201)["token"]
    for _ in range(10):
        assert len(call(clerk, "GET", path)["sources"]) == 100
        assert call(applicant, "GET", "/checklist")["checklist"]["passed"] == checks

    correction = {**seen(), "applied_on": "2020-01-01"}
    assert call(clerk, "PUT", f"{path}/applied_on", correction)["applied_on"] == "2020-01-01"
    assert call(clerk, "PATCH", f"{path}/facts", {"phone": "+351910000002"})["reopened"] == ["phone"]
    call(reviewer, "POST", f"{path}/approvals", {**seen(), "check": "phone"}, 201)
    ruling = {**seen(), **spare, "verdict": "same", "reason": "Met"}
    call(reviewer, "POST", f"{path}/rulings", ruling, 201)
    call(reviewer, "POST", f"{path}/rejections", {"check": "passport", "reason": "Forged"}, 201)
    assert call(clerk, "GET", path)["checklist"]["status"] == "rejected"


def respelled():
    """No character costs more to compare. Invisible ones vary it, so no two approvals are alike."""
    return "\U0001d162" * 197 + "".join(chr(rng.randrange(0xE0100, 0xE01F0)) for _ in range(3))


def run():
    clerk, reviewer = hire("clerk", "Cleo"), hire("reviewer", "Rui")
    call(ADMIN, "PUT", "/centers/north", {"name": "North"}, 204)
    call(ADMIN, "PUT", "/cities/porto", {"name": "Porto", "requirements": []}, 204)

    # This comes first, so that it fills the first page of each list.
    combine(clerk, reviewer, respelled)
    for words in ["서울특별시 지방경찰청장 ", "\U0001d160"]:
        combine(clerk, reviewer, lambda: (words * 200)[:200])


with running_server():
    run()
