#!/usr/bin/env python3
"""Runs the built server on the largest inputs that its limits allow, with four callers at once."""
import random
from concurrent.futures import ThreadPoolExecutor

from harness import ADMIN, call, hire, running_server

DOCUMENTS = "passport national_id driving_license work_permit registration insurance".split()
rng = random.Random(1)


def longest(characters):
    """Four bytes for each character, and too random to compress."""
    return "".join(chr(rng.randrange(0x20000, 0x2A000)) for _ in range(characters))


def add_cities(checks):
    # Every pair of checks is a requirement, so it takes all the checks but one to meet them.
    pairs = [[a, b] for a in checks for b in checks if a < b]
    needs = pairs + [checks] * (100 - len(pairs))
    city = {
        "name": longest(100),
        "requirements": [{"name": longest(100), "any_of": need} for need in needs],
    }
    for number in range(100):
        call(ADMIN, "PUT", f"/cities/city-{number}", city, 204)
    assert len(call(ADMIN, "GET", "/cities")["items"]) == 100


def run():
    clerk, reviewer = hire("clerk", longest(100)), hire("reviewer", longest(100))
    checks = [each["check"] for each in call(clerk, "GET", "/checks")]
    call(ADMIN, "PUT", "/centers/north", {"name": longest(100)}, 204)
    add_cities(checks)

    facts = {
        "name": longest(200),
        "birth_date": "1990-05-17",
        "city": "city-0",
        "phone": "+" + "9" * 15,
        "address": longest(200),
        "vehicle": {"kind": "van", "number": "V" * 40},
        **{document: {"issuer": longest(200), "number": "N" * 40} for document in DOCUMENTS},
    }

    def apply(number):
        form = {"center": "north", "applied_on": f"{2020 - number % 7}-01-01", "facts": facts}
        id = call(clerk, "POST", "/applications", form, 201)["id"]
        for check in checks:
            if number % 2:
                approval = {"check": check, "version": 1}
                call(reviewer, "POST", f"/applications/{id}/approvals", approval, 201)
            else:
                rejection = {"check": check, "reason": longest(1000)}
                call(reviewer, "POST", f"/applications/{id}/rejections", rejection, 201)
        return id

    with ThreadPoolExecutor(4) as pool:
        *ids, spare = pool.map(apply, range(201))

    def rule(id, other):
        ruling = {"version": 1, "other": other, "other_version": 1, "verdict": "different"}
        call(reviewer, "POST", f"/applications/{id}/rulings", {**ruling, "reason": longest(1000)}, 201)

    def standing_rulings(id):
        listed, after = [], ""
        while after is not None:
            page = call(clerk, "GET", f"/applications/{id}/rulings?after={after}")
            listed, after = listed + page["items"], page.get("next")
        assert len(listed) == 200
        return sum("ended_at" not in ruling for ruling in listed)

    # The spare is held until it's set apart from every rejected one. Each pair gets two at once.
    with ThreadPoolExecutor(2) as pool:
        for id in ids[0::2]:
            assert call(clerk, "GET", f"/applications/{spare}")["is_held"]
            list(pool.map(rule, [spare, id], [id, spare]))
    assert standing_rulings(spare) == 100 and not call(clerk, "GET", f"/applications/{spare}")["is_held"]
    assert len(call(clerk, "GET", "/applications?matches=held")["items"]) == 100

    def merge(id, other, status=200):
        request = {"version": 1, "other": other["id"], "other_version": other["version"]}
        return call(clerk, "POST", f"/applications/{id}/merge", request, status)

    def duplicate_ids(id):
        return [each["id"] for each in call(clerk, "GET", f"/applications/{id}/duplicates")["items"]]

    def checklist_after_merging(sources):
        # Each merge moves all the earlier applications into the next.
        combined = {"id": sources[0], "version": 1}
        for id in sources[1:]:
            combined = merge(id, combined)
        assert merge(spare, combined, 409)["code"] == "too_many_sources"

        path = f"/applications/{combined['id']}"
        call(clerk, "PATCH", f"{path}/facts", {"city": "city-1"})
        assert len(call(clerk, "GET", path)["sources"]) == 100
        assert call(clerk, "GET", f"{path}/duplicates")["items"][0]["is_same_person"]
        history = [call(clerk, "GET", f"{path}/{kind}") for kind in ["approvals", "rejections"]]
        assert sum(len(page["items"]) for page in history) == 100

        # A form's date gives way to the earliest of the other 99 once it's later than that.
        version = call(clerk, "GET", path)["version"]
        for id in [combined["id"], sources[0]]:
            for sent, shown in [("2001-01-01", "2001-01-01"), ("2025-01-01", "2014-01-01")]:
                correction = {"version": version, "applied_on": sent}
                dated = call(clerk, "PUT", f"/applications/{id}/applied_on", correction)
                version += 1
                assert dated == {"id": combined["id"], "version": version, "applied_on": shown}

        seen = call(call(clerk, "POST", f"{path}/token", status=201)["token"], "GET", "/checklist")
        assert seen["applied_on"] == "2014-01-01"
        return seen["checklist"]

    rejected = checklist_after_merging(ids[0::2])
    assert len(rejected["rejections"]) == 100 * len(checks)
    assert len(rejected["remaining"]) == len(checks) - 1

    approved = checklist_after_merging(ids[1::2])
    assert [step["check"] for step in approved["remaining"]] == ["background"]

    def new_details():
        number = str(rng.randrange(10**39, 10**40))
        documents = {name: {"issuer": longest(200), "number": number} for name in DOCUMENTS}
        phone = f"+{rng.randrange(10**14, 10**15)}"
        return {**facts, **documents, "name": longest(200), "phone": phone}

    # Each change loses every clue, and all of the rejections keep them.
    rejected_id = ids[0::2][-1]
    history = [new_details() for _ in range(200)]
    for details in history:
        call(clerk, "PATCH", f"/applications/{rejected_id}/facts", details)
    later = call(clerk, "POST", "/applications", {"center": "north", "facts": history[0]}, 201)["id"]
    assert duplicate_ids(later) == [rejected_id]
    assert duplicate_ids(rejected_id) == sorted([ids[1::2][-1], spare, later])
    assert standing_rulings(spare) == 0
    for kind in ["open", "held"]:
        assert len(call(clerk, "GET", f"/applications?matches={kind}")["items"]) == 4


with running_server():
    run()
