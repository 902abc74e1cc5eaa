#!/usr/bin/env python3
"""Times matches and holds among 200,000 applications, which all have one phone number."""
import os
import statistics
import subprocess
import time

from harness import ADMIN, call, hire, running_server

# These leave room for a busy machine. A bad query plan is slower still.
INSTANT, A_FEW_SECONDS = 0.1, 15

# Every tenth is the same person as the one before, and every twentieth is rejected and has a former
# passport. All of the pairs up to 199,000 are ruled different, so a list has to look past them.
# Every rejected one was once ruled the same as its pair, and the last as application 199001 too.
ROWS = """
insert into application (center, recorded_by, applied_on, facts, clues)
select 'north', 1, '2026-01-01',
  jsonb_build_object(
    'name', md5(person), 'birth_date', '1990-05-17', 'city', 'porto', 'phone', '+351910000001',
    'vehicle', jsonb_build_object('kind', 'van', 'number', 'V1'),
    'passport', jsonb_build_object('issuer', 'PT', 'number', person)),
  array['born 1990-05-17 ' || md5(person), 'phone +351910000001', 'passport ' || person || ' pt',
    person || ' passport 1990-05-17']
from generate_series(1, 200000) n, cast(n - (n % 10 = 0)::int as text) person order by n;
insert into rejection (application_id, kind, reason, rejected_by)
select id, 'background', 'No', 1 from application where id % 20 = 0;
insert into former_clue (application_id, clue, rejection_ids)
select application_id, 'passport OLD' || application_id || ' pt', array[id] from rejection;
insert into ruling (application_id, other, verdict, reason, ruled_by)
select id, id - 1, 'different', 'Namesakes', 1 from application where id % 10 = 0 and id <= 199000;
insert into ruling (application_id, other, verdict, reason, ruled_by, ended_at)
select application_id, application_id - 1, 'same', 'One face', 1, now() from rejection
union all values (200000, 199001, 'same', 'One face', 1, now());
analyze application, rejection, former_clue, ruling;
"""


def timed(limit, tries, *request):
    """Returns the first reply, if the median try took under `limit` seconds."""
    replies, seconds = [], []
    for _ in range(tries):
        started = time.monotonic()
        replies.append(call(*request))
        seconds.append(time.monotonic() - started)
    assert statistics.median(seconds) < limit, (request[1:3], seconds)
    return replies[0]


def run():
    clerk = hire("clerk", "Cleo")
    call(ADMIN, "PUT", "/centers/north", {"name": "North"}, 204)
    call(ADMIN, "PUT", "/cities/porto", {"name": "Porto", "requirements": []}, 204)
    subprocess.run(["psql", "-qX", "-d", os.environ["DATABASE_URL"], "-c", ROWS], check=True)

    for kind, ids in [
        ("open", [199001] + [id for id in range(199001, 200001) if id % 10 in (9, 0)]),
        ("held", [199001] + list(range(199019, 200001, 20))),
    ]:
        path = f"/applications?matches={kind}&center=north&city=porto"
        page = timed(A_FEW_SECONDS, 1, clerk, "GET", path)
        assert [each["id"] for each in page["items"]] == ids[:100]

    for id, status in [(5, "ready"), (19, "ready"), (199001, "on_hold"), (199019, "on_hold")]:
        applicant = call(clerk, "POST", f"/applications/{id}/token", status=201)["token"]
        assert timed(INSTANT, 15, applicant, "GET", "/checklist")["checklist"]["status"] == status

    facts = call(clerk, "GET", "/applications/9")["facts"]
    form = {"center": "north", "facts": {**facts, "passport": {"issuer": "PT", "number": "OLD40"}}}
    assert timed(INSTANT, 15, clerk, "POST", "/applications", form, 201)["open_matches"] == 3


with running_server():
    run()
