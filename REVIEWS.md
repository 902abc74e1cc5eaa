# Reviews

## 2027-01-08, at edfbd40

I found two bugs, and both take unusual input. I saw no lost data, hidden rejection or wrong access.

### What I tried, on the built server

- Corrections at each limit on dates, with malformed bodies and ids, and on both sides of a merge.
- A stranger and each role on 18 kinds of request, tokens after a merge, and one `Idempotency-Key`
  repeated, reused for another date, and sent eight times at once.
- Odd patches and queries, and text with quotes, NUL, invisible characters and several alphabets.
- About 5,000 random writes from six callers to two servers, one of which was killed on the way.
  Afterwards the holds, duplicates, approvals, rejections and paged lists of matches all agreed.
- 200,000 applications, with 16 callers writing at once. No request failed. A page of matches took 3 to
  4 s here, and 8 to 9 s with eight at once.
- The largest combined applications, in seven kinds of text.

### Bugs

**1. A merge that's within the limits can leave an application that mostly gets 500.**

- Input: repeat `서울특별시 지방경찰청장 ` to 200 characters, and use that as the name, the address and all six
  issuers. Record 100 such applications, with one passport, a phone and a van, and approve all twelve
  checks on each. Merge them into two groups of 50, and then merge the two.
- Right answer: the combined application can be read, changed and reviewed, since NOTES.md allows 100
  applications in one and 200 characters in each text.
- What happened: the merge got 200. Then, on an idle server, `GET /applications/:id` got 500 in 8 of 10
  tries: "this needs more CPU time than a request's limit of 250 ms". `GET /checklist` got 500 in 6, a
  correction in 8, a change of facts in 5 and a rejection in 6. The merge can't be undone.
- With U+1D160 repeated 200 times, two groups of 12 were enough, and the first `GET`, the correction and
  the change of facts failed in all 10 tries. The numbers depend on the machine. Combining 100 worked
  with ASCII, Vietnamese and Greek. No real courier is likely to come near this size.

**2. Some names and reasons with no visible character are accepted.** This is minor.

- Input: a rejection's `reason` or a `resolution` of `"\u0001"`. An applicant's name, address and issuer of
  `"\u2800"`, the blank Braille cell. An account, a center or a requirement named `"\u200b"`.
- Right answer: 400, since NOTES.md says that a name, an address, an issuer, a reason or a resolution
  is refused if it has no visible character.
- What happened: each was saved, with 201 or 204. The applicant was sent the blank reason.

### For the owner to decide

I saw each of these. They follow README.md or NOTES.md, but could hurt someone.

1. **Should a date that's too early be mendable after a merge?** Record A on 2016-11-05, a slip for 2026,
   and B on 2026-12-01. Merge A into B. Correcting A gets 409 `merged`. Correcting B to 2026-11-05 gets
   200, but the date is still 2016-11-05, so she stays ten years ahead for good. Had B been merged into
   A, it could be mended. A slip of 1996 also blocks a true birth date of 1999 for good.
2. **Should every merge raise the version?** A has passport P1, and is held by X, a rejected namesake
   with her birth date and P2. A reviewer compares the two. Meanwhile a clerk merges in B, which has A's
   national ID and X's very passport, and keeps P1. A is still at version 1, so the reviewer's ruling of
   `different` gets 201, and A is `ready`. Had the ruling come a moment sooner, the merge would have
   ended it. Nor does A's list of duplicates show that one of her forms had X's passport.
3. **Should a clerk alone be able to get around a ruling of `different`?** A, B and C share a passport,
   and A and B are ruled `different`, so merging them is refused. The clerk merges C into A, which ends
   the ruling, and then B into A. That joins them for good, with no reviewer asked.
4. **Should clearing a passport end a hold?** You accepted that for a change of name and passport, which
   reopens checks. But where a city also takes a national ID, someone who is held only by a shared
   passport goes straight from `on_hold` to `ready` when a clerk clears it. No check is reopened.
5. **Should Turkish and Greek names match their usual capitals?** "Ali Çelik" isn't "ALİ ÇELİK", and
   "Νίκος" isn't "ΝΙΚΟΣ". Retyping either reopens checks for good. A rejected applicant who begins again
   in capitals, with a new passport, has no duplicate and becomes `ready`. README.md warns of accents
   and the dotless ı, but not of the dotted İ.
6. **Should a passport's number match under another spelling of its issuer?** A rejected applicant begins
   again with the same number and birth date, a middle initial, and "Portugal" for "PT". She isn't held,
   and becomes `ready`.
7. **Should a rejection keep the facts that its reviewer saw?** It takes no version. If a clerk changes
   the name and passport just before it arrives, the old ones are forgotten, and a new application
   with those becomes `ready`.

You've already settled one more: if B's background is rejected and resolved, merging in A's older
approval makes B `ready` with no new check.

### What's called proved

I made these five slips in a copy, and all 99 claims were still proved. I didn't run the tests on it.

- The route for a correction also clears the passport.
- The route for a change of facts drops the phone that was sent, and replies with an empty `reopened`.
- The route for a merge replies with an empty `reopened`.
- The route for a rejection rejects another check than the one that was named.
- Every change of facts ends the application's rulings.

## 2027-01-08, at a9926f2

I looked where the review above didn't, and found one very minor bug. The code hasn't changed since
that review, so its two bugs and seven questions are still open.

### What I tried, on the built server

- Upgrades with real older builds: from ea3dcd4 at once, and through 89a0a1f, 020487a, 4a056d7 and
  15bb26e in turn, with random writes on each. Every application kept its facts, checks, history and
  duplicates, and its date could be corrected. Old tokens worked. Afterwards 15bb26e still starts, and
  4a056d7 is refused.
- 3,000 applications that older builds stored with odd Unicode, each typed in again after the upgrade.
- 1,200 writes with an `Idempotency-Key`, while the database's connections were cut 874 times, often
  at the reply to a commit. Each was saved just once. Also one key from two clerks, and across an upgrade.
- Four clerks recording one person at once, 40 times. `open_matches` was always 0, 1, 2 and 3. Up to 48
  callers writing to a nearly empty database, and eight who all used one passport. No request failed.
- 200,000 applications with approvals, merges and 40 centers, and also just after a dump and restore.
  A checklist took under 20 ms, and a page of matches 1 to 2 s. With 24 such pages at once, none failed,
  but another read waited 7 s.
- Misspelled fields, partial patches, another list's `after`, 100 of the largest cities, and full pages
  of applications and duplicates in the costliest text.

I didn't try another Postgres than 15, or a database that doesn't sort by bytes.

### Bugs

**1. After an upgrade, a few Greek names no longer match themselves.** This is very minor. It takes an
early build's data, and an invisible character between an iota subscript and an accent.

- Input: on 89a0a1f, record X, named `"Θρ\u1fb3\u200b\u0301κη"`, and reject its background. Record and
  finish A, with that name and birth date and another passport. Upgrade. Then record and finish B in the
  same way, with a third passport, and send `{}` as a change of A's facts.
- Right answer: A and B are both `on_hold`, by rule 10 in NOTES.md, since they have X's very name and
  birth date. On a new database, B is.
- What happened: B was `ready`, with no duplicates. A was `on_hold` until the empty change, and then
  `ready`, still at version 1.

### For the owner to decide

I saw each of these. They're numbered on from the seven above, and the first three matter most.

8. **Should a ruling of `same` keep someone on hold by itself?** X's passport P1 is rejected. A clerk
   changes her name and passport, and then her background is rejected too. She begins again as A, with
   her old name and P1, is held, and is ruled `same`. The passport's rejection is then resolved. A becomes
   `ready`, though the ruling stands and the background is still rejected. Her list of duplicates is
   empty, and a merge gets 409 `not_same_person`.
9. **Should a hold pass through a third application?** A shares a passport with B, and B shares a national
   ID with X, who is rejected and has another surname. A reviewer rules both pairs `same`. A is still
   `ready`, and her one duplicate, B, is listed with `has_rejection` false.
10. **Should a change of facts take a `version`?** One clerk opens A, in Porto. Another moves her to
    Lisbon, where she's finished. The first adds a phone, and sends back all of the facts that they read.
    That gets 200, moves her back to Porto, and reopens her background check for good. Likewise, one
    clerk's new passport and another's mended number made a passport that neither had typed.
11. **Must every older copy be stopped before an upgrade?** README.md doesn't say so. A copy of 4a056d7
    that was already running kept serving beside today's. It said `ready` for someone who was held. It
    also gave her the rejected applicant's passport without ending her ruling of `different`, so once
    that passport was approved, today's build said `ready` too.
12. **Should restoring a backup end the tokens in it?** A reviewer's token that was revoked after the
    dump worked again after the restore. README.md says nothing on backups.
13. **Should a name with a direction mark be accepted?** Pasted Hebrew or Arabic can have an invisible
    U+200E or U+200F. README.md says that invisible characters are ignored, but those get 400, "must be
    one line of 1 to 200 characters", which doesn't tell the clerk what to mend.
14. **Should half-width and full-width letters match?** "ヤマダ タロウ" is rejected, and begins again as
    "ﾔﾏﾀﾞ ﾀﾛｳ" with a new passport. He isn't held, and becomes `ready`. This is like question 5.
15. **Should the checklist avoid a check that stands rejected?** Where a city takes a passport or a
    national ID, both are recorded and the passport is rejected, `remaining` still names the passport,
    which can't be approved until that's resolved.

You've already accepted that a stored rejection starts from its facts at the upgrade. That goes for
early merges too: the name and passport that a merge on 89a0a1f replaced find no duplicate today, so
someone who begins again with them becomes `ready`. NOTES.md's line on merges doesn't give that limit.
