# Reviews

## 2027-01-08, at edfbd40

I found two bugs, and both take unusual input. I saw no lost data, hidden rejection or wrong access.

### What I tried, on the built server

- Corrections at each limit on dates, with malformed bodies and ids, and on both sides of a merge.
- A stranger and each role on 18 kinds of request, tokens after a merge, and one `Idempotency-Key`
  repeated, reused for another date, and sent eight times at once.
- Odd patches and queries, and text with quotes, NUL, invisible characters and several alphabets.
- About 5,000 random writes from six callers to two servers, one of which was killed on the way.
  Afterwards the holds, duplicates, approvals, rejections and paged lists of matches all agreed.
- 200,000 applications, with 16 callers writing at once. No request failed. A page of matches took 3 to
  4 s here, and 8 to 9 s with eight at once.
- The largest combined applications, in seven kinds of text.

### Bugs

**1. A merge that's within the limits can leave an application that mostly gets 500.**

- Input: repeat `서울특별시 지방경찰청장 ` to 200 characters, and use that as the name, the address and all six
  issuers. Record 100 such applications, with one passport, a phone and a van, and approve all twelve
  checks on each. Merge them into two groups of 50, and then merge the two.
- Right answer: the combined application can be read, changed and reviewed, since NOTES.md allows 100
  applications in one and 200 characters in each text.
- What happened: the merge got 200. Then, on an idle server, `GET /applications/:id` got 500 in 8 of 10
  tries: "this needs more CPU time than a request's limit of 250 ms". `GET /checklist` got 500 in 6, a
  correction in 8, a change of facts in 5 and a rejection in 6. The merge can't be undone.
- With U+1D160 repeated 200 times, two groups of 12 were enough, and the first `GET`, the correction and
  the change of facts failed in all 10 tries. The numbers depend on the machine. Combining 100 worked
  with ASCII, Vietnamese and Greek. No real courier is likely to come near this size.

**2. Some names and reasons with no visible character are accepted.** This is minor.

- Input: a rejection's `reason` or a `resolution` of `"\u0001"`. An applicant's name, address and issuer of
  `"\u2800"`, the blank Braille cell. An account, a center or a requirement named `"\u200b"`.
- Right answer: 400, since NOTES.md says that a name, an address, an issuer, a reason or a resolution
  is refused if it has no visible character.
- What happened: each was saved, with 201 or 204. The applicant was sent the blank reason.

### For the owner to decide

I saw each of these. They follow README.md or NOTES.md, but could hurt someone.

1. **Should a date that's too early be mendable after a merge?** Record A on 2016-11-05, a slip for 2026,
   and B on 2026-12-01. Merge A into B. Correcting A gets 409 `merged`. Correcting B to 2026-11-05 gets
   200, but the date is still 2016-11-05, so she stays ten years ahead for good. Had B been merged into
   A, it could be mended. A slip of 1996 also blocks a true birth date of 1999 for good.
2. **Should every merge raise the version?** A has passport P1, and is held by X, a rejected namesake
   with her birth date and P2. A reviewer compares the two. Meanwhile a clerk merges in B, which has A's
   national ID and X's very passport, and keeps P1. A is still at version 1, so the reviewer's ruling of
   `different` gets 201, and A is `ready`. Had the ruling come a moment sooner, the merge would have
   ended it. Nor does A's list of duplicates show that one of her forms had X's passport.
3. **Should a clerk alone be able to get around a ruling of `different`?** A, B and C share a passport,
   and A and B are ruled `different`, so merging them is refused. The clerk merges C into A, which ends
   the ruling, and then B into A. That joins them for good, with no reviewer asked.
4. **Should clearing a passport end a hold?** You accepted that for a change of name and passport, which
   reopens checks. But where a city also takes a national ID, someone who is held only by a shared
   passport goes straight from `on_hold` to `ready` when a clerk clears it. No check is reopened.
5. **Should Turkish and Greek names match their usual capitals?** "Ali Çelik" isn't "ALİ ÇELİK", and
   "Νίκος" isn't "ΝΙΚΟΣ". Retyping either reopens checks for good. A rejected applicant who begins again
   in capitals, with a new passport, has no duplicate and becomes `ready`. README.md warns of accents
   and the dotless ı, but not of the dotted İ.
6. **Should a passport's number match under another spelling of its issuer?** A rejected applicant begins
   again with the same number and birth date, a middle initial, and "Portugal" for "PT". She isn't held,
   and becomes `ready`.
7. **Should a rejection keep the facts that its reviewer saw?** It takes no version. If a clerk changes
   the name and passport just before it arrives, the old ones are forgotten, and a new application
   with those becomes `ready`.

You've already settled one more: if B's background is rejected and resolved, merging in A's older
approval makes B `ready` with no new check.

### What's called proved

I made these five slips in a copy, and all 99 claims were still proved. I didn't run the tests on it.

- The route for a correction also clears the passport.
- The route for a change of facts drops the phone that was sent, and replies with an empty `reopened`.
- The route for a merge replies with an empty `reopened`.
- The route for a rejection rejects another check than the one that was named.
- Every change of facts ends the application's rulings.
