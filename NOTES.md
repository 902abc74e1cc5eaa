# Notes

## Open questions for the owner

- **Does a check count again if a fact changes and then changes back?** Here it doesn't. A van that
  was swapped out for a year isn't "unchanged". The price is that mending a clerk's slip takes a new
  approval.
- **What is enough to treat two applicants as one?** The spec only says what isn't. Here it takes
  the same birth date, and either a shared identity document, or the same name and phone number with
  no identity document that differs. A merge can't be undone.
- **Should a rejection hold back a duplicate that nobody has merged yet?** Here it doesn't. The list
  of duplicates shows it to staff, and it applies once a clerk merges the two.
- **Do documents or checks expire?** The spec names no expiry, so time alone reopens nothing.
- **Which checks are there?** The spec names none. The twelve in README.md, and the facts that each
  relies on, are a guess. Cities' requirements are data, but a new kind of check takes a new build.

## Rules that must always hold

1. A check counts only while every fact that it relied on is unchanged.
2. Nobody repeats a check whose facts still match, unless a reviewer has rejected that check.
3. Merging keeps the earliest application date.
4. Nothing hides an unresolved rejection, and nobody who has one is told that they're done.
5. A shared phone number alone never makes two applicants one.
6. The checklist is enough for the city's requirements, and no shorter one is.
7. Only a reviewer decides a check, and an applicant sees nobody's checklist but their own.
