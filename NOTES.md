# Notes

README.md explains the words that are used here. Its limits say where one person's two applications
may not be found to match.

## Rules that must always hold

1. A check counts only while every fact that it relied on is unchanged, whether by a clerk's change or
   by a merge. Once it has been reopened, it takes a new approval, even if the fact changes back.
2. Nobody repeats a check whose facts still match, unless a reviewer has rejected that check.
3. The checklist is enough for the city's requirements, and no shorter one is.
4. A merge loses a fact only where the clerk chose against it.
5. An application's date is always the earliest of its forms' dates, each as last corrected.
6. Correcting a date changes no fact, reopens or revives no check, and leaves every rejection, hold and
   ruling as it was.
7. Nothing hides an unresolved rejection. While an application has one, no change of its facts and no
   merge takes it off another's list of duplicates. No ruling takes anybody or any rejection off such a
   list.
8. Nobody is told `ready` while they have an unresolved rejection, or an open match with an application
   that has one. Two who were ever ruled `same` have an open match, unless `different` stands between
   them.
9. A shared phone number alone never makes two applicants one or holds anyone back, whatever is ruled.
10. A ruling counts only while the names, birth dates and identity documents that its reviewer saw are
    unchanged. Once it has ended, it takes a new ruling.
11. A date is corrected only on the version that the clerk looked at, and no decision that names a
    version from before a merge is accepted after it. Both have one exception. A merge raises the
    version by exactly one, and a correction of a merged id takes the combined application's version.
    So a correction that was written before its id was merged away is accepted if the two versions are
    equal, as when A is at version 2 and merging it takes B from 1 to 2. It only sets the date of A's
    own form.
12. Only a reviewer decides a check or makes a ruling, and only a clerk corrects a date.
13. An applicant sees nobody's checklist but their own. The word `on_hold` is all that they learn about
    another application.
14. Whatever the limits allow can be merged, read, changed and reviewed.

## Other rules that a user would notice

- Time alone reopens no check.
- A rejection reopens any approval of the same check, even one that a merge brings in while it's
  unresolved. Until it's resolved, that check can't be approved or rejected again. Resolving it
  approves nothing.
- A rejection holds an applicant back even if their city doesn't ask for that check.
- Two rejected applications with an open match hold each other, and both still say `rejected`.
- No change to a held application's facts ends its hold while it's rejected itself.
- `open_matches` counts applications, however many facts or forms each shares. `?matches=`
  with an empty value gets 400.
- A ruling of `different` still stands when its two no longer list each other.
- Two that were once ruled `same` can always be ruled on again.
- A merge that's refused ends no ruling.
- A ruling is listed with the two ids that it was made on, even after a merge.
- A check can't be approved again while it counts.
- Nobody is ready until a vehicle is recorded. Till then the checklist says `needs_vehicle`, and only
  has what's asked of everyone. An application has one vehicle, and one document of each kind.
- New requirements apply at once to everyone in that city, including those who were ready.
- An applicant's name, an address, an issuer, a reason or a resolution is refused if it has only spaces
  and the invisible characters that Unicode calls default ignorable. Any other name is refused if it
  has only spaces.
- A phone is a + and 7 to 15 digits. A document's or a vehicle's number is capital letters and digits.
  Other spellings are refused.
- An application date may be in the past, and is today in UTC by default. It can't be a day that
  hasn't begun anywhere. A birth date is from 1900 on, and before the application date.
- A correction's limits apply to the date that's sent, even if another form's earlier date is
  the one that's shown. The mistyped date isn't kept. A body that can't be read gets 400 after the id
  has been checked, and before the version is.
- Two corrections of one form that both leave the version can both be accepted, and the later one stands.
- If a fact that only one side of a merge has is listed for both, the merge gets 409 `undecided`.
  `conflicts` only names facts that both have.
- Listing a fact that both agree on, or that neither has, does nothing. If they typed it differently,
  it's shown as it was in the application that keeps its id.
- The former facts that an unresolved rejection keeps find duplicates in both directions, through
  merges, and for later applications. A name or a number goes with the birth date that it was recorded
  with.
- A fact that a clerk changes or clears is forgotten, unless a merge or an unresolved rejection keeps it.
- A merged application's id and token show the combined one, and a rejection or a new token for that
  id goes to the combined one. A correction goes to its own form, and other writes to it get 409.
- A new token for an applicant ends all of their earlier ones, including those from before a merge.
- A write that was under way when its token ended can still be saved, for a few seconds.
- While the database is down, requests that need it get 503, and `/healthz` still gets 200.
- The twelve checks are fixed. Cities' requirements are data, but a new kind of check takes a new build.
- Clerks and reviewers work across all centers. Nothing is ever deleted.
