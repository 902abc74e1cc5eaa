# Notes

README.md explains the words that are used here.

## Rules that must always hold

1. A check counts only while every fact that it relied on is unchanged, whether by a clerk's change or
   by a merge. Once it has been reopened, it takes a new approval.
2. Nobody repeats a check whose facts still match, unless a reviewer has rejected that check.
3. The checklist is enough for the city's requirements, and no shorter one is.
4. A merge loses a fact only where the clerk chose against it.
5. An application's date is always the earliest of its forms' dates, each as last corrected.
6. Correcting a date changes no fact, reopens or revives no check, and leaves every rejection, hold and
   ruling as it was.
7. Nothing hides an unresolved rejection. While an application has one, no change of its facts and no
   merge takes it off another's list of duplicates. No ruling takes anybody or any rejection off such a
   list.
8. Nobody is told `ready` while they have an unresolved rejection, or an open match with an application
   that has one. Two who were ever ruled `same` have an open match, unless `different` stands between
   them.
9. A shared phone number alone never makes two applicants one or holds anyone back, whatever is ruled.
10. A ruling counts only while the names, birth dates and identity documents that its reviewer saw are
    unchanged. Once it has ended, it takes a new ruling.
11. A date is corrected only on the version that the clerk looked at, and no decision that names a
    version from before a merge is accepted after it. Both have one exception. A merge raises the
    version by exactly one, and a correction of a merged id takes the combined application's version.
    So a correction that was written before its id was merged away is accepted if the two versions are
    equal, as when A is at version 2 and merging it takes B from 1 to 2. It only sets the date of A's
    own form.
12. Only a reviewer decides a check or makes a ruling, and only a clerk corrects a date.
13. An applicant sees nobody's checklist but their own. The word `on_hold` is all that they learn about
    another application.
14. Whatever the limits allow can be merged, read, changed and reviewed.

## Other rules that a user would notice

- A fact that changes and then changes back revives no approval. Time alone reopens nothing.
- A rejection reopens any approval of the same check, even one that a merge brings in while it's
  unresolved. Until it's resolved, that check can't be approved or rejected again. Resolving it
  approves nothing.
- A rejection that was resolved before a merge plays no part in it. The other application's approval
  of that check is kept if its facts still match, even if it's older than the rejection.
- A rejection holds an applicant back even if their city doesn't ask for that check.
- Two rejected applications with an open match hold each other, and both still say `rejected`.
- A clerk can end a hold by changing the held application's own name and passport, unless it's rejected
  itself, or the two were ever ruled `same`. That's how a mistyped passport gets mended.
- `open_matches` counts applications, however many facts or merged sources each shares. `?matches=`
  with an empty value gets 400.
- A ruling of `different` still stands when its two no longer list each other.
- Two that were once ruled `same` can always be ruled on again. If they're then ruled `different`, their
  match opens again when that ends.
- A merge that's refused ends no ruling, and one that succeeds ends all of both sides', even if no fact
  changes.
- A ruling is listed with the two ids that it was made on, even after a merge.
- A check can't be approved while it counts, or before all of its facts are recorded.
- Nobody is ready until a vehicle is recorded. Till then the checklist says `needs_vehicle`, and only
  has what's asked of everyone. An application has one vehicle, and one document of each kind.
- Of equally short checklists, the one with the fewest checks that are waiting for a fact is shown.
- New requirements apply at once to everyone in that city, including those who were ready.
- An applicant's name, an address, an issuer, a reason or a resolution is refused if it has only spaces
  and the invisible characters that Unicode calls default ignorable. Any other name is refused if it
  has only spaces.
- A phone is a + and 7 to 15 digits. A document's or a vehicle's number is capital letters and digits.
  Other spellings are refused.
- An application date may be in the past, and is today in UTC by default. It can't be a day that
  hasn't begun anywhere. A birth date is from 1900 on, and before the application date.
- A correction's limits apply to the date that's sent, even if another form's earlier date is
  the one that's shown. The mistyped date isn't kept. A body that can't be read gets 400 after the id
  has been checked, and before the version is.
- A correction that leaves the earliest date as it was leaves the version too. So two such corrections
  of one form can both be accepted, and the later one stands.
- Where a merge overwrote a form's date before forms kept their own, the form has the date that it was
  given, until it's corrected too.
- Where no ruling decides it, two applicants may be merged if they have the same birth date, and either
  a shared identity document, or the same name and phone number with no identity document that differs.
  A merge can't be undone.
- A merge keeps a fact that only one of the two has, unless it's listed for the blank side. Then it's
  dropped, and its checks are reopened. If it's listed for both sides, the merge gets 409 `undecided`.
  `conflicts` only names facts that both have.
- Listing a fact that both agree on, or that neither has, does nothing. If they typed it differently,
  it's shown as it was in the application that keeps its id.
- Duplicates are also found by the facts that either side had when it was merged, even if they weren't
  chosen or have since changed.
- While a rejection is unresolved, duplicates are also found by the facts that its application had when
  it was rejected, or has had since. That works in both directions, through merges, and for later
  applications. A name or a number goes with the birth date that it was recorded with. A rejection that
  was stored before this rule starts from the facts that its application had at the upgrade.
- A document that a clerk replaced before numbers were matched is only found under the same issuer.
- Any other fact that a clerk changes or clears is forgotten, as are those that only resolved
  rejections kept.
- `agrees` and `conflicts` go by today's facts alone. So do `is_same_person` and whether two may be
  merged, where no ruling decides it.
- A merged application's id and token show the combined one, and a rejection or a new token for that
  id goes to the combined one. A correction goes to its own form, and other writes to it get 409.
- A new token for an applicant ends all of their earlier ones.
- A write that was under way when its token ended can still be saved, for a few seconds.
- While the database is down, requests that need it get 503, and `/healthz` still gets 200.
- The twelve checks are fixed. Cities' requirements are data, but a new kind of check takes a new build.
- Clerks and reviewers work across all centers. Nothing is ever deleted.
- The limits are 100 applications in one, 100 requirements for a city, and 64 KiB for a request. Codes
  and numbers have up to 40 characters, an applicant's name, address or issuer 200, other names 100,
  and reasons and resolutions 1,000.
