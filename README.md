# Courier Applications Combined

Would-be couriers often start applying at one sign-up center, and begin again at another. This HTTP
service unites their applications, decides which of the steps that they've completed still count, and
shows each applicant the shortest list of what's left to do. It keeps its data in Postgres.

## How it works

A **clerk** records each **form** that's handed in at a center, with its date and the applicant's
**facts**, such as their name, city, vehicle and documents. That form starts an **application**.

A **check** is one thing that has to be verified, such as a passport or a background. A **reviewer**
approves or rejects it. Each check relies on certain facts, and if one of those changes, the check is
**reopened**, which means that it has to be approved again. A rejection stands until a reviewer
**resolves** it. The **admin** says which checks each city requires, and an applicant's **checklist**
has the fewest that would still meet their city's requirements.

Applications that may be one person's are **duplicates**. A clerk can **merge** two into one
application, which has all of their forms, their earliest date, their unresolved rejections, and the
checks whose facts still match. If it's unclear whether two applicants are one person, a reviewer makes
a **ruling** that they're the `same` or `different`. Someone who seems to have a rejection on another
application is put on **hold**, so that they can't escape it by beginning again.

Each application has a **version**, which rises with a merge, and whenever the facts or the date that
it shows change. Most decisions name the version that was looked at, and are refused if it's out of date.

## Run it

You need Stet, Postgres 14 or later, and for the example, curl 7.82 or later. These commands build the
server, start it on a new database for development, and wait until it's up.

```sh
stet build
export ADMIN_TOKEN=$(openssl rand -hex 16)
DATA=$(mktemp -d) kit/bin/with-database tmp/main &
curl -s --retry 30 --retry-delay 1 --retry-connrefused 127.0.0.1:8080/healthz
```

To use a database of your own, start it with
`DATABASE_URL=postgres://USER:PASSWORD@localhost/couriers tmp/main` instead, and it creates its tables
there. It listens on `HOST` and `PORT`, which default to 127.0.0.1 and 8080.

Run this example in the same shell, while the database is still empty. Ann applies at two centers, and
for another city the second time.

```sh
api() { curl -sS -H "Authorization: Bearer $1" -X "$2" "127.0.0.1:8080$3" ${4:+--json} ${4:+"$4"}; echo; }
token() { api "$1" POST "$2/token" | cut -d '"' -f 4; }

# The admin sets up two centers, two cities, a clerk and a reviewer.
for center in north south; do api $ADMIN_TOKEN PUT /centers/$center '{"name": "'$center'"}'; done
for city in lisbon porto; do
  api $ADMIN_TOKEN PUT /cities/$city '{"name": "'$city'", "requirements": [
    {"name": "Identity", "any_of": ["passport", "national_id"]},
    {"name": "Record", "any_of": ["background"]},
    {"name": "May drive", "any_of": ["driving_license"], "vehicles": ["car", "van"]}]}'
done
api $ADMIN_TOKEN POST /accounts '{"name": "Cleo", "role": "clerk"}'
api $ADMIN_TOKEN POST /accounts '{"name": "Rui", "role": "reviewer"}'
clerk=$(token $ADMIN_TOKEN /accounts/1) reviewer=$(token $ADMIN_TOKEN /accounts/2)

# Ann applies for Lisbon, and passes two checks.
api $clerk POST /applications '{"center": "north", "applied_on": "2026-11-05", "facts": {
  "name": "Ann Lee", "birth_date": "1990-05-17", "city": "lisbon",
  "passport": {"issuer": "PT", "number": "CA123456"}}}'
api $reviewer POST /applications/1/approvals '{"check": "passport", "version": 1}'
api $reviewer POST /applications/1/approvals '{"check": "background", "version": 1}'

# She begins again for Porto. The clerk finds her first application, and merges the two.
api $clerk POST /applications '{"center": "south", "facts": {
  "name": "ANN LEE", "birth_date": "1990-05-17", "city": "porto",
  "passport": {"issuer": "PT", "number": "CA123456"}, "vehicle": {"kind": "bicycle", "number": "F77"}}}'
api $clerk GET /applications/2/duplicates
api $clerk POST /applications/2/merge '{"version": 1, "other": 1, "other_version": 1, "from_this": ["city"]}'
# {"id":2,"version":2,"kept":["passport"],"reopened":["background"],"open_matches":0}

# She reads her checklist with a token of her own.
api $(token $clerk /applications/2) GET /checklist
```

She keeps her passport check and her first date, and has only the background check to repeat, since
that relied on her city. This is the last reply, with line breaks added:

```json
{"id":2,"applied_on":"2026-11-05","city":"porto","checklist":{
  "status":"incomplete","needs_vehicle":false,
  "remaining":[{"check":"background","missing":[]}],
  "unmet":[{"name":"Record","any_of":["background"],"vehicles":[]}],
  "passed":["passport"],"rejections":[]}}
```

When you've finished, stop the server with `kill $!`.

## The rules

Some of these have exceptions, which are under [Limits](#limits). NOTES.md has the finer points.

### Facts and their spellings

An application's facts are `name`, `birth_date` and `city`, and any of `phone`, `address`, `vehicle`
and six documents: `passport`, `national_id`, `driving_license` (these three are identity documents),
`work_permit`, `registration` and `insurance`. A vehicle is a `bicycle`, `e_bike`, `scooter`, `car` or
`van`, with its plate or frame number.

Names, addresses and issuers are shown as they were typed. They're compared without regard to case,
extra spaces or invisible characters, and the apostrophes U+0027, U+2018, U+2019 and U+02BC count as
one character. Accents, all other punctuation and where words break do count, and I only pairs with i,
not with the dotless ı. So changing "O'Neil" to "ONeil", "De Souza" to "DeSouza" or "Işık" to "IŞIK"
reopens checks.

### Checks and checklists

There are twelve checks.

| Check | Relies on |
|-|-|
| `passport`, `national_id`, `work_permit` | Name, birth date and that document |
| `driving_license` | Name, birth date, vehicle and that document |
| `phone` | Phone |
| `address` | Name and address |
| `background` | Name, birth date and city |
| `safety_training` | Name and birth date |
| `vehicle_inspection` | Vehicle |
| `registration` | Vehicle and that document |
| `insurance` | Name, vehicle and that document |
| `city_permit` | Name, city and vehicle |

A city's requirement is met by `any_of` its checks. It applies to the `vehicles` that it lists, or to
everyone if it lists none.

A checklist's `status` is `incomplete`, `rejected`, `on_hold` or `ready`. It has the fewest `remaining`
checks, each with the facts that are `missing` for it. It also has the `unmet` requirements with their
alternatives, the checks that have `passed`, and the unresolved `rejections`.

### Duplicates

Two applications are duplicates if they share any of these:

- a phone number
- a name and a birth date
- an identity document, with the same issuer and number
- a birth date and the number on the same kind of identity document, whatever its issuer

Duplicates are also found by the facts that either side of a merge had, and by all that an application
has had since a rejection that's still unresolved. Two that have ever been ruled `same` are duplicates
from then on, even once that ruling has ended, and through later merges.

For each duplicate, the list says which of today's facts it `agrees` on, and on which it `conflicts`. A
document's issuer counts in both. It also says whether the two may be merged (`is_same_person`), whether
a phone is all that they share (`phone_only`), whether the other `has_rejection`, and the `verdict` of
any ruling that stands between them.

### Matches and holds

Duplicates **match** unless a phone is all that connects them, and a match is **open** unless they stand
ruled `different`. Recording, changing facts and merging each reply with the number of `open_matches`.

An application is held while it has an open match with one that has an unresolved rejection. Its
checklist then says `on_hold` where it would say `ready`.

### Rulings

A reviewer can rule any two duplicates `different`, and they can't be merged while that stands. Two that
match and have one birth date can be ruled `same`, and may be merged while that stands. A ruling ends
for good when either side's name, birth date or identity documents change, when either takes part in a
merge, or when the two are ruled on again.

### Merges

Where no ruling stands, today's facts say who may be merged. The two need the same birth date, and
either a shared identity document from the same issuer, or the same name and phone with no identity
document that differs.

The clerk lists each fact that conflicts in `from_this` or `from_other`, to say which side is right. A
fact that only one has is kept, unless it's listed for the blank side. The combined application has the
id in the path, and its version rises by one. A merge can't be undone. Like a change of facts, it replies
with the checks that were `kept` and those that were `reopened`.

### Dates

Each form keeps its own date, and an application's date is the earliest of them. A clerk can correct any
form's date, even once it has been merged. The new date may be earlier or later, and has the same limits
as a recorded one.

A correction to a merged id takes the combined application's version, and replies with that
application's id, version and date. The version rises only if that date changes.

## Routes

Each route takes a bearer token, apart from `GET /healthz`. "Staff" means clerks, reviewers and the
admin. No role includes another.

| Who | Route | What it does |
|-|-|-|
| Admin | `GET`, `POST /accounts` | Lists or adds clerks and reviewers |
| Admin | `POST`, `DELETE /accounts/:id/token` | Replaces or revokes an account's token |
| Admin | `PUT /centers/:code`, `/cities/:code` | Adds or replaces a center, or a city and its requirements |
| All | `GET /centers`, `/cities`, `/checks` | Lists them |
| Clerk | `POST /applications` | Records an application |
| Clerk | `PATCH /applications/:id/facts` | Changes the fields that are sent, at any depth. Null clears a fact |
| Clerk | `PUT /applications/:id/applied_on` | Corrects that form's date to `applied_on`, on the `version` that they looked at |
| Clerk | `POST /applications/:id/merge` | Merges `other` into it, on the `version` and `other_version` that they looked at |
| Clerk | `POST /applications/:id/token` | Replaces the applicant's token |
| Reviewer | `POST /applications/:id/approvals` | Approves a `check` of the `version` that they looked at |
| Reviewer | `POST /applications/:id/rejections` | Rejects a `check`, with a `reason` that the applicant sees |
| Reviewer | `POST /rejections/:id/resolution` | Resolves a rejection, with a `resolution` that says why |
| Reviewer | `POST /applications/:id/rulings` | Gives a `verdict` of `same` or `different` on it and `other`, with the `version` and `other_version` that they looked at, and a `reason` |
| Staff | `GET /applications` | Lists them, by `?center=`, `?city=` and `?matches=open` or `held` if given |
| Staff | `GET /applications/:id` | Shows its facts, version, date and checklist, its forms as `sources`, and whether it `is_held` |
| Staff | `GET /applications/:id/duplicates` | Lists its duplicates |
| Staff | `GET /applications/:id/approvals`, `/rejections`, `/rulings` | Lists every decision, including reopened, resolved and ended ones |
| Applicant | `GET /checklist` | Shows their own checklist |

A list, apart from the checks, comes in pages of up to 100 `items`. Ask for fewer with `?limit=`, as in
`GET /applications?limit=20`. If there are more, the page has a `next` to pass as `?after=`.

A write that's repeated with the same `Idempotency-Key` header is done once, unless it issues a token.
A refusal has an `error`, and often a `code` or a `field`.

## Limits

### Size and speed

- An application can have 100 forms, a city 100 requirements, and a request 64 KiB. Codes and numbers
  have up to 40 characters, an applicant's name, address or issuer 200, other names 100, and reasons and
  resolutions 1,000.
- A request may compute for 250 ms of CPU time at a stretch, and gets 500 if it needs more. A full page
  of 100 in the text that costs most to compare has taken about 110 ms, so a slower machine could reach
  that limit. If it does, ask for a smaller page with `?limit=`.
- A page of `?matches=` reads every application, which takes seconds among 200,000. Many such requests
  at once take longer, and can keep other requests waiting.

### Text

- Some texts that look blank are accepted. Examples are an applicant's name of U+2800, the blank Braille
  cell, a reason of U+0001, and an account, a center or a requirement named with a zero-width space.
- Names that differ only as "Çelik" and "ÇELİK" do, or "Νίκος" and "ΝΙΚΟΣ", or half-width and full-width
  letters, are different names. So retyping one reopens checks, and a rejected applicant who begins
  again like that, with a new document, isn't held.
- Pasted Hebrew or Arabic can have an invisible direction mark, such as U+200E or U+200F. An applicant's
  name, address or issuer with one gets 400, "must be one line of 1 to 200 characters". Remove the mark.

### Holds and decisions

- No hold passes through a third application, even if both pairs are ruled `same`.
- A clerk can end a hold that rests on facts alone, by changing or clearing the held application's. If
  its city takes another document that has passed, it can go straight from `on_hold` to `ready`.
- A clerk alone can get around a ruling of `different`. Merging a third application into either side
  ends that ruling, and the two can then be merged if their facts allow it.
- A list of duplicates doesn't say which former fact connects two applications.
- A change of facts and a rejection take no version. So a clerk who sends back facts that they read
  earlier can undo another clerk's change. A rejection keeps the facts from when it arrives, which its
  reviewer may not have seen.
- A correction that was written before its id was merged away is still accepted if its version happens
  to be the combined application's too. It only sets that form's date.
- A rejection that was resolved before a merge plays no part in it. The other application's approval of
  that check is kept if its facts still match, even if it's older than the rejection.
- `remaining` can name a check that stands rejected, even where another would do. It can't be approved
  until that's resolved, so look in `unmet` for the alternatives.

### Upgrades and backups

- Stop every older copy before an upgrade, since one that's left running goes by its own rules.
- Restoring a backup brings back the tokens in it, even those that have since been revoked.
- A few Greek names that an early build stored don't match themselves when they're typed again, so a
  hold can be missed. It takes an invisible character between an iota subscript and an accent.
- Facts that an early build didn't keep find no duplicates. That goes for those that its merges replaced,
  and for those that a rejected application lost before the upgrade.
- A document that a clerk replaced before numbers were matched is only found under the same issuer.
- Where a merge overwrote a form's date before forms kept their own, the form has the date that it was
  given, until it's corrected too.

## What's proved, and what's tested

A proved rule is one that `stet prove` shows to hold for every input. A tested rule has only been tried
on chosen and generated examples. To check both, run `stet prove --thorough` and then
`stet test --thorough --scripts`.

### Proved, for every input

- **Checks.** A check counts only if every fact that it relies on is as the reviewer saw it, and the
  check has no unresolved rejection. A change of facts or a merge keeps every check for which that
  still holds, and adds none. It works out exactly which were `kept` and which were `reopened`.
- **Approvals.** One is saved only for the version that the reviewer names, and only if the check's
  facts are recorded and it has no unresolved rejection.
- **Reopening.** Each change of facts, merge and rejection also tells the database to reopen every
  check but those whose approvals still count. A route that writes in another way doesn't compile,
  unless it's added to the list in src/main.stet.
- **Merges.** A merge is of the versions that the clerk compared, and raises the version of the one
  that keeps its id by exactly one. Where facts conflict, it has the one that the clerk chose. A fact
  that only one has is dropped just if it's listed for the blank side, and the merge is refused if it's
  listed for both. No other fact is lost or made up, and no approval that relied on a lost one still
  counts. A merge has all of the unresolved rejections of both, and a change of facts loses none.
- **Dates.** The date in `GET /applications/:id` and `GET /checklist` is the earliest of its forms'.
  A merge tells the database to bring the forms of both together, and an application with just those
  forms has the earlier of the two dates.
- **Corrections.** One is of the form that the clerk names, only on the version that they name, and only
  to a day after the birth date. That day is saved, and the reply has the earliest of it and the other
  forms' dates. The version rises by one if that differs from the old date, and otherwise stays.
- **Identity.** Without a ruling, two applicants are one just if they have the same birth date, and
  either a shared identity document, or the same name and phone with no identity document that
  differs. Any such two share a fact that the search for duplicates goes by. Two others are merged only
  if they have one birth date, match, and stand ruled `same`. Two aren't merged while they stand ruled
  `different`, though a clerk's merge or change of facts can end that ruling.
- **Numbers.** Two with one birth date, and one number on the same kind of identity document, share a
  fact that the search for duplicates goes by, whatever the issuers are.
- **Rulings.** One is saved only for the versions that the reviewer names, and `same` only for two that
  match and have one birth date. Changing, adding or clearing a name, birth date or identity document
  tells the database to end the application's rulings. A merge tells it to end both sides'.
- **The shortest list.** The `remaining` checks would meet the requirements, and no shorter list
  would. None of them counts already, and no list as short has fewer that are waiting for a fact.
- **The rest of a checklist.** `passed`, `unmet`, `missing` and `rejections` have all that belongs in
  them, and nothing else. It says `ready` or `on_hold` exactly when there's no unresolved rejection, a
  vehicle is recorded, and checks that count meet every requirement for that vehicle. Of those, it
  says `on_hold` just if the application is held. Staff and applicants are sent that very
  checklist, for the application's own city.

### Where the proofs stop

- They don't cover loading or saving. They take what was loaded as true, and stop at the function that
  writes to the database. What its SQL does, and with which values, is only tested.
- It's only tested that a change of facts or a rejection uses the application and the values that were
  sent, and that `kept` and `reopened` reach the reply unaltered.
- It's only tested that a correction changes nothing but the date and the version, and that changing
  other facts, such as a phone, ends no ruling.
- The same version doesn't mean that nothing has happened. No reviewer's decision raises it, and nor
  does a correction that leaves the earliest date. A merged id's version has a limit too, above.
- Only the latest approval of each check is loaded. That the others which merges brought in are kept
  or reopened with it is only tested.
- Finding matches, holds, standing rulings and an application's forms is only tested. So are the dates
  in `GET /applications`, and that a shared phone alone makes no match.
- Which facts each check relies on is proved to match a second table, in src/terms.stet. That both
  match the table above is only tested.
- Names, addresses and issuers are compared by a key. That it ignores just case, extra spaces,
  invisible characters, the kind of apostrophe and how an accent is encoded is only tested.

### Checked by the database at each commit

- A form's date doesn't change together with its facts, or as it's merged into another. If it's an
  application's only form, a later date takes a new version.
- A merged application stays merged, and points to an unmerged one.
- No approval or rejection is deleted, and none changes once it's reopened or resolved.
- No ruling is deleted, none changes once it has ended, and at most one stands between any two.
- No approval is left standing beside an unresolved rejection of that check on the same application.
  The database doesn't check that across a merge, or that a change of facts reopens approvals and
  ends rulings. So no other program may write to it.

### Only tested

Tests cover the following, and no proof does.

- Loading and saving, and so that a reopened check stays reopened, that a merged application's
  rejections are found, and that duplicates are found. The server is compared with a plain model of
  four applications after each step of generated histories, which have every check and fact, blanks,
  and people who mustn't be merged. It's also run with races, lost replies, a restart and an outage.
- All that the list of duplicates says, including which former facts it goes by, and that no merge,
  ruling or change to a rejected application takes anybody or any rejection off it.
- Who is held, `open_matches`, both lists of matches and the list of rulings, and that two who were
  ever ruled `same` go on matching. The model has these too.
- That a valid correction is accepted, and leaves every fact, check, rejection, hold and ruling as it
  was. The model has corrections too.
- That a valid approval is accepted and a repeated one isn't, and the rules about dates and spellings.
- Who may call each route, and that an applicant's token leads to their own application.
- That an applicant's replies don't change with anyone else's application, apart from the word
  `on_hold`, or with the values of their own personal details, apart from their city, their kind of
  vehicle and that word. Ids are consecutive, so an applicant's own do show how many applications and
  rejections came before.
- The largest inputs that the limits allow, and the texts that cost most to compare, on the built
  server. `slow/run` tries those, and `stet test` doesn't.
- Speed among 200,000 applications. Recording one or reading a checklist takes a few milliseconds. A
  page of either list of matches reads every application, and takes two to five seconds.
