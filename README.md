# Warranty Repair Attempt Tracker

When a new car keeps going back to the shop, its buyer may be owed a buyback, and the buyer, the dealer and the maker all need the same count. This HTTP service keeps that count, in Postgres.

Service advisers log each vehicle's warranty claims and repair visits. A claims officer gives each warranty program a coverage window and two thresholds: one for the attempts to repair a single defect, and one for the days out of service. When a vehicle reaches either, the service flags it for buyback, mails the maker's case desk, and adds it to a CSV export for review.

## Trying it

You need Stet, Postgres 14 or later, and curl 7.82 or later. These commands build the service, and serve it at http://127.0.0.1:8080 on a development database. Mail is printed and not sent.

    export ADMIN_TOKEN=[REDACTED]
    SMTP=log MAIL_FROM=tracker@example.com CASE_DESK=desk@example.com stet run

Once it's ready, run these in another shell. They add a program and a car, and log two visits that come to 30 days. Each reply is shown after a `#`. The ids are those of a new database, and your `flagged_at` will differ.

    api() { route=$1; shift; curl -s "127.0.0.1:8080$route" -H "Authorization: Bearer [REDACTED]" "$@"; echo; }
    car=/vehicles/1HGCM82633A004352

    api /programs --json '{"name": "Standard", "coverage_months": 18, "attempt_threshold": 4, "day_threshold": 30}'
    # {"id":1}

    api /vehicles --json '{"vin": "1HGCM82633A004352", "program_id": 1, "delivered_on": "2026-01-15"}'
    # {"vin":"1HGCM82633A004352"}

    api $car/claims --json '{"complaint": "It stalls at lights."}'
    # {"id":1}

    api $car/visits --json '{"claim_id": 1, "defect": "stalling", "date_in": "2026-05-01", "date_out": "2026-05-20", "outcome": "not_repaired"}'
    # {"id":1,"is_flagged":false}

    api $car/visits --json '{"claim_id": 1, "defect": "stalling", "date_in": "2026-06-01", "date_out": "2026-06-10", "outcome": "repaired"}'
    # {"id":2,"is_flagged":true}

    api /vehicles
    # {"items":[{"vin":"1HGCM82633A004352","program_id":1,"window":{"first_day":"2026-01-15","last_day":"2027-07-14"},"attempts":{"stalling":2},"attempt_threshold":4,"days_out_of_service":30,"day_threshold":30,"is_flagged":true,"is_in_shop":false}]}

    api /flagged-vehicles.csv
    # vin,program_id,window_first_day,window_last_day,days_out_of_service,day_threshold,most_attempted_defect,most_attempts,attempt_threshold,flag_id,flagged_at,rule,visit_id,visit_defect,visit_date_in,visit_date_out
    # 1HGCM82633A004352,1,2026-01-15,2027-07-14,30,30,stalling,2,4,1,2027-01-07T23:34:19.080644Z,days_out_of_service,2,stalling,2026-06-01,2026-06-10

The first shell now shows the mail to the case desk, and `api $car` shows the car with its claims, visits and flag.

## Limits to know before you rely on it

- **The case desk isn't told of a reversal.** It may go on with a buyback that an officer has withdrawn, so tell it yourself.
- **A vehicle that's been bought back stays in the export,** because its totals still reach a threshold. **A flag may also name a visit that's now void,** and the export gives no sign of that.
- **A correction that's sent from an old page undoes a rename or a void.** It replaces the whole visit, so load the vehicle's page again first.
- **A mistyped year gets no warning, and can hide a flag or raise one.** A delivery that's ten years early puts every visit outside the window, and a day in that's a year early can add months out of service.
- **A mistaken merge or threshold is undone one visit or flag at a time.** Renaming a merged defect back moves all of its visits, so correct each one. Putting a threshold back leaves its flags standing, so reverse each one.
- **Overlapping visits for one defect are each an attempt,** even if the vehicle never left the shop. If a stay goes on, correct its day out, and don't log another visit.
- **A mail that the relay defers can wait five minutes** for its next try, even if the relay is back sooner.
- **No route lists accounts, so keep their ids.** You need one to end a leaver's token, or to tell who changed a visit or reversed a flag.

## Routes

Each route takes a bearer token, except `GET /healthz`. The roles are `adviser`, `officer` and `admin`, and each may do all that the ones before it may. Every account can see every vehicle.

| Route | Least role | Its body's fields, or what it does |
|-|-|-|
| `POST /accounts` | admin | `name`, `role` |
| `POST /accounts/:id/token` | admin | Shows a new token once, and ends the last that it gave this account. ADMIN_TOKEN is account 1's, and is only ended by changing that setting |
| `POST /programs`, `PUT /programs/:id` | officer | `name`, `coverage_months`, `attempt_threshold`, `day_threshold`. A PUT recounts the program's vehicles |
| `GET /programs`, `GET /programs/:id` | adviser | Each program's name and terms |
| `POST /vehicles` | adviser | `vin`, `program_id`, `delivered_on` |
| `PUT /vehicles/:vin` | officer | `program_id`, `delivered_on` |
| `GET /vehicles` | adviser | Each vehicle's totals, `is_in_shop` and `flag_due_on`. Filter by any of `program_id`, `is_flagged`, `is_in_shop` and `due_by`, a date that `flag_due_on` is on or before |
| `GET /vehicles/:vin` | adviser | The vehicle's *page*, which has the same, with its claims, visits and flags |
| `POST /vehicles/:vin/claims` | adviser | `complaint` |
| `POST /vehicles/:vin/visits`, `PUT /vehicles/:vin/visits/:id` | adviser | `claim_id`, `defect`, `date_in`, `date_out`, and an `outcome` of `repaired`, `not_repaired`, `no_fault_found`, `awaiting_parts` or `in_shop`. The last has no `date_out`, and the others need one |
| `DELETE /vehicles/:vin/visits/:id` | adviser | Voids a visit that was logged by mistake |
| `POST /vehicles/:vin/defects/rename` | adviser | `from`, `to`. The reply has `renamed`, the number of visits that changed, and `is_flagged` |
| `GET /vehicles/:vin/visits/:id/changes` | adviser | The visit's entries, oldest first. Each has an `id`, an `action` of `logged`, `corrected` or `voided`, `changed_by` (an account's id), `changed_at`, and the `visit` as that change left it. Bringing back a void visit is `corrected` |
| `POST /vehicles/:vin/flags/:id/reversal` | officer | `reason` |
| `GET /flagged-vehicles.csv` | officer | Each flagged vehicle's current totals, and the visit that crossed the line |

A list has up to 100 `items`, and its `next` is the `after` for the following page. Send an `Idempotency-Key` header with a write, so that a retry gets the first reply.

## The rules

These are the rules that most users meet. NOTES.md has the finer ones, and those that must always hold.

### Counting

- The coverage window opens on the day of delivery. It closes the day before the same day of the month, the program's months later. If that month has no such day, the window runs to that month's end.
- A visit is an attempt at its defect if it starts inside the window, whatever its outcome or its claim.
- The days out of service are the window's days that any visit covers. The day in and the day out both count, and a day on which visits overlap counts once.
- A void visit is still listed, but adds to neither total. It counts again if it's corrected.

### Flags

- A vehicle gets a flag as soon as either total reaches its threshold. A flag *stands* until it's reversed, and a vehicle is *flagged* while one stands. A program's new terms apply at once to the vehicles that are already in it.
- A flag records the visit that crossed the line, and later changes leave it as it was.
- An officer can reverse a flag, with a reason, once both totals are under their thresholds. So correct or void the wrong visits first.
- A reversed flag stays on the page, with who reversed it and why. If the vehicle reaches a threshold again, it gets a new flag.

### Repeats

Two trips for one defect that begin on the same day are one visit, whatever their claims, days out or outcomes. Logging a second one, making one by a correction, or bringing a void one back gets 409, with the code `repeated_visit` and the other visit's id in the message. Any other overlap of closed visits is accepted.

### Vehicles that are still in the shop

- A visit whose outcome is `in_shop` is *open*, until a correction gives it a day out. A vehicle's `is_in_shop` says whether it has an open visit that isn't void.
- An open visit counts as if its day out were today, or its day in if that's later. So that no flag comes early, **today is the latest day that has begun in every time zone, and it turns at 12:00 UTC.**
- `flag_due_on` is the day on which a vehicle's days will reach the threshold if it's left alone. It's left out if the vehicle is flagged, or if that day never comes.
- The vehicle is flagged within a minute of that day's turn, or of the service's start. A change of any program's terms may hold that up, and the minute then runs from the change's end. The minute doesn't cover the mails, which each copy of the service sends eight at a time.
- If the visit that crossed the line is open, the flag and the export have no day out, and the mail says that the vehicle is still in the shop.
- A forgotten open visit would flag a sound car, so it can't have a later visit for the same defect, unless either is void. Logging or correcting a visit into such a pair gets 409, with the code `visit_still_open` and the other visit's id in the message.

### Defects' names

A defect is free text, so two wordings count apart, as "air bag" and "airbag" or "stalls" and "stalling" do. That can hide a flag that's due. So use the name that the vehicle's page shows, and merge two wordings by renaming one.

Names are one defect if they differ only in case, extra spaces, invisible characters, or these ways of writing a character. The page shows the spelling that the vehicle had first, in lower case.

- ‘ or ’ for ', and “ or ” for ".
- A dash (U+2010 to U+2015, or U+2212) for a hyphen.
- Unicode's compatibility forms, such as "ＡＢＳ" for "ABS" or "ﾌﾞﾚｰｷ" for "ブレーキ".
- Any of i, ı, I and İ for another.

**Accents still count, even where capitals drop them,** so "ΘΟΡΥΒΟΣ" and "θόρυβος" are two defects. Two spellings that an earlier build saved for one vehicle count apart until one is renamed to the other.

A defect's name has up to 100 characters. It can grow as it's saved, as "ß" does to "ss", so a longer one is accepted too if it's exactly as that vehicle's page shows it, for a visit or a flag.

### Renaming a defect

- A rename gives the name `to` to all of that vehicle's visits for `from`, even those that are void or outside the window, which still don't count as attempts. Each gets a `corrected` entry. Both names are read as a visit's defect is.
- If the vehicle already has `to`, the two defects' attempts add up, which may raise a flag.
- If no visit has `from`, the rename gets 400. If the two names are the same, or are one defect that has one spelling, `renamed` is 0.
- A rename that would make a repeat, or give an open visit a later one, gets the 409 for that, and renames nothing. The message names the visit for `to` that's in the way. Void or correct one of the pair, and send the rename again.

## Running it in production

`stet release` builds out/main. Any number of copies can share a database. Each reads these settings.

| Setting | What it is |
|-|-|
| `DATABASE_URL` | The Postgres database, which a release needs |
| `SQL_POOL` | How many connections to the database a copy may have, 16 by default. Writes use under half of them. With fewer than 4, which would leave none for reads, it refuses to start |
| `ADMIN_TOKEN` | The first admin's token, of at least 16 bytes |
| `SMTP` | The mail relay's HOST:PORT, which has to offer TLS. In development, `log` prints each mail |
| `SMTP_LOGIN` | user:password@HOST, if the relay needs a login |
| `MAIL_FROM`, `CASE_DESK` | The addresses that a flag's mail is from and to |
| `HOST`, `PORT`, `HOSTS` | Where it listens, and the names that it answers to |

### Upgrading

Back up the database, stop every copy of the old build, and then start the new one. It migrates the database as it starts, which can't be undone, and can take about a minute for 100,000 vehicles.

Don't leave the old build running, or go back to it. A migration that adds a rule is rolled back if it keeps others waiting for 5 s. And on an upgraded database, an old build may refuse to start, fail requests, count look-alike names apart or reuse a mail's `Message-ID`.

## What's proved, checked and tested

The counting, the decision to raise a flag, and what each change does to a vehicle are proved. Postgres checks some of the same rules again at each commit. Loading, saving, the replies, the roles, the mail and which names look alike are only tested. To run the proofs and the tests, use `stet prove --thorough` and `stet test --thorough --scripts`.

### Proved

The proofs are about one vehicle's values in memory (src/coverage.stet, src/visits.stet, src/totals.stet, src/defect_names.stet and src/history.stet). They hold for any history and terms, but leave out three things, which the later sections cover:

- **The database, the replies and the mail.** They don't say that the right rows were loaded, that a change was saved whole while others raced with it, or what was sent.
- **Which vehicles are recounted** when a program's terms change or a day passes. The rules below hold for a vehicle once it's been found.
- **Reading a request.** A route may refuse one before these rules apply. And here two visits are for one defect only if their saved names are exactly alike. Which names look alike is only tested, and so is the spelling that a rename's names are given.

These are proved of the counting:

- The window has exactly the days from delivery on which the vehicle is less than the program's months old.
- A defect's attempts are exactly its visits that start inside the window. The days out of service are exactly the window's days that some visit covers, so an overlap counts once. A void visit, or one that starts after the window closes, adds nothing.
- An open visit covers the days through today, or its day in if that's later, and today turns at 12:00 UTC. Closing one on today's date changes neither total.
- The page and the list work out their window and totals by these rules, and have the program's thresholds (src/reports.stet). A line of the export has those days out of service, and a defect with the most attempts (src/buybacks.stet). The export's other columns are only tested.

These are proved of flags:

- After an accepted change, a vehicle that reaches a threshold is flagged. No flag is raised on one that doesn't, or that's already flagged.
- After an accepted change, `flag_due_on` is the first day on which the vehicle would reach a threshold if it were left alone. It has none if it's flagged, or if that day never comes.
- A new flag has the defect and dates of the visit that crossed the line. That's the first with which a total reaches its threshold, going by day in and then by the order logged. The flag also has the rule, the threshold, and the total as of that visit.
- No change removes or alters a flag, except to reverse it, once. It can be reversed exactly when both totals are under their thresholds. Who may do that, and the need for a reason, aren't proved.

These are proved of changes:

- No change makes a repeat: two visits, neither of them void, with the same defect and day in. A pair that an earlier build saved may stay.
- No change gives an open visit a later one for the same defect, unless either is void.
- A change to a claim or to visits is only refused if it would break one of those two rules, would add a 1,001st claim or visit, reuses an id, or names a visit, claim or defect that the vehicle doesn't have. Correcting the vehicle, or recounting it for new terms or a new day, is never refused. A refusal changes nothing.
- A change does what it says to the vehicle, visits or claim that it names, and adds, alters or removes no other.
- The spelling that's chosen for a visit looks like the name that was sent. If any of the vehicle's visits has such a name, it's one of those, so a defect gains no spelling. That it's then the one saved is only tested.
- A rename changes all of that defect's visits or none, and nothing about them but the defect. The days out of service stay the same, and the new name gets the attempts of both.
- An accepted change makes one entry for each visit that it adds or alters, and no other. The entry has that visit's new details, and says whether it was logged, corrected or voided. A rename's say `corrected`.

It's also proved that with any pool that's accepted, the limit on writes lets one run and leaves a connection over (src/write_slots.stet). That reads then get it is only tested.

### Checked at each commit

Postgres refuses a commit that would break one of these, whichever code made it (src/database.stet). The caller gets 500, and the log names the rule.

- Every vehicle that reaches a threshold has a standing flag, unless it's an open visit that takes it there, and not before its `flag_due_on`. This counts for itself, in SQL, so new terms whose recount missed a flag, or left a `flag_due_on` too late, aren't saved. It can't read the clock, so it doesn't check that a flag was raised on that day. That it counts as the proved code does is only tested.
- A vehicle has at most one standing flag. A flag is never removed, what it records never changes, and nor does its reversal.
- An update that reverses a flag names an officer's or an admin's account, and has a reason that isn't just spaces.
- A visit that's added or changed matches its last entry. A new entry matches its visit, and differs from the entry before it. An entry is never altered or removed.
- A visit has no day out exactly when its outcome is `in_shop`.

The first of these makes writes take turns to commit. With 100,000 vehicles in a program, it adds up to 2 ms to a visit, and about 2 s to a change of terms.

### Only tested

Most of these tests are in src/scenes/, and run the real server on a simulated network and clock. The scripts in test/ run the built program, and so do those in slow/, which are run by hand.

- **Loading, saving and the replies** are compared with a plain model (src/model.tests). Generated changes are made on both, and the page, the list and the export have to agree with it after each. That also tests that new terms find the vehicles that they affect, and that no saved flag was raised too soon.
- **A new day** raises its flags on time, and once, even after a restart or an outage of the database, and no request fails meanwhile. test/many_due.py starts two copies with 5,000 vehicles due. It holds the flags to a minute, but only checks that the mails all arrive.
- **The list's filters** and `is_in_shop` are right, and `flag_due_on` is saved and shown as it was worked out.
- **The case desk** is told of every flag, through crashes and outages, after a reversal, while other mails keep failing (test/picky_relay.py), and through a relay that needs a login (test/relay_login.py). A wrong password leaves the mail waiting, and it goes after a restart with the right one (slow/login_restart.py).
- **Each flag's mail** has a `Message-ID` of its own, and the same one at every try, through a restart, an upgrade or the restore of a backup (test/restore.py).
- **Callers who race** can't both log one visit, or leave an open visit with a later one. That's tested in simulated races, and with two copies (test/two_servers.py).
- **A rename** is saved whole or not at all, through races and faults. One of 1,000 visits takes under 10 s (test/largest_renames.py).
- **Reads go on during a recount** (test/long_recount.py). A recount is timed by slow/large_recount.py, and by slow/resent_terms.py when it's sent again after a restart. test/stale_statistics.py limits the rows that Postgres reads to flag a fleet when its statistics are out of date.
- **A visit's entries** are listed in order, and name the right account and time. A visit that an earlier build saved gets its first entry at the upgrade.
- **Requests** are refused for the right roles and inputs, in the right order, and a refusal names the right visit. Names that look alike are one defect, and a name that the page shows is accepted.
- **A missing or bad token, mail address or pool size** stops the service before it changes the database (test/bad_settings.py).
