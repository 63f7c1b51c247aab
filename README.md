# Warranty Repair Attempt Tracker

An HTTP service on Postgres. Service advisers log warranty claims and repair visits against a vehicle. The service counts the attempts at each defect and the days out of service inside the coverage window, flags the vehicle for buyback when either reaches its program's threshold, mails the maker's case desk, and exports the flagged vehicles as CSV. NOTES.md has the rules, and the choices made where SPEC.md is silent.

## Running it

It needs Postgres 14 or later to be installed. This builds it, and serves it at http://127.0.0.1:8080 on a development database:

    export ADMIN_TOKEN=$(openssl rand -hex 16)
    SMTP=log MAIL_FROM=tracker@example.com CASE_DESK=desk@example.com stet run

`stet release` builds out/main for production. Any number of copies can share a database.

| Setting | |
|-|-|
| `DATABASE_URL` | The Postgres database, which a release needs |
| `SQL_POOL` | How many connections to the database a copy may have, 16 by default. Writes use under half of them. With fewer than 4, which would leave none for reads, it refuses to start |
| `ADMIN_TOKEN` | The first admin's token, of at least 16 bytes |
| `SMTP` | The mail relay's HOST:PORT, which has to offer TLS. In development, `log` prints each mail |
| `SMTP_LOGIN` | user:password@HOST, if the relay needs a login |
| `MAIL_FROM`, `CASE_DESK` | The addresses that a flag's mail is from and to |
| `HOST`, `PORT`, `HOSTS` | Where it listens, and the names that it answers to |

In another shell with the same ADMIN_TOKEN, this flags a car that spent 30 days in the shop:

    api() { path=$1; shift; curl -s "127.0.0.1:8080$path" -H "Authorization: Bearer $ADMIN_TOKEN" "$@"; echo; }
    car=/vehicles/1HGCM82633A004352
    api /programs --json '{"name": "Standard", "coverage_months": 18, "attempt_threshold": 4, "day_threshold": 30}'
    api /vehicles --json '{"vin": "1HGCM82633A004352", "program_id": 1, "delivered_on": "2026-01-15"}'
    api $car/claims --json '{"complaint": "It stalls at lights."}'
    api $car/visits --json '{"claim_id": 1, "defect": "stalling", "date_in": "2026-05-01", "date_out": "2026-05-30", "outcome": "not_repaired"}'
    api $car
    api /flagged-vehicles.csv

## Routes

Each takes a bearer token. The roles are `adviser`, `officer` and `admin`, and each may do all that the ones before it may. Every account can see every vehicle.

| Route | Least role | Body, or what it does |
|-|-|-|
| `POST /accounts` | admin | `name`, `role` |
| `POST /accounts/:id/token` | admin | Shows a new token once, and ends the last that it gave this account. ADMIN_TOKEN is account 1's, and is only ended by changing that setting |
| `POST /programs`, `PUT /programs/:id` | officer | `name`, `coverage_months`, `attempt_threshold`, `day_threshold`. A PUT recounts the program's vehicles |
| `GET /programs`, `GET /programs/:id` | adviser | |
| `POST /vehicles` | adviser | `vin`, `program_id`, `delivered_on` |
| `PUT /vehicles/:vin` | officer | `program_id`, `delivered_on` |
| `GET /vehicles` | adviser | Each vehicle's totals, `is_in_shop` and `flag_due_on`. Filter by any of `program_id`, `is_flagged`, `is_in_shop` and `due_by`, a date that `flag_due_on` is on or before |
| `GET /vehicles/:vin` | adviser | The same, with its claims, visits and flags |
| `POST /vehicles/:vin/claims` | adviser | `complaint` |
| `POST /vehicles/:vin/visits`, `PUT /vehicles/:vin/visits/:id` | adviser | `claim_id`, `defect`, `date_in`, `date_out`, and an `outcome` of `repaired`, `not_repaired`, `no_fault_found`, `awaiting_parts` or `in_shop`. The last has no `date_out`, and the others need one |
| `DELETE /vehicles/:vin/visits/:id` | adviser | Voids a visit that was logged by mistake |
| `POST /vehicles/:vin/defects/rename` | adviser | `from`, `to`. The reply has `renamed`, the number of visits that changed, and `is_flagged` |
| `GET /vehicles/:vin/visits/:id/changes` | adviser | The visit's entries, oldest first. Each has an `id`, an `action` of `logged`, `corrected` or `voided`, `changed_by` (an account's id), `changed_at`, and the `visit` as that change left it. Bringing back a void visit is `corrected` |
| `POST /vehicles/:vin/flags/:id/reversal` | officer | `reason` |
| `GET /flagged-vehicles.csv` | officer | Each flagged vehicle's current totals, and the visit that crossed the line |

A defect is free text, so two wordings count apart, as "air bag" and "airbag" or "stalls" and "stalling" do. That can hide a due flag, so use the name that the vehicle's page shows, and merge two wordings with `POST /vehicles/:vin/defects/rename`.

Names are one defect if they differ only in case, extra spaces, invisible characters, or these ways of writing a character. The page shows the spelling that the vehicle had first.

- ‘ or ’ for ', and “ or ” for ".
- A dash (U+2010 to U+2015, or U+2212) for a hyphen.
- Unicode's compatibility forms, such as "ＡＢＳ" for "ABS" or "ﾌﾞﾚｰｷ" for "ブレーキ".
- Any of i, ı, I and İ for another.

**Accents still count, even where capitals drop them,** so "ΘΟΡΥΒΟΣ" and "θόρυβος" are two defects. Two spellings that an earlier build saved for one vehicle count apart until one is renamed to the other.

A defect's name has up to 100 characters. It can grow as it's saved, as "ß" does to "ss", so a longer one is accepted too if it's exactly as that vehicle's page shows it, for a visit or a flag.

A rename gives the name `to` to all of that vehicle's visits for `from`, even those that are void or outside the window, and each gets a `corrected` entry. Both names are read as a visit's defect is. If the vehicle already has `to`, their attempts add up, which may raise a flag. If no visit has `from`, it gets 400, and otherwise, if the names are one defect that has one spelling, or are the same, `renamed` is 0. One that would make a repeat, or give an open visit a later one, gets the 409 described below, and renames nothing. That names the visit for `to` that's in the way. Void or correct one of the pair, and send it again.

Two trips for one defect that begin on the same day are one visit. Logging a second, making one by a correction or bringing a void one back gets 409, with the code `repeated_visit` and the other visit's id in the message. If the stay went on, correct that visit's day out. Any other overlap of closed visits is accepted.

A visit whose outcome is `in_shop` is open, until a correction gives it a day out. It counts as if its day out were today, or its day in if that's later. So that no flag comes early, **today is the latest day that has begun in every time zone, and it turns at 12:00 UTC.**

`is_in_shop` says whether a vehicle has an open visit that isn't void. `flag_due_on` is the day that its days will reach the threshold if it's left alone, and is left out if it's flagged or that day never comes. Within a minute of that day's turn, or of the service's start, it's flagged and its mail is queued. That has two limits. A change of any program's terms may hold up a new day's flags, and their minute then runs from its end. And the minute only covers raising the flags: their mails go as fast as the relay allows, eight at a time from each copy. If the visit that crossed the line is open, the flag and the export have no day out, and the mail says that the vehicle is still in the shop.

A forgotten open visit would flag a sound car, so it can't have a later one for the same defect, unless either is void. Logging or correcting either one into such a pair gets 409, with the code `visit_still_open` and the other visit's id in the message.

A list has up to 100 `items`, and its `next` is the `after` for the following page. Send an `Idempotency-Key` header with a write, so that a retry gets the first reply. `GET /healthz` needs no token.

## What's proved, checked and tested

### Proved

The proofs are about one vehicle's values in memory (src/coverage.stet, src/visits.stet, src/totals.stet, src/defect_names.stet and src/history.stet). They hold for any history and terms, but leave out three things, which the later sections cover:

- **The database, the replies and the mail.** They don't say that the right rows were loaded, that a change was saved whole while others raced with it, or what was sent.
- **Which vehicles are recounted** when a program's terms change or a day passes. The rules below hold for a vehicle once it's been found.
- **Reading a request.** A route may refuse one before these rules apply. And here two visits are for one defect only if their saved names are exactly alike. Which names look alike is only tested, and so is the spelling that a rename's names are given.

Counting:

- The window has exactly the days from delivery on which the vehicle is less than the program's months old.
- A defect's attempts are exactly its visits that start inside the window. The days out of service are exactly the window's days that some visit covers, so an overlap counts once. A void visit, or one that starts after the window closes, adds nothing.
- An open visit covers the days through today, or its day in if that's later, and today turns at 12:00 UTC. Closing one on today's date changes neither total.
- The page and the list work out their window and totals by these rules, and have the program's thresholds (src/reports.stet). A line of the export has those days out of service, and a defect with the most attempts (src/buybacks.stet). The export's other columns are only tested.

Flags, where a vehicle is *flagged* if it has one that hasn't been reversed:

- After an accepted change, a vehicle that reaches a threshold is flagged. No flag is raised on one that doesn't, or that's already flagged.
- After an accepted change, `flag_due_on` is the first day on which the vehicle would reach a threshold if it were left alone. It has none if it's flagged, or if that day never comes.
- A new flag has the defect and dates of the visit that crossed the line. That's the first with which a total reaches its threshold, going by day in and then by the order logged. The flag also has the rule, the threshold, and the total as of that visit.
- No change removes or alters a flag, except to reverse it, once. It can be reversed exactly when both totals are under their thresholds. Who may do that, and the need for a reason, aren't proved.

Changes:

- No change makes a repeat: two visits, neither of them void, with the same defect and day in. A pair that an earlier build saved may stay.
- No change gives an open visit a later one for the same defect, unless either is void.
- A change to a claim or to visits is only refused if it would break one of those two rules, would add a 1,001st claim or visit, reuses an id, or names a visit, claim or defect that the vehicle doesn't have. Correcting the vehicle, or recounting it for new terms or a new day, is never refused. A refusal changes nothing.
- A change does what it says to the vehicle, visits or claim that it names, and adds, alters or removes no other.
- The spelling that's chosen for a visit looks like the name that was sent. If any of the vehicle's visits has such a name, it's one of those, so a defect gains no spelling. That it's then the one saved is only tested.
- A rename changes all of that defect's visits or none, and nothing about them but the defect. The days out of service stay the same, and the new name gets the attempts of both.
- An accepted change makes one entry for each visit that it adds or alters, and no other. The entry has that visit's new details, and says whether it was logged, corrected or voided. A rename's say `corrected`.

Apart from histories, it's proved that with any pool that's accepted, the limit on writes lets one run and leaves a connection over (src/write_slots.stet). That reads then get it is only tested.

### Checked at each commit

Postgres refuses a commit that would break one of these, whichever code made it (src/database.stet). The caller gets 500, and the log names the rule.

- Every vehicle that reaches a threshold has a standing flag, unless it's an open visit that takes it there, and not before its `flag_due_on`. This counts for itself, in SQL, so new terms whose recount missed a flag, or left a `flag_due_on` too late, aren't saved. It can't read the clock, so it doesn't check that a flag was raised on that day. That it counts as the proved code does is only tested.
- A vehicle has at most one standing flag. A flag is never removed, what it records never changes, and nor does its reversal.
- An update that reverses a flag names an officer's or an admin's account, and has a reason that isn't just spaces.
- A visit that's added or changed matches its last entry. A new entry matches its visit, and differs from the entry before it. An entry is never altered or removed.
- A visit has no day out exactly when its outcome is `in_shop`.

The first has a cost. With 100,000 vehicles in a program, it added up to 2 ms to a visit and about 2 s to a change of terms, and it has writes take turns to commit. The migration that adds it took about 4 s there. That's rolled back if it keeps others waiting for 5 s, so on a larger database, stop the old build first.

The entries and their rules add under 2 ms to a visit. Giving 400,000 saved visits their first entries took about 30 s. From the start of that upgrade, a build from before the record gets 500 for any change to a visit, and won't start again, so stop it first.

The upgrade for open visits took about 8 s with 100,000 vehicles. A build from before it can't read an open visit, and won't start again, so stop that first too.

The upgrade that gives mails their own `Message-ID`s adds the first rule again, so its limit of 5 s applies again. A build from before it still starts, but it counts names that look alike apart and may reuse a `Message-ID`, so stop that first as well.

### Only tested

- Loading and saving, finding the vehicles that new terms affect, that no saved flag was raised too soon, and the replies. Generated changes are made on both the server and a plain model (src/model.tests), and the page, the list and the export are compared with it after each.
- That a new day raises its flags on time, and once: after a restart or an outage of the database, and with no request failing meanwhile. test/many_due.py starts two built servers with 5,000 vehicles due. They were flagged in about 4 s, and a relay on the same machine had every mail in about 30 s. The script holds the flags to a minute, but only checks that the mails all arrive.
- `is_in_shop`, the list's filters, and that `flag_due_on` is saved and shown as it was worked out.
- That the case desk is told of every flag: through crashes and outages, after a reversal, while other mails keep failing, and through a relay that needs a login. test/picky_relay.py and test/relay_login.py do those last two with real TLS. A wrong password leaves the mail waiting, and slow/login_restart.py, which is run by hand, sees it go after a restart with the right one.
- That each flag's mail has a `Message-ID` of its own, and the same one at every try, through a restart, an upgrade or the restore of a backup (test/restore.py).
- The locks between callers, which keep two who send the same visit from both logging it, or from leaving an open visit with a later one, in simulated races and with two built servers (test/two_servers.py).
- That a rename is saved whole or not at all, through races and faults, and how long one takes. test/two_servers.py holds a rename of 1,000 visits to 10 s, and it took about half a second.
- That reads go on during a recount (test/long_recount.py), and how long one takes (slow/large_recount.py, which is run by hand). slow/resent_terms.py times one that's sent again after a restart, during a vacuum, and 100,000 flags took about 20 s. test/stale_statistics.py limits the rows that Postgres reads to flag a fleet when it believes that there are next to no flags.
- Who and when an entry names, the list of a visit's entries, and the first entries of visits that an earlier build saved. Which visit a refusal names, and the order of refusals.
- Roles, the checks on input, which names are the same defect, and that a name which the page shows is accepted.
