# Warranty Repair Attempt Tracker

An HTTP service on Postgres. Service advisers log warranty claims and repair visits against a vehicle. The service counts the attempts at each defect and the days out of service inside the coverage window, flags the vehicle for buyback when either reaches its program's threshold, mails the maker's case desk, and exports the flagged vehicles as CSV. NOTES.md has the rules, and the choices made where SPEC.md is silent.

## Running it

It needs Postgres 14 or later to be installed. This builds it, and serves it at http://127.0.0.1:8080 on a development database:

    export ADMIN_TOKEN=$(openssl rand -hex 16)
    SMTP=log MAIL_FROM=tracker@example.com CASE_DESK=desk@example.com stet run

`stet release` builds out/main for production. Any number of copies can share a database.

| Setting | |
|-|-|
| `DATABASE_URL` | The Postgres database, which a release needs |
| `ADMIN_TOKEN` | The first admin's token, of at least 16 bytes |
| `SMTP` | The mail relay's HOST:PORT, which has to offer TLS. In development, `log` prints each mail |
| `SMTP_LOGIN` | user:password@HOST, if the relay needs a login |
| `MAIL_FROM`, `CASE_DESK` | The addresses that a flag's mail is from and to |
| `HOST`, `PORT`, `HOSTS` | Where it listens, and the names that it answers to |

In another shell with the same ADMIN_TOKEN, this flags a car that spent 30 days in the shop:

    api() { path=$1; shift; curl -s "127.0.0.1:8080$path" -H "Authorization: Bearer $ADMIN_TOKEN" "$@"; echo; }
    car=/vehicles/1HGCM82633A004352
    api /programs --json '{"name": "Standard", "coverage_months": 18, "attempt_threshold": 4, "day_threshold": 30}'
    api /vehicles --json '{"vin": "1HGCM82633A004352", "program_id": 1, "delivered_on": "2026-01-15"}'
    api $car/claims --json '{"complaint": "It stalls at lights."}'
    api $car/visits --json '{"claim_id": 1, "defect": "stalling", "date_in": "2026-05-01", "date_out": "2026-05-30", "outcome": "not_repaired"}'
    api $car
    api /flagged-vehicles.csv

## Routes

Each takes a bearer token. The roles are `adviser`, `officer` and `admin`, and each may do all that the ones before it may. Every account can see every vehicle.

| Route | Least role | Body, or what it does |
|-|-|-|
| `POST /accounts` | admin | `name`, `role` |
| `POST /accounts/:id/token` | admin | Shows a new token once, and ends the account's last one |
| `POST /programs`, `PUT /programs/:id` | officer | `name`, `coverage_months`, `attempt_threshold`, `day_threshold`. A PUT recounts the program's vehicles |
| `GET /programs`, `GET /programs/:id` | adviser | |
| `POST /vehicles` | adviser | `vin`, `program_id`, `delivered_on` |
| `PUT /vehicles/:vin` | officer | `program_id`, `delivered_on` |
| `GET /vehicles` | adviser | Each vehicle's totals. Filter by `program_id` or `is_flagged` |
| `GET /vehicles/:vin` | adviser | Its totals, claims, visits and flags |
| `POST /vehicles/:vin/claims` | adviser | `complaint` |
| `POST /vehicles/:vin/visits`, `PUT /vehicles/:vin/visits/:id` | adviser | `claim_id`, `defect`, `date_in`, `date_out`, and an `outcome` of `repaired`, `not_repaired`, `no_fault_found` or `awaiting_parts` |
| `DELETE /vehicles/:vin/visits/:id` | adviser | Voids a visit that was logged by mistake |
| `POST /vehicles/:vin/flags/:id/reversal` | officer | `reason` |
| `GET /flagged-vehicles.csv` | officer | Each flagged vehicle's current totals, and the visit that crossed the line |

A list has up to 100 `items`, and its `next` is the `after` for the following page. Send an `Idempotency-Key` header with a write, so that a retry can't count an attempt twice. `GET /healthz` needs no token.

## What's proved, and what's tested

For a given window and thresholds, these are proved of the code that counts and changes one vehicle's history (src/totals.stet and src/history.stet):

- A defect's attempts are exactly its visits that start inside the window. The days out of service are exactly the window's days that some visit covers, so an overlap counts once. A void visit, or one that starts after the window closes, adds nothing.
- After any change that's accepted, a vehicle that reaches a threshold is flagged. No flag is raised on one that doesn't, or that's already flagged.
- A new flag holds a true copy of a visit that has a day inside the window.
- No change removes or alters a flag, except to reverse it, once. A standing flag can be reversed exactly when the totals are under both thresholds.
- A new visit under one of the vehicle's claims is accepted, up to 1,000 of them, and is kept as it was given until a change names it.

These are only tested: the window's last day, which names are the same defect, that the flag's visit is the first to cross the line and has the right rule and total, roles, that a reversal has a reason, voiding a visit, correcting a vehicle, the checks on input, loading and saving, the locks between callers, finding the vehicles that new terms affect, the replies, the mail and the export.
