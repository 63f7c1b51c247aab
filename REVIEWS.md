# Reviews

## 2027-01-07, after renames were added

One small bug was found. No wrong total, missed flag, lost change or way past a role was.

### Bug: a long defect name is shown in a form that the service then refuses

- **Input.** Log a visit for this defect, which has 99 characters. It gets 201.

      Außenspiegel schließt nicht, großes Geräusch außen bei Kälte und Nässe, Fußraum wird regelmäßig naß

  The vehicle's page shows the name below, which has 106. Send that back as the `defect` of a second visit, as the `defect` of a correction to the first, or as a rename's `from` or `to`.

      aussenspiegel schliesst nicht, grosses geräusch aussen bei kälte und nässe, fussraum wird regelmässig nass

- **Right answer.** Each is accepted, as the same defect. README.md tells advisers to "use the name that the vehicle's page shows", and the ticket has a rename take every visit for `from`. If the name is too long to keep, it's the first visit that should be refused.
- **What it did.** All four got 400, "must have 1 to 100 characters". A spelling with "ß" still works, but no page or entry shows one. An adviser who shortens the name to get past the refusal starts a second count. Long names with "İ", "ﬃ" or "क़" (U+0958) did the same.

### For the owner to decide

Each of these was seen, and follows from a rule or a limit in README.md or NOTES.md. The program was 18 months, 4 attempts and 30 days.

1. **Should names that look alike count apart?** Two visits for "won't start" and two for "won’t start", with the curly apostrophe that phones type, raise no flag. Nor do "ABS" and the wide "ＡＢＳ", or the Turkish "IŞIK" and "ışık", though NOTES.md says that case makes no difference. A rename mends each, if someone notices.
2. **Should the case desk hear of a reversal?** It's mailed the flag and never the reversal, so it may go on with a buyback that was withdrawn.
3. **Should a mistaken merge be easier to undo?** An adviser who renames "radio" to "brakes", with two visits each, flags a sound car and mails the desk. Renaming it back moves all four. The visits have to be corrected one by one before an officer can reverse the flag.
4. **Should a mistyped threshold be easier to undo?** Saving 3 days for 30 flags and mails every vehicle that has 3. Putting 30 back leaves the flags standing, and each needs its own reversal.
5. **Can one stay be several attempts?** Four visits for "leak" that begin on 02-01, 02-02, 02-03 and 02-04, and all end on 02-05, are four attempts and raise a flag. The car never left the shop.
6. **Should a later visit for another defect show that an open one was forgotten?** With "leak" open from 12-20, a closed visit for "radio" on 12-28 is accepted. The days go on adding up, and a flag is due on 01-18.
7. **A refused rename can leave a due flag hidden** (the open question in NOTES.md). With "stalls" on three days, and "stalling" on one of those and on a fourth, the rename gets 409. The car has had four stays, and has no flag until an adviser voids one of the pair and renames again.
8. **A name that an earlier build saved with an invisible character hides a flag too.** The page shows 3 and 1 attempts under names that look the same. Renaming one to the other gets 200 with `renamed` 0, which gives no hint that the visit needs a correction.
9. **May one program's new terms refuse another's visits?** While 100,000 vehicles were being flagged, which took 34 s, a visit in another program waited 30 s and got 503.
10. **A relay that stalls on eight mails holds up the ninth,** as NOTES.md says. It hadn't been tried after 45 s, and went once the relay answered.

### What was tried

All of it was on the built server, with Postgres.

- 400 random runs of 40 steps, against a model written for this review: visits, corrections, voids, renames, new terms, deliveries at a month's end and reversals, with dates around today. The totals, `is_flagged`, `flag_due_on`, the refusals and the number of entries all agreed.
- Sixteen callers on two copies, who made those kinds of change to six vehicles for a minute, and pages read during renames. There was no 500, repeat, forgotten open visit or half-changed page.
- Killing a copy at ten points in and after a rename of 1,000 visits. Each was saved whole or not at all, and its retry added no entry twice.
- Odd names, NULs, formulas in the export, bad filters and cursors, strangers, an adviser on officers' routes, and one `Idempotency-Key` across vehicles and callers.
- The largest inputs. A rename on a vehicle with 1,000 of the longest claims and visits took 0.6 s, and new terms for 120 vehicles with 1,000 visits each took 4 s. An export of 100,000 flags took 3 s. With those saved, 5,000 more that were due were flagged in 4 s.

The turn of a day at 12:00 UTC wasn't watched. The vehicles were put in the database already due.
