# Reviews

## 2027-01-07, after renames were added

One small bug was found. No wrong total, missed flag, lost change or way past a role was.

### Bug: a long defect name is shown in a form that the service then refuses

- **Input.** Log a visit for this defect, which has 99 characters. It gets 201.

      Außenspiegel schließt nicht, großes Geräusch außen bei Kälte und Nässe, Fußraum wird regelmäßig naß

  The vehicle's page shows the name below, which has 106. Send that back as the `defect` of a second visit, as the `defect` of a correction to the first, or as a rename's `from` or `to`.

      aussenspiegel schliesst nicht, grosses geräusch aussen bei kälte und nässe, fussraum wird regelmässig nass

- **Right answer.** Each is accepted, as the same defect. README.md tells advisers to "use the name that the vehicle's page shows", and the ticket has a rename take every visit for `from`. If the name is too long to keep, it's the first visit that should be refused.
- **What it did.** All four got 400, "must have 1 to 100 characters". A spelling with "ß" still works, but no page or entry shows one. An adviser who shortens the name to get past the refusal starts a second count. Long names with "İ", "ﬃ" or "क़" (U+0958) did the same.

### For the owner to decide

Each of these was seen, and follows from a rule or a limit in README.md or NOTES.md. The program was 18 months, 4 attempts and 30 days.

1. **Should names that look alike count apart?** Two visits for "won't start" and two for "won’t start", with the curly apostrophe that phones type, raise no flag. Nor do "ABS" and the wide "ＡＢＳ", or the Turkish "IŞIK" and "ışık", though NOTES.md says that case makes no difference. A rename mends each, if someone notices.
2. **Should the case desk hear of a reversal?** It's mailed the flag and never the reversal, so it may go on with a buyback that was withdrawn.
3. **Should a mistaken merge be easier to undo?** An adviser who renames "radio" to "brakes", with two visits each, flags a sound car and mails the desk. Renaming it back moves all four. The visits have to be corrected one by one before an officer can reverse the flag.
4. **Should a mistyped threshold be easier to undo?** Saving 3 days for 30 flags and mails every vehicle that has 3. Putting 30 back leaves the flags standing, and each needs its own reversal.
5. **Can one stay be several attempts?** Four visits for "leak" that begin on 02-01, 02-02, 02-03 and 02-04, and all end on 02-05, are four attempts and raise a flag. The car never left the shop.
6. **Should a later visit for another defect show that an open one was forgotten?** With "leak" open from 12-20, a closed visit for "radio" on 12-28 is accepted. The days go on adding up, and a flag is due on 01-18.
7. **A refused rename can leave a due flag hidden** (the open question in NOTES.md). With "stalls" on three days, and "stalling" on one of those and on a fourth, the rename gets 409. The car has had four stays, and has no flag until an adviser voids one of the pair and renames again.
8. **A name that an earlier build saved with an invisible character hides a flag too.** The page shows 3 and 1 attempts under names that look the same. Renaming one to the other gets 200 with `renamed` 0, which gives no hint that the visit needs a correction.
9. **May one program's new terms refuse another's visits?** While 100,000 vehicles were being flagged, which took 34 s, a visit in another program waited 30 s and got 503.
10. **A relay that stalls on eight mails holds up the ninth,** as NOTES.md says. It hadn't been tried after 45 s, and went once the relay answered.

### What was tried

All of it was on the built server, with Postgres.

- 400 random runs of 40 steps, against a model written for this review: visits, corrections, voids, renames, new terms, deliveries at a month's end and reversals, with dates around today. The totals, `is_flagged`, `flag_due_on`, the refusals and the number of entries all agreed.
- Sixteen callers on two copies, who made those kinds of change to six vehicles for a minute, and pages read during renames. There was no 500, repeat, forgotten open visit or half-changed page.
- Killing a copy at ten points in and after a rename of 1,000 visits. Each was saved whole or not at all, and its retry added no entry twice.
- Odd names, NULs, formulas in the export, bad filters and cursors, strangers, an adviser on officers' routes, and one `Idempotency-Key` across vehicles and callers.
- The largest inputs. A rename on a vehicle with 1,000 of the longest claims and visits took 0.6 s, and new terms for 120 vehicles with 1,000 visits each took 4 s. An export of 100,000 flags took 3 s. With those saved, 5,000 more that were due were flagged in 4 s.

The turn of a day at 12:00 UTC wasn't watched. The vehicles were put in the database already due.

## 2027-01-07, a second look

This looked where the review above didn't: recounts that are cut short, small pools, upgrades, a restore and the turn of a day. Two bugs were found, and neither gives a wrong total or loses a saved change. The code hasn't changed, so the bug above is still open.

### Bug: large new terms that are sent again after a restart can stop changes to vehicles for ten minutes, and then fail

- **Input.** The settings are the defaults, and the database has no flags yet. Program 1 has 24 months, 10 attempts and 100 days. It has 100,000 vehicles, each with one visit of four days, added by SQL as in slow/large_recount.py.
  1. Send `PUT /programs/1` with a `day_threshold` of 3.
  2. After 4 s, stop the server with SIGTERM, as a deploy would. The request gets 504, and saves nothing.
  3. Start the server, and send the request again at once.

  It was only seen when Postgres's autovacuum, which comes round each minute, reached the table `flag` during step 3. To be sure of that, begin step 1 about 25 s before its round.
- **Right answer.** 200, with `newly_flagged` 100000, within the 102 s or so that NOTES.md allows. With no step 2, it took 32 s.
- **What it did.** It sat in its `commit` until 600 s had passed, and got 503, "it may have been done, so check before you try again". The terms weren't saved, and no vehicle was flagged. Each visit that was sent meanwhile, for a vehicle in another program, waited 30 s and got 503. Reads went on.
- **How far it goes.** With 5 flags already saved, it was still in its `commit` when it was stopped after 130 s. It took 37 s with 60 flags saved, and the same when step 3 waited until autovacuum had been. A program of 20,000 vehicles took 10 s.

### Bug: with `SQL_POOL` under 4, a change of terms stops every read

- **Input.** Start the server with `SQL_POOL=3`, and send the same `PUT` once. While it runs, ask for `GET /programs`, or for a vehicle in another program.
- **Right answer.** Each is answered at once, as it is with `SQL_POOL=4`. NOTES.md says that "reads go on" during a recount, and README.md gives the setting no lower limit. If 3 is too few, the server should refuse to start.
- **What it did.** Both waited 24 s, until the recount ended. During a longer one, they got 504 after 30 s, while `/healthz` got 200. Reads also waited with a pool of 1 or 2.

### For the owner to decide

Each of these was seen. The numbers go on from the list above, and the program was the same.

11. **Should a visit outside the window get a warning?** An adviser registers a car as delivered on 2016-01-15, meaning 2026. Five visits for "leak" each get 201, and the car has no attempts and no flag. Only an officer can mend the date, and no filter finds such cars.
12. **Should a visit from before delivery be questioned?** One from 2026-01-02 to 2027-01-03, where the first year is January's usual slip, counts 354 days on a car that was delivered on 2026-01-15. It's flagged at once.
13. **Should a correction from an old page be refused?** One adviser renames "stalls" to "stalling". Another then closes the open visit with the details that they had loaded before. That gets 200 and puts "stalls" back. In the same way, it brings back a visit that has just been voided.
14. **Should a flag say that its visit is void?** A 58-day visit is logged on the wrong car and voided, and that car later has a real stay of 45 days. The export still gives the void visit as the one that crossed the line, with no sign that it's void. The desk isn't mailed about the real one, and the flag can't be reversed.
15. **How does a car that's been bought back leave the export?** Its totals still reach a threshold, so its reversal gets 409. It stays among those for review unless someone changes its true visits or its terms.
16. **May a closed visit end tomorrow?** At 20:30 UTC on 01-07, a visit from 12-10 to 01-08 is accepted, and flags the car with 30 days. Left open, it would be flagged at 12:00 UTC on 01-08.
17. **Should accounts be listed?** An entry or a reversal names an account only by its id, and no route gives that account's name. The id is also needed to end a leaver's token, and it's only shown when the account is added.
18. **Should README.md cover restoring a backup?** After a restore, flags' ids are given out again. A new flag's mail then had the same `Message-ID` as one already sent about another vehicle, so a mailbox that drops duplicates would drop it.
19. **Is five minutes too long to wait after a busy relay?** Twenty mails that each got one 421 weren't tried again for 300 s, though the relay was back after 120 s. README.md says that they go "as fast as the relay allows".
20. **Should accents and Japanese widths count apart?** This adds to 1. Greek capitals drop their accents, so "ΘΟΡΥΒΟΣ" and "θόρυβος" are two defects. So are "ブレーキ" and "ﾌﾞﾚｰｷ".

### What was tried

All of it was on the built server, with Postgres. Apart from the above, nothing was wrong.

- The turn of a day, on two copies whose clocks were moved to just before 12:00 UTC. Of 1,100 cars logged as in the shop, none was flagged early, and the 1,000 that were due were flagged once each within 6 s. Claims that were sent meanwhile all got 201. The relay refused mail for two minutes, and then got each once.
- A recount whose connection was cut, whose server was killed or stopped, and whose server was frozen. Each was saved whole or not at all, and the frozen copy held up the other for 3 s.
- An upgrade from the first release's own build, with repeats, invisible names, a reversal and unsent mails. The pages, the export and a retry's reply were the same afterwards. That build and the last one before open visits then refused to start. A dump of the database was restored, and it still refused to lose a flag.
- 2,866 names, with over 3,600 cased or accented characters and stacked accents. Each was one defect when it was sent composed, decomposed or as it had been saved.
- 300,000 vehicles, with the list's filters, and with recounts while 10,000 mails were going out. Twelve callers at once listed 100 vehicles that had 1,000 visits each.
- Mails about defects that resemble SMTP commands or encoded headers, VINs that resemble numbers in the export, odd dates, ids and JSON, and an `Idempotency-Key` after a refusal, with another body and with a new token.
