# Notes

## Open questions
- **May an officer reverse a flag while the totals still reach a threshold?** The spec says that a
  vehicle is flagged exactly when they do, so such a reversal is refused. The wrong visits have to
  be corrected or voided first. There's no way to waive a buyback whose count is right.
- **Which visit crossed the line, if visits are logged out of order?** The visits are taken by their
  day in, with ties in the order logged, and it's the first with which a total reaches its
  threshold. So it may not be the visit whose entry raised the flag.
- **Do a program's new terms apply to vehicles that are already in it?** They do, at once.
- **Is every visit an attempt, whatever its outcome?** It is, even one that found no fault.
- **What about a vehicle that's still in the shop?** A visit needs both of its dates, so days don't
  add up by themselves. The adviser logs the days so far, and moves the day out as the stay goes on.
- **Should defects come from a list?** They're free text, so "air bag" and "airbag", or "stalls" and
  "stalling", are counted apart, and a due flag can be missed until an adviser corrects a visit.
  Codes that an officer keeps would prevent that.
- **Should a corrected visit keep its earlier details?** It doesn't, nor who changed it. Any adviser
  can shorten or void any dealer's visit, and so keep a vehicle under a threshold.
- **May a relay that stalls delay other mails?** Eight are sent at once, and the relay has ten
  minutes to confirm each. If it stalls on eight, the rest wait that long. A shorter limit would
  send the desk duplicates whenever the relay is slow.

## Rules that must always hold
1. A vehicle is flagged whenever one defect's attempts inside the coverage window reach the attempt
   threshold, or its days out of service inside the window reach the day threshold. A flag is never
   raised at any other time.
2. A day on which two visits overlap counts once.
3. A visit that starts after the window closes never counts toward either total.
4. A flag records the visit that crossed the line, and no later edit changes or removes it.
5. Only an officer can reverse a flag, and only with a reason.
6. The case desk is told of every flag, even if the mail relay or this service was down for a while.
7. No accepted request makes a visit a repeat, even when callers send it at the same time. A visit
   is a repeat if another of its vehicle's, not void, has the same defect and the same day in.

## Other rules
- The window opens on the day of delivery, and closes the day before the same day of the month, the
  program's months later. If that month has no such day, the window runs to that month's end.
- The day in and the day out are both days out of service, so a same-day visit is one day.
- A visit is an attempt if it starts inside the window. Of a visit that straddles either end of the
  window, only the days inside count.
- No date may be in the future, but one that has begun in any time zone is accepted.
- If one visit takes both totals to their thresholds, its flag records the one for attempts.
- Visits are for the same defect if its names have the same words, even under different claims.
  Case, extra whitespace and invisible characters make no difference. The name is kept without
  those, in lower case. One that an earlier build saved with an invisible character counts apart
  until its visit is corrected.
- A repeat's claim, day out and outcome make no difference, and any other refusal comes first.
- Repeats that an earlier build saved still count, and block no other change. One can be voided, or
  corrected without leaving its defect and day in. Once it's void or has left them, it can't return
  while another visit has them.
- A name, a complaint or a reason has to have a character that shows.
- A vehicle can have up to 1,000 claims and 1,000 visits.
- Any adviser may correct or void any visit. A void visit is still listed, and counts again if it's
  corrected. Only an officer may correct a vehicle's program or day of delivery.
- A reversed flag stays on the record, with who reversed it and why. If the vehicle reaches a
  threshold again, it gets a new flag.
- While a program is being changed, changes to vehicles wait for its recount. That takes about two
  seconds for each 100,000 vehicles in the program, and up to one more for each 1,000 that it flags,
  or would flag if overlaps and visits outside the window counted. A change that has waited 30
  seconds gets 503. Once several are waiting, other writes queue behind them, but reads go on.
- The case desk's mail is tried until the relay accepts it, even if the flag has been reversed by
  then, and may arrive again after a crash, or if the relay doesn't confirm it. A mail that the
  relay keeps refusing holds up no other, once it has had its first try. A reversal sends no mail.
