# Notes

## Rules that must always hold
1. A vehicle is flagged whenever one defect's attempts inside the coverage window reach the attempt
   threshold, or its days out of service inside the window reach the day threshold. A flag is never
   raised at any other time, and a vehicle gets just one, through restarts and with several copies
   running.
   - A change raises it at once.
   - A vehicle that's left alone is flagged within a minute of its `flag_due_on` becoming today, or
     of the service's start, even with 5,000 vehicles due. No request fails while it waits.
   - A change of terms may hold up a new day's flags, and their minute then runs from its end. The
     minute doesn't cover their mails.
2. A day on which two visits overlap counts once.
3. A visit that starts after the window closes never counts toward either total.
4. Closing a visit on today's date changes neither total.
5. A flag records the visit that crossed the line, and no later edit changes or removes it. Only an
   officer can reverse it, and only with a reason.
6. The case desk is told of every flag, even if the mail relay or this service was down for a while.
   Every try of a flag's mail has the same `Message-ID`, and no other flag's has it, even across a
   restore.
7. No accepted request makes a visit a repeat, or leaves an open visit with a later one for the same
   defect, even when callers race. A visit is a repeat if another of its vehicle's has the same
   defect and the same day in. Void visits are left out of both.
8. Every change to a visit has exactly one entry, which is never altered or removed. So a visit's
   last entry always matches it.
9. A rename changes all of that defect's visits or none, even when callers race. It changes nothing
   about them but the defect, so the days out of service stay the same.
10. A name that the page shows for a visit, or one that differs from it only as README.md lists,
    never starts a second count, unless it was saved with an invisible character (below).
11. With any pool that the service accepts, reads go on during a change of terms.

## Other rules
These are the ones that neither SPEC.md nor README.md gives.

### Requests
- No date may be in the future, but one that has begun in any time zone is accepted.
- A program can have up to 1,200 months, and thresholds of up to 100,000. A vehicle can have up to
  1,000 claims and 1,000 visits.
- A program's or an account's name can have up to 100 characters, and a complaint or a reason 2,000.
  Those and a defect's name have to have a character that shows.
- A NUL is left out of a defect's name, like any invisible character. In any other field it gets 400,
  which names the field. The 400 for a bad `after` has no `field`, and names it in its message.
- Any other refusal comes before `repeated_visit`, except `visit_still_open`, which comes last.

### Flags
- The visit that crossed the line is the first with which a total reaches its threshold, going by
  day in and then by the order logged. So it may not be the one whose logging raised the flag. If it
  takes both totals to their thresholds, its flag records the one for attempts.
- While a flag is waiting to be raised, the vehicle shows its full totals, and a `flag_due_on` of
  today or earlier. A change that's accepted then raises the flag, unless it takes the totals back
  under the thresholds, and then none is raised.
- While a program is being changed, changes to vehicles wait for its recount. That takes about two
  seconds for each 100,000 vehicles in the program, and up to one more for each 1,000 that it flags,
  or would flag if overlaps and visits outside the window counted. Each 1,000 that are in the shop
  with no flag add up to two. A change that has waited 30 seconds gets 503. Once several are waiting,
  other writes queue behind them.

### Visits and their names
- Any adviser may correct or void any visit, however many entries it has. A request that's refused,
  is a retry or leaves a visit just as it was adds no entry, and nor do days passing.
- A defect's name is saved without extra whitespace or invisible characters.
- After a rename or a correction, a name that only a flag still shows is accepted, and begins a new
  defect. Following the flag to its visit could add to an unrelated defect, and flag a sound car.

### Mail
- A flag's mail describes the crossing visit as it was when the flag was raised, even if it was open
  and has been closed since.
- It's tried until the relay accepts it, even if the flag has been reversed by then. It may arrive
  again after a crash, or if the relay doesn't confirm it.
- A mail that the relay keeps refusing holds up no other, once it has had its first try. But the
  relay has ten minutes to confirm each, so if it stalls on eight, the rest wait that long.
- If the relay refuses the login, the mail's next try is at least a minute later, even after a
  restart with the right password.

### What an earlier build saved
- A visit from before the record of changes begins with one `logged` entry, even if it's void. That
  has its details as they stood at the upgrade, and no `changed_by` or `changed_at`.
- Saved repeats still count, and block no other change. One can be voided, or corrected without
  leaving its defect and day in. Once it's void or has left them, it can't return while another visit
  has them. A rename takes them along together, unless a visit for the new name has their day in.
- A name that was saved with an invisible character counts apart until its visit is corrected, and no
  rename's `from` matches it.
- If a vehicle has several spellings of one defect, a new visit joins the one with the most attempts,
  and is refused if it clashes with a visit under any of them. A correction moves a visit that isn't
  void to another only if it's sent exactly that. A rename moves one spelling's visits, so merging
  three takes two renames.
