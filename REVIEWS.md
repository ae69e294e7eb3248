# Reviews

## 2027-01-09, at 31f7404
I read all of the code, and tried the built server with odd bodies, dates from 1970 to 2999, strangers
and crews, repeats, callers at once, kills and restarts, and some 30 fleets at the quotas. On a copy
whose clock could be moved, I ran about 500 small departments through 250 random steps each. Those
showed no double booking, wrong late flag, idle reserve beside an uncovered station, or panic.

I saw each bug below in the program as it's committed, on Saturday 2027-01-09 with `TZ=UTC`. Unless it
says otherwise, everything fits everywhere, each vehicle has the one duty `pump`, and a changeover
takes 2 hours.

### Bug 1: within the quotas, every report of a breakdown can be refused
**Input.** One station and 500 vehicles. V0 to V419 are posted there, with changeovers of 1, 2 and 3
hours in turn, and the other 80 are reserves. Eight services take 1 hour each, every 7, 10, 14, 21, 30,
45, 60 and 90 days, and every vehicle last had all of them today. Add 50 bays. Add mechanics M0 to M2,
each with 60 single days of leave, six days apart, from 3, 4 and 5 days after today. All of that is
accepted. Then `POST /vehicles/V0/breakdown` with `{"problem":"x"}`.

**Right answer.** 201, with a reserve for the station and a revision for the chief (SPEC.md, rule 6).
README.md said that a change at the quotas takes at most about 1 s, and not that it may be refused.

**What it did.** 422 `over_cpu`: "nothing was saved, so ask for less at once". All 12 reports got that,
six before a restart and six after, on an otherwise idle machine. So did all 24 in two runs with five
or six such mechanics. The engine stays in service on the calendar, no reserve is lent, and the chief
isn't told. With eight mechanics and no leave, a report takes about 0.2 s.

The shop is badly overloaded here, and a faster machine would need more. But with eight mechanics who
have such leave, and just five services (7, 14, 30, 60 and 90 days), 2 of 12 reports were refused.

### Bug 2: overdue engines wait a week while the shop stands empty
**Input.** One bay, one mechanic, one reserve R1, and engines E1 to E5. `oil` takes 3 hours every 180
days, and `overhaul` takes 80 hours every 365. In this order:
1. E5 breaks down, with `expected_back` 2027-01-15, and takes R1.
2. E1, E2 and E3 last had `oil` on 2026-07-10, so it was due on 01-06.
3. E4 last had `overhaul` on 2026-01-05, so it was due on 01-05.
4. E5 is repaired the same day: `DELETE /vehicles/E5/breakdown`.

**Right answer.** The overdue visits move up to Monday 01-11, when the bay, the mechanic and R1 are all
free. NOTES.md lets a late booking stay only "if booking it afresh wouldn't make the calendar less
late". Each oil service could be a week less late, with no other visit moving.

**What it did.** Nothing is booked from 01-11 to 01-15. The visits still start on 01-18 at 10:00, 01-19
and 01-20, and the overhaul ends on 02-04, even after a restart. They're flagged late, and nothing
shows that they could go sooner.

The same happens if the mechanic has leave from 01-11 to 01-15 in place of step 1, and it's taken off
in place of step 4. Taking E4 off `overhaul` then moves E1 to 01-11 at once. The random runs also left
late visits behind free hours, so it isn't special to these numbers.

### Bug 3: a repair takes the larger bay, and makes a heavy engine late
**Input.** Two mechanics, two reserves, and two bays that are each 1200 cm long and 400 cm high. B1
takes 300 cm of width and 40,000 kg, and B2 takes 260 cm and 20,000 kg. E1 weighs 18,000 kg and E2
30,000 kg, and both are 900 by 250 by 300 cm. E2 has 3 hours of `oil` due on 01-14, and is booked in B1
on 01-11. E1 breaks down, and a repair of 40 hours is ordered.

**Right answer.** The repair gets B2, and E2 stays on time. NOTES.md says that a repair "takes the
smallest such bay", and B2 is smaller in two measures and larger in none.

**What it did.** The repair gets B1. E2 moves to 01-18 and is late, while B2 stands empty. If B2 is made
1 cm shorter, the answer is right.

### Gaps for the owner to decide
README.md or NOTES.md gives each of these as a rule, so they aren't bugs. I tried each, and each could
hurt.
1. **Leave that's entered after work is given away can hide a late visit.** In the ticket's set-up, ada
   is off sick from 03-02, and E1 is given to bo on 03-04 at 08:00. If her leave is entered first, the
   work ends on 03-08 and is late. If it's entered just after, the work ends on 03-04 at 11:00 and
   isn't late, which counts 16 hours that nobody worked (rules 4 and 8). Only NOTES.md warns of it. I
   tried this one on the copy with the movable clock.
2. **One breakdown can strand another station while a reserve is idle.** R1 fits both stations, and the
   taller R2 fits only north. North's engine breaks down and gets R1, since both have the same duties.
   South's then breaks down, and is uncovered. Should the reserve that fits fewer stations go first?
3. **Folding can make a job late that was on time.** `oil` is due on Monday 01-11, and is booked to end
   that day. A 12-hour `major` that's due on 02-05 joins it, and the visit ends on 01-12, flagged late.
4. **A slip in the chief's reading stays in the history for good.** After a completion at 1,500 miles,
   the chief sends 1,050 and then 1,500. The history keeps 1,050. So do the last services until each is
   set again, and they come due 450 miles early.
5. **A station that sends no readings never gets a mileage-only service booked.** One that was last
   done in 2020 is just listed as `undated`, and is never flagged.

## 2027-01-09, at 0ee0af8
I read all of the code, and looked where the review above didn't. I didn't try its bugs again, and no
code has changed since. These held:
- Due dates from mileage and pump hours matched a model of NOTES.md, for 400 logbooks sent out of order.
- 150 data folders from three earlier commits kept their logbooks, history, stand-ins and revisions,
  and their visits under way could be completed.
- Crew names that differ only in case, deleted crews' tokens, new passwords and idempotency keys.
- A damaged or missing journal, a second server on the same folder and a misspelled `TZ` each stop the
  start. A write that fails gets 507 and loses nothing. A journal that's cut short is refused after a
  clean stop, but after a kill the store goes on with what's left, and only logs that.

On a copy whose clock could be moved, 300 small shops also kept to their calendars for 60 days, in five
time zones and across the change to summer time. Each visit that was shown for the current hour could
be started, and no change panicked or broke one of the store's rules.

I saw each bug below in the program as it's committed, on Saturday 2027-01-09 with `TZ=UTC`. Unless it
says otherwise, there's one bay, one mechanic ada and one reserve R1, everything fits everywhere, and a
changeover takes 2 hours. `oil` takes 3 hours every 180 days. The numbers go on from the review above.

### Bug 4: a service that has just been done is booked again at once, over and over
**Input.** `check` takes 2 hours every 30 days. E1 had it today, so it's due on 02-08. ada has leave
from 01-25 to 02-12, and the shop is otherwise empty. Start E1's visit and complete it.

**Right answer.** One visit shortly before the leave, such as on Friday 01-22, and the next after it.
NOTES.md lets a visit go earlier if there's no room, but no owner wants a monthly check every day.

**What it did.** It's booked for 08:00 on Monday 01-11, two days into its cycle. Once it's completed,
it's booked again for 11:00 that Monday. On the copy with the movable clock, a shop that kept to the
calendar did the check eight times from 01-11 to 01-18, each time with the reserve and two changeovers.
A repair of 120 hours from 01-25, in place of the leave, gets the same booking on 01-11.

### Bug 5: jobs that a breakdown pushes together aren't folded, and one is made late
**Input.** `major` takes 12 hours every 365 days, and includes `oil`. E1's `oil` is due on 01-20 and its
`major` on 02-22. E2 breaks down with `expected_back` 2027-02-18, and takes R1.

**Right answer.** One visit for `major`, from 02-19 to 02-22. SPEC.md combines nearby jobs, and NOTES.md
says that a job joins an earlier visit "if that brings it forward by at most 30 days and a quarter of
its cycle". Here that's 3 days. Taking E1 off `oil` shows that `major` then ends on its due date.

**What it did.** The calendar and the chief's revision have two visits, back to back. `oil` is done on
02-19. In the hour that E1 is back in service it leaves again for `major`, which includes `oil`. That
ends on 02-23, and is late. On the movable clock they stayed apart until 01-23.

### Bug 6: an overdue visit loses its booking at midnight, with nothing changed
**Input.** `major` takes 40 hours every 365 days, and includes `oil`. E1's `oil` was due on 01-05, and
its `major` is due on 02-09. ada has leave from 01-15 to 01-29. On Saturday the calendar has `oil` on
Monday 01-11 at 08:00. Let midnight pass, and restart so that it's planned. To see that without
waiting, I set `TZ` to an offset at which it was just before midnight.

**Right answer.** The visit can be started on Monday at 08:00. Rule 11 and README.md promise that "with
one limit", a reserve that's lent to an uncovered station. The owner has accepted that folding can make
a visit late, but not that a booking goes by itself on the day before.

**What it did.** On Sunday, Monday's visit is gone, and the overdue `oil` is in `major`'s visit, which
ends on 02-05. Starting E1 gets 409 `mechanic_busy`. In the runs above, a visit was regrouped and put
off as time passed in 23 of the 300 shops.

### Bug 7: a revision leaves out a visit that moved, or shows one that never was
**Input.** `brakes` takes 4 hours every 365 days. E1's `oil` is due on 01-25 and its `brakes` on 01-27.
E1 breaks down with `expected_back` 2027-01-12, and has one visit for both, on 01-15. Order a repair
with `{"work_hours":10,"not_before":"2027-02-01","perform":["oil"]}`.

**Right answer.** The revision lists the visit for `brakes`, which has moved to 02-03 and is now late.
README.md says that revisions come "with the visits that moved". With `"perform":["brakes"]`, the
visit that's left for `oil` is listed.

**What it did.** `visits_moved` is 0 and `moved` is empty, so a chief who reads those misses it.

`moved` can also be false. Let `brakes` be due on 02-19, and order 10 hours with `oil` and then without.
The last revision's `was` is a late visit for `oil` and `brakes` on 02-12. That visit had only `brakes`,
and nothing on that calendar was late.

### More gaps for the owner to decide
None of these breaks a rule in README.md or NOTES.md. I tried each, and each could hurt.

6. **One holiday can leave a station uncovered for an extra week.** Holidays are entered as leave, and
   no work is booked or started across leave. With everyone off on Monday 01-18, an uncovered station's
   repair of 41 hours waits until 01-19 in an empty shop, and starting it gets 409 `mechanic_busy`. With
   02-15 off too, one of 160 hours waits until 02-16. Should work stop for a holiday and go on after it?
7. **An overdue reserve is lent ahead of one that's in date.** R1 and R2 are alike, but R1's brakes were
   due on 12-01, and are booked for Monday. A breakdown with no estimate takes R1. Its brakes are then
   unbooked until further notice, while it answers calls and R2 is idle.
8. **A reading that's far over an interval makes an engine look less overdue.** `oil` at 5,000 miles was
   projected for 2026-09-09. A reading of 11,100 miles today moves that to yesterday, and the planner
   takes urgency from that date.
9. **A former chief can't be removed.** Starting with another `CHIEF_NAME` adds a second chief. The
   first one's password and token still work, and no route removes that account.
