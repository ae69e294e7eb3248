# Notes

## What must always hold
1. No planned visit leaves a station without a suitable vehicle, including the time spent moving
   equipment across and back.
2. No bay, mechanic, reserve or engine is booked for two things at once, repairs included.
3. Completing a service resets exactly that service and the ones it includes.
4. A visit pushed beyond its due point is always flagged.
5. A service is due by mileage, pump hours or time, whichever comes first, and one that's coming due
   is never missing from the calendar.
6. When a breakdown takes a reserve, the chief gets a revised calendar.
7. A station's crew can report only on the vehicles at its own station, and changes nothing else.
8. The calendar never counts on work from a mechanic who is or was on leave, whenever that's entered.
   A visit that leave pushes past its due date is flagged as soon as the leave is entered.
9. No visit is late when handing planned visits to other free, suitable reserves would put it on time,
   within the limit of rule 20.
10. A visit is left unbooked only for lack of a bay, a mechanic or a reserve, or while a breakdown
    with no estimate holds what it needs.
11. If the visits and repairs before it end on time, a visit can be started in the hour that's shown.
    The limit is that it may move when an uncovered station is lent a reserve. That station's repair
    then no longer goes first, and the reserve may not be the one that the calendar held for it.
12. No edit made during a visit makes it reset a service that its planned work didn't include when it
    started, or miss one that it would have reset then, unless the chief says otherwise in `performed`.
    The same goes for a repair, from its order on.
13. Only the chief can change a last service or the history, and a reading never raises their meters.
    Nothing raises a history entry, even one that was lowered by mistake.
14. Every service that a vehicle needs has a due date or is listed as undated, and never both.
15. No repair waits for a bay or a mechanic because of a visit that hasn't started.
16. A repair resets exactly the services performed and those that they include, and only on
    completion. Until then, each that's coming due stays on the calendar, flagged if late.
17. Giving work to another mechanic resets no service and adds nothing to the history. The vehicle
    keeps its bay and its stand-in.
18. No mechanic has two pieces of work under way at once.
19. No late visit waits while there's an earlier time for it with no other visit moving, within the
    limit of rule 20.
20. No visit is booked for the day on which its first job was last done, even if it's then late. So a
    job that a reading makes due again on that day waits for the next shop day, flagged late.
21. A change of date alone never puts off a visit whose hour hasn't come, by adding jobs to it or to
    another.

## Other rules
**Due dates**
- A due date is the last day on which a vehicle is within all of a service's intervals. Once a reading
  is over one, it's the day before that reading.
- The trend comes from the last 90 days of readings. If those span under 14 days, it reaches back to
  the reading before. Older readings aren't kept. A meter that isn't moving gives no date.
- An undated service isn't booked or flagged late. One that has a date is never listed as undated,
  however far off that is, but a meter too slow to get there by the year 9999 gives no date.
- A reading can't be in the future, or run backward against another day's. A replaced meter has no
  support, so the station has to add the old meter's total.
- The chief's reading for a day lowers that vehicle's last services and history entries from that day,
  on each meter where they show more. Due dates follow, and the history keeps its dates and flags. A
  crew's reading doesn't do this, and nor do the meters of a completion or a last service.
- If meters run backward only against a last service, the refusal names that service and its date,
  and says that the chief can correct it. That goes for a completion and another last service too.
- What a service includes can't change while another service includes it.

**Planning**
- The shop works from 08:00 to 16:00, Monday to Friday, in whole hours. Enter a holiday as leave.
- A visit is late unless its work ends by the due date.
- A station counts as covered during both changeovers, since the reserve is there for the whole of
  them. No third vehicle is booked for those hours.
- Each service's next occurrence is planned once it's due within 90 days.
- A job joins an earlier visit if that brings it forward by at most 30 days and a quarter of its cycle,
  counting from today if that visit is overdue. It does so even if that makes the visit late, which is
  then flagged.
- But a job that comes that near to an overdue visit only as days pass joins it only if every visit,
  including what's left of its own, can start when it would have. No other vehicle's visit is moved to
  make room, and it's tried again at each planning. Readings that shift its due date don't force it in,
  unless they bring it that near to the overdue job's own due date. Giving it an earlier last date does.
- A visit aims to end a week before it's due, or less for a short cycle. If there's no room from then
  until it's due, it goes earlier, and only then late. Going earlier, it leaves its station on the
  latest day with room, in that day's first free hour.
- Rule 20 covers the changeover too. The chief can still start the visit on that day.
- When a service gets a later last date, its next occurrence doesn't inherit the old booking. The
  visit's other jobs keep that booking, unless they're now folded into the next occurrence's visit.
- A booking stays put unless it's no longer possible, would be late or over 30 days early, or moving
  it for more urgent work makes the calendar less late. One that isn't started in its hour moves on.
- Late visits are booked afresh if that makes the calendar less late. Otherwise each moves up as far as
  it can, in the order of their times. No reserve is handed over for one that would still be late.
- If a late visit needs a reserve, as its stand-in or to service it, the planned visits that have that
  reserve are handed to others, provided that each has a suitable one that's free for its whole
  booking, changeovers included. This comes before staying put, and before the fewest duties. A
  stand-in that's already at a station is never swapped.
- One mechanic is booked for a whole visit, and any mechanic can do any service. A visit has its bay
  and its mechanic from the start of the first changeover, though that may fall in the mechanic's
  leave. So a changeover doesn't begin while its bay or its mechanic is busy.
- A visit prefers the smallest bay and the reserve with the fewest duties. Duties match by exact name.
- Reserves are serviced too, with no stand-in and no changeover.
- The calendar is planned again at every change, every 15 minutes, and when the server starts.

**Visits and breakdowns**
- The chief may start a visit at any time, if what was booked for it isn't in use. Others make way.
- A visit holds its bay, a mechanic and its stand-in until it's completed, however long it runs over.
- A visit can't be planned or started across its mechanic's leave. Leave is accepted once it's under
  way, and it keeps its mechanic unless the chief gives it to another. The work ends when the mechanic
  has had all of its hours since `work_starts`, or the rest of them since being given it, by the leave
  as it now stands. The changeover back follows.
- Work that has run over is taken to need this hour, or the first after its mechanic's leave. The
  chief can complete a visit at any time, and the history's flag goes by that day.
- After a completion or a repair, the stand-in stays for the changeover's hours, day or night. Both
  vehicles can be booked from the first shop hour that begins once that's over. They're free as soon
  as it is, though the calendar shows that only when it's next planned. A changeover that hasn't begun
  counts in shop hours.
- Until a visit is completed, what its services include can't change, and its vehicle can't be taken
  off a service that it would reset. Both get 409 `in_use`, after any other refusal. Intervals and
  hours can be edited, and the visit keeps the hours that it started with.
- A service that's added to a vehicle during a visit is reset too, if the visit's work includes it. A
  `performed` service that wasn't planned goes by the catalog as it is at the completion.
- A visit under way shows only the jobs that still have dates. If none does, it has no `due`, its
  `jobs` are empty and it isn't late, but completing it still resets their services.
- Completing with `performed: []` abandons a visit, and its jobs are planned again.
- A breakdown takes a reserve from visits that haven't started, and never from another station.
- A breakdown with no estimate, or one that has passed, holds its reserve until further notice.
- Uncovered stations get the next suitable reserve before any planned visit, the longest wait first.
  The same goes for a station whose stand-in breaks down, and its wait begins then.
- A station is lent the suitable idle reserve that suits the fewest posted vehicles, in service or not.
  A tie goes to the one with the fewest duties, and then by name.
- The calendar holds one reserve for an uncovered station, the first that's due back. If another comes
  free in the same hour, or overnight, the station may get that one. A visit that had it then gets the
  first if that suits, and otherwise moves.
- A breakdown with no order takes no bay or mechanic. A vehicle in the shop can't be reported broken.
- Revised calendars go to an inbox that the chief reads over HTTP. Nothing is mailed or pushed.
- The chief also gets a revision when a breakdown is repaired, or its stand-in or estimate changes,
  and when a station whose stand-in broke down is lent another. The latest 100 are kept.
- An edit is refused if it would take away what an outage is using, or move a vehicle that's out.
- Deleting a vehicle deletes its logbook and history.

**Repairs**
- A repair gets the earliest shop hours, from `not_before`, in which a bay that fits and one mechanic
  are free for all of it, and never across leave. It needs no reserve. It takes the smallest such bay,
  whichever visits were planned there.
- It goes ahead of every planned visit, even one that it makes late, and never displaces work under
  way. So a visit that the chief starts early can put it off.
- A repair is placed first only while its station is uncovered, and otherwise the oldest breakdown's
  is. A later one may fill a gap before an earlier one. One that isn't started in its hour moves on.
- One with no bay that fits, or no mechanic, has `waiting_for`, and its breakdown has no estimate.
- It has no first changeover, and has the changeover back only if there's a stand-in. Both vehicles
  can be booked again from `back_in_service`. But an uncovered station may get a reserve before its
  repair ends, so visits leave that reserve and the engine time for a changeover back (rule 11).
- The breakdown's `expected_back` is the day that the work ends. Setting or clearing it by hand gets
  409 `in_use`. Withdrawing the order, started or not, leaves no estimate and resets nothing.
- A service in `perform` counts once, and not at all if another there includes it. It adds its hours
  even if the vehicle doesn't need it. The hours follow the catalog until the repair starts.
- Its `jobs` are the vehicle's dated services that it will reset, however far off, and they're in no
  other visit. The vehicle's other services are planned for after it's back.
- From the order on, its services are protected as a visit's are while it's under way.
- It can be started at any time, even before `not_before`. From then on, a visit's rules for holding
  the bay and the mechanic, leave, running over and edits apply, and it stays `broken_down`. Replacing
  the order or deleting the breakdown then gets 409 `in_use`. Before, deleting it drops the order.
- An order is refused for the vehicle's state first, then for its date, and then for its services.
- The chief gets a revision when an order is made, changed or withdrawn, and whenever `expected_back`
  changes. Sending the same order again changes nothing. Only planned visits are listed as moved.

**Giving work to another mechanic**
- The chief can give a visit under way or a started repair to another mechanic, any number of times.
  It keeps its services, its hours and `work_starts`, and the old mechanic is free at once. Planned
  visits and repairs that haven't started make way. It's no reason for a revision by itself.
- Each mechanic's hours on the work count by their leave as it now stands. Leave changes sides only
  from the hour that the work is given, and the hour that's under way is the new mechanic's.
- A deleted mechanic's hours stay as last counted, even if another is added under that name. So do the
  hours that an earlier release saved without saying whose they were.
- The new mechanic can't have other work under way, or be on leave on today's date, even if the shop
  is closed. Leave on a later day is accepted, and puts off the end.
- Naming the mechanic who has the work succeeds and changes nothing, even during their leave.
- The history names the mechanic who had the work at its completion.

**Quotas:** 500 stations, 500 vehicles, 50 bays, 100 mechanics, 100 services, 5,000 crew accounts, and
32 services for a vehicle. Each is refused with 409 beyond that.
