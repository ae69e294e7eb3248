# Notes

## What must always hold
1. No planned visit leaves a station without a suitable vehicle, including the time spent moving
   equipment across and back.
2. No bay, mechanic, reserve or engine is booked for two things at once, or has two pieces of work
   under way.
3. Completing a visit or a repair resets exactly the services performed and those that they include.
   Nothing else resets a service or adds to the history, such as giving the work to another mechanic.
4. No edit changes what a visit will reset once it has started, or a repair once it's ordered, unless
   the chief says otherwise in `performed`.
5. A visit or a repair that's pushed beyond its due point is always flagged, as soon as that happens.
6. A service is due by mileage, pump hours or time, whichever comes first. Each that a vehicle needs
   has a due date or is listed as undated, and never both. One that's coming due is never missing from
   the calendar.
7. When a breakdown takes a reserve, the chief gets a revised calendar.
8. A crew can report only on the vehicles at its own station, and changes nothing else. Only the chief
   changes a last service or the history. No reading raises their meters, and nothing raises a history
   entry.
9. The calendar never counts on work from a mechanic who is or was on leave, whenever that's entered.
10. Work under way keeps its bay and its stand-in, whichever mechanic has it.
11. A visit is left unbooked only for lack of a bay, a mechanic or a reserve, or while a breakdown with
    no estimate holds what it needs.
12. No visit is booked for the day on which its first job was last done, changeover included. So a job
    that a reading makes due again on that day waits for the next shop day, flagged late.
13. Within rule 12, no visit is late if handing planned visits to other free, suitable reserves would
    put it on time, and no late visit waits while there's an earlier time with no other visit moving.
14. No repair waits for a bay or a mechanic because of a visit that hasn't started.
15. If the work before it ends on time, a visit can be started in the hour that's shown, unless an
    uncovered station is lent a reserve meanwhile (README.md, Known limits).
16. A change of date alone never puts off a visit whose hour hasn't come, by adding jobs to it or to
    another.

## Other rules
**Readings and due dates**
- A due date is the last day on which a vehicle is within all of a service's intervals. Once a reading
  is over one, it's the day before that reading.
- The trend comes from the last 90 days of readings. If those span under 14 days, it reaches back to
  the reading before. Older readings aren't kept.
- A service with a date is never listed as undated, however far off that is, but a meter too slow to
  get there by the year 9999 gives no date. The calendar's `undated` are in order of vehicle and then
  service, and a revision's calendar leaves them out.
- A reading can't be in the future, or run backward against another day's. If meters run backward only
  against a last service, the refusal names that service and its date, and says that the chief can
  correct it. That goes for a completion and another last service too.
- The chief's correction lowers just the meters that show more. Due dates follow, and the history keeps
  its dates and flags. The meters of a completion or a last service correct nothing.
- What a service includes can't change while another service includes it.

**Folding jobs into visits**
- A job joins an earlier visit if that brings it forward by at most 30 days and a quarter of its cycle,
  counting from today if that visit is overdue.
- But a job that comes that near to an overdue visit only as days pass joins it only if every visit,
  including what's left of its own, can start when it would have. No other vehicle's visit is moved to
  make room, and it's tried again at each planning. Readings that shift its due date don't force it in,
  unless they bring it that near to the overdue job's own due date. Giving it an earlier last date does.

**Booking visits**
- The calendar is planned again at every change, every 15 minutes, and when the server starts.
- A visit aims to end a week before it's due, or less for a short cycle. If there's no room from then
  until it's due, it goes earlier, and only then late. Going earlier, it leaves its station on the
  latest day with room, in that day's first free hour.
- A booking stays put unless it's no longer possible, would be late or over 30 days early, or moving
  it for more urgent work makes the calendar less late. A visit or a repair that isn't started in its
  hour moves on.
- When a service gets a later last date, its next occurrence doesn't inherit the old booking. The
  visit's other jobs keep that booking, unless they're now folded into the next occurrence's visit.
- Late visits are booked afresh if that makes the calendar less late. Otherwise each moves up as far as
  it can, in the order of their times.
- A late visit may need a reserve as its stand-in, or to service it. The planned visits that have that
  reserve are handed to others only if each has one that's free for its whole booking, changeovers
  included, and the late visit is then on time. This comes before staying put, and before the fewest
  duties.
- Any mechanic can do any service, and one is booked for a whole visit. A visit has its bay and its
  mechanic from the start of the first changeover, though that may fall in the mechanic's leave.
- A station counts as covered during both changeovers, so no third vehicle is booked for those hours.
- A visit prefers the smallest bay and the reserve with the fewest duties. Duties match by exact name.
- Reserves are serviced too, with no stand-in and no changeover.

**Work under way,** which is a visit or a repair that has started
- The chief may start work at any time, if what was booked for it isn't in use and its mechanic has no
  leave during it. That includes the day in rule 12, and before `not_before`. Other bookings make way.
- It holds its bay, a mechanic and its stand-in until it's completed, however long it runs over, and
  through any leave that's entered meanwhile. The chief can complete it at any time, and the history's
  flag goes by that day.
- It ends when its mechanics have had all of its hours since `work_starts`, each by their leave as it
  now stands. Work that has run over is taken to need this hour, or the first after its mechanic's
  leave. A deleted mechanic's hours stay as last counted, even if another is added under that name. So
  do the hours that an earlier release saved without saying whose they were.
- What its services include can't change, and its vehicle can't be taken off a service that it would
  reset. Both get 409 `in_use`, after any other refusal, and for a repair that's from its order on.
  Intervals and hours can be edited, and the work keeps the hours that it started with.
- A service that's added to its vehicle is reset too, if the work includes it. A `performed` service
  that wasn't planned goes by the catalog as it is at the completion. Completing with `performed: []`
  abandons the work, and its jobs are planned again.
- It shows only the jobs that have dates. With none, it has no `due` and isn't late, and nor is such a
  repair before it starts. Completing it still resets the undated services.

**Giving work to another mechanic**
- It can be done any number of times. The work keeps its services, its hours and `work_starts`. The
  hour that's under way is the new mechanic's, and the old one is free at once. Bookings that haven't
  started make way. It's no reason for a revision by itself.
- The refusals, in order, are 404, and 409 `not_in_shop`, `unknown_mechanic` and `mechanic_busy`. The
  last is for other work under way, or leave on today's date even if the shop is closed. Naming the
  mechanic who has the work succeeds and changes nothing, even during their leave.
- The history names the mechanic who had the work at its completion.

**The changeover back**
- After a completion or a repair, the stand-in stays for the changeover's hours, day or night. Both
  vehicles can be booked from the first shop hour that begins once that's over. They're free as soon
  as it is, though the calendar shows that only when it's next planned. A changeover that hasn't begun
  counts in shop hours.

**Breakdowns and lending**
- A breakdown takes a reserve from visits that haven't started, and never from another station. With
  no estimate, or one that has passed, it holds that reserve until further notice.
- Uncovered stations get the next suitable reserve before any planned visit, the longest wait first.
  The same goes for a station whose stand-in breaks down, and its wait begins then.
- A station is lent the suitable idle reserve that suits the fewest posted vehicles, in service or not.
  A tie goes to the one with the fewest duties, and then by name.
- The calendar holds one reserve for an uncovered station, the first that's due back. If the station
  gets another, a visit that had that one gets the first if it suits, and otherwise moves.
- A breakdown with no order takes no bay or mechanic. A vehicle in the shop can't be reported broken.
- An edit is refused if it would take away what an outage is using, or move a vehicle that's out.

**Repairs**
- A repair gets the earliest shop hours, from `not_before`, in which a bay that fits and one mechanic
  are free for all of it. It needs no reserve, and takes the smallest such bay. Planned visits make way,
  even if they're then late. Work under way doesn't, so a visit that's started early can put it off.
- A repair is placed first only while its station is uncovered, and otherwise the oldest breakdown's
  is. A later one may fill a gap before an earlier one. The calendar lists them in order of vehicle.
- It has no first changeover, and has the changeover back only if there's a stand-in. Both vehicles
  can be booked again from `back_in_service`. But an uncovered station may get a reserve before its
  repair ends, so visits leave that reserve and the engine time for a changeover back.
- The breakdown's `expected_back` is the day that the work ends, and setting or clearing it by hand
  gets 409 `in_use`. A repair with no bay that fits, or no mechanic, has `waiting_for` and gives no
  estimate. Withdrawing the order, started or not, leaves no estimate either.
- A service in `perform` counts once, and not at all if another there includes it. It adds its hours
  even if the vehicle doesn't need it. The hours follow the catalog until the repair starts.
- Its `jobs` are the vehicle's dated services that it will reset, however far off, and they're in no
  other visit. The vehicle's other services are planned for after it's back.
- Once it has started, its vehicle is still `broken_down`, and replacing the order or deleting the
  breakdown gets 409 `in_use`. Before that, deleting the breakdown drops the order.
- An order is refused for the vehicle's state first, then for its date, and then for its services.

**Revisions**
- The chief gets one when a breakdown is reported or repaired, when its stand-in, its estimate or its
  order changes, and when a station whose stand-in broke down is lent another. Sending the same order
  again changes nothing.
- They go to an inbox that keeps the latest 100. Nothing is mailed or pushed. Only planned visits are
  listed as moved.

**Registers**
- Deleting a vehicle deletes its logbook and history.
- The quotas are 500 stations, 500 vehicles, 50 bays, 100 mechanics, 100 services, 5,000 crew accounts,
  and 32 services for a vehicle. Each is refused with 409 beyond that.
