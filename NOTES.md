# Notes

## Open questions
- **How should the chief get a revised calendar?** The spec names no channel. Revisions are saved in
  an inbox that the chief reads over HTTP, and nothing is mailed or pushed.
- **Is a visit late if it starts on its due date and ends after it?** The safer reading is used: it's
  late unless the work ends by the due date.
- **May a breakdown take a reserve that's already standing in at another station?** It may not, since
  that would only move the gap. It takes reserves from visits that haven't started.

## What must always hold
1. No planned visit leaves a station without a suitable vehicle, including the time spent moving
   equipment across and back.
2. No bay, mechanic, reserve or engine is booked for two things at once.
3. Completing a service resets exactly that service and the ones it includes.
4. A visit pushed beyond its due point is always flagged.
5. A service is due by mileage, pump hours or time, whichever comes first, and one that's coming due
   is never missing from the calendar.
6. When a breakdown takes a reserve, the chief gets a revised calendar.
7. A station's crew can report only on the vehicles at its own station, and changes nothing else.
