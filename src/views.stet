// The calendar as clients see it. Times are the shop's local ones.
import format
import json { Json }
import time { Date }
import zone { LocalTime }
import ./calendar { Calendar, Revision }
import ./outages { Breakdown, Outage }
import ./shop_time { ends_at, is_end_of, is_start_of, starts_at }
import ./visits { Booking, Shortage, Visit }
import ./wear { Job }

pub data BookingView is Json {
  bay: Text,
  mechanic: Text,
  stand_in: Text?,
  changeover_starts: LocalTime,
  work_starts: LocalTime,
  work_ends: LocalTime,
  back_in_service: LocalTime,
}

fn booking_view(booking: Booking) -> BookingView {
  BookingView {
    bay: booking.bay,
    mechanic: booking.mechanic,
    stand_in: booking.stand_in,
    changeover_starts: starts_at(booking.away.start),
    work_starts: starts_at(booking.work.start),
    work_ends: ends_at(booking.work.end),
    back_in_service: ends_at(booking.away.end),
  }
}

// What's shown is the booking that the safety check saw, to the hour.
spec fn BookingView.shows(self, booking: Booking) -> Bool {
  @bay == booking.bay
    and @mechanic == booking.mechanic
    and @stand_in == booking.stand_in
    and is_start_of(@changeover_starts, booking.away.start)
    and is_start_of(@work_starts, booking.work.start)
    and is_end_of(@work_ends, booking.work.end - 1)
    and is_end_of(@back_in_service, booking.away.end - 1)
}

// The fields are private, so that no route can send a visit without working out its flag.
pub type VisitView {
  vehicle: Text,
  due: Date?,
  late: Bool,
  perform: List<Text>,
  jobs: List<Job>,
  booking: BookingView?,
  waiting_for: Shortage?,
}

pub VisitView is Json

spec fn VisitView.shows(self, visit: Visit) -> Bool {
  @vehicle == visit.vehicle
    and @due == some(visit.jobs[0].due)
    and @perform == visit.perform
    and @jobs == visit.jobs
    and @waiting_for == visit.waiting_for
    and match visit.booking {
      some(booking) => @booking is some(shown) and shown.shows(booking)
      none => @booking is none
    }
}

pub fn visit_view(visit: Visit, today: Date) -> VisitView {
  claim result.shows(visit)

  // What the client is shown bears out the flag, for every job in the visit.
  claim result.late
    == not (result.booking is some(shown)
      and every job in result.jobs { today <= job.due and shown.work_ends.date <= job.due })

  VisitView {
    vehicle: visit.vehicle,
    due: visit.first_job().due,
    late: visit.is_late(today),
    perform: visit.perform,
    jobs: visit.jobs,
    booking: visit.booking.map(booking => booking_view(booking)),
    waiting_for: visit.waiting_for,
  }
}

// A repair or a visit under way is still shown if it has no job with a due date, and can't be late
// then.
fn work_view(vehicle: Str, outage: Outage, today: Date) -> VisitView? {
  if outage.visit(vehicle) is some(visit) { return visit_view(visit, today) }
  VisitView {
    vehicle,
    due: none,
    late: false,
    perform: (try outage.work()).perform,
    jobs: [],
    booking: outage.booking().map(booking => booking_view(booking)),
    waiting_for: outage.waiting_for(),
  }
}

pub fn in_shop_view(vehicle: Str, outage: Outage, today: Date) -> VisitView? {
  if outage.cause is :service(_) { work_view(vehicle, outage, today) } else { none }
}

pub data RepairView is Json { visit: format.Flat<VisitView>, problem: Text, started: Bool }

pub fn repair_view(vehicle: Str, outage: Outage, today: Date) -> RepairView? {
  claim if outage.cause is :breakdown(it) and it.repair is some(repair) {
    result is some(view)
      and view.started == (repair.stage is :started(_))
      and view.visit.value.vehicle == vehicle
      and view.visit.value.jobs == match repair.stage {
        :queued(queued) => queued.jobs
        :started(under_way) => under_way.jobs
      }
      and match outage.booking() {
        some(booking) => view.visit.value.booking is some(times) and times.shows(booking)
        none => view.visit.value.booking is none
      }
  }

  // It's late exactly when one of its jobs won't be done by its due date, going by what's shown.
  claim if result is some(view) {
    shown = view.visit.value
    shown.late == any job in shown.jobs {
      shown.booking is not some(times) or job.due < today or job.due < times.work_ends.date
    }
  }

  :breakdown(Breakdown { problem, repair: some(repair), .. }) = outage.cause else return none
  visit = try work_view(vehicle, outage, today)
  RepairView { visit: format.Flat(visit), problem, started: repair.is_started() }
}

pub type Status = in_shop | broken_down | returning

// `uncovered` means that the station has no vehicle in this one's place.
pub data OutageView is Json {
  vehicle: Text,
  status: Status,
  since: Moment,
  station: Text?,
  stand_in: Text?,
  uncovered: Bool,
  problem: Text?,
  expected_back: Date?,
}

pub fn outage_view(vehicle: Str, outage: Outage) -> OutageView {
  claim result.vehicle == vehicle and result.station == outage.station
  claim result.stand_in == outage.stand_in
  claim result.uncovered == (result.station is not none and result.stand_in is none)

  OutageView {
    vehicle,
    status: match outage.cause {
      :service(_) => :in_shop
      :breakdown(_) => :broken_down
      :returning(_) => :returning
    },
    since: outage.since.at,
    station: outage.station,
    stand_in: outage.stand_in,
    uncovered: outage.leaves_station_uncovered(),
    problem: outage.breakdown()?.problem,
    expected_back: outage.breakdown()?.expected_back,
  }
}

// A service that a vehicle needs, and that has no due date.
pub data Undated is Json { vehicle: Text, service: Text }

pub data CalendarView is Json {
  today: Date,
  out_of_service: List<OutageView>,
  in_shop: List<VisitView>,
  repairs: List<RepairView>,
  planned: List<VisitView>,
  undated: List<Undated>? = none,  // A revision doesn't keep these.
}

pub fn calendar_view(calendar: Calendar) -> CalendarView {
  // No visit is left out, and each is flagged as of the calendar's day.
  claim result.planned.size == calendar.planned.size
  claim every i, visit in calendar.planned {
    result.planned[i] == visit_view(visit, calendar.today)
  }

  claim every vehicle, outage in calendar.outages {
    if outage.cause is :service(_) and outage.visit(vehicle) is some(visit) {
      result.in_shop.has(visit_view(visit, calendar.today))
    }
  }

  claim every vehicle, outage in calendar.outages {
    if outage.cause is :service(under_way) and outage.booking() is some(booking) {
      any shown in result.in_shop {
        shown.vehicle == vehicle
          and shown.jobs == under_way.jobs
          and shown.booking is some(times)
          and times.shows(booking)
          and (not under_way.jobs.is_empty() or (shown.due is none and not shown.late))
      }
    }
  }

  claim every vehicle, outage in calendar.outages {
    if repair_view(vehicle, outage, calendar.today) is some(shown) { result.repairs.has(shown) }
  }

  claim every vehicle, outage in calendar.outages {
    result.out_of_service.has(outage_view(vehicle, outage))
  }

  Calendar { today, outages, planned } = calendar
  CalendarView {
    today,
    out_of_service: outages.map((vehicle, outage) => outage_view(vehicle, outage)),
    in_shop: outages.filter_map((vehicle, outage) => in_shop_view(vehicle, outage, today)),
    repairs: outages.filter_map((vehicle, outage) => repair_view(vehicle, outage, today)),
    planned: planned.map(visit => visit_view(visit, today)),
  }
}

pub data MoveView is Json { was: VisitView, now: VisitView }

pub data RevisionView is Json {
  id: Int,
  at: Moment,
  because_of: List<Text>,
  moved: List<MoveView>,
  calendar: CalendarView,
}

pub fn revision_view(id: Int, revision: Revision) -> RevisionView {
  today = revision.calendar.today
  RevisionView {
    id,
    at: revision.at,
    because_of: revision.because_of,
    moved: revision.moves.map(move => {
      now = revision.calendar.planned[move.index]
      var was = copy now
      was.booking = move.was_booked
      was.waiting_for = move.was_waiting_for
      MoveView { was: visit_view(was, today), now: visit_view(now, today) }
    }),
    calendar: calendar_view(revision.calendar),
  }
}
