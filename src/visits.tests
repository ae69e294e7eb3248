import ./samples { catalog, date, job, now_at }

const today = date("2027-03-01")

// Each visit as "what's performed: the jobs that it takes care of, hours".
fn folded(jobs: [Job]) -> List<Text> {
  fold(catalog(), "E1", jobs, today, (_, _) => false).map(visit => {
    "{visit.perform.join("+")}: {visit.jobs.map(it => it.service).join(" ")}, {visit.work_hours}h"
  })
}

test "a minor service is folded into a major one that's due soon after" {
  expect folded([job("oil", "2027-03-10"), job("major", "2027-04-09")]) == ["major: oil major, 12h"]
}

test "a major service that's over 30 days off gets a visit of its own" {
  expect folded([job("oil", "2027-03-10"), job("major", "2027-04-10")])
    == ["oil: oil, 3h", "major: major, 12h"]
}

test "unrelated jobs share a visit, and their hours add up" {
  expect folded([job("oil", "2027-03-10"), job("pump", "2027-03-20")]) == ["oil+pump: oil pump, 8h"]
}

test "a minor service that a major one will reset needs no later visit" {
  expect folded([job("major", "2027-03-10"), job("oil", "2027-05-20")]) == ["major: major oil, 12h"]
}

test "a job with a short cycle isn't brought far forward" {
  pump = Job { ..job("pump", "2027-03-20"), last_done: date("2027-02-20") }
  expect folded([job("oil", "2027-03-12"), pump]).size == 2
  expect folded([job("oil", "2027-03-13"), pump]).size == 1
}

test "an overdue job takes along those that are near today" {
  expect folded([job("oil", "2026-11-01"), job("pump", "2027-03-20")]).size == 1
}

test "the calendar looks 90 days ahead" {
  expect folded([job("oil", "2027-05-30")]).size == 1
  expect folded([job("oil", "2027-05-31")]).is_empty()
}

test "every job that's coming due is in one visit, which resets it" (days: [i8; 4]) {
  var jobs = List<Job>()
  for i, service in catalog().services.keys() {
    jobs.push(job(service, "{today.plus_days(days[i]) else panic("that's a date")}"))
  }

  visits = fold(catalog(), "E1", jobs.sorted_by(it => it.due), today, (_, _) => false)
  for wanted in jobs {
    holders = visits.filter(visit => visit.jobs.has(wanted))
    expect holders.size == 1 or (holders.is_empty() and wanted.due > date("2027-05-30"))
    expect holders.all(visit => catalog().resets(visit.perform, wanted.service))
    expect holders.all(visit => visit.first_job().due <= wanted.due)
  }
}

// An oil service whose three hours of work start at `start`.
fn booked(start: Str, due: Str) -> Visit {
  work = Span { start: now_at(start).hour, end: now_at(start).hour + 3 }
  booking = Booking { bay: "B1", mechanic: "ada", stand_in: none, work, away: work }
  Visit { vehicle: "R1", jobs: [job("oil", due)], perform: ["oil"], work_hours: 3, booking }
}

test "a visit is late unless its work ends by the due date" {
  expect not booked("2027-03-05T13:00", "2027-03-05").is_late(today)
  expect booked("2027-03-05T14:00", each("2027-03-05", "2027-03-07")).is_late(today)
  expect not booked("2027-03-05T14:00", "2027-03-08").is_late(today)
}

test "a visit is late if it has no booking, or its due date went by" {
  visit = booked("2027-03-05T13:00", "2027-03-05")
  expect Visit { ..visit, booking: none }.is_late(today)
  expect visit.is_late(date("2027-03-06"))
}
