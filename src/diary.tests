import ./fleet { Leave, Mechanic }
import ./samples { date, monday, oil_visit, small_fleet }

fn first_for(diary: Diary, fleet: Fleet, vehicle: Str) -> Booking {
  diary.first_booking(oil_visit(vehicle, "2027-03-31"), Choices(fleet, vehicle), monday.hour)
}

test "the work waits for the changeover, and the next engine for the reserve" {
  fleet = small_fleet()
  var diary = Diary.for_visits(fleet)
  first = first_for(diary, fleet, "E1")
  expect first.work == Span { start: monday.hour + 2, end: monday.hour + 5 }
    and first.stand_in == "R1"

  diary.book("E1", first)
  expect not diary.has_room_for("E2", first)
  expect first_for(diary, fleet, "E2").away.start == monday.hour + 7
}

test "a standard engine leaves the tall bay free" {
  expect first_for(Diary.for_visits(small_fleet()), small_fleet(), "E1").bay == "B2"
}

test "work isn't booked in a mechanic's leave" {
  var fleet = small_fleet()
  leave = Leave { first: date("2027-03-01"), last: date("2027-03-02") }
  fleet.mechanics = Map.of_pairs([("ada", Mechanic { leave: [leave] })])
  expect first_for(Diary.for_visits(fleet), fleet, "E1").work.start == monday.hour + 16
}

test "a visit that can't be booked says what's missing" {
  no_bays = Fleet { ..small_fleet(), bays: Map() }
  expect first_for(Diary.for_visits(no_bays), no_bays, "E1") fails :bay

  no_mechanics = Fleet { ..small_fleet(), mechanics: Map() }
  expect first_for(Diary.for_visits(no_mechanics), no_mechanics, "E1") fails :mechanic

  var no_ladder = small_fleet()
  no_ladder.vehicles["E1"].duties = ["ladder"]
  expect first_for(Diary.for_visits(no_ladder), no_ladder, "E1") fails :reserve
}
