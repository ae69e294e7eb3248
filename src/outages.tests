import ./fleet { Leave }
import ./samples { breaks, date, monday, now_at, reserve, small_fleet, start_oil, with_e1_in_shop }

test "a visit can't start with anything that another is using" {
  var fleet = with_e1_in_shop()
  fleet.vehicles["R2"] = reserve()
  expect start_oil(edit fleet, "E1", "B2", "bo", "R2") fails :already_out
  expect start_oil(edit fleet, "R1", "B2", "bo", none) fails :lent_out
  expect start_oil(edit fleet, "E2", "B2", "bo", "R1") fails :stand_in_busy
  expect start_oil(edit fleet, "E2", "B1", "bo", "R2") fails :bay_busy
  expect start_oil(edit fleet, "E2", "B2", "ada", "R2") fails :mechanic_busy
  start_oil(edit fleet, "E2", "B2", "bo", "R2")
  expect fleet.outages.size == 2
}

test "a visit can't start early in its mechanic's leave" {
  var fleet = small_fleet()
  fleet.mechanics["ada"] = Mechanic { leave: [Leave { first: monday.today, last: monday.today }] }
  expect start_oil(edit fleet, "E1", "B1", "ada", "R1") fails :mechanic_busy
}

test "an estimate frees the stand-in for planning, until it passes" {
  var fleet = small_fleet()
  breaks(edit fleet, "E1", at: now_at("2027-03-01T09:00"))
  expect expect_back(edit fleet, "E1", date("2027-02-28"), monday) fails :in_the_past
  expect_back(edit fleet, "E1", date("2027-03-02"), monday)
  settle(edit fleet, now_at("2027-03-02T23:00"))
  expect fleet.outages["E1"].free_from == monday.hour + 18

  settle(edit fleet, now_at("2027-03-03T00:00"))
  expect fleet.outages["E1"].free_from == no_end
}
