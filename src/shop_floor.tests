import ./fleet { Leave }
import ./samples { monday, reserve, small_fleet, start_oil, with_e1_in_shop }

test "a visit can't start with anything that another is using" {
  var fleet = with_e1_in_shop()
  fleet.vehicles["R2"] = reserve()
  expect start_oil(edit fleet, "E1", "B2", "bo", "R2") fails :already_out
  expect start_oil(edit fleet, "R1", "B2", "bo", none) fails :lent_out
  expect start_oil(edit fleet, "E2", "B2", "bo", "R1") fails :stand_in_busy
  expect start_oil(edit fleet, "E2", "B1", "bo", "R2") fails :bay_busy
  expect start_oil(edit fleet, "E2", "B2", "ada", "R2") fails :mechanic_busy
  start_oil(edit fleet, "E2", "B2", "bo", "R2")
  expect fleet.outages.size == 2
}

test "a visit can't start early in its mechanic's leave" {
  var fleet = small_fleet()
  fleet.mechanics["ada"] = Mechanic { leave: [Leave { first: monday.today, last: monday.today }] }
  expect start_oil(edit fleet, "E1", "B1", "ada", "R1") fails :mechanic_busy
}
