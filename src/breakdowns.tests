import ./samples { breaks, date, monday, now_at, small_fleet }

test "an estimate frees the stand-in for planning, until it passes" {
  var fleet = small_fleet()
  breaks(edit fleet, "E1", at: now_at("2027-03-01T09:00"))
  expect expect_back(edit fleet, "E1", date("2027-02-28"), monday) fails :in_the_past
  expect_back(edit fleet, "E1", date("2027-03-02"), monday)
  outages.settle(edit fleet, now_at("2027-03-02T23:00"))
  expect fleet.outages["E1"].free_from == monday.hour + 18

  outages.settle(edit fleet, now_at("2027-03-03T00:00"))
  expect fleet.outages["E1"].free_from == no_end
}
