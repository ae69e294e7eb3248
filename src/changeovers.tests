import ./samples { breaks, now_at, small_fleet, start_oil, with_e1_in_shop }
import ./shop_floor

test "the stand-in stays until the equipment is back, even after closing time" {
  var fleet = with_e1_in_shop()
  expect shop_floor.finish_work(edit fleet, "E1", now_at("2027-03-01T15:30")).perform == ["oil"]
  expect shop_floor.finish_work(edit fleet, "E1", now_at("2027-03-01T15:31")) fails :not_in_shop

  outages.settle(edit fleet, now_at("2027-03-01T17:29"))
  expect fleet.borrower_of("R1") == "E1"
  outages.settle(edit fleet, now_at("2027-03-01T17:30"))
  expect fleet.is_idle("R1") and fleet.is_idle("E1")
}

test "a reserve is free as soon as its own service is done" {
  var fleet = small_fleet()
  start_oil(edit fleet, "R1", "B1", "ada", none)
  expect not fleet.is_idle("R1")
  _ = shop_floor.finish_work(edit fleet, "R1", now_at("2027-03-01T10:30"))
  expect fleet.is_idle("R1")
}

test "an engine that breaks down on its way back keeps its stand-in" {
  var fleet = with_e1_in_shop()
  expect breaks(edit fleet, "E1", at: now_at("2027-03-01T09:00")) fails :already_out
  breaks(edit fleet, "E2", at: now_at("2027-03-01T09:00"))
  _ = shop_floor.finish_work(edit fleet, "E1", now_at("2027-03-01T13:00"))
  breaks(edit fleet, "E1", at: now_at("2027-03-01T14:00"))
  expect fleet.borrower_of("R1") == "E1"
}
