import ./samples { engine, reserve, small_fleet, standard, tall }

test "a stand-in has to fit the station in every dimension" {
  size = each(
    Dimensions { ..standard, length_cm: 901 },
    Dimensions { ..standard, width_cm: 251 },
    Dimensions { ..standard, height_cm: 301 },
    Dimensions { ..standard, weight_kg: 18_001 },
  )

  expect small_fleet().can_stand_in(reserve(), engine("south"))
  expect not small_fleet().can_stand_in(Vehicle { ..reserve(), size }, engine("south"))
}

test "a stand-in has to do all of the vehicle's work" {
  quint = Vehicle { ..engine("north"), duties: ["pump", "ladder"] }
  expect not small_fleet().can_stand_in(reserve(), quint)
  expect small_fleet().can_stand_in(Vehicle { ..reserve(), duties: ["ladder", "pump"] }, quint)
}

test "only reserves stand in, and the least capable is offered first" {
  var fleet = small_fleet()
  fleet.vehicles["Q1"] = Vehicle { size: tall, duties: ["pump", "ladder"] }
  expect fleet.stand_ins_for(engine("north")) == ["R1", "Q1"]
  expect fleet.stand_ins_for(engine("south")) == ["R1"]
  expect fleet.stand_ins_for(reserve()).is_empty()
}
