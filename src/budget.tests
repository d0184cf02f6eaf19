import ./helpers { ideal_battery }

// There are 500 Wh to spare through two dark hours, and then the sun gives 900.
fn night() -> Budget {
  battery = ideal_battery(1000, 700)
  Budget.new(Supply { battery, inverter_w: 400, solar_wh: [0, 0, 900] })
}

test "a grant stops at what is wanted, the inverter's limit or the reserve" {
  var budget = night()
  expect budget.grant_up_to(0, 50) == 50
  expect budget.grant_up_to(0, 1000) == 350
  expect budget.grant_up_to(1, 1000) == 100
  expect budget.load == [400, 100, 0]
}

test "an earlier hour can't take what a later one was promised" {
  var budget = night()
  expect budget.grant_up_to(1, 400) == 400
  expect budget.grant_up_to(0, 400) == 100
}

test "a grant over several hours is all or nothing" {
  var budget = night()
  expect not budget.has_room([250, 251, 0]) and not budget.grant_all([250, 251, 0])
  expect budget.load == [0, 0, 0]
  expect budget.has_room([250, 250, 0]) and budget.grant_all([250, 250, 0])
  expect budget.load == [250, 250, 0]
}

test "what is held back stays in the battery" {
  var budget = night()
  expect budget.grant_all([400, 0, 400])
  budget.hold_back(750)
  expect budget.grant_up_to(1, 400) == 50
}

test "no more is held back than earlier grants leave" {
  var budget = night()
  expect budget.grant_all([400, 0, 400])
  budget.hold_back(1000)
  expect budget.carry_over == 800
}
