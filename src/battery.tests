const lossy = Battery {
  capacity_wh: 1000,
  charge_wh: 500,
  reserve_wh: 200,
  charge_loss_percent: 10,
  discharge_loss_percent: 20,
  standing_loss_w: 5,
}

// The hour's lost, spilled and closing watt-hours.
fn outcome(opening: Wh, solar: Wh, load: Wh) -> (Int, Int, Int)? {
  flow = try lossy.run_hour(opening, solar, load)
  (flow.lost, flow.spilled, flow.closing)
}

test "sun that is used at once costs only the standing loss" {
  expect outcome(500, 300, 300) == (5, 0, 495)
}

test "the battery pays the discharge loss, rounded up" {
  expect outcome(500, 20, 100) == (25, 0, 395)
  expect outcome(500, 0, 1) == (6, 0, 493)
}

test "spare sun is stored less the charge loss, rounded down" {
  expect outcome(500, 300, 100) == (25, 0, 675)
  expect outcome(500, 1, 0) == (6, 0, 495)
}

test "sun that doesn't fit is spilled, and pays no loss" {
  expect outcome(915, 500, 0) == (15, 400, 1000)
}

test "once the battery is full, every further watt-hour is spilled" {
  expect outcome(915, 99, 0) == (15, 0, 999)
  expect outcome(915, 100, 0) == (15, 0, 1000)
  expect outcome(915, 101, 0) == (15, 1, 1000)
  expect outcome(915, 102, 0) == (15, 2, 1000)
}

test "a battery that stays full loses nothing in charging" {
  full = Battery { ..lossy, charge_loss_percent: 99, standing_loss_w: 0 }
  solar = each(0, 1, 99, 100)
  expect full.run_hour(1000, solar, 0)
    == Flow { opening: 1000, solar, delivered: 0, lost: 0, spilled: solar, closing: 1000 }
}

test "the battery can be emptied, but not overdrawn" {
  expect outcome(105, 0, 80) == (25, 0, 0)
  expect outcome(105, 0, 81) is none
  expect outcome(3, 0, 0) == (3, 0, 0)
}

test "any hour balances" (battery: Battery, solar: Wh, load: Wh) {
  flow = battery.run_hour(battery.charge_wh, solar, load) else return
  expect battery.charge_wh + solar == load + flow.lost + flow.spilled + flow.closing
}
