import ./helpers { ideal_battery }

// Two dark hours and then a sunny one.
fn night(charge_wh: Wh, standing_loss_w: Wh = 0) -> Supply {
  battery = Battery { ..ideal_battery(1000, charge_wh), standing_loss_w }
  Supply { battery, inverter_w: 400, solar_wh: [0, 0, 500] }
}

fn charges(supply: Supply, load: [Int]) -> List<Int>? {
  (try supply.run(load)).map(flow => Int(flow.closing))
}

test "a load may reach the reserve, but not pass it" {
  expect charges(night(700), [300, 200, 100]) == [400, 200, 600]
  expect charges(night(700), [300, 201, 0]) is none
}

test "a load may reach the inverter's limit, but not pass it, even in the sun" {
  expect charges(night(700), [0, 0, 400]) == [700, 700, 800]
  expect charges(night(700), [0, 0, 401]) is none
}

test "a load has to leave enough for the standing loss of later hours" {
  expect charges(night(300, standing_loss_w: 10), [80, 0, 0]) == [210, 200, 690]
  expect charges(night(300, standing_loss_w: 10), [81, 0, 0]) is none
}

test "a battery under its reserve serves nothing until the sun has restored it" {
  expect charges(night(50), [1, 0, 0]) is none
  expect charges(night(50), [0, 0, 350]) == [50, 50, 200]
  expect charges(night(50), [0, 0, 351]) is none
}
