import ./helpers { ideal_battery }
import ./supply { Supply }

// There are 300 Wh to spare, until the sun shines.
fn rationed(solar_wh: List<Wh>, asks: [List<Wh>], inverter_w: Wh = 1000) -> Shares {
  battery = ideal_battery(1000, 500)
  var budget = Budget.new(Supply { battery, inverter_w, solar_wh })
  ration(edit budget, asks.map(row => row.map(wh => Ask { wh, weight: 1 })))
}

test "when there's enough, everyone gets what they ask" {
  expect rationed([0, 0], [[100, 50], [0, 150]]) == [[100, 50], [0, 150]]
}

test "a shortage is spread over the night" {
  expect rationed([0, 0, 0], [[200, 200], [200, 200], [200, 200]]) == [[50, 50], [50, 50], [50, 50]]
}

test "a huge ask in one hour takes nothing from another" {
  expect rationed([0, 0], [[1_000_000, 0], [0, 200]]) == [[150, 0], [0, 150]]
}

test "the night's shortage doesn't hold down the sunny hours after it" {
  expect rationed([0, 900], [[400, 400], [400, 400]]) == [[150, 150], [400, 400]]
}

test "an hour at the inverter's limit leaves more for the others" {
  expect rationed([0, 0], [[200, 200, 200], [200, 0, 0]], inverter_w: 180)
    == [[60, 60, 60], [120, 0, 0]]
}

test "the last watt-hours are handed out" {
  expect rationed([0], [List<Wh>.filled(7, 99)]) == [[43, 43, 43, 43, 43, 43, 42]]
}

test "a busy hour's last watt-hours aren't passed on to a quiet hour" {
  expect rationed([0, 0], [List<Wh>.filled(7, 99), [99]]) == [[38, 38, 38, 38, 37, 37, 37], [37]]
}
