import ./helpers { ideal_battery }
import ./supply { Supply }

// The battery has 300 Wh to spare.
fn day(solar_wh: List<Wh>) -> Budget {
  battery = ideal_battery(5000, 500)
  Budget.new(Supply { battery, inverter_w: 800, solar_wh })
}

// `window` has a # for each hour in which the job may run.
fn mill(hours: HourCount, window: Str) -> Job {
  Job { name: "mill", watts: 500, hours, may_run: window.bytes.map(mark => mark == '#') }
}

test "a job goes where the sun covers most of it, and not just where the sun peaks" {
  var budget = day([0, 2000, 0, 450, 500, 0])
  expect place(edit budget, mill(2, "######"), :sun_or_battery) == 3
  expect budget.load == [0, 0, 0, 500, 500, 0]
}

test "among hours that cover it, a job takes the sunniest, and then the earliest" {
  var budget = day([600, 900, 900, 700])
  expect place(edit budget, mill(1, "####"), :sun_or_battery) == 1
}

test "sun that is already promised doesn't count" {
  var budget = day([600, 700])
  expect budget.grant_all([0, 300])
  expect place(edit budget, mill(1, "##"), :sun_or_battery) == 0
}

test "two jobs that the inverter can't carry together take turns" {
  var budget = day([500, 2000])
  expect place(edit budget, mill(1, "##"), :sun_or_battery) == 1
  expect place(edit budget, mill(1, "##"), :sun_or_battery) == 0
  expect place(edit budget, mill(1, "##"), :sun_or_battery) is none
}

test "a job stays inside its window, and is never split" {
  var budget = day([400, 400, 900, 900, 900])
  expect place(edit budget, mill(3, "##.##"), :sun_or_battery) is none
  expect place(edit budget, mill(9, "#####"), :sun_or_battery) is none
  expect place(edit budget, mill(2, "##.#."), :sun_or_battery) == 0
}

test "a job that would breach the reserve gets nothing" {
  var budget = day([349, 350])
  expect place(edit budget, mill(2, "##"), :sun_or_battery) is none
  expect budget.load == [0, 0]
}

test "a job may run on the battery when there's no sun" {
  var budget = day([900, 0])
  expect place(edit budget, mill(1, ".#"), :sun_or_battery) == 1
}

test "a job is mostly on sun if the sun supplies at least half" {
  var budget = day([249, 250])
  expect place(edit budget, mill(1, "#."), :mostly_sun) is none
  expect place(edit budget, mill(1, ".#"), :mostly_sun) == 1
}
