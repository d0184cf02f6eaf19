import ./src/battery { Battery, Wh }
import ./src/helpers { busy_village, ideal_battery, small_village }
import ./src/jobs { HourCount, Job }
import ./minigrid { plan }
import ./src/supply { Supply }
import ./src/village { Kind, Meter }

data HourInput { solar: Wh, basic: Wh, essential: Wh, extra: Wh, may_run: Bool }
type FewHours = List<HourInput> where it.size <= 6

test "any village can be planned and printed, however large its numbers" (
  battery: Battery,
  inverter_w: Wh,
  hours: FewHours,
  job_size: (Wh, HourCount),
  start_hour: ClockHour,
) {
  job = Job {
    name: "mill",
    watts: job_size.0,
    hours: job_size.1,
    may_run: hours.map(h => h.may_run),
  }

  village = Village {
    supply: Supply { battery, inverter_w, solar_wh: hours.map(h => h.solar) },
    basic_wh: hours.map(h => h.basic),
    meters: Kind.all.map(kind => Meter {
      name: kind.name,
      kind,
      essential_wh: hours.map(h => h.essential),
      extra_wh: hours.map(h => h.extra),
      jobs: [job],
    }),
  }

  made = plan(village)
  expect as_csv(village, made, start_hour).lines().size == 1 + 3 * hours.size
  expect as_tables(village, made, start_hour).contains("total")
}

// The tests below read the printed text back, and work out what it should say without the report's
// helpers.
type Rows = List<List<Text>>

fn generated(seed: u32) -> Village {
  if seed % 2 == 0 { small_village(seed) } else { busy_village(seed) }
}

// The cells of the table under a heading. Columns are at least two spaces apart.
fn printed_table(printed: Str, heading: Str) -> Rows? {
  section = try printed.split_text("\n\n").first_where(text => text.starts_with("{heading}\n"))
  section.lines()[1..].map(line => {
    line.split_text("  ").filter(cell => not cell.is_blank()).map(cell => Text(cell.trim()))
  })
}

// The day, and the hour as two digits, after so many hours have passed.
fn time_after(start_hour: ClockHour, hours: Int) -> (Int, Text) {
  var days = 1, hour: Int = start_hour
  for _ in 0..hours {
    hour += 1
    if hour == 24 { (days, hour) = (days + 1, 0) }
  }

  (days, if hour < 10 { "0{hour}" } else { "{hour}" })
}

fn moment(start_hour: ClockHour, hours: Int) -> Text {
  (days, hour) = time_after(start_hour, hours)
  "at {hour}:00 on day {days}"
}

fn cell(wh: Int) -> Text {
  if wh == 0 { "." } else { "{wh}" }
}

test "the table and the CSV give each allowance under its meter and hour" (
  seed: u32,
  start_hour: ClockHour,
) {
  village = generated(seed)
  made = plan(village)
  var cells: Rows = [["meter"]]
  var lines: List<Text> = ["meter,day,hour,allowance_wh,essential_wh,basic_wh,job_wh,extra_wh"]
  for hour in 0..made.allowances.size { cells[0].push("{time_after(start_hour, hour).1}h") }
  for i, meter in village.meters {
    cells.push([meter.name])
    for hour, row in made.allowances {
      parts = [Int(row[i].essential), row[i].basic, row[i].job, row[i].extra]
      cells[i + 1].push(cell(parts.sum()))
      (days, digits) = time_after(start_hour, hour)
      figures = parts.map(wh => "{wh}").join(",")
      lines.push("{meter.name},{days},{digits.trim_prefix("0")},{parts.sum()},{figures}")
    }
  }

  printed = as_tables(village, made, start_hour)
  expect printed_table(printed, "Allowances (Wh in the hour that begins at each time)") == cells
  expect as_csv(village, made, start_hour) == lines.join("\n") + "\n"
}

test "the totals give what each meter was granted, and what it asked" (seed: u32) {
  village = generated(seed)
  made = plan(village)
  var cells: Rows = [["meter", "days cut", "essential", "basic", "jobs", "extra"]]
  for i, meter in village.meters {
    var granted = [0, 0, 0, 0], asked = [0, 0, 0, 0]
    for hour, row in made.allowances {
      granted[0] += row[i].essential
      asked[0] += meter.essential_wh[hour]
      granted[1] += row[i].basic
      if meter.kind == :home { asked[1] += village.basic_wh[hour] }
      granted[3] += row[i].extra
      asked[3] += meter.extra_wh[hour]
    }

    for booking in made.bookings.filter(b => b.meter == i) {
      wh = booking.job.watts * booking.job.hours
      asked[2] += wh
      if booking.start is not none { granted[2] += wh }
    }

    cells.push([meter.name, cell(meter.days_cut)])
    for use, wh in asked {
      cells[i + 1].push(if wh == 0 { "." } else { "{granted[use]}/{wh}" })
    }
  }

  expect printed_table(as_tables(village, made, 0), "Granted of asked (Wh)") == cells
}

test "each job is listed with its start, or why it has none" (seed: u32, start_hour: ClockHour) {
  village = generated(seed)
  made = plan(village)
  var cells = Rows()
  for booking in made.bookings {
    job = booking.job
    window = job.may_run.map(is_open => if is_open { "#" } else { "." }).join("")
    said: Text = if booking.start is some(start) {
      "starts {moment(start_hour, start)}"
    } else if window.contains("#".repeat(job.hours)) {
      "not run: too little energy or inverter capacity in its hours"
    } else {
      "not run: its window within this plan is too short"
    }

    owner = village.meters[booking.meter].name
    cells.push([owner, job.name, "{job.watts} W for {job.hours} h", said])
  }

  printed = printed_table(as_tables(village, made, start_hour), "Jobs")
  if cells.is_empty() { expect printed is none } else { expect printed == cells }
}

test "the battery's table gives each hour's accounts, and totals that balance" (
  seed: u32,
  start_hour: ClockHour,
) {
  village = generated(seed)
  made = plan(village)
  var cells: Rows = [
    ["hour", "opening", "+ solar", "- delivered", "- lost", "- spilled", "= closing"],
  ]
  var total = [Int(village.supply.battery.charge_wh), 0, 0, 0, 0, 0]
  for hour, flow in made.flows {
    figures = [Int(flow.opening), flow.solar, flow.delivered, flow.lost, flow.spilled, flow.closing]
    cells.push(["{time_after(start_hour, hour).1}:00"] + figures.map(cell))
    for column in 1..5 { total[column] += figures[column] }
  }

  total[5] = total[0] + total[1] - total[2] - total[3] - total[4]
  cells.push(["total"] + total.map(cell))
  expect printed_table(as_tables(village, made, start_hour), "Battery (Wh)") == cells
}

// The reserve's and the carry-over's warnings are worked out from other plans than the one that's
// printed: one with nothing switched on, and one with only the essentials.
fn due_warnings(village: Village, made: Plan, start_hour: ClockHour) -> List<Text> {
  var due = List<Text>()
  for i, meter in village.meters {
    var lacking = 0, first = 0
    for hour, asked in meter.essential_wh {
      if lacking == 0 { first = hour }
      lacking += asked - made.allowances[hour][i].essential
    }

    since = moment(start_hour, first)
    if lacking > 0 {
      due.push("{meter.name} is {lacking} Wh short of its essentials, starting {since}")
    }
  }

  for hour, flow in plan(Village { ..village, meters: [] }).flows {
    if flow.closing >= village.supply.battery.reserve_wh { continue }
    end = moment(start_hour, hour + 1)
    due.push("even with nothing switched on, the battery is under its reserve {end}")
    break
  }

  nothing = List<Wh>.filled(village.basic_wh.size, 0)
  meters = village.meters.map(meter => Meter { ..meter, extra_wh: nothing, jobs: [] })
  flows = plan(Village { ..village, basic_wh: nothing, meters }).flows
  missing = village.carry_over_wh - flows[flows.size - 1].closing
  if missing > 0 {
    due.push("the battery ends {missing} Wh short of its carry-over")
  }

  due
}

test "there's a warning for just what falls short, and the tables begin with them all" (
  seed: u32,
  start_hour: ClockHour,
) {
  village = generated(seed)
  made = plan(village)
  due = due_warnings(village, made, start_hour)
  expect warnings(village, made, start_hour) == due

  sections = as_tables(village, made, start_hour).split_text("\n\n").map(text => Text(text))
  expect sections.first_items(due.size) == due.map(warning => "WARNING: {warning}")
  expect sections[due.size].starts_with("Allowances")
}

test "generated villages have every mix of warnings" {
  var mixes = Set<List<Bool>>()
  for seed in 0..400 {
    village = generated(u32(seed))
    found = warnings(village, plan(village), 0).join("\n")
    _ = mixes.add([
      found.contains("essentials"),
      found.contains("reserve"),
      found.contains("carry"),
    ])
  }

  expect mixes.size == 8
}

test "a plan of no hours still warns of the carry-over" {
  supply = Supply { battery: ideal_battery(1000, 300), inverter_w: 0, solar_wh: [] }
  village = Village { supply, basic_wh: [], carry_over_wh: 301, meters: [] }
  expect warnings(village, plan(village), 0) == ["the battery ends 1 Wh short of its carry-over"]
}

// The warnings for one dark hour, in which the battery loses 1 Wh. Its reserve is 200 Wh.
fn dark_hour_warnings(charge_wh: Wh, essential: Wh, carry_over_wh: Wh = 0) -> List<Text> {
  battery = Battery { ..ideal_battery(1000, charge_wh), standing_loss_w: 1 }
  village = Village {
    supply: Supply { battery, inverter_w: 100, solar_wh: [0] },
    basic_wh: [0],
    carry_over_wh,
    meters: [Meter { name: "Clinic", kind: :clinic, essential_wh: [essential], extra_wh: [0] }],
  }

  warnings(village, plan(village), 23)
}

test "just enough gets no warning, and one watt-hour less gets one" {
  expect dark_hour_warnings(251, 50).is_empty()
  expect dark_hour_warnings(250, 50)
    == ["Clinic is 1 Wh short of its essentials, starting at 23:00 on day 1"]
  expect dark_hour_warnings(201, 0).is_empty()
  expect dark_hour_warnings(200, 0)
    == ["even with nothing switched on, the battery is under its reserve at 00:00 on day 2"]
  expect dark_hour_warnings(301, 0, carry_over_wh: 300).is_empty()
  expect dark_hour_warnings(300, 0, carry_over_wh: 300)
    == ["the battery ends 1 Wh short of its carry-over"]
}
