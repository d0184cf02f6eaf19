// Writes a plan out. `start_hour` is the time by the clock at which its first hour begins.

pub module

import csv
import unicode { Align }
import ./minigrid { Booking, Plan, Village }
import ./village_file { ClockHour }

// The whole plan, for the operator to read.
pub fn as_tables(village: Village, plan: Plan, start_hour: ClockHour) -> Text {
  // A warning may name a meter, so it's made a table of one cell, which masks control characters.
  var sections = warnings(village, plan, start_hour)
    .map(warning => unicode.format_table([["WARNING: {warning}"]], []))
  sections.push(
    "Allowances (Wh in the hour that begins at each time)\n"
      + allowance_table(village, plan, start_hour)
  )
  sections.push("Granted of asked (Wh)\n" + totals_table(village, plan))
  if not plan.bookings.is_empty() {
    sections.push("Jobs\n" + job_table(village, plan, start_hour))
  }

  sections.push("Battery (Wh)\n" + battery_table(village, plan, start_hour))
  sections.join("\n")
}

fn allowance_table(village: Village, plan: Plan, start_hour: ClockHour) -> Text {
  var rows: List<List<Text>> = [
    List.filled_by(plan.allowances.size, hour => "{((start_hour + hour) % 24).zero_pad(2)}h"),
  ]
  rows[0].insert(0, "meter")
  for i, meter in village.meters {
    rows.push([meter.name] + plan.allowances.map(row => figure(row[i].total())))
  }

  number_table(rows)
}

fn totals_table(village: Village, plan: Plan) -> Text {
  var rows: List<List<Text>> = [["meter", "days cut", "essential", "basic", "jobs", "extra"]]
  for i, meter in village.meters {
    granted = plan.allowances.map(row => row[i])
    basic_due = List.filled_by(granted.size, hour => Int(village.basic_due(meter, hour)))
    rows.push([
      meter.name,
      figure(meter.days_cut),
      part_of(granted.sum(a => Int(a.essential)), meter.essential_wh.sum(wh => Int(wh))),
      part_of(granted.sum(a => Int(a.basic)), basic_due.sum()),
      part_of(granted.sum(a => Int(a.job)), meter.jobs.sum(job => i128(job.watts) * job.hours)),
      part_of(granted.sum(a => Int(a.extra)), meter.extra_wh.sum(wh => Int(wh))),
    ])
  }

  number_table(rows)
}

fn job_table(village: Village, plan: Plan, start_hour: ClockHour) -> Text {
  rows = plan.bookings.map(booking => {
    cells: List<Text> = [
      village.meters[booking.meter].name,
      booking.job.name,
      "{booking.job.watts} W for {booking.job.hours} h",
      outcome(booking, start_hour),
    ]
    cells
  })

  unicode.format_table(rows, [])
}

fn outcome(booking: Booking, start_hour: ClockHour) -> Text {
  if booking.start is some(start) { return "starts {when(start_hour + start)}" }
  if booking.job.possible_starts().is_empty() {
    return "not run: its window within this plan is too short"
  }

  "not run: too little energy or inverter capacity in its hours"
}

fn battery_table(village: Village, plan: Plan, start_hour: ClockHour) -> Text {
  var rows: List<List<Text>> = [
    ["hour", "opening", "+ solar", "- delivered", "- lost", "- spilled", "= closing"],
  ]
  for hour, flow in plan.flows {
    figures = [Int(flow.opening), flow.solar, flow.delivered, flow.lost, flow.spilled, flow.closing]
    rows.push([clock(start_hour + hour)] + figures.map(figure))
  }

  totals = [
    Int(village.supply.battery.charge_wh),
    plan.flows.sum(flow => Int(flow.solar)),
    plan.flows.sum(flow => Int(flow.delivered)),
    plan.flows.sum(flow => Int(flow.lost)),
    plan.flows.sum(flow => Int(flow.spilled)),
    final_charge(village, plan),
  ]
  rows.push(["total"] + totals.map(figure))
  number_table(rows)
}

// Each row has a label, and then numbers.
fn number_table(rows: [List<Text>]) -> Text {
  unicode.format_table(rows, List<Align>.filled_by(rows[0].size, at => if at == 0 {
    :left
  } else {
    :right
  }))
}

fn figure(number: Int) -> Text {
  if number == 0 { "." } else { "{number}" }
}

fn part_of(granted: Int, asked: i128) -> Text {
  if asked == 0 { "." } else { "{granted}/{asked}" }
}

// A row for each meter and hour, to load into the meters. The plan begins on day 1.
pub fn as_csv(village: Village, plan: Plan, start_hour: ClockHour) -> Text {
  var out = csv.Writer.for_programs(',', line_ending: :lf)
  out.write_row([
    "meter", "day", "hour", "allowance_wh", "essential_wh", "basic_wh", "job_wh", "extra_wh",
  ])
  for i, meter in village.meters {
    for hour, row in plan.allowances {
      time = start_hour + hour
      out.write_cell(meter.name)
      for number in [
        day(time),
        time % 24,
        row[i].total(),
        row[i].essential,
        row[i].basic,
        row[i].job,
        row[i].extra,
      ] {
        out.write_cell("{number}")
      }

      out.end_row()
    }
  }

  out.take_text()
}

// What the operator has to act on, as by starting a generator. Cuts to optional uses are expected,
// so they aren't listed.
pub fn warnings(village: Village, plan: Plan, start_hour: ClockHour) -> List<Text> {
  // There's one for each meter that lacks any of its essentials, one if any hour ends under the
  // reserve, one if the battery ends under the carry-over, and no others.
  spec battery = village.supply.battery
  spec is_under_reserve = any flow in plan.flows { flow.closing < battery.reserve_wh }
  spec is_under_carry_over =
    (plan.flows.last()?.closing else battery.charge_wh) < village.carry_over_wh
  claim result.size
    == meters_short(village, plan, village.meters.size)
      + (if is_under_reserve { 1 } else { 0 })
      + (if is_under_carry_over { 1 } else { 0 })

  var found = List<Text>()
  for i, meter in village.meters {
    invariant found.size == meters_short(village, plan, i)

    gaps = List.filled_by(
      plan.allowances.size,
      hour => meter.essential_wh[hour] - plan.allowances[hour][i].essential,
    )
    if gaps.find_where(gap => gap > 0) is some(first) {
      found.push(
        "{meter.name} is {gaps.sum()} Wh short of its essentials, starting {when(start_hour + first)}"
      )
    }
  }

  reserve = village.supply.battery.reserve_wh
  if plan.flows.find_where(flow => flow.closing < reserve) is some(first) {
    found.push(
      "even with nothing switched on, the battery is under its reserve {when(start_hour + first + 1)}"
    )
  }

  lacking = village.carry_over_wh - final_charge(village, plan)
  if lacking > 0 {
    found.push("the battery ends {lacking} Wh short of its carry-over")
  }

  found
}

fn final_charge(village: Village, plan: Plan) -> Int {
  plan.flows.last()?.closing else village.supply.battery.charge_wh
}

// How many of the first `count` meters get less than their essentials in some hour.
spec fn meters_short(village: Village, plan: Plan, count: Int) -> Int {
  range_list(0, count).count(i => is_short(village, plan, i))
}

spec fn is_short(village: Village, plan: Plan, i: Int) -> Bool {
  village.meters.get(i) is some(meter) and any hour, row in plan.allowances {
    (row.get(i)?.essential else 0) < (meter.essential_wh.get(hour) else 0)
  }
}

// These count time in hours from the midnight before the plan begins.
fn day(time: Int) -> Int { 1 + time / 24 }
fn clock(time: Int) -> Text { "{(time % 24).zero_pad(2)}:00" }
fn when(time: Int) -> Text { "at {clock(time)} on day {day(time)}" }
