// Writes a plan out. `start_hour` is the time by the clock at which its first hour begins.
import csv
import ./planner { Plan }
import ./village { Village }
import ./village_file { ClockHour }

// A row for each meter and hour, to load into the meters. The plan begins on day 1.
pub fn as_csv(village: Village, plan: Plan, start_hour: ClockHour) -> Text {
  var out = csv.Writer.for_programs(',', line_ending: :lf)
  out.write_row([
    "meter", "day", "hour", "allowance_wh", "essential_wh", "basic_wh", "job_wh", "extra_wh",
  ])
  for i, meter in village.meters {
    for hour, row in plan.allowances {
      time = start_hour + hour
      out.write_cell(meter.name)
      for number in [
        day(time),
        time % 24,
        row[i].total(),
        row[i].essential,
        row[i].basic,
        row[i].job,
        row[i].extra,
      ] {
        out.write_cell("{number}")
      }

      out.end_row()
    }
  }

  out.take_text()
}

// What the operator has to act on, as by starting a generator. Cuts to optional uses are expected,
// so they aren't listed.
pub fn warnings(village: Village, plan: Plan, start_hour: ClockHour) -> List<Text> {
  var found = List<Text>()
  for i, meter in village.meters {
    gaps = List.filled_by(
      plan.allowances.size,
      hour => meter.essential_wh[hour] - plan.allowances[hour][i].essential,
    )
    if gaps.find_where(gap => gap > 0) is some(first) {
      found.push(
        "{meter.name} is {gaps.sum()} Wh short of its essentials, starting {when(start_hour + first)}"
      )
    }
  }

  reserve = village.supply.battery.reserve_wh
  if plan.flows.find_where(flow => flow.closing < reserve) is some(first) {
    found.push(
      "even with nothing switched on, the battery is under its reserve {when(start_hour + first + 1)}"
    )
  }

  if plan.flows.last() is some(last) and last.closing < village.carry_over_wh {
    found.push("the battery ends {village.carry_over_wh - last.closing} Wh short of its carry-over")
  }

  found
}

// These count time in hours from the midnight before the plan begins.
fn day(time: Int) -> Int { 1 + time / 24 }
fn clock(time: Int) -> Text { "{(time % 24).zero_pad(2)}:00" }
fn when(time: Int) -> Text { "at {clock(time)} on day {day(time)}" }
