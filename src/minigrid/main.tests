// These tests run the real main on a simulated machine.
import server/scenarios { CommandResult, run_command, start_command }
import ../battery { Wh }
import ../helpers { small_village }
import ../jobs { Job }
import ../village { Meter, Village }
import ../../village_file { ClockHour }

const small: Str = embed "../../test/small.json"
const small_tables: Str = embed "../../test/small.txt"

fn with_tool(scene: fn()) {
  scenarios.run(main, autostart: false, files: [("small.json", small)], scene)
}

// Of the 400 Wh above the reserve, 10 go in standing loss and 78 in discharging. That leaves 312
// for the night: 200 for the clinic, 20 of basic allowance and 92 extra.
const small_csv = """
  meter,day,hour,allowance_wh,essential_wh,basic_wh,job_wh,extra_wh
  Clinic,1,23,100,100,0,0,0
  Clinic,2,0,100,100,0,0,0
  Clinic,2,1,100,100,0,0,0
  "Bello, M.",1,23,112,0,20,0,92
  "Bello, M.",2,0,0,0,0,0,0
  "Bello, M.",2,1,0,0,0,0,0
  Mill,1,23,0,0,0,0,0
  Mill,2,0,0,0,0,0,0
  Mill,2,1,700,0,0,700,0

  """

test "prints each meter's allowances as CSV, from a file or standard input" with scenarios {
  with_tool(() => {
    expect run_command("--csv small.json") == CommandResult { stdout: small_csv }
    expect run_command("--csv", input: small) == CommandResult { stdout: small_csv }
  })
}

test "prints allowances, totals, jobs and the battery's accounts as tables" with scenarios {
  with_tool(() => {
    expect run_command("small.json") == CommandResult { stdout: small_tables }
  })
}

test "the tables begin with any warnings" with scenarios {
  with_tool(() => {
    outcome = run_command("", input: small.replace(`"charge_wh": 600`, `"charge_wh": 410`))
    expect outcome.stdout.starts_with("WARNING: Clinic is 40 Wh short of its essentials")
  })
}

// The warnings for the small village after one change. Each comes with a plan and exit code 1.
fn warnings_after(original: Str, changed: Str) -> List<Text> {
  outcome = run_command("", input: small.replace(original, changed))
  expect outcome.exit_code == 1 and outcome.stdout.contains("Mill")
  outcome.stderr.lines().map(line => Text(line.trim_prefix("minigrid: warning: ")))
}

test "warns when essentials, the reserve or the carry-over fall short" with scenarios {
  with_tool(() => {
    expect warnings_after(`"charge_wh": 600`, `"charge_wh": 410`)
      == ["Clinic is 40 Wh short of its essentials, starting at 23:00 on day 1"]
    expect warnings_after(`"charge_wh": 600`, `"charge_wh": 207`) == [
      "Clinic is 200 Wh short of its essentials, starting at 23:00 on day 1",
      "even with nothing switched on, the battery is under its reserve at 01:00 on day 2",
    ]
    expect warnings_after(`"carry_over_wh": 0`, `"carry_over_wh": 1001`)
      == ["the battery ends 1 Wh short of its carry-over"]
  })
}

test "bad input gets a message, exit code 2 and no plan" with scenarios {
  with_tool(() => {
    expect run_command("x")
      == CommandResult { exit_code: 2, stderr: "minigrid: \"x\": no such file or folder\n" }
    expect run_command("", input: small.replace("Mill", "Clinic"))
      == CommandResult { exit_code: 2, stderr: "minigrid: two meters are named Clinic\n" }
    unknown = run_command("--tsv small.json")
    expect unknown.exit_code == 2 and unknown.stdout == "" and unknown.stderr.contains("--tsv")
    expect run_command("--help").stdout.contains("usage")
  })
}

test "a reader that goes away ends the tool with 141" with scenarios {
  with_tool(() => {
    process = start_command("small.json")
    process.close_output()
    expect process.wait_for_exit(1m) == 141
  })
}

test "a job far longer than the plan is reported, and doesn't overflow" with scenarios {
  with_tool(() => {
    endless = small.replace(`700, "hours": 1`, `128, "hours": 72057594037927936`)
    outcome = run_command("", input: endless)
    expect outcome.exit_code == 0 and outcome.stdout.contains("600/9223372036854776428")
  })
}

test "a meter's name can't add a line to the tables, or send the terminal a command"
    with scenarios {
  with_tool(() => {
    short = small.replace(`"charge_wh": 600`, `"charge_wh": 410`)
    plain = run_command("", input: short)
    forged = run_command("", input: short.replace(`"Clinic"`, `"Clinic\nAll is well\u001b[8m"`))
    expect forged.exit_code == 1
    expect forged.stdout.lines().size == plain.stdout.lines().size
    expect forged.stderr.lines().size == 1
    expect not (forged.stdout + forged.stderr).bytes.has(0x1b)
  })
}

// One use for each hour.
fn uses(figures: [Wh], start_hour: ClockHour) -> Text {
  entries = List.filled_by(figures.size, hour => {
    time = (start_hour + hour) % 24
    "\{\"watts\": {figures[hour]}, \"from\": {time}, \"to\": {time + 1}}"
  })

  "[{entries.join(", ")}]"
}

// The file for a village of at most a day, whose jobs may run at any time.
fn as_file(village: Village, start_hour: ClockHour) -> Text {
  battery = village.supply.battery
  meters = village.meters.map(meter => {
    jobs = meter.jobs.map(job => """
      \{"name": "{job.name}", "watts": {job.watts}, "hours": {job.hours}}
      """)
    """
      \{"name": "{meter.name}", "kind": "{meter.kind.name}", "days_cut": {meter.days_cut},
       "essential": {uses(meter.essential_wh, start_hour)},
       "extra": {uses(meter.extra_wh, start_hour)}, "jobs": [{jobs.join(", ")}]}
      """
  })

  """
    \{"start_hour": {start_hour}, "inverter_w": {village.supply.inverter_w},
     "solar_wh": {village.supply.solar_wh}, "carry_over_wh": {village.carry_over_wh},
     "battery": \{"capacity_wh": {battery.capacity_wh}, "charge_wh": {battery.charge_wh},
       "reserve_wh": {battery.reserve_wh}, "standing_loss_w": {battery.standing_loss_w},
       "charge_loss_percent": {battery.charge_loss_percent},
       "discharge_loss_percent": {battery.discharge_loss_percent}},
     "basic": {uses(village.basic_wh, start_hour)}, "meters": [{meters.join(", ")}]}
    """
}

fn with_open_windows(village: Village) -> Village {
  always_open = List.filled(village.basic_wh.size, true)
  meters = village.meters.map(meter => Meter {
    ..meter,
    jobs: meter.jobs.map(job => Job { ..job, may_run: always_open }),
  })

  Village { ..village, meters }
}

test "any village's file gets its plan, and exit code 1 just when something falls short" (
  seed: u32,
  start_hour: ClockHour,
) with scenarios {
  village = with_open_windows(small_village(seed))
  made = minigrid.plan(village)
  essentials = made.allowances.sum(row => row.sum(allowance => Int(allowance.essential)))
  charges = made.flows.map(flow => flow.closing)
  falls_short = essentials < village.meters.sum(meter => meter.essential_wh.sum(wh => Int(wh)))
    or charges.any(charge => charge < village.supply.battery.reserve_wh)
    or charges[charges.size - 1] < village.carry_over_wh

  exit_code = if falls_short { 1 } else { 0 }
  stderr = report.warnings(village, made, start_hour)
    .map(warning => "minigrid: warning: {warning}\n")
    .join("")
  with_tool(() => {
    input = as_file(village, start_hour)
    expect run_command("", input)
      == CommandResult { exit_code, stderr, stdout: report.as_tables(village, made, start_hour) }
    expect run_command("--csv", input)
      == CommandResult { exit_code, stderr, stdout: report.as_csv(village, made, start_hour) }
  })
}
