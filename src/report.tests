import ./battery { Battery, Wh }
import ./jobs { HourCount, Job }
import ./planner { plan }
import ./supply { Supply }
import ./village { Kind, Meter }

data HourInput { solar: Wh, basic: Wh, essential: Wh, extra: Wh, may_run: Bool }
type FewHours = List<HourInput> where it.size <= 6

test "any village can be planned and printed, however large its numbers" (
  battery: Battery,
  inverter_w: Wh,
  hours: FewHours,
  job_size: (Wh, HourCount),
  start_hour: ClockHour,
) {
  job = Job {
    name: "mill",
    watts: job_size.0,
    hours: job_size.1,
    may_run: hours.map(h => h.may_run),
  }

  village = Village {
    supply: Supply { battery, inverter_w, solar_wh: hours.map(h => h.solar) },
    basic_wh: hours.map(h => h.basic),
    meters: Kind.all.map(kind => Meter {
      name: kind.name,
      kind,
      essential_wh: hours.map(h => h.essential),
      extra_wh: hours.map(h => h.extra),
      jobs: [job],
    }),
  }

  made = plan(village)
  expect as_csv(village, made, start_hour).lines().size == 1 + 3 * hours.size
  expect as_tables(village, made, start_hour).contains("total")
}
