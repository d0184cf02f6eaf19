// Reads a village from JSON. The file gives times by the clock, and they repeat on each day of the
// forecast.

pub module

import json { Json }
import unicode
import ./minigrid { Battery, DaysCut, HourCount, Job, Kind, Meter, Supply, Village, Wh }

pub type ClockHour = Int where 0 <= it <= 23

// A village, with the time by the clock at which its first hour begins.
pub data Loaded { start_hour: ClockHour, village: Village }

pub type Problem = repeated_name(Text) | too_many_watts(Text)

pub Problem is Shown {
  fn text(self) -> Text {
    match self {
      :repeated_name(name) => "two meters are named {name}"
      :too_many_watts(name) => "the uses of {name} add up to more than 1,000,000,000 W"
    }
  }
}

type EndHour = Int where 0 <= it <= 24
type Name = Text where not it.is_blank(), "can't be blank"
type Forecast = List<Wh> where it.size > 0, "needs at least one hour"

data VillageEntry {
  start_hour: ClockHour,
  battery: Battery,
  inverter_w: Wh,
  solar_wh: Forecast,
  carry_over_wh: Wh = 0,
  basic: List<Use>,
  meters: List<MeterEntry>,
}

VillageEntry is Json

data MeterEntry {
  name: Name,
  kind: Kind,
  days_cut: DaysCut = 0,
  essential: List<Use> = [],
  extra: List<Use> = [],
  jobs: List<JobEntry> = [],
}

// Leaving out both ends means all day. Equal ends could mean all day or never, and the wrong guess
// could switch off a fridge.
data Use { watts: Wh, from: ClockHour = 0, to: EndHour = 24 }
  where from != to, "from and to must differ"

data JobEntry { name: Name, watts: Wh, hours: HourCount, from: ClockHour = 0, to: EndHour = 24 }
  where from != to, "from and to must differ"

pub fn load(source: [u8]) -> Loaded fails Problem | json.Error {
  // A misspelled "essential" mustn't be skipped.
  entry = json.decode_strict<VillageEntry>(source)
  clock = List.filled_by(entry.solar_wh.size, hour => (entry.start_hour + hour) % 24)

  var meters = List<Meter>(), names = Set<Text>()
  for meter in entry.meters {
    if not names.add(unicode.name_key(meter.name)) { fail Problem.repeated_name(meter.name) }
    meters.push(Meter {
      name: meter.name,
      kind: meter.kind,
      days_cut: meter.days_cut,
      essential_wh: hourly(meter.essential, clock, meter.name),
      extra_wh: hourly(meter.extra, clock, meter.name),
      jobs: meter.jobs.map(job => job.on(clock)),
    })
  }

  village = Village {
    supply: Supply {
      battery: entry.battery,
      inverter_w: entry.inverter_w,
      solar_wh: entry.solar_wh,
    },
    basic_wh: hourly(entry.basic, clock, "the basic allowance"),
    carry_over_wh: entry.carry_over_wh,
    meters,
  }

  Loaded { start_hour: entry.start_hour, village }
}

// Uses that overlap add up.
fn hourly(entries: [Use], clock: [Int], owner: Str) -> List<Wh> {
  clock.map(time => {
    watts =
      entries.sum(each => if is_between(each.from, each.to, time) { Int(each.watts) } else { 0 })
    Wh.of(watts) else fail Problem.too_many_watts(owner)
  })
}

fn JobEntry.on(self, clock: [Int]) -> Job {
  may_run = clock.map(time => is_between(@from, @to, time))
  Job { name: @name, watts: @watts, hours: @hours, may_run }
}

// A span that ends before it begins runs past midnight.
fn is_between(from: ClockHour, to: EndHour, time: Int) -> Bool {
  if from < to { from <= time < to } else { time >= from or time < to }
}
