// What the operator knows in the afternoon. Every list has an item for each hour of the forecast.
import ./battery { Wh }
import ./jobs { Job }
import ./supply { Supply }

pub type Kind = clinic | shop | home

pub type DaysCut = Int where 0 <= it <= 7

pub data Meter {
  name: Text,
  kind: Kind,
  days_cut: DaysCut = 0,  // on how many of the last seven days it went short
  essential_wh: List<Wh>,
  extra_wh: List<Wh>,  // wanted on top of its essentials and any basic allowance
  jobs: List<Job> = [],
}

pub data Village {
  supply: Supply,
  basic_wh: List<Wh>,     // what every home is due, without asking
  carry_over_wh: Wh = 0,  // the charge to end with, which only essentials may go below
  meters: List<Meter>,
}
  where basic_wh.size == supply.solar_wh.size
      and meters.all(meter => meter.covers(supply.solar_wh.size)), "needs a figure for each hour"

pub fn Meter.covers(self, hours: Size) -> Bool {
  @essential_wh.size == hours
    and @extra_wh.size == hours
    and @jobs.all(job => job.may_run.size == hours)
}

pub fn Village.basic_due(self, meter: Meter, hour: Size) -> Wh {
  if meter.kind == :home { @basic_wh[hour] } else { 0 }
}
