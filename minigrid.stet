// The library's entry point. It grants one kind of use at a time, over the whole forecast, from the
// most important to the least.

pub module

import ./src/battery
import ./src/bookings { book_jobs, job_shares, queue_jobs, same_jobs_stay_whole }
import ./src/budget { Budget, stays_full }
import ./src/harms
import ./src/job_rules { room_in }
import ./src/jobs
import ./src/promises
import ./src/rationing { Asks, ration }
import ./src/shares { Ask, is_fair }
import ./src/supply
import ./src/village

// Other packages can't import from src/, so these are their names for what a village and its plan
// are made of.
pub type Village = village.Village
pub type Meter = village.Meter
pub type Kind = village.Kind
pub type DaysCut = village.DaysCut
pub type Job = jobs.Job
pub type HourCount = jobs.HourCount
pub type Supply = supply.Supply
pub type Battery = battery.Battery
pub type Wh = battery.Wh
pub type LossPercent = battery.LossPercent
pub type Flow = battery.Flow
pub type Booking = bookings.Booking

// What one meter may use in one hour, by purpose.
pub data Allowance { essential: Size, basic: Size, job: Size, extra: Size }

pub data Plan {
  allowances: List<List<Allowance>>,  // a row for each hour, with an item for each meter
  flows: List<Flow>,                  // each hour's accounts, if every allowance is used in full
  bookings: List<Booking>,
}

// This is the figure that a meter is given, and the promises are about the sum of its parts.
pub fn Allowance.total(self) -> Size {
  claim result == @essential + @basic + @job + @extra

  @essential + @basic + @job + @extra
}

pub fn plan(village: Village) -> Plan {
  claim village.supply.is_safe(promises.whole_load(result), promises.carry_over(village, result))
  claim village.supply.is_account_of(result.flows, promises.whole_load(result))
  claim promises.clinics_come_first(village, result)
  claim promises.essentials_come_first(village, result)
  claim promises.basics_come_next(village, result)
  claim promises.lifelines_are_cut_evenly(village, result)
  claim promises.every_job_is_answered(village, result)
  claim promises.jobs_run_whole(result)
  claim promises.no_job_is_refused_that_fits(village, result)
  claim promises.jobs_take_turns(village, result)
  claim promises.jobs_move_into_the_sun(village, result)
  claim promises.extras_get_the_rest(village, result)
  claim promises.extras_favor_those_cut(village, result)
  claim harms.battery_is_never_run_down(village.supply.battery, result)
  claim harms.no_essential_goes_without(village, result)
  claim harms.no_job_misses_the_sun(village, result)

  var budget = Budget.new(village.supply)
  clinic = ration(edit budget, asks(village, :clinic))
  spec after_clinics = budget
  others = ration(edit budget, asks(village, :other_essential))
  spec after_essentials = budget
  budget.hold_back(village.carry_over_wh)
  basic = ration(edit budget, asks(village, :basic))
  spec after_basics = budget

  // A job that the battery would carry could use up everyone's extras, so it waits for them.
  var bookings = queue_jobs(village.meters)
  spec queue = bookings
  book_jobs(edit budget, edit bookings, :mostly_sun)
  spec ahead = bookings
  extra_asks = asks(village, :extra)
  extra = ration(edit budget, extra_asks)
  spec after_extras = budget
  book_jobs(edit budget, edit bookings, :sun_or_battery)

  allowances = List.filled_by(village.supply.hours(), hour => {
    jobs = job_shares(bookings, village.meters.size, hour)
    side_by_side(clinic[hour], others[hour], basic[hour], jobs, extra[hour])
  })

  flows = village.supply.run(budget.load) else panic("a budget's load is safe")
  made = Plan { allowances, flows, bookings }

  proof stays_full(after_clinics, after_essentials)
  proof stays_full(after_extras, budget)
  proof same_jobs_stay_whole(queue, made.bookings, village.meters)
  prove promises.has_every_allowance(village, made)

  // This step keeps the next one quick.
  prove every hour, wh in budget.load {
    wh == after_basics.load[hour] + made.bookings.sum(b => b.wh_at(hour)) + extra[hour].sum()
  }

  prove promises.whole_load(made) == budget.load
  prove promises.lifeline_load(made) == after_basics.load
  prove promises.essential_load(made) == after_essentials.load
  prove every hour, row in made.allowances {
    promises.clinic_total(village.meters, row) == clinic[hour].sum()
  } by {
    clinic_total_is(village.meters, row, clinic[hour])
  }

  prove promises.clinic_load(village, made) == after_clinics.load
  prove every hour, row in made.allowances {
    promises.favors_those_cut(village.meters, row, hour)
  } by {
    fair_row_favors_those_cut(village.meters, row, hour, extra_asks[hour], extra[hour])
  }

  prove every hour, row in made.allowances {
    promises.is_cut_evenly(village.meters, row, hour)
  } by {
    fair_rows_are_even(village, row, hour, clinic[hour], others[hour], basic[hour])
  }

  prove promises.carry_over(village, made) == budget.carry_over
  prove queue == made.bookings.map(booking => Booking { ..booking, start: none })
  prove room_in(after_basics) == promises.room_beside(promises.lifeline_load(made), village, made)
  prove every hour, wh in after_extras.load {
    wh == promises.load_without_jobs(made)[hour] + ahead.sum(b => b.wh_at(hour))
  }

  prove room_in(after_extras)
    == promises.room_beside(promises.load_without_jobs(made), village, made)
      .after_placing([], ahead)
  prove promises.comes_from_two_rounds(village, made, ahead)
  proof harms.safe_load_spares_battery(village.supply, made, budget.load, budget.carry_over)
  proof harms.first_place_is_enough(village, made)
  proof harms.two_rounds_miss_no_sun(village, made, queue, ahead, room_in(after_extras))
  made
}

type Tier = clinic | other_essential | basic | extra

fn asks(village: Village, tier: Tier) -> Asks {
  List.filled_by(
    village.supply.hours(),
    hour => village.meters.map(meter => ask(village, tier, meter, hour)),
  )
}

// Past cuts only count toward the extras. Essentials and basic allowances are shared equally.
fn ask(village: Village, tier: Tier, meter: Meter, hour: Size) -> Ask {
  essential = meter.essential_wh[hour]
  match tier {
    :clinic => Ask { wh: if meter.kind == :clinic { essential } else { 0 }, weight: 1 }
    :other_essential => Ask { wh: if meter.kind == :clinic { 0 } else { essential }, weight: 1 }
    :basic => Ask { wh: village.basic_due(meter, hour), weight: 1 }
    :extra => Ask { wh: meter.extra_wh[hour], weight: 1 + meter.days_cut }
  }
}

fn side_by_side(
  clinic: [Wh],
  others: [Wh],
  basic: [Wh],
  jobs: [Size],
  extra: [Wh],
) -> List<Allowance> {
  require clinic.size == others.size == basic.size == jobs.size == extra.size

  claim result.size == clinic.size
  claim every i, a in result {
    a.essential == clinic[i] + others[i]
      and a.basic == basic[i]
      and a.job == jobs[i]
      and a.extra == extra[i]
  }

  claim result.sum(a => a.essential) == clinic.sum() + others.sum()
  claim result.sum(a => a.essential + a.basic) == clinic.sum() + others.sum() + basic.sum()
  claim result.sum(a => a.essential + a.basic + a.extra)
    == clinic.sum() + others.sum() + basic.sum() + extra.sum()
  claim result.sum(a => a.essential + a.basic + a.job + a.extra)
    == clinic.sum() + others.sum() + basic.sum() + jobs.sum() + extra.sum()

  List.filled_by(clinic.size, i => Allowance {
    essential: clinic[i] + others[i],
    basic: basic[i],
    job: jobs[i],
    extra: extra[i],
  })
}

proof fn clinic_total_is(meters: [Meter], row: [Allowance], granted: [Wh]) {
  require meters.size == row.size == granted.size
  require every i, meter in meters {
    granted[i] == if meter.kind == :clinic { row[i].essential } else { 0 }
  }

  claim promises.clinic_total(meters, row) == granted.sum()
}

proof fn fair_row_favors_those_cut(
  meters: [Meter],
  row: [Allowance],
  hour: Int,
  asked: [Ask],
  granted: [Wh],
) {
  require meters.size == row.size == asked.size, is_fair(asked, granted)
  require every i, meter in meters {
    meter.extra_wh.get(hour) == asked[i].wh
      and asked[i].weight == 1 + meter.days_cut
      and row[i].extra == granted[i]
  }

  claim promises.favors_those_cut(meters, row, hour)
}

proof fn fair_rows_are_even(
  village: Village,
  row: [Allowance],
  hour: Size,
  clinic: [Wh],
  others: [Wh],
  basic: [Wh],
) {
  require hour < village.supply.solar_wh.size, row.size == village.meters.size
  require is_fair(village.meters.map(meter => ask(village, :clinic, meter, hour)), clinic)
  require is_fair(village.meters.map(meter => ask(village, :other_essential, meter, hour)), others)
  require is_fair(village.meters.map(meter => ask(village, :basic, meter, hour)), basic)
  require every i, a in row { a.essential == clinic[i] + others[i] and a.basic == basic[i] }

  claim promises.is_cut_evenly(village.meters, row, hour)
}
