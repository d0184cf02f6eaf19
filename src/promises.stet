// What a plan promises, in terms of the allowances that it hands out. `minigrid.plan` claims each
// of these. None of this runs.
import ./bookings { Booking, are_in_turn, are_the_jobs_of }
import ./job_rules { Room }
import ../minigrid { Allowance, Plan }
import ./supply { Supply }
import ./village { Meter, Village }

// What the meters may use in each hour: in all, for essentials, for essentials and basic
// allowances, and for the clinics' essentials.
pub spec fn whole_load(plan: Plan) -> [Int] {
  plan.allowances.map(row => row.sum(a => a.essential + a.basic + a.job + a.extra))
}

pub spec fn essential_load(plan: Plan) -> [Int] {
  plan.allowances.map(row => row.sum(a => a.essential))
}

pub spec fn lifeline_load(plan: Plan) -> [Int] {
  plan.allowances.map(row => row.sum(a => a.essential + a.basic))
}

pub spec fn load_without_jobs(plan: Plan) -> [Int] {
  plan.allowances.map(row => row.sum(a => a.essential + a.basic + a.extra))
}

pub spec fn clinic_load(village: Village, plan: Plan) -> [Int] {
  plan.allowances.map(row => clinic_total(village.meters, row))
}

pub spec fn clinic_total(meters: [Meter], row: [Allowance]) -> Int {
  range_list(0, row.size)
    .sum(i => if meters.get(i)?.kind == :clinic { row.get(i)?.essential else 0 } else { 0 })
}

pub spec fn has_every_allowance(village: Village, plan: Plan) -> Bool {
  plan.allowances.size == village.supply.solar_wh.size
    and every row in plan.allowances { row.size == village.meters.size }
}

// An essential is only cut if one more watt-hour for it would be unsafe even with every optional
// use switched off.
pub spec fn essentials_come_first(village: Village, plan: Plan) -> Bool {
  has_every_allowance(village, plan) and every hour, row in plan.allowances {
    every i, meter in village.meters {
      is_met_or_full(
        village.supply,
        row[i].essential,
        meter.essential_wh[hour],
        essential_load(plan),
        hour,
        0,
      )
    }
  }
}

// A clinic's essential is only cut if it wouldn't fit even with all but the clinics switched off.
pub spec fn clinics_come_first(village: Village, plan: Plan) -> Bool {
  has_every_allowance(village, plan) and every hour, row in plan.allowances {
    every i, meter in village.meters {
      meter.kind != :clinic
        or is_met_or_full(
          village.supply,
          row[i].essential,
          meter.essential_wh[hour],
          clinic_load(village, plan),
          hour,
          0,
        )
    }
  }
}

// The operator's carry-over, or as much of it as the essentials leave.
pub spec fn carry_over(village: Village, plan: Plan) -> Int {
  min(
    village.carry_over_wh,
    village.supply.charge_after(essential_load(plan), plan.allowances.size),
  )
}

// A home's basic allowance is only cut if it wouldn't fit even with no jobs and no extras.
pub spec fn basics_come_next(village: Village, plan: Plan) -> Bool {
  has_every_allowance(village, plan) and every hour, row in plan.allowances {
    every i, meter in village.meters {
      due = if meter.kind == :home { village.basic_wh[hour] } else { 0 }
      is_met_or_full(
        village.supply,
        row[i].basic,
        due,
        lifeline_load(plan),
        hour,
        carry_over(village, plan),
      )
    }
  }
}

// Within an hour, no home's basic allowance is more than 1 Wh above another's. A meter whose
// essentials are cut has within 1 Wh of any other of its rank, which is clinics or the rest.
pub spec fn lifelines_are_cut_evenly(village: Village, plan: Plan) -> Bool {
  every hour, row in plan.allowances { is_cut_evenly(village.meters, row, hour) }
}

pub spec fn is_cut_evenly(meters: [Meter], row: [Allowance], hour: Int) -> Bool {
  opaque

  row.size == meters.size and every i, meter in meters {
    every j, other in meters {
      is_cut = meter.essential_wh.get(hour) != row[i].essential
      has_same_rank = (meter.kind == :clinic) == (other.kind == :clinic)
      (meter.kind != :home or row[j].basic <= row[i].basic + 1)
        and if is_cut and has_same_rank { row[j].essential <= row[i].essential + 1 }
    }
  }
}

// The bookings are the jobs that the village asked for: each once, unchanged and under its own
// meter.
pub spec fn every_job_is_answered(village: Village, plan: Plan) -> Bool {
  are_the_jobs_of(plan.bookings, village.meters)
}

// A meter's allowances for jobs are exactly what its booked jobs use, from start to finish, and
// each of those lies within its window.
pub spec fn jobs_run_whole(plan: Plan) -> Bool {
  (every booking in plan.bookings {
    if booking.start is some(start) { booking.job.may_start(start) }
  })
    and every hour, row in plan.allowances {
      every i, allowance in row {
        allowance.job == plan.bookings.sum(b => if b.meter == i { b.wh_at(hour) } else { 0 })
      }
    }
}

// A job is only left out if it couldn't be added to the plan at any start.
pub spec fn no_job_is_refused_that_fits(village: Village, plan: Plan) -> Bool {
  left = room_beside(whole_load(plan), village, plan)
  every booking in plan.bookings { booking.start is not none or left.fits_nowhere(booking.job) }
}

// Jobs have their turns in order of days cut, and then of fewest possible starts.
pub spec fn jobs_take_turns(village: Village, plan: Plan) -> Bool {
  are_in_turn(plan.bookings, village.meters)
}

// Every start comes from two rounds. The first comes straight after the basic allowances, and takes
// only starts that are mostly on sun. It gives the bookings `ahead`. The second follows the extras.
pub spec fn jobs_move_into_the_sun(village: Village, plan: Plan) -> Bool {
  any ahead: List<Booking> { comes_from_two_rounds(village, plan, ahead) }
}

pub spec fn comes_from_two_rounds(village: Village, plan: Plan, ahead: [Booking]) -> Bool {
  opaque

  queue = plan.bookings.map(booking => Booking { ..booking, start: none })
  before_extras = room_beside(lifeline_load(plan), village, plan)
  after_extras = room_beside(load_without_jobs(plan), village, plan).after_placing([], ahead)
  before_extras.is_round(:mostly_sun, queue, ahead)
    and after_extras.is_round(:sun_or_battery, ahead, plan.bookings)
}

pub spec fn room_beside(load: [Int], village: Village, plan: Plan) -> Room {
  Room { supply: village.supply, load, carry_over: carry_over(village, plan) }
}

// An extra is only cut if one more watt-hour for it would be unsafe.
pub spec fn extras_get_the_rest(village: Village, plan: Plan) -> Bool {
  has_every_allowance(village, plan) and every hour, row in plan.allowances {
    every i, meter in village.meters {
      is_met_or_full(
        village.supply,
        row[i].extra,
        meter.extra_wh[hour],
        whole_load(plan),
        hour,
        carry_over(village, plan),
      )
    }
  }
}

// A meter that goes short of extras in an hour has as much for each of its shares as any other,
// apart from rounding by 1 Wh. It has one share, and one more for each day that it was cut.
pub spec fn extras_favor_those_cut(village: Village, plan: Plan) -> Bool {
  every hour, row in plan.allowances { favors_those_cut(village.meters, row, hour) }
}

pub spec fn favors_those_cut(meters: [Meter], row: [Allowance], hour: Int) -> Bool {
  opaque

  row.size == meters.size and every i, meter in meters {
    every j, other in meters {
      meter.extra_wh.get(hour) == row[i].extra
        or (row[i].extra + 1) * (1 + other.days_cut) > (row[j].extra - 1) * (1 + meter.days_cut)
    }
  }
}

pub spec fn is_met_or_full(
  supply: Supply,
  granted: Int,
  asked: Int,
  load: [Int],
  hour: Int,
  carry: Int,
) -> Bool {
  granted == asked or (granted < asked and supply.is_full(load, hour, carry))
}
