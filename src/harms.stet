// What must never happen to the village, stated without the planner's own notions of a floor or a
// full hour. `minigrid.plan` claims each, and the lemmas here derive them from its promises.
import ./battery { Battery }
import ./bookings { Booking }
import ./job_rules { Room, fitted_before }
import ./jobs { Job, Source }
import ../minigrid { Allowance, Plan }
import ./promises
import ./supply { Supply, lighter_load_is_safe }
import ./village { Meter, Village }

// If the battery starts with enough above its reserve to cover its standing loss, no hour ends
// below the reserve, even with no sun at all.
pub spec fn battery_is_never_run_down(battery: Battery, plan: Plan) -> Bool {
  if battery.charge_wh - battery.standing_loss_w * plan.flows.size >= battery.reserve_wh {
    every flow in plan.flows { flow.closing >= battery.reserve_wh }
  }
}

// If the essentials could all be served on their own, nobody goes without any, whatever else the
// village asks for.
pub spec fn no_essential_goes_without(village: Village, plan: Plan) -> Bool {
  if village.supply.is_safe(essentials_asked(village), 0) {
    promises.has_every_allowance(village, plan) and every hour, row in plan.allowances {
      every i, meter in village.meters { row[i].essential == meter.essential_wh[hour] }
    }
  }
}

// No job runs in the dark while sun that it could use goes spare. Wherever else it could be moved
// in the finished plan, it would get no more sun than essentials and basic allowances leave it now.
pub spec fn no_job_misses_the_sun(village: Village, plan: Plan) -> Bool {
  opaque

  before_jobs = promises.room_beside(promises.lifeline_load(plan), village, plan)
  finished = promises.room_beside(promises.whole_load(plan), village, plan)
  every booking in plan.bookings { gains_nothing_by_moving(booking, before_jobs, finished) }
}

spec fn gains_nothing_by_moving(booking: Booking, before_jobs: Room, finished: Room) -> Bool {
  opaque

  start = booking.start else return true
  job = booking.job
  without_it = finished.after_placing([booking], [])
  every other in 0..job.may_run.size {
    if without_it.fits(job, other) {
      without_it.sun_for(job, other) <= before_jobs.sun_for(job, start)
    }
  }
}

spec fn essentials_asked(village: Village) -> [Int] {
  range_list(0, village.supply.solar_wh.size)
    .map(hour => village.meters.sum(meter => meter.essential_wh.get(hour) else 0))
}

pub proof fn safe_load_spares_battery(supply: Supply, made: Plan, load: [Int], carry_over: Int) {
  require supply.is_safe(load, carry_over), supply.is_account_of(made.flows, load)

  claim battery_is_never_run_down(supply.battery, made)

  spec battery = supply.battery
  prove every hours in 0..=load.size {
    supply.charge_after([], hours) >= battery.charge_wh - battery.standing_loss_w * load.size
  } by {
    idle_battery_lasts(supply, hours)
  }
}

pub proof fn first_place_is_enough(village: Village, made: Plan) {
  require promises.essentials_come_first(village, made)

  claim no_essential_goes_without(village, made)

  spec granted = promises.essential_load(made)
  spec asked = essentials_asked(village)
  prove every hour, row in made.allowances {
    granted[hour] <= asked[hour]
      and if granted[hour] == asked[hour] {
        every i, meter in village.meters { row[i].essential == meter.essential_wh[hour] }
      }
  }

  if village.supply.is_safe(asked, 0) {
    prove every hour in 0..granted.size {
      if granted[hour] < asked[hour] { not village.supply.is_full(granted, hour, 0) }
    } by {
      has_room_below(village.supply, granted, asked, hour)
    }
  }
}

proof fn idle_battery_lasts(supply: Supply, hours: Int) {
  require hours >= 0

  claim supply.charge_after([], hours)
    >= supply.battery.charge_wh - supply.battery.standing_loss_w * hours
}

proof fn has_room_below(supply: Supply, load: [Int], safe: [Int], hour: Int) {
  require load.size == safe.size, 0 <= hour < load.size, supply.is_safe(safe, 0)
  require every each in 0..load.size { 0 <= load[each] <= safe[each] }

  claim if load[hour] < safe[hour] { not supply.is_full(load, hour, 0) }

  if load[hour] < safe[hour] {
    lighter_load_is_safe(supply, load.with_item_at(hour, load[hour] + 1), safe, 0)
  }
}

// A job's turn came when more was granted than in `before_jobs`, and less than in the finished
// plan.
pub proof fn two_rounds_miss_no_sun(
  village: Village,
  made: Plan,
  queue: [Booking],
  ahead: [Booking],
  after_extras: Room,
) {
  spec before_jobs = promises.room_beside(promises.lifeline_load(made), village, made)
  spec finished = promises.room_beside(promises.whole_load(made), village, made)

  require before_jobs.load.size == village.supply.solar_wh.size,
    every wh in before_jobs.load { wh >= 0 }
  require every booking in queue { booking.start is none }
  require before_jobs.is_round(:mostly_sun, queue, ahead)
  require after_extras.extends(before_jobs.after_placing(queue, ahead))
  require after_extras.is_round(:sun_or_battery, ahead, made.bookings)
  require finished == after_extras.after_placing(ahead, made.bookings)

  claim no_job_misses_the_sun(village, made)

  round_adds_load(after_extras, :sun_or_battery, ahead, made.bookings, 0)
  prove after_extras.extends(before_jobs) and finished.extends(after_extras)
  prove every at, booking in made.bookings {
    gains_nothing_by_moving(booking, before_jobs, finished)
  } by {
    if ahead[at].start is none {
      turn_misses_no_sun(
        before_jobs, after_extras, finished, :sun_or_battery, ahead, made.bookings, at,
      )
    } else {
      turn_misses_no_sun(before_jobs, before_jobs, finished, :mostly_sun, queue, ahead, at)
    }
  }
}

// A round's load only grows, both before one job's turn and from then on.
proof fn round_adds_load(
  room: Room,
  source: Source,
  waiting: [Booking],
  booked: [Booking],
  at: Int,
) {
  require room.is_round(source, waiting, booked), 0 <= at <= booked.size

  claim waiting.size == booked.size
  claim every hour in 0..room.supply.solar_wh.size {
    booked[..at].sum(b => b.wh_at(hour)) >= waiting[..at].sum(b => b.wh_at(hour))
      and booked[at..].sum(b => b.wh_at(hour)) >= waiting[at..].sum(b => b.wh_at(hour))
  } by {
    prove every each in 0..booked.size { booked[each].wh_at(hour) >= waiting[each].wh_at(hour) }
  }
}

proof fn turn_misses_no_sun(
  before_jobs: Room,
  room: Room,
  finished: Room,
  source: Source,
  waiting: [Booking],
  booked: [Booking],
  at: Int,
) {
  require room.is_round(source, waiting, booked),
    0 <= at < booked.size == waiting.size,
    waiting[at].start is none
  require room.load.size == room.supply.solar_wh.size
  require room.extends(before_jobs), finished.extends(room.after_placing(waiting, booked))

  claim gains_nothing_by_moving(booked[at], before_jobs, finished)

  spec at_turn = room.after_placing(waiting[..at], booked[..at])
  spec without_it = finished.after_placing([booked[at]], [])
  round_adds_load(room, source, waiting, booked, at)
  round_adds_load(room, source, waiting, booked, at + 1)
  prove every hour in 0..room.load.size { at_turn.load[hour] <= without_it.load[hour] }

  if booked[at].start is some(start) {
    spec job = booked[at].job
    prove at_turn.is_best_start(job, source, start)
    more_load_leaves_less_sun(before_jobs, at_turn, job, start)
    prove every other in 0..job.may_run.size {
      if without_it.fits(job, other) {
        without_it.sun_for(job, other) <= before_jobs.sun_for(job, start)
      }
    } by {
      fitted_before(at_turn, without_it, job, other)

      // So the job could have had that start at its turn, with at least as much sun.
      more_load_leaves_less_sun(at_turn, without_it, job, other)
    }
  }
}

proof fn more_load_leaves_less_sun(earlier: Room, later: Room, job: Job, start: Int) {
  require later.extends(earlier)

  claim later.sun_for(job, start) <= earlier.sun_for(job, start)
}
