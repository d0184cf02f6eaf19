// Where a job has to start, stated apart from the code that finds the place. None of this runs.
import ./bookings { Booking, are_the_same_jobs }
import ./budget { Budget }
import ./jobs { Job, Source }
import ./supply { Supply, lighter_load_is_safe }

spec fn is_in_window(job: Job, start: Int) -> Bool {
  0 <= start <= job.may_run.size - job.hours
    and every hour in start..start + job.hours { job.may_run[hour] }
}

pub spec fn start_count(job: Job) -> Int {
  range_list(0, job.may_run.size).count(start => is_in_window(job, start))
}

// What a job has to fit around: the load that was granted before it, and the carry-over.
pub spec data Room { supply: Supply, load: List<Int>, carry_over: Int }

pub spec fn room_in(budget: Budget) -> Room {
  Room { supply: budget.supply, load: budget.load, carry_over: budget.carry_over }
}

// This is an earlier room, with more granted.
pub spec fn Room.extends(self, earlier: Room) -> Bool {
  @supply == earlier.supply
    and @carry_over == earlier.carry_over
    and @load.size == earlier.load.size
    and every hour in 0..@load.size { 0 <= earlier.load[hour] <= @load[hour] }
}

pub spec fn Room.load_with(self, job: Job, start: Int) -> [Int] {
  range_list(0, @load.size)
    .map(hour => @load[hour] + if start <= hour < start + job.hours { job.watts } else { 0 })
}

// From this start, the job would be within its window and safe to the end of the forecast.
pub spec fn Room.fits(self, job: Job, start: Int) -> Bool {
  is_in_window(job, start) and @supply.is_safe(@load_with(job, start), @carry_over)
}

pub spec fn Room.fits_nowhere(self, job: Job) -> Bool {
  opaque

  every start in 0..job.may_run.size { not @fits(job, start) }
}

spec fn Room.spare_sun(self, hour: Int) -> Int {
  max((@supply.solar_wh.get(hour) else 0) - (@load.get(hour) else 0), 0)
}

// How much of the job's energy spare sun would supply.
pub spec fn Room.sun_for(self, job: Job, start: Int) -> Int {
  range_list(start, start + job.hours).sum(hour => min(@spare_sun(hour), job.watts))
}

// All the spare sun in the job's hours, whether or not it could use it.
pub spec fn Room.sun_during(self, job: Job, start: Int) -> Int {
  range_list(start, start + job.hours).sum(hour => @spare_sun(hour))
}

pub spec fn Room.allows(self, job: Job, source: Source, start: Int) -> Bool {
  @fits(job, start)
    and (source == :sun_or_battery or 2 * @sun_for(job, start) >= job.watts * job.hours)
}

// A job has no start only if none is allowed. Otherwise it has the one at which spare sun supplies
// the most of it, then the one with the most sun to spare, then the earliest.
pub spec fn Room.is_best_start(self, job: Job, source: Source, chosen: Size?) -> Bool {
  opaque

  start = chosen else return every other in 0..job.may_run.size { not @allows(job, source, other) }

  @allows(job, source, start) and every other in 0..job.may_run.size {
    if @allows(job, source, other) { @rank(job, other) <= @rank(job, start) }
  }
}

pub spec fn Room.rank(self, job: Job, start: Int) -> (Int, Int, Int) {
  (@sun_for(job, start), @sun_during(job, start), -start)
}

// In a round, each job that is still waiting has one turn, in order. It gets its best start around
// the jobs that were placed before it, and those stay where they are.
pub spec fn Room.is_round(self, source: Source, waiting: [Booking], booked: [Booking]) -> Bool {
  opaque

  are_the_same_jobs(waiting, booked)
    and every at in 0..booked.size { @is_turn(source, waiting, booked, at) }
}

pub spec fn Room.is_turn(
  self,
  source: Source,
  waiting: [Booking],
  booked: [Booking],
  at: Int,
) -> Bool {
  opaque

  0 <= at < waiting.size == booked.size
    and if waiting[at].start is none {
      @after_placing(waiting[..at], booked[..at])
        .is_best_start(booked[at].job, source, booked[at].start)
    } else {
      booked[at].start == waiting[at].start
    }
}

// The room with the jobs added that have a start in `booked` and had none in `waiting`.
pub spec fn Room.after_placing(self, waiting: [Booking], booked: [Booking]) -> Room {
  load = range_list(0, @supply.solar_wh.size).map(hour => {
    (@load.get(hour) else 0) + booked.sum(b => b.wh_at(hour)) - waiting.sum(b => b.wh_at(hour))
  })

  Room { ..self, load }
}

// What fits once more has been granted would have fitted before.
pub proof fn fitted_before(earlier: Room, later: Room, job: Job, start: Int) {
  require later.extends(earlier)

  claim if later.fits(job, start) { earlier.fits(job, start) }

  lighter_load_is_safe(
    later.supply,
    earlier.load_with(job, start),
    later.load_with(job, start),
    later.carry_over,
  )
}

pub proof fn still_fits_nowhere(earlier: Room, later: Room, job: Job) {
  require later.extends(earlier), earlier.fits_nowhere(job)

  claim later.fits_nowhere(job)

  prove every start in 0..job.may_run.size { not later.fits(job, start) } by {
    fitted_before(earlier, later, job, start)
  }
}
