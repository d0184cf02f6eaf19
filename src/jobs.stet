// Finds the sunniest hours for a flexible job, such as milling.
import ./battery { Wh }
import ./budget { Budget }
import ./job_rules { room_in, start_count }

pub type HourCount = Size where it >= 1

// A job draws steady power for some hours in a row.
pub data Job {
  name: Text,
  watts: Wh,
  hours: HourCount,
  may_run: List<Bool>,  // for each hour of the plan
}

pub fn Job.may_start(self, start: Size) -> Bool {
  claim result
    == (start + @hours <= @may_run.size and every hour in start..start + @hours { @may_run[hour] })

  start + @hours <= @may_run.size and @may_run[start..start + @hours].all(is_open => is_open)
}

pub fn Job.possible_starts(self) -> List<Size> {
  claim result.size == start_count(self)

  List<Size>.filled_by(@may_run.size, hour => hour).filter(start => @may_start(start))
}

// What the job uses in one hour, if it begins at `start`.
pub fn Job.wh_at(self, start: Size, hour: Int) -> Wh {
  if start <= hour < start + @hours { @watts } else { 0 }
}

fn Job.load_from(self, start: Size) -> List<Int> {
  claim result.size == @may_run.size and every hour, wh in result { wh == @wh_at(start, hour) }

  List.filled_by(@may_run.size, hour => Int(@wh_at(start, hour)))
}

// Where a job may get its energy. `mostly_sun` means that spare sun supplies at least half of it.
pub type Source = mostly_sun | sun_or_battery

// Grants the whole job at its sunniest safe start, and returns that hour. If it has none, this
// grants nothing.
pub fn place(edit budget: Budget, job: Job, source: Source) -> Size? {
  require job.may_run.size == budget.load.size

  claim budget.extends(old budget) and budget.carry_over == old budget.carry_over
  claim if result is some(start) {
    job.may_start(start)
      and every hour, wh in budget.load { wh == old budget.load[hour] + job.wh_at(start, hour) }
  } else {
    budget.load == old budget.load
  }

  claim room_in(old budget).is_best_start(job, source, result)
  claim if result is none and source == :sun_or_battery { room_in(budget).fits_nowhere(job) }

  start = try best_start(budget, job, source)
  if not budget.grant_all(job.load_from(start)) { panic("that start was found to fit") }
  start
}

fn best_start(budget: Budget, job: Job, source: Source) -> Size? {
  require job.may_run.size == budget.load.size

  spec room = room_in(budget)
  claim room.is_best_start(job, source, result)
  claim if result is some(start) { job.may_start(start) }

  starts = List<Size>
    .filled_by(job.may_run.size, hour => hour)
    .filter(start => is_allowed(budget, job, source, start))
  prove every start in starts { room.allows(job, source, start) }
  prove every start in 0..job.may_run.size {
    if room.allows(job, source, start) { starts.has(start) }
  }

  starts.max_by(start => {
    (supplied, spare) = sunshine(budget, job, start)
    (supplied, spare, -start)
  })
}

fn is_allowed(budget: Budget, job: Job, source: Source, start: Size) -> Bool {
  require job.may_run.size == budget.load.size

  claim result == room_in(budget).allows(job, source, start)

  if not job.may_start(start) { return false }
  if source == :mostly_sun and not is_mostly_sunny(budget, job, start) { return false }
  budget.has_room(job.load_from(start))
}

fn is_mostly_sunny(budget: Budget, job: Job, start: Size) -> Bool {
  (supplied, _) = sunshine(budget, job, start)
  2 * supplied >= job.watts * job.hours
}

// How much of the job the sun would supply directly, and then, to break ties, how much sun those
// hours have to spare.
fn sunshine(budget: Budget, job: Job, start: Size) -> (Int, Int) {
  claim result.0 == room_in(budget).sun_for(job, start)
  claim result.1 == room_in(budget).sun_during(job, start)

  var supplied = 0, spare = 0
  for hour in start..start + job.hours {
    unused = max(budget.supply.solar_wh[hour] - budget.load[hour], 0)
    supplied += min(unused, job.watts)
    spare += unused
  }

  (supplied, spare)
}
