// Places all of the village's jobs, one at a time.
import ./battery { Wh }
import ./budget { Budget }
import ./jobs { Job, place }
import ./village { Meter }

pub data Booking {
  meter: Size,  // its position among the village's meters
  job: Job,
  start: Size?,  // none if the job can't run
}

pub fn Booking.wh_at(self, hour: Int) -> Wh {
  if @start is some(start) { @job.wh_at(start, hour) } else { 0 }
}

// Returns a booking for every job, in the order that they were tried.
pub fn book_jobs(edit budget: Budget, meters: [Meter]) -> List<Booking> {
  claim budget.extends(old budget) and budget.carry_over == old budget.carry_over
  claim every hour, wh in budget.load {
    wh == old budget.load[hour] + result.sum(b => b.wh_at(hour))
  }

  claim every booking in result {
    if booking.start is some(start) { booking.job.may_start(start) }
  }

  var bookings = List<Booking>()
  for (meter, job) in queue(meters) {
    invariant budget.extends(old budget) and budget.carry_over == old budget.carry_over
    invariant every hour, wh in budget.load {
      wh == old budget.load[hour] + bookings.sum(b => b.wh_at(hour))
    }

    invariant every booking in bookings {
      if booking.start is some(start) { booking.job.may_start(start) }
    }

    bookings.push(Booking { meter, job, start: place(edit budget, job) })
  }

  bookings
}

// Those who were cut most go first. Among equals, the job with the fewest possible starts does, so
// that one which could run at any time doesn't take another's only hours.
fn queue(meters: [Meter]) -> List<(Size, Job)> {
  var waiting = List<(Size, Job)>()
  for at, meter in meters {
    for job in meter.jobs { waiting.push((at, job)) }
  }

  waiting.sort_by(((at, job)) => (-meters[at].days_cut, job.possible_starts().size))
  waiting
}

// What each meter's jobs use in one hour.
pub fn job_shares(bookings: [Booking], meter_count: Size, hour: Size) -> List<Size> {
  claim result.size == meter_count
  claim result.sum() == bookings.sum(b => b.wh_at(hour))
  claim every i, wh in result {
    wh == bookings.sum(b => if b.meter == i { b.wh_at(hour) } else { 0 })
  }

  var shares = List<Size>.filled(meter_count, 0)
  for booking in bookings { shares[booking.meter] += booking.wh_at(hour) }
  shares
}
