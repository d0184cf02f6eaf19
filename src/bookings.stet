// Places all of the village's jobs, one at a time.
import ./battery { Wh }
import ./budget { Budget }
import ./job_rules { room_in, start_count, still_fits_nowhere }
import ./jobs { Job, Source, place }
import ./village { Meter }

pub data Booking {
  meter: Size,  // its position among the village's meters
  job: Job,
  start: Size?,  // none if the job can't run
}

pub fn Booking.wh_at(self, hour: Int) -> Wh {
  claim result
    == if @start is some(start) and start <= hour < start + @job.hours { @job.watts } else { 0 }

  if @start is some(start) { @job.wh_at(start, hour) } else { 0 }
}

pub spec fn are_in_their_windows(bookings: [Booking]) -> Bool {
  every booking in bookings {
    if booking.start is some(start) { booking.job.may_start(start) }
  }
}

// Each job has as many bookings under a meter as that meter asked for, and there are no others.
pub spec fn are_the_jobs_of(bookings: [Booking], meters: [Meter]) -> Bool {
  opaque

  (every booking in bookings { booking.meter < meters.size }) and every i, meter in meters {
    every job: Job {
      bookings.count(b => b.meter == i and b.job == job) == meter.jobs.count_of(job)
    }
  }
}

// The two lists differ only in their starts.
pub spec fn are_the_same_jobs(earlier: [Booking], later: [Booking]) -> Bool {
  later.size == earlier.size and every at, booking in later {
    booking.meter == earlier[at].meter and booking.job == earlier[at].job
  }
}

pub proof fn same_jobs_stay_whole(earlier: [Booking], later: [Booking], meters: [Meter]) {
  require are_the_jobs_of(earlier, meters), are_the_same_jobs(earlier, later)

  claim are_the_jobs_of(later, meters)
  claim if are_in_turn(earlier, meters) { are_in_turn(later, meters) }
}

// Days cut never rise along the list, and while they're equal the possible starts never fall.
pub spec fn are_in_turn(bookings: [Booking], meters: [Meter]) -> Bool {
  opaque

  every later in 0..bookings.size {
    every earlier in 0..later {
      place_in_line(bookings[earlier], meters) <= place_in_line(bookings[later], meters)
    }
  }
}

spec fn place_in_line(booking: Booking, meters: [Meter]) -> (Int, Int) {
  (0 - (meters.get(booking.meter)?.days_cut else 0), start_count(booking.job))
}

// Returns every job, with no start yet, in the order that they're tried. Those who were cut most go
// first. Among equals, the job with the fewest possible starts does, so that one which could run at
// any time doesn't take another's only hours.
pub fn queue_jobs(meters: [Meter]) -> List<Booking> {
  claim every booking in result { booking.start is none }
  claim are_the_jobs_of(result, meters)
  claim are_in_turn(result, meters)

  var waiting = List<Booking>()
  for at, meter in meters {
    for job in meter.jobs { waiting.push(Booking { meter: at, job, start: none }) }
  }

  waiting.sort_by(b => (-meters[b.meter].days_cut, b.job.possible_starts().size))
  waiting
}

// Tries to place each job that has no start yet.
pub fn book_jobs(edit budget: Budget, edit bookings: List<Booking>, source: Source) {
  spec room = room_in(old budget)
  spec waiting = old bookings
  claim has_booked(old budget, waiting, budget, bookings)
  claim room.is_round(source, waiting, bookings)
  claim if source == :sun_or_battery {
    every booking in bookings {
      booking.start is not none or room_in(budget).fits_nowhere(booking.job)
    }
  }

  for at in 0..bookings.size {
    invariant has_booked(old budget, waiting, budget, bookings)
    invariant every done in 0..at { room.is_turn(source, waiting, bookings, done) }

    // A job that fitted nowhere at its turn still doesn't, since the load only grows.
    invariant if source == :sun_or_battery {
      every done in 0..at {
        bookings[done].start is not none or room_in(budget).fits_nowhere(bookings[done].job)
      }
    }

    if bookings[at].start is none {
      spec before = room_in(budget)
      proof room_at_turn(old budget, waiting, budget, bookings, at)
      bookings[at].start = place(edit budget, bookings[at].job, source)

      prove every done in 0..at {
        if before.fits_nowhere(bookings[done].job) {
          room_in(budget).fits_nowhere(bookings[done].job)
        }
      } by {
        still_fits_nowhere(before, room_in(budget), bookings[done].job)
      }
    }
  }
}

proof fn room_at_turn(
  start: Budget,
  waiting: [Booking],
  budget: Budget,
  booked: [Booking],
  at: Int,
) {
  require has_booked(start, waiting, budget, booked), 0 <= at <= booked.size
  require every later in at..booked.size { booked[later] == waiting[later] }

  claim room_in(budget) == room_in(start).after_placing(waiting[..at], booked[..at])

  prove every hour, wh in budget.load {
    wh - start.load[hour]
      == booked[..at].sum(b => b.wh_at(hour)) - waiting[..at].sum(b => b.wh_at(hour))
  }
}

// The budget has grown by just what the newly placed jobs use.
pub spec fn has_booked(
  start: Budget,
  waiting: [Booking],
  budget: Budget,
  booked: [Booking],
) -> Bool {
  budget.extends(start)
    and budget.carry_over == start.carry_over
    and are_the_same_jobs(waiting, booked)
    and (if are_in_their_windows(waiting) { are_in_their_windows(booked) })
    and every hour, wh in budget.load {
      wh - start.load[hour] == booked.sum(b => b.wh_at(hour)) - waiting.sum(b => b.wh_at(hour))
    }
}

// What each meter's jobs use in one hour.
pub fn job_shares(bookings: [Booking], meter_count: Size, hour: Size) -> List<Size> {
  claim result.size == meter_count
  claim result.sum() == bookings.sum(b => b.wh_at(hour))
  claim every i, wh in result {
    wh == bookings.sum(b => if b.meter == i { b.wh_at(hour) } else { 0 })
  }

  var shares = List<Size>.filled(meter_count, 0)
  for booking in bookings { shares[booking.meter] += booking.wh_at(hour) }
  shares
}
