// Compares the planner with a slow model that deals out one watt-hour at a time. The model is
// written from the rules in README.md, and calls none of the planner's code.
import ./battery { Wh }
import ./helpers { busy_village, most_asked, small_village }
import ./jobs { Job }
import ../minigrid { plan }
import ./village { Meter, Village }

type Table = List<List<Int>>  // by hour and then by meter

type Model { village: Village, allowed: Table, carry_over: Int = 0 }

data Hour { lost: Int, spilled: Int, closing: Int }

// Spare sun is sent to the battery a watt-hour at a time until it's full, and the rest is spilled.
fn Model.accounts(self, load: [Int]) -> List<Hour> {
  battery = @village.supply.battery
  var charge: Int = battery.charge_wh, hours = List<Hour>()
  for hour, solar in @village.supply.solar_wh {
    leaked = min(charge, battery.standing_loss_w)
    charge -= leaked
    spare = max(solar - load[hour], 0)
    lacking = max(load[hour] - solar, 0)
    var drawn = 0, sent = 0, stored = 0
    while drawn * (100 - battery.discharge_loss_percent) < lacking * 100 { drawn += 1 }
    while sent < spare and charge + stored < battery.capacity_wh {
      sent += 1
      stored = sent * (100 - battery.charge_loss_percent) / 100
    }

    charge += stored - drawn
    lost = leaked + (sent - stored) + (drawn - lacking)
    hours.push(Hour { lost, spilled: spare - sent, closing: charge })
  }

  hours
}

fn Model.charges(self, load: [Int]) -> List<Int> { @accounts(load).map(hour => hour.closing) }

fn Model.load(self) -> List<Int> { @allowed.map(row => row.sum()) }

fn Model.final_charge(self) -> Int {
  @charges(@load()).last() else @village.supply.battery.charge_wh
}

fn Model.is_safe(self) -> Bool {
  load = @load()
  idle = @charges(load.map(_ => 0))
  for hour, charge in @charges(load) {
    if load[hour] > @village.supply.inverter_w { return false }
    if charge < @village.supply.battery.reserve_wh and charge < idle[hour] { return false }
  }

  @final_charge() >= @carry_over
}

// A meter with n shares is offered a watt-hour in n of every 8 rounds, in each hour.
fn Model.deal(edit self, asked: fn(Meter, Int) -> Int, shares: fn(Meter) -> Int) {
  meters = copy @village.meters
  for round in 1..=8 * most_asked {
    for hour in 0..@allowed.size {
      for i, meter in meters {
        offered = round * shares(meter) / 8
        if offered == (round - 1) * shares(meter) / 8 or offered > asked(meter, hour) { continue }
        @allowed[hour][i] += 1
        if not @is_safe() { @allowed[hour][i] -= 1 }
      }
    }
  }
}

fn starts(job: Job) -> List<Int> {
  var found = List<Int>(), open_hours = 0
  for hour, is_open in job.may_run {
    open_hours = if is_open { open_hours + 1 } else { 0 }
    if open_hours >= job.hours { found.push(hour + 1 - job.hours) }
  }

  found
}

fn Model.book(edit self, meter: Int, job: Job, least_sun: Int) -> Int? {
  load = @load()
  var best: Int? = none, best_sun = (-1, -1), best_table = @allowed
  for start in starts(job) {
    var trial = copy self, direct = 0, spare = 0
    for hour in start..start + job.hours {
      trial.allowed[hour][meter] += job.watts
      spare += max(@village.supply.solar_wh[hour] - load[hour], 0)
      direct += (@village.supply.solar_wh[hour] - load[hour]).clamp(0, job.watts)
    }

    if trial.is_safe() and direct >= least_sun and (direct, spare) > best_sun {
      best = start
      best_sun = (direct, spare)
      best_table = trial.allowed
    }
  }

  @allowed = best_table
  best
}

// Returns the allowances, and each job's meter and start.
fn modeled(village: Village) -> (Table, List<(Int, Int?)>) {
  var model = Model { village, allowed: village.basic_wh.map(_ => village.meters.map(_ => 0)) }
  model.deal(
    (meter, hour) => if meter.kind == :clinic { meter.essential_wh[hour] } else { 0 },
    _ => 1,
  )
  model.deal(
    (meter, hour) => if meter.kind != :clinic { meter.essential_wh[hour] } else { 0 },
    _ => 1,
  )
  model.carry_over = min(village.carry_over_wh, model.final_charge())
  model.deal((meter, hour) => if meter.kind == :home { village.basic_wh[hour] } else { 0 }, _ => 1)

  var tried = List<(Int, Job, Int?)>()
  for days_cut in reverse 0..8 {
    for choices in 0..=village.basic_wh.size {
      for i, meter in village.meters {
        for job in meter.jobs {
          if meter.days_cut == days_cut and starts(job).size == choices {
            tried.push((i, job, model.book(i, job, least_sun: (job.watts * job.hours + 1) / 2)))
          }
        }
      }
    }
  }

  model.deal((meter, hour) => meter.extra_wh[hour], meter => 1 + meter.days_cut)
  var booked = List<(Int, Int?)>()
  for (i, job, start) in tried {
    booked.push((i, start else model.book(i, job, least_sun: 0)))
  }

  (model.allowed, booked)
}

fn expect_as_modeled(village: Village) {
  made = plan(village)
  (allowed, booked) = modeled(village)
  expect made.allowances.map(row => row.map(allowance => Int(allowance.total()))) == allowed
  expect made.bookings.map(b => (Int(b.meter), b.start.map(start => Int(start)))) == booked

  model = Model { village, allowed }
  expect made.flows.map(f => Hour { lost: f.lost, spilled: f.spilled, closing: f.closing })
    == model.accounts(model.load())
}

test "the plan is the one that dealing a watt-hour at a time gives" (seed: u32) {
  expect_as_modeled(small_village(seed))
}

test "so is the plan for a whole day, with dozens of jobs" (seed: u32) {
  expect_as_modeled(busy_village(seed))
}

test "essentials get the same with every optional request withdrawn" (seed: u32) {
  village = small_village(seed)
  nothing = List<Wh>.filled(village.basic_wh.size, 0)
  meters = village.meters.map(meter => Meter { ..meter, extra_wh: nothing, jobs: [] })
  bare = Village { ..village, basic_wh: nothing, carry_over_wh: 0, meters }
  expect plan(village).allowances.map(row => row.map(allowance => allowance.essential))
    == plan(bare).allowances.map(row => row.map(allowance => allowance.total()))
}
