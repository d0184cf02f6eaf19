// No claim says how a shortage is spread over the hours, and the model is too slow for requests of
// a real size. So this checks the plans for those by trying to make them fairer.
import ../minigrid { Battery, Job, Meter, Supply, Village, Wh, plan }
import ./helpers { busy_village }

type Scale = Int where 1 <= it <= 1000

fn times(figures: [Wh], scale: Scale) -> List<Wh> { figures.map(wh => Wh(wh * scale)) }

fn scaled(village: Village, scale: Scale) -> Village {
  battery = village.supply.battery
  Village {
    supply: Supply {
      battery: Battery {
        ..battery,
        capacity_wh: battery.capacity_wh * scale,
        charge_wh: battery.charge_wh * scale,
        reserve_wh: battery.reserve_wh * scale,
      },
      inverter_w: village.supply.inverter_w * scale,
      solar_wh: times(village.supply.solar_wh, scale),
    },
    basic_wh: times(village.basic_wh, scale),
    carry_over_wh: village.carry_over_wh * scale,
    meters: village.meters.map(meter => Meter {
      ..meter,
      essential_wh: times(meter.essential_wh, scale),
      extra_wh: times(meter.extra_wh, scale),
      jobs: meter.jobs.map(job => Job { ..job, watts: job.watts * scale }),
    }),
  }
}

// One meter's request in one hour, and what came of it.
data Request { asked: Int, granted: Int, shares: Int = 1 }

// What has been granted so far.
type Replay { village: Village, load: List<Int>, carry_over: Int = 0 }

// This is none if the load passes the inverter's limit or the reserve.
fn Replay.final_charge(self, load: [Int]) -> Int? {
  (try @village.supply.run(load)).last()?.closing
}

// Adds one step's grants. A request that was cut mustn't be able to gain from another hour giving
// up its lead, apart from the odd watt-hour.
fn Replay.expect_even_spread(edit self, request: fn(Meter, Int, Int) -> Request) {
  var least_cut = List<Int?>(), most = List<Int>()
  for hour in 0..@load.size {
    row = List.filled_by(@village.meters.size, i => request(@village.meters[i], hour, i))
    @load[hour] += row.sum(r => r.granted)
    least_cut.push(row.filter(r => r.granted < r.asked).map(r => r.granted / r.shares).min())
    most.push(row.map(r => r.granted / r.shares).max() else 0)
  }

  for poorer, least in least_cut {
    low = least else continue
    for richer, high in most {
      if high <= low + 1 { continue }
      var fairer = copy @load
      fairer[richer] -= high - low - 1
      fairer[poorer] += 1
      expect not (@final_charge(fairer) is some(charge) and charge >= @carry_over)
    }
  }
}

test "no hour goes short so that another can have more, whatever the size of the requests" (
  seed: u32,
  scale: Scale,
) {
  village = scaled(busy_village(seed), scale)
  rows = plan(village).allowances
  var replay = Replay { village, load: rows.map(_ => 0) }
  for is_clinic in [true, false] {
    replay.expect_even_spread((meter, hour, i) => {
      if (meter.kind == :clinic) != is_clinic { return Request { asked: 0, granted: 0 } }
      Request { asked: meter.essential_wh[hour], granted: rows[hour][i].essential }
    })
  }

  left = replay.final_charge(replay.load) else panic("the essentials that were granted are safe")
  replay.carry_over = min(village.carry_over_wh, left)
  replay.expect_even_spread((meter, hour, i) => Request {
    asked: if meter.kind == :home { village.basic_wh[hour] } else { 0 },
    granted: rows[hour][i].basic,
  })

  for hour, row in rows {
    replay.load[hour] += row.sum(allowance => Int(allowance.job))
  }

  replay.expect_even_spread((meter, hour, i) => Request {
    asked: meter.extra_wh[hour],
    granted: rows[hour][i].extra,
    shares: 1 + meter.days_cut,
  })
}
