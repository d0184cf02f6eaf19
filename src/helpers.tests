import random
import ./battery { Battery, Wh }
import ./jobs { Job }
import ./supply { Supply }
import ./village { Kind, Meter, Village }

// A battery that loses nothing, and has a reserve of 200 Wh.
pub fn ideal_battery(capacity_wh: Wh, charge_wh: Wh) -> Battery {
  Battery {
    capacity_wh,
    charge_wh,
    reserve_wh: 200,
    charge_loss_percent: 0,
    discharge_loss_percent: 0,
    standing_loss_w: 0,
  }
}

// No meter of a generated village asks for more in an hour.
pub const most_asked = 12

// About half of the figures are zero.
fn some_figures(edit rng: random.Rng, hours: Size, most: Wh) -> List<Wh> {
  List<Wh>.filled_by(hours, _ => rng.below(2) * rng.below(most + 1))
}

// The sizes are chosen so that the energy may run out at any kind of use.
pub fn small_village(seed: u32) -> Village {
  var rng = random.new(seed), meters = List<Meter>()
  hours = 1 + rng.below(5)
  for number in 0..1 + rng.below(4) {
    meters.push(Meter {
      name: "meter {number}",
      kind: Kind.all[rng.below(3)],
      days_cut: rng.below(2) * rng.below(8),
      essential_wh: some_figures(edit rng, hours, 6),
      extra_wh: some_figures(edit rng, hours, most_asked),
      jobs: List.filled_by(rng.below(3), at => Job {
        name: "job {at}",
        watts: rng.below(12),
        hours: 1 + rng.below(2),
        may_run: List.filled_by(hours, _ => rng.below(4) > 0),
      }),
    })
  }

  capacity_wh = rng.below(120)
  battery = Battery {
    capacity_wh,
    charge_wh: rng.below(capacity_wh + 1),
    reserve_wh: rng.below(capacity_wh / 3 + 1),
    charge_loss_percent: rng.below(40),
    discharge_loss_percent: rng.below(40),
    standing_loss_w: rng.below(3),
  }

  Village {
    supply: Supply {
      battery,
      inverter_w: rng.below(40),
      solar_wh: some_figures(edit rng, hours, 50),
    },
    basic_wh: some_figures(edit rng, hours, 6),
    carry_over_wh: rng.below(2) * rng.below(40),
    meters,
  }
}

// A day or a little more, with a night, a cloudy noon and jobs that compete for it.
pub fn busy_village(seed: u32) -> Village {
  var rng = random.new(seed), meters = List<Meter>()
  hours = 20 + rng.below(11)
  for number in 0..6 + rng.below(7) {
    meters.push(Meter {
      name: "meter {number}",
      kind: Kind.all[rng.below(3)],
      days_cut: rng.below(2) * rng.below(8),
      essential_wh: some_figures(edit rng, hours, 3 * rng.below(2)),
      extra_wh: some_figures(edit rng, hours, most_asked),
      jobs: List.filled_by(rng.below(6), at => {
        opens = rng.below(24)
        open_hours = 1 + rng.below(24)
        Job {
          name: "job {at}",
          watts: rng.below(30),
          hours: 1 + rng.below(4),
          may_run: List.filled_by(hours, hour => (hour + 24 - opens) % 24 < open_hours),
        }
      }),
    })
  }

  capacity_wh = 50 + rng.below(600)
  battery = Battery {
    capacity_wh,
    charge_wh: rng.below(capacity_wh + 1),
    reserve_wh: rng.below(capacity_wh / 3 + 1),
    charge_loss_percent: rng.below(40),
    discharge_loss_percent: rng.below(40),
    standing_loss_w: rng.below(3),
  }

  noon = rng.below(24)
  solar_wh = List<Wh>.filled_by(hours, hour => max(6 - (hour % 24 - noon).abs(), 0) * rng.below(40))
  Village {
    supply: Supply { battery, inverter_w: 20 + rng.below(100), solar_wh },
    basic_wh: some_figures(edit rng, hours, 6),
    carry_over_wh: rng.below(2) * rng.below(capacity_wh),
    meters,
  }
}
