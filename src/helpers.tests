import ./battery { Battery, Wh }

// A battery that loses nothing, and has a reserve of 200 Wh.
pub fn ideal_battery(capacity_wh: Wh, charge_wh: Wh) -> Battery {
  Battery {
    capacity_wh,
    charge_wh,
    reserve_wh: 200,
    charge_loss_percent: 0,
    discharge_loss_percent: 0,
    standing_loss_w: 0,
  }
}
