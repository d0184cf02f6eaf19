// What one hour of sun and load does to the battery. The sun serves the load first, and the battery
// takes up the difference. Every rounding goes against the battery, so a plan never counts on
// energy that isn't there.

// Watt-hours, which over one hour are also watts. The limit is thousands of times what a village
// uses, and is only here so that no product overflows.
pub type Wh = Int where 0 <= it <= 1_000_000_000

pub type LossPercent = Int where 0 <= it <= 99

pub data Battery {
  capacity_wh: Wh,
  charge_wh: Wh,  // when the plan starts
  reserve_wh: Wh,
  charge_loss_percent: LossPercent,     // of what is sent to the battery
  discharge_loss_percent: LossPercent,  // of what is drawn from it
  standing_loss_w: Wh,                  // lost in every hour, while there's any charge to lose
}
  where charge_wh <= capacity_wh, "has more charge than capacity",
    reserve_wh <= capacity_wh, "has a reserve above its capacity"

// One hour's accounts.
pub data Flow {
  opening: Wh,
  solar: Wh,
  delivered: Wh,
  lost: Size,
  spilled: Wh,  // sun that a full battery had no room for
  closing: Wh,
}

pub spec fn Flow.is_balanced(self) -> Bool {
  @opening + @solar == @delivered + @lost + @spilled + @closing
}

// The charge at the end of an hour. It's negative if the load asks for more than the battery has.
pub spec fn closing_charge(battery: Battery, opening: Int, solar: Int, load: Int) -> Int {
  kept = max(opening - battery.standing_loss_w, 0)
  if load <= solar {
    min(kept + (solar - load) * (100 - battery.charge_loss_percent) / 100, battery.capacity_wh)
  } else {
    kept - ((load - solar) * 100).ceil_div(100 - battery.discharge_loss_percent)
  }
}

// What's spilled is all the spare sun that the battery could have gone without and still ended
// full. Only one figure meets this, so in an hour that balances it also settles what's lost.
pub spec fn Flow.spills_only_excess(self, battery: Battery) -> Bool {
  opaque

  spare = max(@solar - @delivered, 0)
  if @closing < battery.capacity_wh { return @spilled == 0 }
  @spilled <= spare
    and closing_charge(battery, @opening, @solar - @spilled, @delivered) == battery.capacity_wh
    and (@spilled == spare
      or closing_charge(battery, @opening, @solar - @spilled - 1, @delivered) < battery.capacity_wh)
}

// Starting fuller or using less never leaves the battery emptier.
pub proof fn less_load_keeps_more(
  battery: Battery,
  solar: Int,
  fuller: Int,
  lighter: Int,
  emptier: Int,
  heavier: Int,
) {
  require fuller >= emptier, lighter <= heavier, emptier <= battery.capacity_wh

  claim closing_charge(battery, fuller, solar, lighter)
    >= closing_charge(battery, emptier, solar, heavier)
}

// Returns the hour's accounts, or none if the battery would run flat.
pub fn Battery.run_hour(self, opening: Wh, solar: Wh, load: Wh) -> Flow? {
  require opening <= @capacity_wh

  claim (result is none) == (closing_charge(self, opening, solar, load) < 0)
  claim if result is some(flow) {
    flow.opening == opening
      and flow.solar == solar
      and flow.delivered == load
      and flow.closing == closing_charge(self, opening, solar, load)
      and flow.closing <= @capacity_wh
      and flow.is_balanced()
      and (flow.spilled == 0 or flow.closing == @capacity_wh)
      and flow.spills_only_excess(self)
  }

  standing_loss = min(@standing_loss_w, opening)
  kept = opening - standing_loss
  if load > solar {
    shortfall = load - solar
    drawn = before_loss(shortfall, @discharge_loss_percent)
    if drawn > kept { return none }
    lost = standing_loss + drawn - shortfall
    return Flow { opening, solar, delivered: load, lost, spilled: 0, closing: kept - drawn }
  }

  surplus = solar - load
  room = @capacity_wh - kept
  storable = after_loss(surplus, @charge_loss_percent)
  stored = min(storable, room)
  sent = if storable < room { surplus } else { before_loss(room, @charge_loss_percent) }
  lost = standing_loss + sent - stored
  Flow { opening, solar, delivered: load, lost, spilled: surplus - sent, closing: kept + stored }
}

// How much arrives when `sent` is sent.
fn after_loss(sent: Wh, loss: LossPercent) -> Int { sent * (100 - loss) / 100 }

// The least that has to be sent for `arriving` to arrive.
fn before_loss(arriving: Wh, loss: LossPercent) -> Int { (arriving * 100).ceil_div(100 - loss) }
