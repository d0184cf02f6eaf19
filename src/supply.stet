// The battery, the inverter and the forecast together, and which loads they can carry. A load is a
// list of the watt-hours that the whole village uses in each hour of the forecast.
import ./battery { Battery, Flow, Wh, closing_charge, less_load_keeps_more }

pub data Supply {
  battery: Battery,
  inverter_w: Wh,
  solar_wh: List<Wh>,  // the forecast, which also sets how many hours are planned
}

pub fn Supply.hours(self) -> Size { @solar_wh.size }

// The charge after the first `hours` hours. An empty load leaves the battery idle.
pub spec fn Supply.charge_after(self, load: [Int], hours: Int) -> Int {
  claim result <= @battery.capacity_wh

  if hours <= 0 { return @battery.charge_wh }
  opening = @charge_after(load, hours - 1)
  closing_charge(@battery, opening, @solar_wh.get(hours - 1) else 0, load.get(hours - 1) else 0)
}

// The least charge that allowances may leave at the end of an hour. It's the reserve, unless even
// an idle battery would be below that.
pub spec fn Supply.floor(self, hour: Int) -> Int {
  min(@battery.reserve_wh, @charge_after([], hour + 1))
}

// The load stays within the inverter's limit and above the floor, and leaves `carry_over` stored.
pub spec fn Supply.is_safe(self, load: [Int], carry_over: Int) -> Bool {
  load.size == @solar_wh.size
    and (every hour in 0..load.size { 0 <= load[hour] <= @inverter_w })
    and (every hour in 0..load.size { @charge_after(load, hour + 1) >= @floor(hour) })
    and @charge_after(load, load.size) >= carry_over
}

// Not one more watt-hour fits in this hour.
pub spec fn Supply.is_full(self, load: [Int], hour: Int, carry_over: Int) -> Bool {
  not (0 <= hour < load.size and @is_safe(load.with_item_at(hour, load[hour] + 1), carry_over))
}

// Returns each hour's accounts, or none if the load would pass the inverter's limit or the floor.
pub fn Supply.run(self, load: [Int]) -> List<Flow>? {
  require load.size == @solar_wh.size

  claim (result is not none) == @is_safe(load, 0)
  claim if result is some(flows) { @is_account_of(flows, load) }

  var flows = List<Flow>(), charge = @battery.charge_wh, idle_charge = @battery.charge_wh
  for hour, solar in @solar_wh {
    invariant charge == @charge_after(load, hour) and idle_charge == @charge_after([], hour)
    invariant flows.size == hour and every done, flow in flows { @is_flow_at(flow, load, done) }

    if not 0 <= load[hour] <= @inverter_w { return none }
    idle = @battery.run_hour(idle_charge, solar, 0) else panic("no load can't run it flat")
    flow = try @battery.run_hour(charge, solar, load[hour])
    if flow.closing < min(@battery.reserve_wh, idle.closing) { return none }
    idle_charge = idle.closing
    charge = flow.closing
    flows.push(flow)
  }

  flows
}

// These flows are what the load does, hour by hour.
pub spec fn Supply.is_account_of(self, flows: [Flow], load: [Int]) -> Bool {
  flows.size == @solar_wh.size and every hour, flow in flows { @is_flow_at(flow, load, hour) }
}

pub spec fn Supply.is_flow_at(self, flow: Flow, load: [Int], hour: Int) -> Bool {
  flow.opening == @charge_after(load, hour)
    and flow.closing == @charge_after(load, hour + 1)
    and @solar_wh.get(hour) == flow.solar
    and load.get(hour) == flow.delivered
    and flow.is_balanced()
    and (flow.spilled == 0 or flow.closing == @battery.capacity_wh)
    and flow.spills_only_excess(@battery)
}

proof fn lighter_load_keeps_more(supply: Supply, lighter: [Int], heavier: [Int], hours: Int) {
  require every hour in 0..hours { (lighter.get(hour) else 0) <= (heavier.get(hour) else 0) }

  claim supply.charge_after(lighter, hours) >= supply.charge_after(heavier, hours)
  decreases hours

  if hours > 0 {
    lighter_load_keeps_more(supply, lighter, heavier, hours - 1)
    less_load_keeps_more(
      supply.battery,
      supply.solar_wh.get(hours - 1) else 0,
      supply.charge_after(lighter, hours - 1),
      lighter.get(hours - 1) else 0,
      supply.charge_after(heavier, hours - 1),
      heavier.get(hours - 1) else 0,
    )
  }
}

// The planner rests on this: what doesn't fit now won't fit once more has been granted.
pub proof fn lighter_load_is_safe(supply: Supply, lighter: [Int], heavier: [Int], carry_over: Int) {
  require lighter.size == heavier.size
  require every hour in 0..lighter.size { 0 <= lighter[hour] <= heavier[hour] }

  claim if supply.is_safe(heavier, carry_over) { supply.is_safe(lighter, carry_over) }

  prove every hours in 0..=lighter.size {
    supply.charge_after(lighter, hours) >= supply.charge_after(heavier, hours)
  } by {
    lighter_load_keeps_more(supply, lighter, heavier, hours)
  }
}
