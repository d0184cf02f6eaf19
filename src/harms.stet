// What must never happen to the village, stated without the planner's own notions of a floor or a
// full hour. `planner.plan` claims both, and the lemmas here derive them from its promises.
import ./battery { Battery }
import ./planner { Allowance, Plan }
import ./promises
import ./supply { Supply, lighter_load_is_safe }
import ./village { Meter, Village }

// If the battery starts with enough above its reserve to cover its standing loss, no hour ends
// below the reserve, even with no sun at all.
pub spec fn battery_is_never_run_down(battery: Battery, plan: Plan) -> Bool {
  if battery.charge_wh - battery.standing_loss_w * plan.flows.size >= battery.reserve_wh {
    every flow in plan.flows { flow.closing >= battery.reserve_wh }
  }
}

// If the essentials could all be served on their own, nobody goes without any, whatever else the
// village asks for.
pub spec fn no_essential_goes_without(village: Village, plan: Plan) -> Bool {
  if village.supply.is_safe(essentials_asked(village), 0) {
    promises.has_every_allowance(village, plan) and every hour, row in plan.allowances {
      every i, meter in village.meters { row[i].essential == meter.essential_wh[hour] }
    }
  }
}

spec fn essentials_asked(village: Village) -> [Int] {
  range_list(0, village.supply.solar_wh.size)
    .map(hour => village.meters.sum(meter => meter.essential_wh.get(hour) else 0))
}

pub proof fn safe_load_spares_battery(supply: Supply, made: Plan, load: [Int], carry_over: Int) {
  require supply.is_safe(load, carry_over), supply.is_account_of(made.flows, load)

  claim battery_is_never_run_down(supply.battery, made)

  spec battery = supply.battery
  prove every hours in 0..=load.size {
    supply.charge_after([], hours) >= battery.charge_wh - battery.standing_loss_w * load.size
  } by {
    idle_battery_lasts(supply, hours)
  }
}

pub proof fn first_place_is_enough(village: Village, made: Plan) {
  require promises.essentials_come_first(village, made)

  claim no_essential_goes_without(village, made)

  spec granted = promises.essential_load(made)
  spec asked = essentials_asked(village)
  prove every hour, row in made.allowances {
    granted[hour] <= asked[hour]
      and if granted[hour] == asked[hour] {
        every i, meter in village.meters { row[i].essential == meter.essential_wh[hour] }
      }
  }

  if village.supply.is_safe(asked, 0) {
    prove every hour in 0..granted.size {
      if granted[hour] < asked[hour] { not village.supply.is_full(granted, hour, 0) }
    } by {
      has_room_below(village.supply, granted, asked, hour)
    }
  }
}

proof fn idle_battery_lasts(supply: Supply, hours: Int) {
  require hours >= 0

  claim supply.charge_after([], hours)
    >= supply.battery.charge_wh - supply.battery.standing_loss_w * hours
}

proof fn has_room_below(supply: Supply, load: [Int], safe: [Int], hour: Int) {
  require load.size == safe.size, 0 <= hour < load.size, supply.is_safe(safe, 0)
  require every each in 0..load.size { 0 <= load[each] <= safe[each] }

  claim if load[hour] < safe[hour] { not supply.is_full(load, hour, 0) }

  if load[hour] < safe[hour] {
    lighter_load_is_safe(supply, load.with_item_at(hour, load[hour] + 1), safe, 0)
  }
}
