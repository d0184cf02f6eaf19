// The energy that has been promised so far. Every grant goes through a Budget, which only holds a
// load that is safe to the end of the forecast. So a later grant can't undo an earlier one,
// whichever hours they are in.
import ./battery { Wh }
import ./search { highest_fitting }
import ./supply { Supply, lighter_load_is_safe }

pub type Budget {
  pub readonly supply: Supply,
  pub readonly load: List<Int>,
  pub readonly carry_over: Wh,  // what has to be left in the battery at the end
}
  claim @supply.is_safe(@load, @carry_over)

pub fn Budget.new(supply: Supply) -> Budget {
  claim result.supply == supply and result.carry_over == 0
  claim every wh in result.load { wh == 0 }

  Budget { supply, load: List.filled(supply.hours(), 0), carry_over: 0 }
}

pub spec fn Budget.is_full(self, hour: Int) -> Bool { @supply.is_full(@load, hour, @carry_over) }

// This budget holds all that an earlier one promised.
pub spec fn Budget.extends(self, earlier: Budget) -> Bool {
  @supply == earlier.supply
    and @carry_over >= earlier.carry_over
    and @load.size == earlier.load.size
    and every hour in 0..@load.size { @load[hour] >= earlier.load[hour] }
}

pub proof fn stays_full(earlier: Budget, later: Budget) {
  require later.extends(earlier)

  claim every hour in 0..later.load.size {
    if earlier.is_full(hour) { later.is_full(hour) }
  } by {
    lighter_load_is_safe(
      later.supply,
      earlier.load.with_item_at(hour, earlier.load[hour] + 1),
      later.load.with_item_at(hour, later.load[hour] + 1),
      later.carry_over,
    )
  }
}

// Returns whether this much more in each hour would be safe.
pub fn Budget.has_room(self, more: [Int]) -> Bool {
  require more.size == @load.size

  claim result == @supply.is_safe(plus(@load, more), @carry_over)

  @is_safe(plus(@load, more))
}

// Grants all of `more`, or none of it.
pub fn Budget.grant_all(edit self, more: [Int]) -> Bool {
  require more.size == @load.size

  claim @supply == old @supply and @carry_over == old @carry_over
  claim result == @supply.is_safe(plus(old @load, more), @carry_over)
  claim @load == if result { plus(old @load, more) } else { old @load }

  load = plus(@load, more)
  if not @is_safe(load) { return false }
  @load = load
  true
}

// Grants as much of `wanted` in one hour as is safe, and returns how much that is.
pub fn Budget.grant_up_to(edit self, hour: Size, wanted: Size) -> Size {
  require hour < @load.size

  claim @supply == old @supply and @carry_over == old @carry_over
  claim @load == (old @load).with_item_at(hour, old @load[hour] + result)
  claim result == wanted or (result < wanted and @is_full(hour))

  granted = highest_fitting(0, wanted, more => @is_safe(plus_at(@load, hour, more)))
  @load[hour] += granted
  granted
}

// Keeps later grants from leaving less than `wanted` in the battery at the end, or less than what
// the grants so far leave, if that is lower.
pub fn Budget.hold_back(edit self, wanted: Wh) {
  claim @supply == old @supply and @load == old @load
  claim @carry_over == min(wanted, @supply.charge_after(@load, @load.size))

  @carry_over = min(wanted, final_charge(@supply, @load) else panic("a budget's load is safe"))
}

fn Budget.is_safe(self, load: [Int]) -> Bool {
  require load.size == @load.size

  claim result == @supply.is_safe(load, @carry_over)

  final_charge(@supply, load) is some(charge) and charge >= @carry_over
}

fn final_charge(supply: Supply, load: [Int]) -> Wh? {
  require load.size == supply.hours()

  claim (result is not none) == supply.is_safe(load, 0)
  claim if result is some(charge) { charge == supply.charge_after(load, load.size) }

  flows = try supply.run(load)
  flows.last()?.closing else supply.battery.charge_wh
}

pub fn plus(load: [Int], more: [Int]) -> List<Int> {
  require more.size == load.size

  claim result.size == load.size and every hour, wh in result { wh == load[hour] + more[hour] }

  List.filled_by(load.size, hour => load[hour] + more[hour])
}

fn plus_at(take load: List<Int>, hour: Size, more: Size) -> List<Int> {
  load[hour] += more
  load
}
