// Shares what a budget has left over all hours at once, so that the evening can't leave the dawn
// dark. Every hour's level rises together, and an hour stops only when it has no room to go on.
import ./battery { Wh }
import ./budget { Budget, stays_full }
import ./search { highest_fitting }
import ./shares { Ask, divide, is_fair, is_met, top_level, total_at }

// A row for each hour, with an item for each meter.
pub type Asks = List<List<Ask>>
pub type Shares = List<List<Wh>>

pub fn ration(edit budget: Budget, asks: Asks) -> Shares {
  require asks.size == budget.load.size

  claim budget.extends(old budget) and budget.carry_over == old budget.carry_over
  claim result.size == asks.size
  claim every hour, row in result { budget.load[hour] == old budget.load[hour] + row.sum() }
  claim every hour, row in result { is_fair(asks[hour], row) }

  // Nobody goes short while there's energy for them.
  claim every hour, row in result { is_met(asks[hour], row) or budget.is_full(hour) }

  pools = grant_pools(edit budget, asks)
  List.filled_by(asks.size, hour => divide(pools[hour], asks[hour]))
}

// Returns how much it granted to each hour.
fn grant_pools(edit budget: Budget, asks: Asks) -> List<Size> {
  require asks.size == budget.load.size

  spec start = old budget
  claim has_added(start, budget, result)
  claim every hour, pool in result {
    pool == asks[hour].sum(ask => ask.wh) or budget.is_full(hour)
  }

  var pools = List<Size>.filled(asks.size, 0), is_rising = List.filled(asks.size, true)
  var level: Size = 0
  loop {
    // An hour only stops rising once it's full, and later grants leave it so.
    invariant every hour in 0..asks.size { is_rising[hour] or budget.is_full(hour) }

    level = highest_fitting(
      level,
      top_level,
      next => budget.has_room(steps_to(next, asks, pools, is_rising)),
    )
    steps = steps_to(level, asks, pools, is_rising)
    spec before_steps = budget
    if not budget.grant_all(steps) { panic("that level was found to fit") }
    proof stays_full(before_steps, budget)
    pools = List<Size>.filled_by(asks.size, hour => pools[hour] + steps[hour])
    if level == top_level { return pools }

    // The hours can't all reach the next level, so at least one stops here, with what fits.
    level += 1
    for hour, step in steps_to(level, asks, pools, is_rising) {
      invariant has_added(start, budget, pools) and is_rising.size == asks.size
      invariant every each in 0..asks.size { is_rising[each] or budget.is_full(each) }

      granted = budget.grant_up_to(hour, step)
      pools[hour] += granted
      if granted < step { is_rising[hour] = false }
    }
  }
}

// What each hour that is still rising lacks to reach a level.
fn steps_to(level: Size, asks: Asks, pools: [Size], is_rising: [Bool]) -> List<Size> {
  List<Size>.filled_by(asks.size, hour => if is_rising[hour] {
    total_at(asks[hour], level) - pools[hour]
  } else {
    0
  })
}

spec fn has_added(start: Budget, budget: Budget, pools: [Size]) -> Bool {
  budget.extends(start)
    and budget.carry_over == start.carry_over
    and pools.size == start.load.size
    and every hour, pool in pools { budget.load[hour] == start.load[hour] + pool }
}
