// Shares what a budget has left over all hours at once, so that the evening can't leave the dawn
// dark. Every hour's level rises together, and an hour stops only when it has no room to go on.
import ./battery { Wh }
import ./budget { Budget, stays_full }
import ./search { highest_fitting }
import ./shares { Ask, divide, is_fair, is_met, top_level, total_asked, total_at }

// A row for each hour, with an item for each meter.
pub type Asks = List<List<Ask>>
pub type Shares = List<List<Wh>>

pub fn ration(edit budget: Budget, asks: Asks) -> Shares {
  require asks.size == budget.load.size

  claim budget.extends(old budget) and budget.carry_over == old budget.carry_over
  claim result.size == asks.size
  claim every hour, row in result { budget.load[hour] == old budget.load[hour] + row.sum() }
  claim every hour, row in result { is_fair(asks[hour], row) }

  // Nobody goes short while there's energy for them.
  claim every hour, row in result { is_met(asks[hour], row) or budget.is_full(hour) }

  pools = level_pools(budget, asks)
  if not budget.grant_all(pools) { panic("the pools were found to fit") }

  // An hour may have room for part of one more step, which this hands out.
  var shares = Shares()
  for hour, row in asks {
    invariant shares.size == hour
    invariant budget.extends(old budget) and budget.carry_over == old budget.carry_over
    invariant every later in hour..asks.size {
      budget.load[later] == old budget.load[later] + pools[later]
    }

    invariant every done, given in shares {
      budget.load[done] == old budget.load[done] + given.sum()
    }

    invariant every done, given in shares { is_fair(asks[done], given) }
    invariant every done, given in shares { is_met(asks[done], given) or budget.is_full(done) }

    spec before = budget
    pool = pools[hour] + budget.grant_up_to(hour, total_asked(row) - pools[hour])
    proof stays_full(before, budget)
    shares.push(divide(pool, row))
  }

  shares
}

// Returns what each hour uses at the highest level that it reaches.
fn level_pools(budget: Budget, asks: Asks) -> List<Size> {
  claim result.size == asks.size

  var pools = List<Size>.filled(asks.size, 0), level: Size = 0
  var rising = List<Size>.filled_by(asks.size, hour => hour)
  while not rising.is_empty() {
    level =
      highest_fitting(level, top_level, next => budget.has_room(raised(pools, asks, rising, next)))
    pools = raised(pools, asks, rising, level)
    if level == top_level { break }

    // They can't all take the next step, so at least one hour stops here.
    level += 1
    var still_rising = List<Size>()
    for hour in rising {
      higher = raised(pools, asks, [hour], level)
      if budget.has_room(higher) {
        pools = higher
        still_rising.push(hour)
      }
    }

    rising = still_rising
  }

  pools
}

fn raised(take pools: List<Size>, asks: Asks, hours: [Size], level: Size) -> List<Size> {
  claim result.size == (old pools).size

  for hour in hours { pools[hour] = total_at(asks[hour], level) }
  pools
}
