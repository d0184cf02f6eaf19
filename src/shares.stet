// Divides one hour's energy among the meters. Think of a level that rises: each meter's share grows
// with it, in proportion to the meter's weight, until it has all that it asked for. So asking for
// more than a fair share gains nothing.
import ./battery { Wh }
import ./search { highest_fitting }

pub const max_weight = 8
pub const top_level = 1_000_000_000 * max_weight  // Every ask is met in full here.

pub type Weight = Int where 1 <= it <= max_weight
pub data Ask { wh: Wh, weight: Weight }

// Dividing by the largest weight means that one step of the level adds at most 1 Wh to a share.
fn Ask.share_at(self, level: Size) -> Wh { min(@wh, level * @weight / max_weight) }

pub fn total_at(asks: [Ask], level: Size) -> Size {
  claim result == asks.sum(ask => ask.share_at(level))
  claim if level == top_level { result == asks.sum(ask => ask.wh) }

  asks.sum(ask => Int(ask.share_at(level)))
}

fn total_asked(asks: [Ask]) -> Size {
  claim result == asks.sum(ask => ask.wh)

  asks.sum(ask => Int(ask.wh))
}

// Nobody gets more than they asked for. Whoever gets less has as much for their weight as anyone
// else, apart from rounding each share by 1 Wh.
pub spec fn is_fair(asks: [Ask], shares: [Wh]) -> Bool {
  shares.size == asks.size
    and (every i in 0..asks.size { shares[i] <= asks[i].wh })
    and every i in 0..asks.size {
      every j in 0..asks.size {
        shares[i] == asks[i].wh
          or (shares[i] + 1) * asks[j].weight > (shares[j] - 1) * asks[i].weight
      }
    }
}

pub spec fn is_met(asks: [Ask], shares: [Wh]) -> Bool {
  shares.size == asks.size and every i in 0..asks.size { shares[i] == asks[i].wh }
}

// Returns each ask's share of `pool`. Odd watt-hours go to the first asks that are due one.
pub fn divide(pool: Size, asks: [Ask]) -> List<Wh> {
  require pool <= total_asked(asks)

  claim result.sum() == pool
  claim is_fair(asks, result)
  claim if pool == total_asked(asks) { is_met(asks, result) }

  level = highest_fitting(0, top_level, level => total_at(asks, level) <= pool)
  var shares = List<Wh>(), odd_wh = pool - total_at(asks, level)
  for at, ask in asks {
    invariant shares.size == at and odd_wh >= 0
    invariant shares.sum() + odd_wh + asks[at..].sum(each => each.share_at(level)) == pool
    invariant shares.sum() + asks[at..].sum(each => each.share_at(level + 1)) >= pool
    invariant every i, share in shares {
      asks[i].share_at(level) <= share <= asks[i].share_at(level + 1)
    }

    due = ask.share_at(level)
    share = min(ask.share_at(level + 1), due + odd_wh)
    odd_wh -= share - due
    shares.push(share)
  }

  shares
}
