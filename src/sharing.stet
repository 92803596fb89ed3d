// The arithmetic of sharing a batch among orders. Each list has an item for each order, oldest
// first.
import ./terms { Count, OrderId }

// An order's credit is what rounding has cost it so far, in millionths of a portion. It's negative
// if the order has gained. Without it, the same orders would lose by every batch.
const credit_per_portion = 1_000_000

// One order that a batch suits. `promised` is what's left of its share from the batch's last load,
// and `elsewhere` is what other batches have promised it.
pub data Demand { waiting: Count, promised: Count, elsewhere: Size = 0, credit: Int = 0 }

// One order's share of a batch.
pub data Share { order: OrderId, portions: Count }

// Each order's share of a batch, and its credit afterward.
pub data Allotment { shares: List<Int>, credits: List<Int> }

// Whether `share` is fair to one need, when `supply` is shared among needs that add up to `whole`.
// It's all of the need if there's enough, and otherwise less than a portion from the exact ratio.
spec fn is_fair(share: Int, supply: Int, need: Int, whole: Int) -> Bool {
  if supply >= whole { return share == need }
  (share - 1) * whole < supply * need < (share + 1) * whole
}

// What an order waits for has three parts: what this batch has promised it, what no batch has, and
// what only other batches have.
spec fn owed(demand: Demand) -> Int { min(demand.promised, demand.waiting) }

spec fn unpromised(demand: Demand) -> Int {
  max(demand.waiting - demand.promised - demand.elsewhere, 0)
}

spec fn expected(demand: Demand) -> Int { demand.waiting - owed(demand) - unpromised(demand) }

// Gives each need all that it asks for if there's enough, and otherwise a share in proportion.
// Shares are rounded down, and credited with what that costs them. Those with the most credit, and
// then the oldest, are rounded up instead, until the supply is used.
fn in_proportion(supply: Count, needs: [Int], edit credits: List<Int>) -> List<Int> {
  proved require credits.size == needs.size and every need in needs { need >= 0 }
  claim result.size == needs.size and credits.size == needs.size
  claim result.sum() == min(supply, needs.sum())
  claim every i in 0..needs.size { 0 <= result[i] <= needs[i] }
  claim every i in 0..needs.size { is_fair(result[i], supply, needs[i], needs.sum()) }

  whole = needs.sum()
  if supply >= whole { return copy needs }
  if supply == 0 { return List.filled(needs.size, 0) }

  var shares = needs.map(need => supply * need / whole)
  for i, need in needs {
    credits[i] += supply * need % whole * credit_per_portion / whole
  }

  var ranking = List.filled_by(needs.size, i => i), left = supply - shares.sum()
  ranking.sort_by_int(i => -credits[i])
  for at, i in ranking {
    invariant left >= 0 and shares.sum() + left == supply
    invariant every j in 0..needs.size {
      0 <= shares[j] <= needs[j] and is_fair(shares[j], supply, needs[j], whole)
    }

    invariant left == 0 or every j in ranking[..at] { shares[j] * whole >= supply * needs[j] }

    if left > 0 and shares[i] * whole < supply * needs[i] {
      shares[i] += 1
      credits[i] -= credit_per_portion
      left -= 1
    }
  }

  // If any were left, no share would be below its exact one, and so they'd use the whole supply.
  prove if left > 0 { shares.sum() * whole >= needs.sum() * supply } by {
    scaled_sums_compare(shares, whole, needs, supply)
  }

  shares
}

// What holds between each pair of scaled items holds between the scaled sums.
proof fn scaled_sums_compare(a: [Int], a_factor: Int, b: [Int], b_factor: Int) {
  require a.size == b.size and every i in 0..a.size { a[i] * a_factor >= b[i] * b_factor }
  claim a.sum() * a_factor >= b.sum() * b_factor

  if a.size > 0 {
    scaled_sums_compare(a[..a.size - 1], a_factor, b[..b.size - 1], b_factor)
  }
}

// Raises the shares toward their limits with what's left of the supply, in proportion to how far
// short each one is.
fn top_up(supply: Count, shares: [Int], limits: [Int], edit credits: List<Int>) -> List<Int> {
  proved require shares.size == limits.size == credits.size and shares.sum() <= supply
  proved require every i in 0..shares.size { 0 <= shares[i] <= limits[i] }
  claim result.size == shares.size and credits.size == shares.size
  claim result.sum() == min(supply, limits.sum())
  claim every i in 0..shares.size { shares[i] <= result[i] <= limits[i] }
  claim every i in 0..shares.size {
    is_fair(
      result[i] - shares[i],
      supply - shares.sum(),
      limits[i] - shares[i],
      limits.sum() - shares.sum(),
    )
  }

  shortfalls = List.filled_by(shares.size, i => limits[i] - shares[i])
  extras = in_proportion(supply - shares.sum(), shortfalls, edit credits)
  List.filled_by(shares.size, i => shares[i] + extras[i])
}

// Returns what's kept of each order's promise, which is the first step of `share_batch`.
pub fn keep_promises(ready: Count, demands: [Demand]) -> Allotment {
  claim result.shares.size == demands.size and result.credits.size == demands.size
  spec promised = demands.sum(demand => owed(demand))
  claim result.shares.sum() == min(ready, promised)
  claim every i, demand in demands {
    0 <= result.shares[i] <= owed(demand)
      and is_fair(result.shares[i], ready, owed(demand), promised)
  }

  var credits = demands.map(demand => demand.credit)
  promises = demands.map(demand => Int(min(demand.promised, demand.waiting)))
  shares = in_proportion(ready, promises, edit credits)
  Allotment { shares, credits }
}

// Returns each order's share of the portions that a batch has ready. Promises come first, so that
// the orders that one vehicle had no room for don't lose their shares to those that it served. Need
// that no batch has promised to meet comes next. The rest goes to those who would still wait, so
// that a kitchen that nobody can reach holds nobody up.
pub fn share_batch(ready: Count, demands: [Demand]) -> Allotment {
  claim result.shares.size == demands.size and result.credits.size == demands.size

  // Nobody gets more than they wait for, and no food is held back while somebody waits for it.
  claim every i in 0..demands.size { 0 <= result.shares[i] <= demands[i].waiting }
  claim result.shares.sum() == min(ready, demands.sum(demand => demand.waiting))
  claim result.shares.sum() == ready
    or every i in 0..demands.size { result.shares[i] == demands[i].waiting }

  // A promise is kept as long as it's needed and the batch has the food.
  claim if demands.sum(demand => min(demand.promised, demand.waiting)) <= ready {
    every i in 0..demands.size {
      result.shares[i] >= min(demands[i].promised, demands[i].waiting)
    }
  }

  // If nothing has been promised, it's shared in proportion to what each order waits for.
  spec waiting = demands.sum(demand => demand.waiting)
  spec is_new = demands.all(demand => demand.promised == 0 and demand.elsewhere == 0)
  claim if is_new {
    every i, demand in demands { is_fair(result.shares[i], ready, demand.waiting, waiting) }
  }

  // The three parts are filled in turn, and the one at which the food runs out is shared in
  // proportion.
  spec promised = demands.sum(demand => owed(demand))
  spec unmet = demands.sum(demand => unpromised(demand))
  claim if promised > ready {
    every i in 0..demands.size { is_fair(result.shares[i], ready, owed(demands[i]), promised) }
  }

  claim if promised > ready {
    every i in 0..demands.size { result.shares[i] <= owed(demands[i]) }
  }

  claim if promised <= ready < promised + unmet {
    every i, demand in demands {
      is_fair(result.shares[i] - owed(demand), ready - promised, unpromised(demand), unmet)
    }
  }

  claim if promised + unmet <= ready {
    every i, demand in demands {
      extra = result.shares[i] - owed(demand) - unpromised(demand)
      is_fair(extra, ready - promised - unmet, expected(demand), waiting - promised - unmet)
    }
  }

  promises_kept = keep_promises(ready, demands)
  kept = promises_kept.shares
  var credits = take promises_kept.credits
  unpromised_limits = List.filled_by(demands.size, i => {
    kept[i] + max(demands[i].waiting - demands[i].promised - demands[i].elsewhere, 0)
  })

  with_unpromised = top_up(ready, kept, unpromised_limits, edit credits)
  limits = demands.map(demand => Int(demand.waiting))
  shares = top_up(ready, with_unpromised, limits, edit credits)

  // What each step comes to, in the terms that the claims use.
  prove limits.sum() == waiting
  prove every i in 0..demands.size { is_fair(kept[i], ready, owed(demands[i]), promised) }
  prove if is_new { promised == 0 and unmet == waiting }
  prove if promised > ready { with_unpromised == kept }
  prove if promised > ready { shares == kept }
  prove if promised <= ready {
    every i, demand in demands { kept[i] == owed(demand) }
  }

  prove if promised <= ready { unpromised_limits.sum() == promised + unmet }
  prove if promised <= ready < promised + unmet { shares == with_unpromised }
  prove if promised + unmet <= ready { with_unpromised == unpromised_limits }
  Allotment { shares, credits }
}
