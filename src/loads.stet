// A load is one trip of a vehicle, and a drop is its portions from one batch for one order.
import server/store
import ./terms {
  BatchId, Capacity, Count, LoadId, Mealtime, Name, OrderId, Portions, Reference, StopCount,
}

// What a driver asked for. Only a ROUTE has limits on its stops.
pub data Trip {
  kitchen: Name,
  mealtime: Mealtime,
  capacity: Capacity,
  stop_limits: StopLimits? = none,
}

// If `reachable` is none, every shelter is. Its names are sorted and none comes twice, so that
// equal limits compare as equal.
pub data StopLimits { most: StopCount, reachable: List<Name>? }

pub type Load {
  pub readonly driver: Name,
  pub readonly reference: Reference,
  pub readonly trip: Trip,
  pub readonly portions: Count = 0,
}
  claim @portions <= @trip.capacity

pub Load is store.Row

pub fn Load.new(driver: Name, reference: Reference, trip: Trip) -> Load {
  Load { driver, reference, trip }
}

pub fn Load.room(self) -> Count { @trip.capacity - @portions }

pub fn Load.add(edit self, portions: Portions) {
  proved require @portions + portions <= @trip.capacity

  @portions += portions
}

pub data DropParties { kitchen: Name, driver: Name, shelter: Name }

pub data Drop {
  load: LoadId,
  batch: BatchId,
  order: OrderId,
  parties: DropParties,
  portions: Portions,
  arrived: Count? = none,  // The shelter's receipt. Until there is one, the drop is traveling.
} where (arrived else 0) <= portions

// Saved data has this field under its first name.
pub Drop is store.Row { parties as "route" }
