// A vehicle while it's being filled, for a LOAD or a route.
import ./facts { is_cooked_for, may_carry }
import ./loads { Load, Trip }
import ./promise_totals { PromiseTotals }
import ./state { Credits, State }
import ./terms { BatchId, Count, LoadId, Name, Reference }

// Besides its load, it has what the sharing of one batch passes on to the next.
pub type Vehicle {
  pub readonly load_id: LoadId,
  pub credits: Credits,
  pub promise_totals: PromiseTotals,
}

// Records an empty load, under the next id.
pub fn open(edit state: State, driver: Name, reference: Reference, trip: Trip) -> Vehicle {
  load_id = LoadId(state.loads.size() + 1)
  state.loads.insert(load_id, Load(driver, reference, trip))
  Vehicle {
    load_id,
    credits: state.credits.get(trip.mealtime.word()) else Credits(),
    promise_totals: PromiseTotals(state, trip.mealtime),
  }
}

// Saves the credits for the mealtime's next load.
pub fn Vehicle.close(take self, edit state: State) {
  state.credits.put(@promise_totals.mealtime.word(), @credits)
}

pub fn Vehicle.room(self, state: State) -> Count { state.load(@load_id).room() }

// Whether the vehicle is for this trip, and its totals of the promises are up to date.
pub spec fn Vehicle.is_on(self, state: State, trip: Trip) -> Bool {
  state.loads.row(@load_id)?.trip == trip
    and @promise_totals.mealtime == trip.mealtime
    and @promise_totals.is_current(state, left_out: none)
}

// Whether the vehicle may load from this batch, and its totals have every other batch's promises.
pub spec fn Vehicle.is_at(self, state: State, batch_id: BatchId) -> Bool {
  may_carry(state, @load_id, batch_id)
    and is_cooked_for(state, batch_id, @promise_totals.mealtime)
    and @promise_totals.is_current(state, left_out: batch_id)
}
