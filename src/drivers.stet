// What a driver can do, which is to have a vehicle loaded.
import ./books { are_drops_booked, do_totals_add_up }
import ./facts { only_sends_food, room_in }
import ./load/load_batch
import ./load/load_facts { is_kitchen_spent, is_spent_in, saves_special_meals }
import ./load/load_rounds
import ./loads { Trip }
import ./quotas
import ./rejection { Rejection }
import ./route/route_facts {
  keeps_to, makes_no_promise, may_route_be_refused, may_route_leave_with_room,
  only_spares_leftovers,
}
import ./route/route_rounds
import ./state { State }
import ./terms { LoadId, Name, Reference }

// Takes a LOAD or a ROUTE. A repeat gets the id of the first load, and a new ref is handed on to
// load/ or route/.
pub fn issue_load(edit state: State, driver: Name, reference: Reference, trip: Trip) -> LoadId {
  // Any load has the kitchen, the mealtime and the capacity that the driver gave.
  claim if succeeds {
    state.loads.row(result) is some(load)
      and (load.driver, load.reference, load.trip) == (driver, reference, trip)
  }

  // It cancels, discards and confirms nothing, and leaves other loads alone.
  claim if succeeds {
    identical(state, old state)
      or ((old state).loads.row(result) is none and only_sends_food(old state, state, result))
  }

  // No vehicle leaves empty.
  claim if succeeds and (old state).loads.row(result) is none {
    room_in(state, result) < trip.capacity
  }

  // The proofs of the store's rules rest on these.
  claim if succeeds { are_drops_booked(old state, state) }
  claim if succeeds { do_totals_add_up(old state, state) } by {
    books.booked_drops_add_up(old state, state)
  }

  // A ref that the driver has used changes nothing, and is accepted just if the details match.
  claim every id: LoadId {
    if (old state).loads.row(id) is some(was)
        and was.driver == driver
        and was.reference == reference {
      identical(state, old state)
        and if was.trip == trip { succeeds and result == id } else { fails Rejection.conflict }
    }
  }

  // A new ref gets a load if it's within the quota, and the kitchen has food that someone can use.
  spec issued = old state.loads
  claim if issued.rows_with(it => it.reference, (driver, reference)).is_empty() {
    if issued.rows_with(it => it.driver, driver).size() >= 100_000 {
      fails Rejection.quota
    } else {
      succeeds or fails Rejection.nothing
    }
  }

  // A LOAD leaves with room, or is turned away, only if the kitchen has nothing more that anyone
  // can use.
  claim if trip.stop_limits is none and succeeds and (old state).loads.row(result) is none {
    room_in(state, result) == 0 or is_kitchen_spent(state, trip)
  }

  claim if trip.stop_limits is none and fails Rejection.nothing {
    is_kitchen_spent(old state, trip)
  }

  // A LOAD gives no special meal to a regular order if somebody needs it, or regular food would do.
  claim if succeeds and trip.stop_limits is none { saves_special_meals(old state, state, trip) }

  // Sharing out a batch takes a pass over the queue, while everyone else waits. So a LOAD only does
  // that for food that somebody could use when the driver came, and never if it's refused.
  claim before load_batch.load_from_batch(_, _, round, shared) {
    not is_spent_in(old state, round, shared)
  }

  // A route has drops for no more shelters than its limit, and none for one that it can't reach.
  claim if succeeds and (old state).loads.row(result) is none and trip.stop_limits is some(limits) {
    keeps_to(old state, state, limits)
  }

  // A route leaves with room only if the kitchen has nothing more for its stops, and is turned away
  // only if there's nothing for any shelter that it can reach. It makes no promise.
  claim if succeeds and (old state).loads.row(result) is none and trip.stop_limits is some(limits) {
    room_in(state, result) == 0 or may_route_leave_with_room(old state, state, trip, limits)
  }

  claim if fails Rejection.nothing and trip.stop_limits is some(limits) {
    may_route_be_refused(old state, state, trip, limits)
  }

  claim trip.stop_limits is none or makes_no_promise(old state, state)

  // A route can't reach everyone, so when it gives special meals to a regular order it only has to
  // leave enough, and may leave regular food that's promised.
  claim if succeeds and (old state).loads.row(result) is none and trip.stop_limits is not none {
    only_spares_leftovers(old state, state, trip)
  }

  if state.loads.find(it => it.reference, (driver, reference)) is some((id, earlier)) {
    if earlier.trip != trip { fail Rejection.conflict }
    return id
  }

  quotas.check_total(state.loads.count_by(it => it.driver, driver))
  match trip.stop_limits {
    none => load_rounds.fill_load(edit state, driver, reference, trip)
    some(limits) => route_rounds.fill_route(edit state, driver, reference, trip, limits)
  }
}
