// The order in which shelters become a route's stops, at one batch.
import ../facts { are_distinct }
import ../progress { Progress }
import ../rounds { Round }
import ../state { State }
import ../sums
import ../terms { BatchId, Name, OrderId }
import ./route_facts { counts_for, is_less_served, order_ids, shelter_need, shelter_sent }

// A shelter's portions, added up over its orders of one round that a batch suits.
data Standing { shelter: Name, progress: Progress }

// Puts first the shelter that has been sent the smallest part of its need. Those that tie stay in
// the order given. Each has to be waiting for the batch.
pub fn least_served_first(
  state: State,
  round: Round,
  batch_id: BatchId,
  shelters: [Name],
) -> List<Name> {
  claim every shelter: Name { result.has(shelter) == shelters.has(shelter) }
  claim every j in 0..result.size {
    every i in 0..j {
      not is_less_served(state, round, batch_id, result[j], result[i])
    }
  }

  var standings = shelters.map(shelter => standing_of(state, round, batch_id, shelter))
  sort(edit standings)
  prove every standing in standings {
    standing.progress.sent == shelter_sent(state, round, batch_id, standing.shelter)
      and standing.progress.needed == shelter_need(state, round, batch_id, standing.shelter)
  }

  standings.map(standing => standing.shelter)
}

// This counts the orders that have left the queue too.
fn standing_of(state: State, round: Round, batch_id: BatchId, shelter: Name) -> Standing {
  claim result.shelter == shelter
  claim result.progress.sent == shelter_sent(state, round, batch_id, shelter)
  claim result.progress.needed == shelter_need(state, round, batch_id, shelter)

  offer = state.batch(batch_id).offer
  key = (shelter, offer.mealtime.key())
  ids = state.orders.all_with_key(it => it.shelter_and_mealtime, key).keys()
  prove are_distinct(ids) and every id in ids { state.orders.row(id)?.shelter == shelter }
  prove every id: OrderId {
    ids.has(id) or counts_for(state, round, batch_id, shelter, id) == (0, 0)
  }

  var sent = 0, needed = 0
  for at, id in ids {
    invariant sent == ids[..at].sum(done => counts_for(state, round, batch_id, shelter, done).0)
    invariant needed == ids[..at].sum(done => counts_for(state, round, batch_id, shelter, done).1)

    order = state.order(id)
    if not round.offers(offer, order.need) { continue }
    sent += order.sent()
    needed += order.needed()
  }

  proof sums.same_terms(
    ids,
    order_ids(state),
    id => counts_for(state, round, batch_id, shelter, id).0,
  )
  proof sums.same_terms(
    ids,
    order_ids(state),
    id => counts_for(state, round, batch_id, shelter, id).1,
  )
  Standing { shelter, progress: Progress { sent, needed } }
}

fn sort(edit standings: List<Standing>) {
  claim every standing: Standing { standings.has(standing) == (old standings).has(standing) }
  claim every j in 0..standings.size {
    every i in 0..j { not standings[j].progress.is_behind(standings[i].progress) }
  }

  standings.sort_with((a, b) => a.progress.is_behind(b.progress))
}
