// The text of replies, without the last newline.
import ./batches { Batch }
import ./loads { Drop }
import ./orders { Order }
import ./state { State }
import ./terms { BatchId, DropId, LoadId, OrderId }

pub fn listing(lines: [Text]) -> Text {
  var text = "OK {lines.size}"
  for line in lines { text.add("\n{line}") }

  text
}

pub fn order_line(id: OrderId, order: Order) -> Text {
  "order={id} ref={order.reference} diet={order.need.diet.word()} requested={order.need.portions} "
    + "waiting={order.waiting} traveling={order.traveling} delivered={order.delivered} "
    + "canceled={order.canceled}"
}

pub fn batch_line(id: BatchId, batch: Batch) -> Text {
  "batch={id} ref={batch.reference} diet={batch.offer.diet.word()} cooked={batch.offer.portions} "
    + "ready={batch.ready} loaded={batch.loaded} discarded={batch.discarded}"
}

pub fn drop_line(state: State, id: DropId, drop: Drop) -> Text {
  offer = state.batch(drop.batch).offer
  "drop={id} order={drop.order} batch={drop.batch} shelter={drop.parties.shelter} "
    + "kitchen={drop.parties.kitchen} driver={drop.parties.driver} mealtime={offer.mealtime.word()} "
    + "diet={offer.diet.word()} portions={drop.portions}"
}

// Lists a load's drops.
pub fn manifest(state: State, id: LoadId) -> Text {
  rows = state.drops.all_with_key(it => it.load, id)
  listing(rows.map(row => drop_line(state, row.key(), row.value())))
}
