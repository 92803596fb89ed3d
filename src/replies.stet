// The text of replies, without the last newline.
import ./batches { Batch }
import ./orders { Order }
import ./terms { BatchId, OrderId }

pub fn listing(lines: [Text]) -> Text {
  var text = "OK {lines.size}"
  for line in lines { text.add("\n{line}") }

  text
}

pub fn order_line(id: OrderId, order: Order) -> Text {
  "order={id} ref={order.reference} diet={order.need.diet.word()} requested={order.need.portions} "
    + "waiting={order.waiting} traveling={order.traveling} delivered={order.delivered} "
    + "canceled={order.canceled}"
}

pub fn batch_line(id: BatchId, batch: Batch) -> Text {
  "batch={id} ref={batch.reference} diet={batch.offer.diet.word()} cooked={batch.offer.portions} "
    + "ready={batch.ready} loaded={batch.loaded} discarded={batch.discarded}"
}
