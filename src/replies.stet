// The text of replies, without the last newline.
import ./orders { Order }
import ./terms { OrderId }

pub fn listing(lines: [Text]) -> Text {
  var text = "OK {lines.size}"
  for line in lines { text.add("\n{line}") }

  text
}

pub fn order_line(id: OrderId, order: Order) -> Text {
  "order={id} ref={order.reference} diet={order.need.diet.word()} requested={order.need.portions} "
    + "waiting={order.waiting} traveling={order.traveling} delivered={order.delivered} "
    + "canceled={order.canceled}"
}
