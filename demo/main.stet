// Uses the package twice: for a log viewer that has to stay current, and for an order pipeline that
// must lose nothing.
import broadcast { Full, Ring, Subscriber }

fn show_log(edit log: Ring<Text>, viewer: Subscriber<Text>, name: Str) {
  log.drain(viewer, delivery => match delivery {
    :event(line) => Console.print("{name}: {line}")
    :missed(count) => Console.print("{name}: ({count.with_noun("line", "lines")} skipped)")
  })
}

fn run_log_viewer() {
  var log = Ring<Text>.new(3, :overwrite)
  viewer = log.subscribe(:next)
  for request in 1..=5 { log.publish("request {request}") }
  show_log(edit log, viewer, "viewer")

  latecomer = log.subscribe(:oldest)
  show_log(edit log, latecomer, "latecomer")

  if log.unsubscribe(viewer) is some(progress) {
    Console.print("the viewer saw {progress.received} and missed {progress.missed}")
  }
}

data Order { number: Int, item: Text }

fn handle_orders(edit orders: Ring<Order>, worker: Subscriber<Order>, action: Str) {
  orders.drain(worker, delivery => match delivery {
    :event(order) => Console.print("{action} order {order.number} ({order.item})")
    :missed(_) => panic("a refusing ring has no gaps")
  })
}

fn run_order_pipeline() {
  var orders = Ring<Order>.new(2, :refuse)

  // The workers subscribe first, since the ring keeps an order only for those who are subscribed.
  billing = orders.subscribe(:next)
  shipping = orders.subscribe(:next)

  for index, item in ["kettle", "lamp", "rug"] {
    order = Order { number: index + 1, item }
    orders.publish(order) catch Full(_) {
      Console.print("order {order.number} has to wait for shipping")
      handle_orders(edit orders, shipping, "shipped")
      orders.publish(order)
    }

    handle_orders(edit orders, billing, "billed")
  }

  handle_orders(edit orders, shipping, "shipped")
}

fn main() {
  run_log_viewer()
  run_order_pipeline()
}
