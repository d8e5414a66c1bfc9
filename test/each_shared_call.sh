#!/bin/sh
# As each_call.sh, for the calls of a SharedRing.
set -eu
. test/helpers/try_call.sh

print_main() {
  cat <<END
locked port Orders = broadcast.SharedRing<Order>

fn main() {
  with Orders = broadcast.SharedRing<Order>.new(1, :refuse) {
    worker = Orders.subscribe(:next)
    Orders.publish(Order { item: "lamp" })
    $1
  }
}
END
}

visit='next => if next is :event(order) { show(order.item) }'
try_call 'Orders.close(); show((Orders.is_at_end(worker), Orders.slowest() == worker))' \
  '(false, true)'
try_call 'show(Orders.unsubscribe(worker)?.waiting else -1)' 1
try_call 'show(Orders.position_of(worker) else -1)' 0
try_call 'show(Orders.leave(worker)?.position else -1)' 0
try_call 'show(Orders.subscribe_at(1) != worker)' true
try_call 'if broadcast.receive(Orders, worker) is some(:event(order)) { show(order.item) }' lamp
try_call "broadcast.drain(Orders, worker, $visit)" lamp
try_call 'if broadcast.wait_to_receive(Orders, worker) is :ok(:event(order)) { show(order.item) }' \
  lamp
try_call "_ = broadcast.wait_to_drain(Orders, worker, $visit)" lamp
try_call '_ = worker; show(broadcast.wait_to_publish(Orders, Order { item: "rug" }, 1ms) is :timed_out(_))' \
  true

exit $status
