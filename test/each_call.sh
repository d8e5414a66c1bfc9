#!/bin/sh
# A program can be released whichever of the ring's calls it makes. What a release has to prove
# depends on the calls that it reaches, so each gets a program of its own.
set -eu
. test/helpers/try_call.sh

print_main() {
  cat <<END
fn main() {
  var orders = broadcast.Ring<Order>.new(1, :refuse)
  worker = orders.subscribe(:next)
  orders.publish(Order { item: "lamp" })
  $1
}
END
}

try_call 'show((orders.size(), orders.subscriber_count(), orders.slowest() == worker))' \
  '(1, 1, true)'
try_call 'show(orders.progress(worker)?.waiting else -1)' 1
try_call 'show(orders.unsubscribe(worker)?.waiting else -1)' 1
try_call 'show(orders.position_of(worker) else -1)' 0
try_call 'show(orders.leave(worker)?.position else -1)' 0
try_call 'show(orders.subscribe_at(1) != worker)' true
try_call 'if orders.peek(worker) is some(:event(order)) { show(order.item) }' lamp
try_call 'if orders.receive(worker) is some(:event(order)) { show(order.item) }' lamp
try_call 'orders.close(); show((orders.is_closed, orders.is_at_end(worker)))' '(true, false)'
try_call 'orders.drain(worker, next => if next is :event(order) { show(order.item) })' lamp

exit $status
