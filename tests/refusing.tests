// Tests of when a plain ring refuses a call, and how it says so.
import broadcast { Capacity, Closed, Full, Ring, WhenFull }
import ./helpers { publish_all, receive_all }

test "a ring has room for at least one event" {
  expect Capacity.of(0) is none and Capacity.of(-1) is none and Capacity.of(1) == 1
}

test "a refusing ring stays full until the slowest subscriber has read" {
  var ring = Ring<Text>.new(2, :refuse)
  quick = ring.subscribe(:next)
  slow = ring.subscribe(:next)
  publish_all(edit ring, ["a", "b"])
  expect receive_all(edit ring, quick) == [:event("a"), :event("b")]

  expect not ring.can_publish()
  expect ring.publish("c") fails Full {}
  expect ring.published == 2

  expect ring.receive(slow) == :event("a")
  ring.publish("c")
  expect ring.publish("d") fails Full {}
  expect receive_all(edit ring, slow) == [:event("b"), :event("c")]
}

test "subscribers that are tied for slowest all have to read" {
  var ring = Ring<Int>.new(1, :refuse)
  readers = List.filled_by(3, _ => ring.subscribe(:next))
  ring.publish(1)
  for reader in readers {
    expect not ring.can_publish()
    expect ring.receive(reader) == :event(1)
  }

  expect ring.can_publish()
}

test "a refusing ring with no subscribers keeps the newest events, and a replay protects them" {
  var ring = Ring<Int>.new(2, :refuse)
  publish_all(edit ring, [1, 2, 3])
  replay = ring.subscribe(:oldest)
  expect ring.publish(4) fails Full {}
  expect receive_all(edit ring, replay) == [:event(2), :event(3)]
}

test "events from before a subscriber's start aren't kept for it" {
  var ring = Ring<Int>.new(2, :refuse)
  publish_all(edit ring, [1, 2])
  _ = ring.subscribe(:next)
  publish_all(edit ring, [3, 4])
  expect ring.publish(5) fails Full {}
}

test "removing the slowest subscriber unblocks a refusing ring" {
  var ring = Ring<Int>.new(1, :refuse)
  expect ring.slowest() is none
  quick = ring.subscribe(:next)
  stuck = ring.subscribe(:next)
  ring.publish(1)
  expect ring.receive(quick) == :event(1)
  expect not ring.can_publish() and ring.slowest() == stuck

  ring.unsubscribe(stuck)
  ring.publish(2)
  expect ring.subscriber_count() == 1 and receive_all(edit ring, quick) == [:event(2)]
}

test "a closed ring refuses as closed, whether or not it's full" {
  var ring = Ring<Int>.new(each(1, 2), each(WhenFull.all))
  reader = ring.subscribe(:next)
  ring.publish(1)
  expect not ring.is_closed
  for _ in 0..2 {
    ring.close()
    expect ring.is_closed and not ring.can_publish()
    expect ring.publish(2) fails Closed {}
  }

  expect ring.published == 1 and receive_all(edit ring, reader) == [:event(1)]
}

fn place_order(edit orders: Ring<Int>, edit log: Ring<Text>, order: Int) {
  orders.publish(order)
  log.publish("placed {order}")
}

test "one function can publish to rings of two event types" {
  var orders = Ring<Int>.new(1, :refuse), log = Ring<Text>.new(1, :overwrite)
  _ = orders.subscribe(:next)
  place_order(edit orders, edit log, 1)
  expect place_order(edit orders, edit log, 2) fails Full {}
  expect log.published == 1
}

fn failure_of<E: Shown>(call: fn() fails E) -> Text? {
  call() catch failure { return "{failure}" }
  none
}

test "each failure is shown as a sentence that says what went wrong" {
  var ring = Ring<Int>.new(1, :refuse)
  ring.publish(1)
  reader = ring.subscribe(:next)
  ring.publish(2)
  expect failure_of(() => ring.publish(3))
    == "the ring is full, and a subscriber hasn't read its oldest event"
  expect failure_of(() => _ = ring.subscribe_at(0))
    == "the ring no longer holds the event at that position"
  expect failure_of(() => _ = ring.subscribe_at(3))
    == "the position is negative, or beyond the number of events published"

  ring.close()
  expect failure_of(() => ring.publish(3)) == "the ring is closed"
  ring.unsubscribe(reader)
  expect failure_of(() => _ = ring.receive(reader)) == "the ring has no such subscriber"
}
