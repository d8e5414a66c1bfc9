fn Ring.publish_all<T: Owned + Copy>(edit self, events: [T]) {
  for event in events { @publish(event) }
}

fn Ring.receive_all<T: Owned + Copy>(edit self, subscriber: Subscriber<T>) -> List<Delivery<T>> {
  var deliveries = List<Delivery<T>>()
  while @receive(subscriber) is some(delivery) { deliveries.push(delivery) }
  deliveries
}

test "each subscriber gets every event in order, at its own pace" {
  var ring = Ring<Text>.new(4)
  quick = ring.subscribe(:next)
  slow = ring.subscribe(:next)
  expect ring.receive(quick) is none

  ring.publish("a")
  expect ring.receive_all(quick) == [:event("a")]
  ring.publish("b")
  expect ring.receive_all(quick) == [:event("b")]
  expect ring.receive_all(slow) == [:event("a"), :event("b")]
}

test "a latecomer starts with the next event, or replays what's still held" {
  var ring = Ring<Int>.new(3)
  ring.publish_all([1, 2, 3, 4])
  live = ring.subscribe(:next)
  replay = ring.subscribe(:oldest)
  expect ring.receive_all(replay) == [:event(2), :event(3), :event(4)]
  expect ring.receive(live) is none

  ring.publish(5)
  expect ring.receive_all(live) == [:event(5)]
  expect ring.size() == 3 and ring.published == 5
}

test "a replay of an empty ring starts with the first event" {
  var ring = Ring<Int>.new(1)
  reader = ring.subscribe(:oldest)
  expect ring.receive(reader) is none
  ring.publish(1)
  expect ring.receive_all(reader) == [:event(1)]
}

test "a gap is reported once, with its size, before the next event" {
  var ring = Ring<Int>.new(2)
  reader = ring.subscribe(:next)
  ring.publish_all([1, 2, 3, 4, 5, 6, 7])
  expect ring.receive_all(reader) == [:missed(5), :event(6), :event(7)]
}

test "events lost after a gap was reported are reported too" {
  var ring = Ring<Int>.new(1)
  reader = ring.subscribe(:next)
  ring.publish_all([1, 2, 3])
  expect ring.receive(reader) == :missed(2)
  ring.publish(4)
  expect ring.receive_all(reader) == [:missed(1), :event(4)]
}

test "a ring has room for at least one event" {
  expect Capacity.of(0) is none and Capacity.of(-1) is none and Capacity.of(1) == 1
}
