// Tests of resuming on a plain ring.
import broadcast {
  Delivery, Departure, Full, NoLongerHeld, NoSuchPosition, NotSubscribed, Progress, Ring,
  Subscriber, WhenFull,
}
import ./helpers { publish_all, receive_all }

test "a subscriber carries on where it stopped, under a new identifier" {
  var ring = Ring<Text>.new(4, :refuse)
  a = ring.subscribe(:next)
  b = ring.subscribe(:next)
  publish_all(edit ring, ["a", "b", "c"])
  expect ring.receive(a) == :event("a") and ring.receive(a) == :event("b")
  expect ring.leave(a)?.position == 2

  ring.publish("d")
  resumed = ring.subscribe_at(2)
  expect ring.progress(resumed) == Progress { start: 2, received: 0, missed: 0, waiting: 2 }
  expect receive_all(edit ring, resumed) == [:event("c"), :event("d")]
  expect ring.position_of(resumed) == 4
  expect ring.receive(a) fails NotSubscribed {}
  expect ring.position_of(b) == 0
}

test "a viewer that was away too long is told how many lines it lost" {
  var ring = Ring<Text>.new(3, :overwrite)
  viewer = ring.subscribe(:next)
  ring.publish("a")
  expect ring.receive(viewer) == :event("a") and ring.leave(viewer)?.position == 1

  publish_all(edit ring, ["b", "c", "d", "e", "f"])
  resumed = ring.subscribe_at(1)
  expect ring.progress(resumed) == Progress { start: 1, received: 0, missed: 2, waiting: 3 }
  expect receive_all(edit ring, resumed) == [:missed(2), :event("d"), :event("e"), :event("f")]
  expect ring.position_of(resumed) == 6
}

test "a gap that wasn't reported before leaving is reported after resuming" {
  var ring = Ring<Text>.new(2, :overwrite)
  reader = ring.subscribe(:next)
  publish_all(edit ring, ["a", "b", "c", "d", "e"])
  progress = Progress { start: 0, received: 0, missed: 3, waiting: 2 }
  expect ring.leave(reader) == Departure { position: 0, progress }

  resumed = ring.subscribe_at(0)
  expect ring.receive(resumed) == :missed(3) and ring.position_of(resumed) == 3
  expect receive_all(edit ring, resumed) == [:event("d"), :event("e")]
}

test "a join beyond the number published is refused, and one at it gets the next event" {
  var ring = Ring<Text>.new(4, each(WhenFull.all))
  expect ring.subscribe_at(1) fails NoSuchPosition {}
  expect ring.subscriber_count() == 0

  publish_all(edit ring, ["a", "b", "c"])
  expect ring.subscribe_at(4) fails NoSuchPosition {}
  reader = ring.subscribe_at(3)
  expect ring.subscriber_count() == 1 and ring.receive(reader) is none
  ring.publish("d")
  expect receive_all(edit ring, reader) == [:event("d")]
}

test "a refusing ring refuses a join that would miss events, and protects one that wouldn't" {
  var ring = Ring<Text>.new(2, :refuse)
  publish_all(edit ring, ["a", "b", "c"])
  expect ring.subscribe_at(0) fails NoLongerHeld {}
  expect ring.subscriber_count() == 0 and ring.can_publish()

  reader = ring.subscribe_at(1)
  expect ring.publish("d") fails Full {}
  expect receive_all(edit ring, reader) == [:event("b"), :event("c")]
}

test "a position that no event could have is refused, and doesn't panic" {
  var ring = Ring<Text>.new(1, each(WhenFull.all))
  publish_all(edit ring, ["a", "b"])
  expect ring.subscribe_at(each(Int.min_value(), -1, Int.max_value())) fails NoSuchPosition {}
  expect ring.subscriber_count() == 0
}

test "a position passes a gap only once the gap is reported" {
  var ring = Ring<Int>.new(2, :overwrite)
  ring.publish(0)
  reader = ring.subscribe(:next)
  publish_all(edit ring, [1, 2, 3, 4, 5])
  expect ring.peek(reader) is some(:missed(3)) and ring.position_of(reader) == 1
  expect ring.receive(reader) == :missed(3) and ring.position_of(reader) == 4
  expect ring.receive(reader) == :event(4) and ring.position_of(reader) == 5

  progress = Progress { start: 1, received: 1, missed: 3, waiting: 1 }
  expect ring.leave(reader) == Departure { position: 5, progress }
  expect ring.position_of(reader) is none and ring.leave(reader) is none
}
