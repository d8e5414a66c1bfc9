// The tests that need the package's private fields or steps. All the others are in tests/.
import ./tests/helpers { publish_all, receive_all }

// No real run could get this far, so the test starts the count just short of the limit.
test "counts are exact up to the largest Int" {
  var ring = Ring<Int>.new(1, :overwrite)
  reader = ring.subscribe(:next)
  publish_all(edit ring, [1, 2])
  ring.published = Int.max_value() - 1
  ring.publish(3)
  expect receive_all(edit ring, reader) == [:missed(Int.max_value() - 1), :event(3)]
  expect ring.progress(reader)
    == Progress { start: 0, received: 1, missed: Int.max_value() - 1, waiting: 0 }

  expect ring.position_of(reader) == Int.max_value()
  expect ring.receive(ring.subscribe_at(Int.max_value())) is none
  replay = ring.subscribe_at(0)
  expect receive_all(edit ring, replay) == [:missed(Int.max_value() - 1), :event(3)]
}

test "a delivery can be passed after the ring has overwritten more" {
  later = each(0..4)
  var ring = Ring<Int>.new(2, :overwrite)
  reader = ring.subscribe(:next)
  publish_all(edit ring, [0, 1, 2])

  // The reader was given a gap of 1 and event 1 at this point.
  for event in 3..3 + later { ring.publish(event) }
  ring.pass_gap(reader, 1)
  ring.pass_event(reader)
  lost = max(later - 1, 0)
  expect ring.progress(reader)
    == Progress { start: 0, received: 1, missed: 1 + lost, waiting: 1 + later - lost }
  if lost > 0 { expect ring.receive(reader) == :missed(lost) }
  expect ring.receive(reader) == :event(2 + lost)
}

// These take a shared read's two steps by hand, with what another core might do between them.

fn SharedRing.begin_copy(edit self, subscriber: Subscriber<T>) -> Count {
  :done(some(:event(found))) = @begin_receive(subscriber) else panic("an event was due")
  found.position
}

test "readers that are a ringful behind still get an event that's overwritten as they copy it" {
  var ring = SharedRing<Int>.new(1, :overwrite)
  reader = ring.subscribe(:next)
  ring.publish(0)
  expect ring.begin_copy(reader) == 0
  ring.publish(1)
  expect ring.progress(reader) == Progress { start: 0, received: 0, missed: 0, waiting: 2 }
  expect ring.begin_copy(reader) == 0
  expect ring.accept_copy(reader, 0) and not ring.accept_copy(reader, 0)
  expect ring.progress(reader) == Progress { start: 0, received: 1, missed: 0, waiting: 1 }
}

test "a copy doesn't count if its event was missed or lent to a handler, or its reader left" {
  var ring = SharedRing<Int>.new(2, :overwrite)
  reader = ring.subscribe(:next)
  ring.publish(0)
  expect ring.begin_copy(reader) == 0
  match each(0..3) {
    0 => for event in [1, 2] { ring.publish(event) }
    1 => _ = ring.try_borrow(reader)
    else => _ = ring.unsubscribe(reader)
  }

  before = ring.progress(reader)
  expect not ring.accept_copy(reader, 0) and ring.progress(reader) == before
}
