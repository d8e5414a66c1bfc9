// Tests of what a plain ring gives its subscribers: events, gaps and the end.
import broadcast { Full, NotSubscribed, Progress, Ring }
import ./helpers { Declined, publish_all, receive_all }

test "each subscriber gets every event in order, at its own pace" {
  var ring = Ring<Text>.new(4, :overwrite)
  quick = ring.subscribe(:next)
  slow = ring.subscribe(:next)
  expect ring.receive(quick) is none

  ring.publish("a")
  expect receive_all(edit ring, quick) == [:event("a")]
  ring.publish("b")
  expect receive_all(edit ring, quick) == [:event("b")]
  expect receive_all(edit ring, slow) == [:event("a"), :event("b")]
}

test "a latecomer starts with the next event, or replays what's still held" {
  var ring = Ring<Int>.new(3, :overwrite)
  publish_all(edit ring, [1, 2, 3, 4])
  live = ring.subscribe(:next)
  replay = ring.subscribe(:oldest)
  expect receive_all(edit ring, replay) == [:event(2), :event(3), :event(4)]
  expect ring.receive(live) is none

  ring.publish(5)
  expect receive_all(edit ring, live) == [:event(5)]
  expect ring.size() == 3 and ring.published == 5
}

test "a replay of an empty ring starts with the first event" {
  var ring = Ring<Int>.new(1, :overwrite)
  reader = ring.subscribe(:oldest)
  expect ring.receive(reader) is none
  ring.publish(1)
  expect receive_all(edit ring, reader) == [:event(1)]
}

test "a gap is reported once, with its size, before the next event" {
  var ring = Ring<Int>.new(2, :overwrite)
  reader = ring.subscribe(:next)
  publish_all(edit ring, [1, 2, 3, 4, 5, 6, 7])
  expect receive_all(edit ring, reader) == [:missed(5), :event(6), :event(7)]
}

test "events lost after a gap was reported are reported too" {
  var ring = Ring<Int>.new(1, :overwrite)
  reader = ring.subscribe(:next)
  publish_all(edit ring, [1, 2, 3])
  expect ring.receive(reader) == :missed(2)
  ring.publish(4)
  expect receive_all(edit ring, reader) == [:missed(1), :event(4)]
}

test "an overwritten event counts as missed before and after its gap is reported" {
  var ring = Ring<Int>.new(2, :overwrite)
  ring.publish(0)
  reader = ring.subscribe(:next)
  publish_all(edit ring, [1, 2, 3, 4, 5])
  behind = Progress { start: 1, received: 0, missed: 3, waiting: 2 }
  expect ring.progress(reader) == behind
  expect ring.receive(reader) == :missed(3)
  expect ring.progress(reader) == behind

  expect ring.receive(reader) == :event(4)
  expect ring.unsubscribe(reader) == Progress { ..behind, received: 1, waiting: 1 }
}

test "a reader that's always behind still gets an event from each drain" {
  var ring = Ring<Int>.new(2, :overwrite), log = List<Text>()
  reader = ring.subscribe(:next)
  for batch in [[1, 2, 3], [4, 5, 6]] {
    publish_all(edit ring, batch)
    ring.drain(reader, delivery => log.push("{delivery}"), max_events: 1)
  }

  expect log == ["missed(1)", "event(2)", "missed(2)", "event(5)"]
}

test "an event whose handler fails stays unread, and is still protected" {
  var ring = Ring<Int>.new(2, :refuse)
  reader = ring.subscribe(:next)
  publish_all(edit ring, [1, 2])
  expect ring.drain(reader, delivery => if delivery is :event(2) {
    fail Declined {}
  }) fails Declined {}

  ring.publish(3)
  expect ring.publish(4) fails Full {}
  expect receive_all(edit ring, reader) == [:event(2), :event(3)]
}

test "a gap whose handler fails is reported again" {
  var ring = Ring<Int>.new(1, :overwrite)
  reader = ring.subscribe(:next)
  publish_all(edit ring, [1, 2])
  expect ring.drain(reader, _ => fail Declined {}) fails Declined {}
  expect receive_all(edit ring, reader) == [:missed(1), :event(2)]
}

unique type Voucher { number: Int }

test "an event that can't be copied is lent to readers" {
  var ring = Ring<Voucher>.new(1, :refuse), numbers = List<Int>()
  reader = ring.subscribe(:next)
  ring.publish(Voucher { number: 1 })
  expect not ring.can_publish()
  ring.drain(reader, delivery => if delivery is :event(voucher) { numbers.push(voucher.number) })
  expect numbers == [1]

  ring.publish(Voucher { number: 2 })
  expect ring.peek(reader) is some(:event(voucher)) and voucher.number == 2
}

test "the end comes only after the ring is closed and every delivery has been had" {
  var ring = Ring<Int>.new(1, :overwrite)
  reader = ring.subscribe(:next)
  expect not ring.is_at_end(reader)
  publish_all(edit ring, [1, 2])
  ring.close()
  expect not ring.is_at_end(reader) and ring.receive(reader) == :missed(1)
  expect not ring.is_at_end(reader) and ring.receive(reader) == :event(2)
  expect ring.is_at_end(reader) and ring.receive(reader) is none
  expect ring.unsubscribe(reader) == Progress { start: 0, received: 1, missed: 1, waiting: 0 }
  expect ring.is_at_end(reader) fails NotSubscribed {}

  live = ring.subscribe(:next)
  replay = ring.subscribe(:oldest)
  expect ring.is_at_end(live) and not ring.is_at_end(replay)
  expect receive_all(edit ring, replay) == [:event(2)] and ring.is_at_end(replay)
}
