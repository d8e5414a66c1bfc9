import ./tests/helpers { Declined, publish_all, receive_all }

test "each subscriber gets every event in order, at its own pace" {
  var ring = Ring<Text>.new(4, :overwrite)
  quick = ring.subscribe(:next)
  slow = ring.subscribe(:next)
  expect ring.receive(quick) is none

  ring.publish("a")
  expect receive_all(edit ring, quick) == [:event("a")]
  ring.publish("b")
  expect receive_all(edit ring, quick) == [:event("b")]
  expect receive_all(edit ring, slow) == [:event("a"), :event("b")]
}

test "a latecomer starts with the next event, or replays what's still held" {
  var ring = Ring<Int>.new(3, :overwrite)
  publish_all(edit ring, [1, 2, 3, 4])
  live = ring.subscribe(:next)
  replay = ring.subscribe(:oldest)
  expect receive_all(edit ring, replay) == [:event(2), :event(3), :event(4)]
  expect ring.receive(live) is none

  ring.publish(5)
  expect receive_all(edit ring, live) == [:event(5)]
  expect ring.size() == 3 and ring.published == 5
}

test "a replay of an empty ring starts with the first event" {
  var ring = Ring<Int>.new(1, :overwrite)
  reader = ring.subscribe(:oldest)
  expect ring.receive(reader) is none
  ring.publish(1)
  expect receive_all(edit ring, reader) == [:event(1)]
}

test "a gap is reported once, with its size, before the next event" {
  var ring = Ring<Int>.new(2, :overwrite)
  reader = ring.subscribe(:next)
  publish_all(edit ring, [1, 2, 3, 4, 5, 6, 7])
  expect receive_all(edit ring, reader) == [:missed(5), :event(6), :event(7)]
}

test "events lost after a gap was reported are reported too" {
  var ring = Ring<Int>.new(1, :overwrite)
  reader = ring.subscribe(:next)
  publish_all(edit ring, [1, 2, 3])
  expect ring.receive(reader) == :missed(2)
  ring.publish(4)
  expect receive_all(edit ring, reader) == [:missed(1), :event(4)]
}

test "a ring has room for at least one event" {
  expect Capacity.of(0) is none and Capacity.of(-1) is none and Capacity.of(1) == 1
}

test "a refusing ring stays full until the slowest subscriber has read" {
  var ring = Ring<Text>.new(2, :refuse)
  quick = ring.subscribe(:next)
  slow = ring.subscribe(:next)
  publish_all(edit ring, ["a", "b"])
  expect receive_all(edit ring, quick) == [:event("a"), :event("b")]

  expect not ring.can_publish()
  expect ring.publish("c") fails Full {}
  expect ring.published == 2

  expect ring.receive(slow) == :event("a")
  ring.publish("c")
  expect ring.publish("d") fails Full {}
  expect receive_all(edit ring, slow) == [:event("b"), :event("c")]
}

test "subscribers that are tied for slowest all have to read" {
  var ring = Ring<Int>.new(1, :refuse)
  readers = List.filled_by(3, _ => ring.subscribe(:next))
  ring.publish(1)
  for reader in readers {
    expect not ring.can_publish()
    expect ring.receive(reader) == :event(1)
  }

  expect ring.can_publish()
}

test "a refusing ring with no subscribers keeps the newest events, and a replay protects them" {
  var ring = Ring<Int>.new(2, :refuse)
  publish_all(edit ring, [1, 2, 3])
  replay = ring.subscribe(:oldest)
  expect ring.publish(4) fails Full {}
  expect receive_all(edit ring, replay) == [:event(2), :event(3)]
}

test "events from before a subscriber's start aren't kept for it" {
  var ring = Ring<Int>.new(2, :refuse)
  publish_all(edit ring, [1, 2])
  _ = ring.subscribe(:next)
  publish_all(edit ring, [3, 4])
  expect ring.publish(5) fails Full {}
}

test "an overwritten event counts as missed before and after its gap is reported" {
  var ring = Ring<Int>.new(2, :overwrite)
  ring.publish(0)
  reader = ring.subscribe(:next)
  publish_all(edit ring, [1, 2, 3, 4, 5])
  behind = Progress { start: 1, received: 0, missed: 3, waiting: 2 }
  expect ring.progress(reader) == behind
  expect ring.receive(reader) == :missed(3)
  expect ring.progress(reader) == behind

  expect ring.receive(reader) == :event(4)
  expect ring.unsubscribe(reader) == Progress { ..behind, received: 1, waiting: 1 }
}

test "removing the slowest subscriber unblocks a refusing ring" {
  var ring = Ring<Int>.new(1, :refuse)
  expect ring.slowest() is none
  quick = ring.subscribe(:next)
  stuck = ring.subscribe(:next)
  ring.publish(1)
  expect ring.receive(quick) == :event(1)
  expect not ring.can_publish() and ring.slowest() == stuck

  ring.unsubscribe(stuck)
  ring.publish(2)
  expect ring.subscriber_count() == 1 and receive_all(edit ring, quick) == [:event(2)]
}

test "an identifier that was given up isn't mistaken for a newer subscriber" {
  var ring = Ring<Int>.new(1, :overwrite)
  gone = ring.subscribe(:next)
  ring.unsubscribe(gone)
  newer = ring.subscribe(:next)
  ring.publish(1)

  expect ring.receive(gone) fails NotSubscribed {}
  expect ring.progress(gone) is none and ring.unsubscribe(gone) is none
  expect ring.receive(newer) == :event(1)
}

// Every call has to refuse the identifier, and leave the ring's own subscriber its one event.
fn expect_refusal(edit ring: Ring<Text>, stranger: Subscriber<Text>, own: Subscriber<Text>) {
  ring.publish("order")
  expect ring.receive(stranger) fails NotSubscribed {}
  expect ring.peek(stranger) fails NotSubscribed {}
  expect ring.drain(stranger, _ => {}) fails NotSubscribed {}
  expect ring.progress(stranger) is none and ring.unsubscribe(stranger) is none

  expect stranger != own and ring.subscriber_count() == 1 and not ring.can_publish()
  expect ring.progress(own) == Progress { start: 0, received: 0, missed: 0, waiting: 1 }
  expect receive_all(edit ring, own) == [:event("order")]
}

test "another ring's identifier can't take a subscriber's event" {
  var first = Ring<Text>.new(1, :refuse), second = Ring<Text>.new(1, :refuse)
  stranger = first.subscribe(:next)
  own = second.subscribe(:next)
  expect_refusal(edit second, stranger, own)
}

test "copies of a ring don't accept each other's new identifiers" {
  var rings = List.filled(2, Ring<Text>.new(1, :refuse))
  stranger = rings[0].subscribe(:next)
  own = rings[1].subscribe(:next)
  expect_refusal(edit rings[1], stranger, own)
}

test "a subscriber from before a ring was copied has its own place in each copy" {
  var original = Ring<Int>.new(1, :refuse)
  reader = original.subscribe(:next)
  original.publish(1)
  var duplicate = copy original
  expect receive_all(edit duplicate, reader) == [:event(1)]
  expect receive_all(edit original, reader) == [:event(1)]
}

test "a ring that was copied while in use doesn't accept the copy's new identifiers" {
  var original = Ring<Text>.new(1, :refuse)
  early = original.subscribe(:next)
  var duplicate = copy original
  stranger = duplicate.subscribe(:next)
  own = original.subscribe(:next)
  original.unsubscribe(early)
  expect_refusal(edit original, stranger, own)
}

// No real run could get this far, so the test starts the count just short of the limit.
test "counts are exact up to the largest Int" {
  var ring = Ring<Int>.new(1, :overwrite)
  reader = ring.subscribe(:next)
  publish_all(edit ring, [1, 2])
  ring.published = Int.max_value() - 1
  ring.publish(3)
  expect receive_all(edit ring, reader) == [:missed(Int.max_value() - 1), :event(3)]
  expect ring.progress(reader)
    == Progress { start: 0, received: 1, missed: Int.max_value() - 1, waiting: 0 }

  expect ring.position_of(reader) == Int.max_value()
  expect ring.receive(ring.subscribe_at(Int.max_value())) is none
  replay = ring.subscribe_at(0)
  expect receive_all(edit ring, replay) == [:missed(Int.max_value() - 1), :event(3)]
}

test "a reader that's always behind still gets an event from each drain" {
  var ring = Ring<Int>.new(2, :overwrite), log = List<Text>()
  reader = ring.subscribe(:next)
  for batch in [[1, 2, 3], [4, 5, 6]] {
    publish_all(edit ring, batch)
    ring.drain(reader, delivery => log.push("{delivery}"), max_events: 1)
  }

  expect log == ["missed(1)", "event(2)", "missed(2)", "event(5)"]
}

test "an event whose handler fails stays unread, and is still protected" {
  var ring = Ring<Int>.new(2, :refuse)
  reader = ring.subscribe(:next)
  publish_all(edit ring, [1, 2])
  expect ring.drain(reader, delivery => if delivery is :event(2) {
    fail Declined {}
  }) fails Declined {}

  ring.publish(3)
  expect ring.publish(4) fails Full {}
  expect receive_all(edit ring, reader) == [:event(2), :event(3)]
}

test "a gap whose handler fails is reported again" {
  var ring = Ring<Int>.new(1, :overwrite)
  reader = ring.subscribe(:next)
  publish_all(edit ring, [1, 2])
  expect ring.drain(reader, _ => fail Declined {}) fails Declined {}
  expect receive_all(edit ring, reader) == [:missed(1), :event(2)]
}

unique type Voucher { number: Int }

test "an event that can't be copied is lent to readers" {
  var ring = Ring<Voucher>.new(1, :refuse), numbers = List<Int>()
  reader = ring.subscribe(:next)
  ring.publish(Voucher { number: 1 })
  expect not ring.can_publish()
  ring.drain(reader, delivery => if delivery is :event(voucher) { numbers.push(voucher.number) })
  expect numbers == [1]

  ring.publish(Voucher { number: 2 })
  expect ring.peek(reader) is some(:event(voucher)) and voucher.number == 2
}

fn place_order(edit orders: Ring<Int>, edit log: Ring<Text>, order: Int) {
  orders.publish(order)
  log.publish("placed {order}")
}

test "one function can publish to rings of two event types" {
  var orders = Ring<Int>.new(1, :refuse), log = Ring<Text>.new(1, :overwrite)
  _ = orders.subscribe(:next)
  place_order(edit orders, edit log, 1)
  expect place_order(edit orders, edit log, 2) fails Full {}
  expect log.published == 1
}

test "a closed ring refuses as closed, whether or not it's full" {
  var ring = Ring<Int>.new(each(1, 2), each(WhenFull.all))
  reader = ring.subscribe(:next)
  ring.publish(1)
  expect not ring.is_closed
  for _ in 0..2 {
    ring.close()
    expect ring.is_closed and not ring.can_publish()
    expect ring.publish(2) fails Closed {}
  }

  expect ring.published == 1 and receive_all(edit ring, reader) == [:event(1)]
}

test "the end comes only after the ring is closed and every delivery has been had" {
  var ring = Ring<Int>.new(1, :overwrite)
  reader = ring.subscribe(:next)
  expect not ring.is_at_end(reader)
  publish_all(edit ring, [1, 2])
  ring.close()
  expect not ring.is_at_end(reader) and ring.receive(reader) == :missed(1)
  expect not ring.is_at_end(reader) and ring.receive(reader) == :event(2)
  expect ring.is_at_end(reader) and ring.receive(reader) is none
  expect ring.unsubscribe(reader) == Progress { start: 0, received: 1, missed: 1, waiting: 0 }
  expect ring.is_at_end(reader) fails NotSubscribed {}

  live = ring.subscribe(:next)
  replay = ring.subscribe(:oldest)
  expect ring.is_at_end(live) and not ring.is_at_end(replay)
  expect receive_all(edit ring, replay) == [:event(2)] and ring.is_at_end(replay)
}

test "a delivery can be passed after the ring has overwritten more" {
  later = each(0..4)
  var ring = Ring<Int>.new(2, :overwrite)
  reader = ring.subscribe(:next)
  publish_all(edit ring, [0, 1, 2])

  // The reader was given a gap of 1 and event 1 at this point.
  for event in 3..3 + later { ring.publish(event) }
  ring.pass_gap(reader, 1)
  ring.pass_event(reader)
  lost = max(later - 1, 0)
  expect ring.progress(reader)
    == Progress { start: 0, received: 1, missed: 1 + lost, waiting: 1 + later - lost }
  if lost > 0 { expect ring.receive(reader) == :missed(lost) }
  expect ring.receive(reader) == :event(2 + lost)
}

test "a position passes a gap only once the gap is reported" {
  var ring = Ring<Int>.new(2, :overwrite)
  ring.publish(0)
  reader = ring.subscribe(:next)
  publish_all(edit ring, [1, 2, 3, 4, 5])
  expect ring.peek(reader) is some(:missed(3)) and ring.position_of(reader) == 1
  expect ring.receive(reader) == :missed(3) and ring.position_of(reader) == 4
  expect ring.receive(reader) == :event(4) and ring.position_of(reader) == 5

  progress = Progress { start: 1, received: 1, missed: 3, waiting: 1 }
  expect ring.leave(reader) == Departure { position: 5, progress }
  expect ring.position_of(reader) is none and ring.leave(reader) is none
}

fn failure_of<E: Shown>(call: fn() fails E) -> Text? {
  call() catch failure { return "{failure}" }
  none
}

test "each failure is shown as a sentence that says what went wrong" {
  var ring = Ring<Int>.new(1, :refuse)
  ring.publish(1)
  reader = ring.subscribe(:next)
  ring.publish(2)
  expect failure_of(() => ring.publish(3))
    == "the ring is full, and a subscriber hasn't read its oldest event"
  expect failure_of(() => _ = ring.subscribe_at(0))
    == "the ring no longer holds the event at that position"
  expect failure_of(() => _ = ring.subscribe_at(3))
    == "the position is negative, or beyond the number of events published"

  ring.close()
  expect failure_of(() => ring.publish(3)) == "the ring is closed"
  ring.unsubscribe(reader)
  expect failure_of(() => _ = ring.receive(reader)) == "the ring has no such subscriber"
}

// These take a shared read's two steps by hand, with what another core might do between them.

fn SharedRing.begin_copy(edit self, subscriber: Subscriber<T>) -> Count {
  :done(some(:event(found))) = @begin_receive(subscriber) else panic("an event was due")
  found.position
}

test "readers that are a ringful behind still get an event that's overwritten as they copy it" {
  var ring = SharedRing<Int>.new(1, :overwrite)
  reader = ring.subscribe(:next)
  ring.publish(0)
  expect ring.begin_copy(reader) == 0
  ring.publish(1)
  expect ring.progress(reader) == Progress { start: 0, received: 0, missed: 0, waiting: 2 }
  expect ring.begin_copy(reader) == 0
  expect ring.accept_copy(reader, 0) and not ring.accept_copy(reader, 0)
  expect ring.progress(reader) == Progress { start: 0, received: 1, missed: 0, waiting: 1 }
}

test "a copy doesn't count if its event was missed or lent to a handler, or its reader left" {
  var ring = SharedRing<Int>.new(2, :overwrite)
  reader = ring.subscribe(:next)
  ring.publish(0)
  expect ring.begin_copy(reader) == 0
  match each(0..3) {
    0 => for event in [1, 2] { ring.publish(event) }
    1 => _ = ring.try_borrow(reader)
    else => _ = ring.unsubscribe(reader)
  }

  before = ring.progress(reader)
  expect not ring.accept_copy(reader, 0) and ring.progress(reader) == before
}
