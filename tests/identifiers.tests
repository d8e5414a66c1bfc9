// Tests that an identifier works only in its own ring, and only until it's given up.
import broadcast { NotSubscribed, Progress, Ring, Subscriber }
import ./helpers { receive_all }

test "an identifier that was given up isn't mistaken for a newer subscriber" {
  var ring = Ring<Int>.new(1, :overwrite)
  gone = ring.subscribe(:next)
  ring.unsubscribe(gone)
  newer = ring.subscribe(:next)
  ring.publish(1)

  expect ring.receive(gone) fails NotSubscribed {}
  expect ring.progress(gone) is none and ring.unsubscribe(gone) is none
  expect ring.receive(newer) == :event(1)
}

// Every call has to refuse the identifier, and leave the ring's own subscriber its one event.
fn expect_refusal(edit ring: Ring<Text>, stranger: Subscriber<Text>, own: Subscriber<Text>) {
  ring.publish("order")
  expect ring.receive(stranger) fails NotSubscribed {}
  expect ring.peek(stranger) fails NotSubscribed {}
  expect ring.drain(stranger, _ => {}) fails NotSubscribed {}
  expect ring.progress(stranger) is none and ring.unsubscribe(stranger) is none

  expect stranger != own and ring.subscriber_count() == 1 and not ring.can_publish()
  expect ring.progress(own) == Progress { start: 0, received: 0, missed: 0, waiting: 1 }
  expect receive_all(edit ring, own) == [:event("order")]
}

test "another ring's identifier can't take a subscriber's event" {
  var first = Ring<Text>.new(1, :refuse), second = Ring<Text>.new(1, :refuse)
  stranger = first.subscribe(:next)
  own = second.subscribe(:next)
  expect_refusal(edit second, stranger, own)
}

test "copies of a ring don't accept each other's new identifiers" {
  var rings = List.filled(2, Ring<Text>.new(1, :refuse))
  stranger = rings[0].subscribe(:next)
  own = rings[1].subscribe(:next)
  expect_refusal(edit rings[1], stranger, own)
}

test "a subscriber from before a ring was copied has its own place in each copy" {
  var original = Ring<Int>.new(1, :refuse)
  reader = original.subscribe(:next)
  original.publish(1)
  var duplicate = copy original
  expect receive_all(edit duplicate, reader) == [:event(1)]
  expect receive_all(edit original, reader) == [:event(1)]
}

test "a ring that was copied while in use doesn't accept the copy's new identifiers" {
  var original = Ring<Text>.new(1, :refuse)
  early = original.subscribe(:next)
  var duplicate = copy original
  stranger = duplicate.subscribe(:next)
  own = original.subscribe(:next)
  original.unsubscribe(early)
  expect_refusal(edit original, stranger, own)
}
