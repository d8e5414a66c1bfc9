// The model's rings are tiny, so these tests look for limits that only a large ring would reach.
import broadcast { Full, Progress, Ring }

// More than 16 bits can count.
const many = 70_000

test "many subscribers are all counted, and all have to read or leave" {
  var ring = Ring<Int>.new(1, :refuse)
  readers = List.filled_by(many, _ => ring.subscribe(:next))
  ring.publish(7)
  expect ring.subscriber_count() == many

  for reader in readers[..many - 1] {
    expect not ring.can_publish() and ring.receive(reader) == :event(7)
  }

  expect ring.slowest() == readers[many - 1]
  for gone, reader in readers {
    expect ring.subscriber_count() == many - gone and not ring.can_publish()
    ring.unsubscribe(reader)
  }

  expect ring.subscriber_count() == 0 and ring.can_publish()
}

test "a large ring holds its whole capacity, and replays it" {
  var ring = Ring<Int>.new(many, :refuse)
  for event in 0..many + 5 { ring.publish(event) }
  reader = ring.subscribe(:oldest)
  expect ring.size() == many and ring.publish(-1) fails Full {}

  for event in 5..many + 5 { expect ring.receive(reader) == :event(event) }
  expect ring.receive(reader) is none
}

test "a drain with no limit gives a large gap, and then everything that's waiting" {
  var ring = Ring<Int>.new(many, :overwrite), got = List<Int>(), gaps = List<Int>()
  reader = ring.subscribe(:next)
  for event in 0..2 * many { ring.publish(event) }
  ring.drain(reader, delivery => match delivery {
    :event(event) => got.push(event)
    :missed(gap) => gaps.push(gap)
  })

  expect gaps == [many] and got == List.filled_by(many, index => many + index)
  expect ring.progress(reader) == Progress { start: 0, received: many, missed: many, waiting: 0 }
}

test "an identifier that was given up stays dead, however often its place is reused" {
  var ring = Ring<Int>.new(1, :overwrite)
  gone = ring.subscribe(:next)
  ring.unsubscribe(gone)
  for _ in 0..many {
    newer = ring.subscribe(:next)
    expect newer != gone and ring.progress(gone) is none
    ring.unsubscribe(newer)
  }
}

test "a reader that leaves after each delivery gets a large gap, and then every event once" {
  var ring = Ring<Int>.new(many, :overwrite), position = 0
  for event in 0..2 * many { ring.publish(event) }
  for round in 0..=many {
    reader = ring.subscribe_at(position)
    expect ring.receive(reader) == if round == 0 { :missed(many) } else { :event(position) }
    position = ring.leave(reader)?.position else panic("the reader was subscribed")
  }

  expect position == 2 * many and ring.subscriber_count() == 0
}
