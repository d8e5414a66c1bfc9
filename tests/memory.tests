// Memory depends only on the capacity and the number of subscribers. So once the subscribers have
// their room, a ring of Ints never asks for another byte. checks/memory.stet has events that own
// memory.
import broadcast { NotSubscribed, Ring, Subscriber, WhenFull }
import sim
import ./helpers { Declined }

const capacity = 4

// Makes every call, and has each end in every way that it can. One subscriber reads, and the other
// falls behind, so that it blocks a refusing ring or misses events, and is then replaced. Failures
// are caught, since `expect … fails` allocates for itself.
fn run_round(edit ring: Ring<Int>, reader: Subscriber<Int>, edit laggard: Subscriber<Int>) {
  for event in 0..2 * capacity {
    _ = ring.can_publish()
    ring.publish(event) catch _ {}
    _ = ring.peek(reader)
    _ = ring.receive(reader)
  }

  expect ring.slowest() == laggard and ring.subscriber_count() == 2
  ring.drain(laggard, _ => fail Declined {}) catch Declined(_) {}
  _ = ring.receive(laggard)
  ring.drain(laggard, _ => {})
  expect ring.receive(laggard) is none

  expect ring.unsubscribe(laggard) is not none and ring.unsubscribe(laggard) is none
  _ = ring.receive(laggard) catch NotSubscribed(_) {}
  for position in [0, ring.published, ring.published + 1] {
    visitor = ring.subscribe_at(position) catch _ { continue }
    expect ring.position_of(visitor) == position and ring.leave(visitor)?.position == position
  }

  laggard = ring.subscribe(if ring.published % 3 == 0 { :next } else { :oldest })
}

test "a busy ring allocates nothing" {
  var ring = Ring<Int>.new(capacity, each(WhenFull.all))
  reader = ring.subscribe(:next)
  var laggard = ring.subscribe(:next)
  run_round(edit ring, reader, edit laggard)

  expect sim.bytes_allocated(() => for _ in 0..2000 { run_round(edit ring, reader, edit laggard) })
    == 0
}

test "a new ring already has the room for all of its events" {
  var ring = Ring<Int>.new(1000, each(WhenFull.all))
  expect sim.bytes_allocated(() => for event in 0..3000 { ring.publish(event) }) == 0
}

// These count every block that a growing list has had, so they're well above what's held at the
// end.
test "a ring's memory is in proportion to its capacity and its subscribers" {
  count = each(100, 10_000)
  var ring = Ring<Int>.new(1, :refuse)
  expect sim.bytes_allocated(() => ring = Ring.new(count, :refuse)) <= 32 * count
  expect sim.bytes_allocated(() => for _ in 0..count { _ = ring.subscribe(:oldest) }) <= 200 * count
}
