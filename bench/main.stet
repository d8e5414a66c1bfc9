// Times the ring with few and with many subscribers. No call should slow down as they grow, apart
// from the effect of the processor's caches.
import broadcast { Ring, Subscriber }

const calls = 100_000_000

fn report(name: Str, start: MonotonicTime, checksum: Int) {
  nanoseconds = (Clock.monotonic() - start).float_seconds() * 1e9 / F64(calls)
  Console.print("{name.pad_end(44)} {nanoseconds.to_fixed(1)} ns a call (checksum {checksum})")
}

fn subscribe_all(edit ring: Ring<Int>, count: Size) -> List<Subscriber<Int>> {
  List.filled_by(count, _ => ring.subscribe(:next))
}

fn time_publish(subscriber_count: Size) {
  var ring = Ring<Int>.new(1000, :overwrite)
  _ = subscribe_all(edit ring, subscriber_count)
  start = Clock.monotonic()
  for event in 0..calls { ring.publish(event) }
  report("publish, {subscriber_count} subscribed", start, ring.published)
}

// The ring stays full, so every publish has to know whether the slowest reader is in its way.
fn time_receive(subscriber_count: Size) {
  var ring = Ring<Int>.new(1000, :refuse), checksum = 0
  readers = subscribe_all(edit ring, subscriber_count)
  while ring.can_publish() { ring.publish(ring.published) }
  start = Clock.monotonic()
  for round in 0..calls / (subscriber_count + 1) {
    for reader in readers {
      if ring.receive(reader) is some(:event(event)) { checksum += event }
    }

    ring.publish(round)
  }

  report("receive and publish, {subscriber_count} subscribed", start, checksum)
}

fn time_churn(subscriber_count: Size) {
  var ring = Ring<Int>.new(1000, :overwrite)
  var readers = subscribe_all(edit ring, subscriber_count)
  start = Clock.monotonic()
  for round in 0..calls / 3 {
    edit reader = readers[round % subscriber_count]
    ring.unsubscribe(reader)
    reader = ring.subscribe(:oldest)
    ring.publish(round)
  }

  report("leave, join and publish, {subscriber_count} subscribed", start, ring.published)
}

fn time_resume(subscriber_count: Size) {
  var ring = Ring<Int>.new(1000, :overwrite)
  var readers = subscribe_all(edit ring, subscriber_count)
  start = Clock.monotonic()
  for round in 0..calls / 3 {
    edit reader = readers[round % subscriber_count]
    departure = ring.leave(reader) else panic("every reader is subscribed")
    ring.publish(round)
    reader = ring.subscribe_at(departure.position)
  }

  report("leave, publish, resume, {subscriber_count} subscribed", start, ring.published)
}

fn main() {
  for subscriber_count in [1, 1000, 1_000_000] {
    time_publish(subscriber_count)
    time_receive(subscriber_count)
    time_churn(subscriber_count)
    time_resume(subscriber_count)
  }
}
