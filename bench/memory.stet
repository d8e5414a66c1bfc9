// Fails if the process's memory grows over millions of rounds. The events own memory, so this
// notices if the ring keeps one that it has displaced or refused. test/memory.sh runs it.
import broadcast { Ring, WhenFull }
import unix { Process }

const rounds = 10_000_000

// A leak of one byte a round would go over this.
const max_peak_bytes = 8_000_000

// One subscriber keeps up, and the other never reads, and is replaced now and then.
fn run(when_full: WhenFull) {
  var ring = Ring<Text>.new(100, when_full)
  reader = ring.subscribe(:next)
  var laggard = ring.subscribe(:next)
  for round in 0..rounds {
    ring.publish("this is the event of round {round}") catch _ {}
    if round % 2 == 0 {
      _ = ring.receive(reader)
    } else {
      ring.drain(reader, _ => {})
    }

    ring.unsubscribe(ring.subscribe(:oldest))
    if round % 150 == 0 {
      ring.unsubscribe(laggard)
      laggard = ring.subscribe(:next)
    }
  }
}

fn main() -> u8 {
  for when_full in WhenFull.all { run(when_full) }
  :ok(_, _, peak_bytes) = Process.resource_usage() else panic("the system won't report memory")
  Console.print("the peak was {peak_bytes} bytes, and the limit is {max_peak_bytes}")
  if peak_bytes <= max_peak_bytes { 0 } else { 1 }
}
