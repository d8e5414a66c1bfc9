// Fails if the process's memory grows over millions of rounds. The events own memory, so this
// notices if the ring keeps one that it has displaced or refused. test/memory.sh runs it.
import broadcast { Ring, SharedRing, WhenFull, wait_to_drain, wait_to_publish, wait_to_receive }
import tasks
import unix { Process }

const rounds = 10_000_000

// A leak of one byte a round would go over this.
const max_peak_bytes = 8_000_000

// One subscriber keeps up, and the other never reads, and is replaced now and then.
fn run(when_full: WhenFull) {
  var ring = Ring<Text>.new(100, when_full)
  reader = ring.subscribe(:next)
  var laggard = ring.subscribe(:next)
  for round in 0..rounds {
    ring.publish("this is the event of round {round}") catch _ {}
    if round % 2 == 0 {
      _ = ring.receive(reader)
    } else {
      ring.drain(reader, _ => {})
    }

    ring.unsubscribe(ring.subscribe(:oldest))
    if round % 150 == 0 {
      ring.unsubscribe(laggard)
      laggard = ring.subscribe(:next)
    }
  }
}

shared port Events = SharedRing<Text>

// A leak of 16 bytes a wait would go over the limit.
const wait_rounds = 500_000

// Waits that give up, behind a publisher that stays in line, and then waits that succeed.
fn run_waits() {
  with Events = SharedRing<Text>.new(1, :refuse) {
    reader = Events.subscribe(:next)
    Events.publish("first")
    idler = Events.subscribe(:next)
    _ = tasks.all(
      () => {
        tasks.each_index(
          100,
          _ => for round in 0..wait_rounds / 100 {
            _ = wait_to_publish(Events, "this is the event of round {round}", 1us)
            _ = wait_to_receive(Events, idler, 1us)
          },
        )

        _ = Events.unsubscribe(idler)
        while wait_to_drain(Events, reader, _ => {}, timeout: 1h) is :ok(_) {}
      },
      () => {
        for round in 0..wait_rounds {
          _ = wait_to_publish(Events, "this is the event of round {round}", 1h)
        }

        Events.close()
      },
    )
  }
}

fn main() -> u8 {
  for when_full in WhenFull.all { run(when_full) }
  run_waits()
  :ok(_, _, peak_bytes) = Process.resource_usage() else panic("the system won't report memory")
  Console.print("the peak was {peak_bytes} bytes, and the limit is {max_peak_bytes}")
  if peak_bytes <= max_peak_bytes { 0 } else { 1 }
}
