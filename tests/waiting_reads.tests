// Tests of waiting for one delivery.
import broadcast { Closed, NotSubscribed, Progress, SharedRing, receive, wait_to_receive }
import sim
import tasks
import ./helpers { after, cancel_after, new_ring }

shared port Events = SharedRing<Text>

test "waiting reads give what a closed ring holds, and then the end" {
  with Events = new_ring<Text>(2, :overwrite) {
    a = Events.subscribe(:next)
    for event in ["a", "b", "c", "d", "e"] { Events.publish(event) }
    Events.close()
    Events.close()
    expect List.filled_by(5, _ => wait_to_receive(Events, a))
      == [:ok(:missed(3)), :ok(:event("d")), :ok(:event("e")), :end, :end]
    expect Events.progress(a) == Progress { start: 0, received: 2, missed: 3, waiting: 0 }

    replay = Events.subscribe(:oldest)
    expect List.filled_by(3, _ => wait_to_receive(Events, replay))
      == [:ok(:event("d")), :ok(:event("e")), :end]
    expect wait_to_receive(Events, Events.subscribe(:next)) == :end
    expect Events.publish("f") fails Closed {}
    expect Events.published() == 5
  }
}

test "a waiting read ends at its limit, at a cancel, or when its identifier is given up" {
  with Events = new_ring<Text>(1, :overwrite) {
    reader = Events.subscribe(:next)
    start = Clock.monotonic()
    expect wait_to_receive(Events, reader, 50ms) == :timed_out
    expect Clock.monotonic() - start == 50ms

    expect cancel_after(5ms, () => wait_to_receive(Events, reader)) == :canceled

    Events.publish("x")
    expect wait_to_receive(Events, reader) == :ok(:event("x"))

    _ = tasks.all(
      () => {
        expect wait_to_receive(Events, reader) fails NotSubscribed {}
      },
      () => after(5ms, () => _ = Events.unsubscribe(reader)),
    )

    expect Clock.monotonic() - start == 60ms
    expect wait_to_receive(Events, reader) fails NotSubscribed {}
  }
}

test "of two tasks that wait with one identifier, just one gets the event" {
  with Events = new_ring<Text>(1, :overwrite) {
    reader = Events.subscribe(:next)
    start = Clock.monotonic()
    (ends, _) = tasks.all(
      () => tasks.map_index(2, _ => (wait_to_receive(Events, reader), Clock.monotonic() - start)),
      () => {
        after(10ms, () => Events.publish("x"))
        after(10ms, () => Events.close())
      },
    )

    expect ends.sorted_by(end => end.1) == [(:ok(:event("x")), 10ms), (:end, 20ms)]
    expect Events.progress(reader)?.received == 1
  }
}

test "a read with a limit of zero or less tries once" {
  limit = each(0s, -1s)
  with Events = new_ring<Text>(1, :overwrite) {
    reader = Events.subscribe(:next)
    start = Clock.monotonic()
    expect wait_to_receive(Events, reader, limit) == :timed_out
    Events.publish("a")
    Events.close()
    expect wait_to_receive(Events, reader, limit) == :ok(:event("a"))
    expect wait_to_receive(Events, reader, limit) == :end
    expect Clock.monotonic() == start
  }
}

test "a read's limit isn't renewed when another task takes the event that woke it" {
  with Events = new_ring<Text>(1, :overwrite) {
    reader = Events.subscribe(:next)
    start = Clock.monotonic()
    _ = tasks.all(
      () => { expect wait_to_receive(Events, reader, 50ms) == :timed_out },
      () => after(30ms, () => {
        Events.publish("a")
        expect receive(Events, reader) == :event("a")
      }),
    )

    expect Clock.monotonic() - start == 50ms
  }
}

test "a task that's past its deadline takes no delivery, but is told of the end" {
  with Events = new_ring<Text>(1, :overwrite) {
    reader = Events.subscribe(:next)
    tasks.limit_waits(5ms, () => {
      expect wait_to_receive(Events, reader, 1h) == :canceled
      Events.publish("a")
      Events.close()
      expect wait_to_receive(Events, reader) == :canceled
      expect receive(Events, reader) == :event("a") and receive(Events, reader) is none
      expect wait_to_receive(Events, reader) == :end
    })
  }
}

test "another ring's identifier can't wait, or take an event" {
  var other = new_ring<Text>(1, :overwrite)
  stranger = other.subscribe(:next)
  with Events = new_ring<Text>(1, :overwrite) {
    own = Events.subscribe(:next)
    Events.publish("a")
    expect wait_to_receive(Events, stranger) fails NotSubscribed {}
    expect receive(Events, stranger) fails NotSubscribed {}
    expect Events.unsubscribe(stranger) is none and Events.progress(own)?.waiting == 1
  }
}

test "an event that came in time is read, even if the core was busy until after the limit" {
  with Events = new_ring<Text>(1, :overwrite) {
    reader = Events.subscribe(:next)
    (outcome, _) = tasks.all(
      () => wait_to_receive(Events, reader, 50ms),
      () => after(10ms, () => {
        Events.publish("a")
        sim.block_core(100ms)
      }),
    )

    expect outcome == :ok(:event("a"))
  }
}
