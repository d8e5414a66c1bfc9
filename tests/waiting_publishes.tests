// Tests of how a wait for room ends. turns.tests has those of who gets the room.
import broadcast {
  Full, Progress, SharedRing, Subscriber, receive, wait_to_publish, wait_to_receive,
}
import sim
import tasks
import ./helpers { after, cancel_after, new_ring, subscribe_and_publish, wait_for_events }

shared port Events = SharedRing<Text>

test "ending the slowest subscription lets a waiting publish through" {
  with Events = new_ring<Text>(1, :refuse) {
    a = Events.subscribe(:next)
    b = subscribe_and_publish(Events, ["a"])
    expect receive(Events, a) == :event("a")
    (sent, got, counts) = tasks.all(
      () => wait_to_publish(Events, "b"),
      () => wait_for_events(Events, a, 1),
      () => after(10ms, () => Events.unsubscribe(b)),
    )

    expect counts == Progress { start: 0, received: 0, missed: 0, waiting: 1 }
    expect sent == :published and got == ["b"]
  }
}

test "an overwriting ring always has room" {
  with Events = new_ring<Text>(1, :overwrite) {
    reader = subscribe_and_publish(Events, ["a"])
    expect wait_to_publish(Events, "b", each(0s, forever)) == :published
    expect receive(Events, reader) == :missed(1)
  }
}

test "a publish with a limit of zero or less tries once, and leaves nobody in line" {
  limit = each(0s, -1s)
  with Events = new_ring<Text>(1, :refuse) {
    reader = subscribe_and_publish(Events, ["a"])
    start = Clock.monotonic()
    expect wait_to_publish(Events, "b", limit) == :timed_out("b")
    expect wait_for_events(Events, reader, 1) == ["a"]
      and wait_to_publish(Events, "c", limit) == :published
    Events.close()
    expect wait_to_publish(Events, "d", limit) == :closed("d")
    expect Clock.monotonic() == start and Events.published() == 2
  }
}

test "a canceled task adds no event even if there's room, but is told of a closed ring" {
  with Events = new_ring<Text>(1, :refuse) {
    reader = subscribe_and_publish(Events, ["a"])
    cancel_after(5ms, () => {
      expect wait_to_publish(Events, "b") == :canceled("b")
      expect receive(Events, reader) == :event("a")
      expect wait_to_publish(Events, "c") == :canceled("c")
      Events.close()
      expect wait_to_publish(Events, "d") == :closed("d")
    })

    expect Events.published() == 1
  }
}

test "closing gives every waiting publisher its event back" {
  with Events = new_ring<Text>(1, :refuse) {
    _ = subscribe_and_publish(Events, ["a"])
    (ends, _) = tasks.all(
      () => tasks.map(["b", "c", "d"], event => wait_to_publish(Events, event)),
      () => after(10ms, () => Events.close()),
    )

    expect ends == [:closed("b"), :closed("c"), :closed("d")] and Events.published() == 1
  }
}

test "closing gives a publisher its event back, even if it had been given room" {
  with Events = new_ring<Text>(1, :refuse) {
    worker = subscribe_and_publish(Events, ["1"])
    (second, third, _) = tasks.all(
      () => wait_to_publish(Events, "2"),
      () => wait_to_publish(Events, "3"),
      () => after(10ms, () => {
        expect receive(Events, worker) == :event("1")
        Events.close()
      }),
    )

    expect second == :closed("2") and third == :closed("3")
    expect Events.published() == 1 and wait_to_receive(Events, worker) == :end
  }
}

// A publish that has found no room may let other tasks run before it returns.
test "a publish doesn't report a time-out if the ring was closed before it returned" {
  with Events = new_ring<Text>(1, :refuse) {
    _ = subscribe_and_publish(Events, ["a"])
    simulate(
      only: [],
      () => _ = tasks.all(
        () => for _ in 0..3 {
          sim.block_core(10ms)
          outcome = wait_to_publish(Events, "b", 0s)
          expect outcome == if Events.is_closed() { :closed("b") } else { :timed_out("b") }
        },
        () => after(1ms, () => Events.close()),
      ),
    )
  }
}

shared port Readings = SharedRing<Int?>

test "an event that's none is given back and delivered like any other" {
  with Readings = new_ring<Int?>(2, :refuse) {
    reader = Readings.subscribe(:next)
    Readings.publish(none)
    Readings.publish(7)
    for limit in [0s, 10ms] {
      expect wait_to_publish(Readings, none, limit) == :timed_out(none)
    }

    Readings.close()
    expect List.filled_by(3, _ => wait_to_receive(Readings, reader))
      == [:ok(:event(none)), :ok(:event(7)), :end]
  }
}
