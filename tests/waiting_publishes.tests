// Tests of waiting for room.
import broadcast {
  Full, Progress, SharedRing, Subscriber, receive, wait_to_publish, wait_to_receive,
}
import sim
import tasks
import ./helpers { after, cancel_after, new_ring, stop_after, subscribe_and_publish }

shared port Events = SharedRing<Text>

fn read(reader: Subscriber<Text>, count: Size) -> List<Text> {
  List.filled_by(count, _ => {
    :ok(:event(event)) = wait_to_receive(Events, reader) else panic("an event was due")
    event
  })
}

test "waiting publishers go in order, and one that gives up holds nobody up" {
  with Events = new_ring<Text>(1, :refuse) {
    reader = subscribe_and_publish(Events, ["a"])
    start = Clock.monotonic()
    (b, c, d, got) = tasks.all(
      () => after(10ms, () => wait_to_publish(Events, "b")),
      () => after(20ms, () => (wait_to_publish(Events, "c", 15ms), Clock.monotonic() - start)),
      () => after(30ms, () => wait_to_publish(Events, "d")),
      () => after(50ms, () => read(reader, 3)),
    )

    expect b == :published and c == (:timed_out("c"), 35ms) and d == :published
    expect got == ["a", "b", "d"] and Events.published() == 3
    expect Clock.monotonic() - start == 50ms
  }
}

test "ending the slowest subscription lets a waiting publish through" {
  with Events = new_ring<Text>(1, :refuse) {
    a = Events.subscribe(:next)
    b = subscribe_and_publish(Events, ["a"])
    expect receive(Events, a) == :event("a")
    (sent, got, counts) = tasks.all(
      () => wait_to_publish(Events, "b"),
      () => read(a, 1),
      () => after(10ms, () => Events.unsubscribe(b)),
    )

    expect counts == Progress { start: 0, received: 0, missed: 0, waiting: 1 }
    expect sent == :published and got == ["b"]
  }
}

test "an overwriting ring always has room" {
  with Events = new_ring<Text>(1, :overwrite) {
    reader = subscribe_and_publish(Events, ["a"])
    expect wait_to_publish(Events, "b", each(0s, forever)) == :published
    expect receive(Events, reader) == :missed(1)
  }
}

test "a publish with a limit of zero or less tries once, and leaves nobody in line" {
  limit = each(0s, -1s)
  with Events = new_ring<Text>(1, :refuse) {
    reader = subscribe_and_publish(Events, ["a"])
    start = Clock.monotonic()
    expect wait_to_publish(Events, "b", limit) == :timed_out("b")
    expect read(reader, 1) == ["a"] and wait_to_publish(Events, "c", limit) == :published
    Events.close()
    expect wait_to_publish(Events, "d", limit) == :closed("d")
    expect Clock.monotonic() == start and Events.published() == 2
  }
}

test "new room is open to a publish that doesn't wait, but not to a later one that does" {
  with Events = new_ring<Text>(1, :refuse) {
    reader = subscribe_and_publish(Events, ["a"])
    (first, _) = tasks.all(
      () => wait_to_publish(Events, "b"),
      () => after(10ms, () => {
        expect receive(Events, reader) == :event("a")
        expect wait_to_publish(Events, "late", 0s) == :timed_out("late")
        expect Events.can_publish()
        Events.publish("x")
        expect Events.publish("y") fails Full {}

        // The first publisher has been woken for nothing by now, and has to keep its place.
        expect after(10ms, () => receive(Events, reader)) == :event("x")
        expect wait_to_publish(Events, "late", 5ms) == :timed_out("late")
        expect read(reader, 1) == ["b"]
      }),
    )

    expect first == :published
  }
}

test "a publisher that's canceled just as its turn comes passes the turn on" {
  with Events = new_ring<Text>(1, :refuse) {
    reader = subscribe_and_publish(Events, ["a"])
    (b, c) = tasks.all(
      () => tasks.cancel_when(
        () => wait_to_publish(Events, "b"),
        () => after(10ms, () => _ = receive(Events, reader) catch _ { none }),
      ),
      () => after(1ms, () => wait_to_publish(Events, "c")),
    )

    expect b == :canceled("b") and c == :published and read(reader, 1) == ["c"]
  }
}

test "a canceled task adds no event even if there's room, but is told of a closed ring" {
  with Events = new_ring<Text>(1, :refuse) {
    reader = subscribe_and_publish(Events, ["a"])
    cancel_after(5ms, () => {
      expect wait_to_publish(Events, "b") == :canceled("b")
      expect receive(Events, reader) == :event("a")
      expect wait_to_publish(Events, "c") == :canceled("c")
      Events.close()
      expect wait_to_publish(Events, "d") == :closed("d")
    })

    expect Events.published() == 1
  }
}

test "closing gives every waiting publisher its event back" {
  with Events = new_ring<Text>(1, :refuse) {
    _ = subscribe_and_publish(Events, ["a"])
    (ends, _) = tasks.all(
      () => tasks.map(["b", "c", "d"], event => wait_to_publish(Events, event)),
      () => after(10ms, () => Events.close()),
    )

    expect ends == [:closed("b"), :closed("c"), :closed("d")] and Events.published() == 1
  }
}

test "closing gives a publisher its event back, even if it had been given room" {
  with Events = new_ring<Text>(1, :refuse) {
    worker = subscribe_and_publish(Events, ["1"])
    (second, third, _) = tasks.all(
      () => wait_to_publish(Events, "2"),
      () => wait_to_publish(Events, "3"),
      () => after(10ms, () => {
        expect receive(Events, worker) == :event("1")
        Events.close()
      }),
    )

    expect second == :closed("2") and third == :closed("3")
    expect Events.published() == 1 and wait_to_receive(Events, worker) == :end
  }
}

// A publish that has found no room may let other tasks run before it returns.
test "a publish doesn't report a time-out if the ring was closed before it returned" {
  with Events = new_ring<Text>(1, :refuse) {
    _ = subscribe_and_publish(Events, ["a"])
    simulate(
      only: [],
      () => _ = tasks.all(
        () => for _ in 0..3 {
          sim.block_core(10ms)
          outcome = wait_to_publish(Events, "b", 0s)
          expect outcome == if Events.is_closed() { :closed("b") } else { :timed_out("b") }
        },
        () => after(1ms, () => Events.close()),
      ),
    )
  }
}

test "a publisher whose unit of work is stopped holds nobody up, wherever it is in line" {
  stopped = each(0..3)
  sim.allow_panics(1)
  with Events = new_ring<Text>(1, :refuse) {
    reader = subscribe_and_publish(Events, ["a"])
    start = Clock.monotonic()
    (_, got) = tasks.all(
      () => tasks.each_index(3, n => after(1ms * n, () => if n == stopped {
        stop_after(10ms, () => _ = wait_to_publish(Events, "lost"))
      } else {
        expect wait_to_publish(Events, "{n}") == :published
      })),
      () => after(20ms, () => read(reader, 3)),
    )

    expect got == ["a"] + [0, 1, 2].filter(n => n != stopped).map(n => "{n}")
    expect wait_to_publish(Events, "z", 0s) == :published
    expect Clock.monotonic() - start == 20ms
  }
}

test "a publisher that's stopped just as its turn comes passes the turn on" {
  sim.allow_panics(1)
  with Events = new_ring<Text>(1, :refuse) {
    reader = subscribe_and_publish(Events, ["a"])
    (_, c) = tasks.all(
      () => tasks.isolated(
        () => _ = tasks.all(
          () => wait_to_publish(Events, "b"),
          () => after(10ms, () => {
            _ = receive(Events, reader)
            panic("the test stops this unit")
          }),
        )
      ) catch tasks.StopReport(_) {},
      () => after(1ms, () => wait_to_publish(Events, "c", 1s)),
    )

    expect c == :published and read(reader, 1) == ["c"]
  }
}

unique type Farewell {} cleanup wait_to_publish(Events, "bye")

test "a stopped unit's cleanup can wait for room" {
  sim.allow_panics(1)
  with Events = new_ring<Text>(1, :refuse) {
    reader = subscribe_and_publish(Events, ["a"])
    (_, _, got) = tasks.all(
      () => stop_after(10ms, () => {
        _farewell = Farewell {}
        _ = wait_to_publish(Events, "lost")
      }),
      () => after(15ms, () => wait_to_publish(Events, "b")),
      () => after(20ms, () => read(reader, 3)),
    )

    expect got == ["a", "bye", "b"]
  }
}

shared port Readings = SharedRing<Int?>

test "an event that's none is given back and delivered like any other" {
  with Readings = new_ring<Int?>(2, :refuse) {
    reader = Readings.subscribe(:next)
    Readings.publish(none)
    Readings.publish(7)
    for limit in [0s, 10ms] {
      expect wait_to_publish(Readings, none, limit) == :timed_out(none)
    }

    Readings.close()
    expect List.filled_by(3, _ => wait_to_receive(Readings, reader))
      == [:ok(:event(none)), :ok(:event(7)), :end]
  }
}
