// Tests of whose turn it is to publish.
import broadcast { Full, SharedRing, receive, wait_to_publish }
import cores
import sim
import tasks
import ./helpers {
  after, cancel_after, new_ring, stop_after, subscribe_and_publish, wait_for_events,
}

shared port Events = SharedRing<Text>
locked port LockedEvents = SharedRing<Text>

test "waiting publishers go in order, and one that gives up holds nobody up" {
  with Events = new_ring<Text>(1, :refuse) {
    reader = subscribe_and_publish(Events, ["a"])
    start = Clock.monotonic()
    (b, c, d, got) = tasks.all(
      () => after(10ms, () => wait_to_publish(Events, "b")),
      () => after(20ms, () => (wait_to_publish(Events, "c", 15ms), Clock.monotonic() - start)),
      () => after(30ms, () => wait_to_publish(Events, "d")),
      () => after(50ms, () => wait_for_events(Events, reader, 3)),
    )

    expect b == :published and c == (:timed_out("c"), 35ms) and d == :published
    expect got == ["a", "b", "d"] and Events.published() == 3
    expect Clock.monotonic() - start == 50ms
  }
}

test "new room is open to a publish that doesn't wait, but not to a later one that does" {
  with Events = new_ring<Text>(1, :refuse) {
    reader = subscribe_and_publish(Events, ["a"])
    (first, _) = tasks.all(
      () => wait_to_publish(Events, "b"),
      () => after(10ms, () => {
        expect receive(Events, reader) == :event("a")
        expect wait_to_publish(Events, "late", 0s) == :timed_out("late")
        expect Events.can_publish()
        Events.publish("x")
        expect Events.publish("y") fails Full {}

        // The first publisher has been woken for nothing by now, and has to keep its place.
        expect after(10ms, () => receive(Events, reader)) == :event("x")
        expect wait_to_publish(Events, "late", 5ms) == :timed_out("late")
        expect wait_for_events(Events, reader, 1) == ["b"]
      }),
    )

    expect first == :published
  }
}

test "a publisher that's canceled just as its turn comes passes the turn on" {
  with Events = new_ring<Text>(1, :refuse) {
    reader = subscribe_and_publish(Events, ["a"])
    (b, c) = tasks.all(
      () => tasks.cancel_when(
        () => wait_to_publish(Events, "b"),
        () => after(10ms, () => _ = receive(Events, reader) catch _ { none }),
      ),
      () => after(1ms, () => wait_to_publish(Events, "c")),
    )

    expect b == :canceled("b") and c == :published and wait_for_events(Events, reader, 1) == ["c"]
  }
}

test "a publisher whose unit of work is stopped holds nobody up, wherever it is in line" {
  stopped = each(0..3)
  sim.allow_panics(1)
  with Events = new_ring<Text>(1, :refuse) {
    reader = subscribe_and_publish(Events, ["a"])
    start = Clock.monotonic()
    (_, got) = tasks.all(
      () => tasks.each_index(3, n => after(1ms * n, () => if n == stopped {
        stop_after(10ms, () => _ = wait_to_publish(Events, "lost"))
      } else {
        expect wait_to_publish(Events, "{n}") == :published
      })),
      () => after(20ms, () => wait_for_events(Events, reader, 3)),
    )

    expect got == ["a"] + [0, 1, 2].filter(n => n != stopped).map(n => "{n}")
    expect wait_to_publish(Events, "z", 0s) == :published
    expect Clock.monotonic() - start == 20ms
  }
}

test "a publisher that's stopped just as its turn comes passes the turn on" {
  sim.allow_panics(1)
  with Events = new_ring<Text>(1, :refuse) {
    reader = subscribe_and_publish(Events, ["a"])
    (_, c) = tasks.all(
      () => tasks.isolated(
        () => _ = tasks.all(
          () => wait_to_publish(Events, "b"),
          () => after(10ms, () => {
            _ = receive(Events, reader)
            panic("the test stops this unit")
          }),
        )
      ) catch tasks.StopReport(_) {},
      () => after(1ms, () => wait_to_publish(Events, "c", 1s)),
    )

    expect c == :published and wait_for_events(Events, reader, 1) == ["c"]
  }
}

unique type Farewell {} cleanup wait_to_publish(Events, "bye")

test "a stopped unit's cleanup can wait for room" {
  sim.allow_panics(1)
  with Events = new_ring<Text>(1, :refuse) {
    reader = subscribe_and_publish(Events, ["a"])
    (_, _, got) = tasks.all(
      () => stop_after(10ms, () => {
        _farewell = Farewell {}
        _ = wait_to_publish(Events, "lost")
      }),
      () => after(15ms, () => wait_to_publish(Events, "b")),
      () => after(20ms, () => wait_for_events(Events, reader, 3)),
    )

    expect got == ["a", "bye", "b"]
  }
}

test "a publish with a limit of zero holds up nobody on another core" {
  with LockedEvents = SharedRing<Text>.new(1, :refuse) {
    reader = LockedEvents.subscribe(:next)
    LockedEvents.publish("a")
    simulate(only: [], () => cores.each(2, core => if core == 0 {
      expect wait_to_publish(LockedEvents, "b", 0s) is :published | :timed_out("b")
    } else {
      _ = LockedEvents.unsubscribe(reader)
      expect wait_to_publish(LockedEvents, "c", 0s) == :published
    }))
  }
}

test "a later publish doesn't take the room that a waiting one needs" {
  with LockedEvents = new_ring<Text>(1, :refuse) {
    reader = LockedEvents.subscribe(:next)
    LockedEvents.publish("a")
    (b, _) = tasks.all(
      () => wait_to_publish(LockedEvents, "b"),
      () => after(10ms, () => {
        expect receive(LockedEvents, reader) == :event("a")
        expect wait_to_publish(LockedEvents, "c", 0s) == :timed_out("c")
      }),
    )

    expect b == :published
      and receive(LockedEvents, reader) == :event("b")
      and LockedEvents.published() == 2
  }
}

type Few = Int where 1 <= it <= 3
type NoPatience = Int where -1 <= it <= 0

// The reader's position only grows, so if the ring was full during a call, it has at least a
// ringful beyond where the reader was before that call.
test "with nobody waiting, a publish times out only if the ring is full" (
  capacity: Few,
  core_count: Few,
  tries: Few,
  limit_ms: NoPatience,
) {
  with LockedEvents = SharedRing<Text>.new(capacity, :refuse) {
    reader = LockedEvents.subscribe(:next)
    for _ in 0..capacity { LockedEvents.publish("old") }
    simulate(
      only: [],
      () => cores.each(
        core_count + 1,
        core => for _ in 0..tries {
          if core == 0 { _ = receive(LockedEvents, reader) }
          position = LockedEvents.position_of(reader) else panic("nobody leaves")
          outcome = wait_to_publish(LockedEvents, "new", 1ms * limit_ms)
          expect outcome == :published or LockedEvents.published() >= position + capacity
        },
      ),
    )
  }
}
