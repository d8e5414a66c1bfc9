// Tests of whose turn it is to publish.
import broadcast { SharedRing, receive, wait_to_publish }
import cores
import tasks
import ./helpers { after, new_ring }

locked port Events = SharedRing<Text>

test "a publish with a limit of zero holds up nobody on another core" {
  with Events = SharedRing<Text>.new(1, :refuse) {
    reader = Events.subscribe(:next)
    Events.publish("a")
    simulate(only: [], () => cores.each(2, core => if core == 0 {
      expect wait_to_publish(Events, "b", 0s) is :published | :timed_out("b")
    } else {
      _ = Events.unsubscribe(reader)
      expect wait_to_publish(Events, "c", 0s) == :published
    }))
  }
}

test "a later publish doesn't take the room that a waiting one needs" {
  with Events = new_ring<Text>(1, :refuse) {
    reader = Events.subscribe(:next)
    Events.publish("a")
    (b, _) = tasks.all(
      () => wait_to_publish(Events, "b"),
      () => after(10ms, () => {
        expect receive(Events, reader) == :event("a")
        expect wait_to_publish(Events, "c", 0s) == :timed_out("c")
      }),
    )

    expect b == :published and receive(Events, reader) == :event("b") and Events.published() == 2
  }
}

type Few = Int where 1 <= it <= 3
type NoPatience = Int where -1 <= it <= 0

// The reader's position only grows, so if the ring was full during a call, it has at least a
// ringful beyond where the reader was before that call.
test "with nobody waiting, a publish times out only if the ring is full" (
  capacity: Few,
  core_count: Few,
  tries: Few,
  limit_ms: NoPatience,
) {
  with Events = SharedRing<Text>.new(capacity, :refuse) {
    reader = Events.subscribe(:next)
    for _ in 0..capacity { Events.publish("old") }
    simulate(
      only: [],
      () => cores.each(
        core_count + 1,
        core => for _ in 0..tries {
          if core == 0 { _ = receive(Events, reader) }
          position = Events.position_of(reader) else panic("nobody leaves")
          outcome = wait_to_publish(Events, "new", 1ms * limit_ms)
          expect outcome == :published or Events.published() >= position + capacity
        },
      ),
    )
  }
}
