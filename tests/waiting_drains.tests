// Tests of waiting with a handler.
import broadcast {
  Full, NotSubscribed, Progress, ReadOutcome, SharedRing, Subscriber, drain, receive, wait_to_drain,
  wait_to_publish, wait_to_receive,
}
import sim
import tasks
import ./helpers { Declined, after, cancel_after, new_ring, stop_after, subscribe_and_publish }

// A Frozen has a `value` too, and the ring mustn't mistake this one for it.
unique type Order { value: Int }

shared port Orders = SharedRing<Order>
shared port Events = SharedRing<Int>

// Returns what one waiting drain gave its handler, which takes `pause` over each delivery.
fn drain_log(reader: Subscriber<Int>, pause: Duration = 0s, max_events: Size = 1000) -> List<Text> {
  var log = List<Text>()
  outcome = wait_to_drain(Events, reader, delivery => {
    log.push("{delivery}")
    if pause > 0s { _ = tasks.sleep(pause) }
  }, max_events)

  if outcome is :ok(count) {
    expect count == log.count(line => line.starts_with("event"))
  } else {
    log.push("{outcome}")
  }

  log
}

test "an order that can't be copied is given back to its publisher, or lent to a handler" {
  with Orders = new_ring<Order>(1, :refuse) {
    reader = Orders.subscribe(:next)
    Orders.publish(Order { value: 1 })
    start = Clock.monotonic()
    :timed_out(order) = wait_to_publish(Orders, Order { value: 2 }, 0s) else panic("no time-out")
    expect order.value == 2 and Clock.monotonic() == start

    var held: Order? = order
    (outcome, _) = tasks.all(
      () => wait_to_publish(Orders, held.take() else never),
      () => after(10ms, () => Orders.close()),
    )

    expect outcome is :closed(returned) and returned.value == 2

    var lent = List<Int>()
    outcomes = List.filled_by(3, _ => wait_to_drain(Orders, reader, delivery => match delivery {
      :event(next) => lent.push(next.value)
      :missed(_) => panic("a refusing ring has no gaps")
    }))

    expect outcomes == [:ok(1), :end, :end] and lent == [1]
  }
}

test "a reader that's always behind gets an event from each waiting drain" {
  with Events = new_ring<Int>(8, :overwrite) {
    reader = subscribe_and_publish(Events, [0, 1, 2, 3, 4, 5, 6, 7, 8])
    var log = List<Text>()
    for event in 9..109 {
      log += drain_log(reader, max_events: 1)
      Events.publish(event)
    }

    expect log == ["missed(1)"] + List.filled_by(100, index => "event({index + 1})")
    expect Events.progress(reader) == Progress { start: 0, received: 100, missed: 1, waiting: 8 }
  }
}

test "a waiting drain ends at its limit, a cancel, an event, or when its identifier is given up" {
  with Events = new_ring<Int>(2, :refuse) {
    reader = Events.subscribe(:next)
    start = Clock.monotonic()
    expect wait_to_drain(Events, reader, _ => panic("no event"), timeout: 50ms) == :timed_out
    expect cancel_after(10ms, () => drain_log(reader)) == ["canceled"]
    expect tasks.all(() => drain_log(reader), () => after(10ms, () => Events.publish(7))).0
      == ["event(7)"]

    _ = tasks.all(
      () => { expect drain_log(reader) fails NotSubscribed {} },
      () => after(10ms, () => Events.unsubscribe(reader)),
    )

    expect Clock.monotonic() - start == 80ms
    expect drain(Events, reader, _ => {}) fails NotSubscribed {}
  }
}

test "the time limit doesn't cut a handler short" {
  with Events = new_ring<Int>(2, :refuse) {
    reader = Events.subscribe(:next)
    (outcome, _) = tasks.all(
      () => wait_to_drain(Events, reader, _ => { expect tasks.sleep(1s) == :woke }, timeout: 20ms),
      () => after(10ms, () => Events.publish(0)),
    )

    expect outcome == :ok(1)
  }
}

test "a limit of no events waits for a delivery, and leaves it" {
  with Events = new_ring<Int>(1, :overwrite) {
    reader = subscribe_and_publish(Events, [0, 1])
    Events.close()
    expect drain_log(reader, max_events: 0) == []
    expect drain_log(reader) == ["missed(1)", "event(1)"] and drain_log(reader) == ["end"]
  }
}

test "a delivery whose handler fails stays next in line" {
  with Events = new_ring<Int>(2, :overwrite) {
    reader = subscribe_and_publish(Events, [0, 1, 2])
    expect wait_to_drain(Events, reader, _ => fail Declined {}) fails Declined {}
    expect drain(Events, reader, delivery => {
      if delivery is :event(2) {
        fail Declined {}
      } else {
        expect delivery is :missed(1) | :event(1)
      }
    }) fails Declined {}

    expect drain_log(reader) == ["event(2)"]
  }
}

test "an event is protected until its handler returns, and then a publisher gets the room" {
  with Events = new_ring<Int>(2, :refuse) {
    reader = subscribe_and_publish(Events, [0, 1])
    start = Clock.monotonic()
    (log, published_at) = tasks.all(
      () => drain_log(reader, 10ms),
      () => after(5ms, () => {
        expect Events.publish(2) fails Full {}
        expect wait_to_publish(Events, 2) == :published
        Clock.monotonic() - start
      }),
    )

    expect log == ["event(0)", "event(1)"] and published_at == 10ms
  }
}

test "an event that's overwritten while it's lent is received, and never counted as missed" {
  with Events = new_ring<Int>(1, :overwrite) {
    reader = subscribe_and_publish(Events, [0, 1])
    (log, _) = tasks.all(
      () => drain_log(reader, 10ms),
      () => after(5ms, () => {
        for event in 2..5 { Events.publish(event) }
        expect Events.progress(reader) == Progress { start: 0, received: 0, missed: 3, waiting: 2 }
      }),
    )

    expect log == ["missed(1)", "event(1)"]
    expect Events.progress(reader) == Progress { start: 0, received: 1, missed: 3, waiting: 1 }
    expect drain_log(reader) == ["missed(2)", "event(4)"]
  }
}

test "a slow handler holds up its own identifier, and no other" {
  with Events = new_ring<Int>(2, :refuse) {
    other = Events.subscribe(:next)
    reader = subscribe_and_publish(Events, [0, 1])
    start = Clock.monotonic()
    _ = tasks.all(
      () => { expect drain_log(reader, 10ms, 1) == ["event(0)"] },
      () => after(5ms, () => {
        expect drain_log(other) == ["event(0)", "event(1)"] and Clock.monotonic() - start == 5ms
        expect receive(Events, reader) is none
        expect wait_to_receive(Events, reader) == :ok(:event(1))
        expect Clock.monotonic() - start == 10ms
      }),
    )
  }
}

test "the last event goes to another task if its handler fails or is stopped, before any end" {
  is_stopped = each(false, true)
  if is_stopped { sim.allow_panics(1) }
  with Events = new_ring<Int>(1, :refuse) {
    reader = subscribe_and_publish(Events, [0])
    Events.close()
    start = Clock.monotonic()
    (_, log) = tasks.all(
      () => if is_stopped {
        stop_after(10ms, () => _ = drain_log(reader, 1h) catch _ { [] })
      } else {
        expect wait_to_drain(
          Events,
          reader,
          _ => after(10ms, () => fail Declined {}),
        ) fails Declined {}
      },
      () => after(5ms, () => drain_log(reader) + drain_log(reader)),
    )

    expect log == ["event(0)", "end"] and Clock.monotonic() - start == 10ms
  }
}

test "giving up an identifier during its handler leaves the next subscriber alone" {
  with Events = new_ring<Int>(2, :refuse) {
    reader = subscribe_and_publish(Events, [0, 1])
    _ = tasks.all(
      () => { expect drain_log(reader, 10ms) fails NotSubscribed {} },
      () => after(5ms, () => {
        expect Events.unsubscribe(reader)
          == Progress { start: 0, received: 0, missed: 0, waiting: 2 }

        // This one reuses the first one's room, and is still borrowing when that handler returns.
        expect drain_log(Events.subscribe(:oldest), 10ms) == ["event(0)", "event(1)"]
      }),
    )
  }
}

test "a handler that waits to publish to its own full ring waits for itself until its limit" {
  with Events = new_ring<Int>(1, :refuse) {
    worker = subscribe_and_publish(Events, [1])
    outcome = wait_to_drain(Events, worker, _ => {
      expect wait_to_publish(Events, 2, 10ms) == :timed_out(2)
    })

    expect outcome == :ok(1)
    expect wait_to_publish(Events, 2, 0s) == :published
  }
}

test "what a handler publishes is left for later reads, even if it then closes the ring" {
  with Events = new_ring<Int>(4, :refuse) {
    worker = subscribe_and_publish(Events, [1, 2])
    outcome = wait_to_drain(Events, worker, delivery => if delivery is :event(order) {
      Events.publish(order + 10)
      if order == 2 { Events.close() }
    })

    expect outcome == :ok(2)
    expect List.filled_by(3, _ => wait_to_receive(Events, worker))
      == [:ok(:event(11)), :ok(:event(12)), :end]
  }
}
