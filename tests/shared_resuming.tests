// Tests of resuming on a shared ring.
import broadcast {
  Delivery, Departure, Full, NoLongerHeld, NotSubscribed, Progress, SharedRing, Subscriber,
  WhenFull, drain, receive, wait_to_drain, wait_to_publish, wait_to_receive,
}
import tasks
import ./helpers { Declined, after, new_ring, subscribe_and_publish }

unique type Order { number: Int }

shared port Lines = SharedRing<Text>
shared port Orders = SharedRing<Order>

test "a subscriber that joins at the oldest event holds up publishers until it reads" {
  with Lines = new_ring<Text>(2, :refuse) {
    for line in ["a", "b"] { Lines.publish(line) }
    reader = Lines.subscribe_at(0)
    expect Lines.publish("c") fails Full {}
    start = Clock.monotonic()
    (sent, first) = tasks.all(
      () => (wait_to_publish(Lines, "c"), Clock.monotonic() - start),
      () => after(10ms, () => receive(Lines, reader)),
    )

    expect first == :event("a") and sent == (:published, 10ms)
    expect receive(Lines, reader) == :event("b") and receive(Lines, reader) == :event("c")
  }
}

test "a subscriber that joins a closed ring gets the rest, and then the end" {
  with Lines = new_ring<Text>(4, each(WhenFull.all)) {
    for line in ["a", "b", "c"] { Lines.publish(line) }
    Lines.close()
    start = Clock.monotonic()
    reader = Lines.subscribe_at(1)
    expect List.filled_by(3, _ => wait_to_receive(Lines, reader))
      == [:ok(:event("b")), :ok(:event("c")), :end]
    expect wait_to_receive(Lines, Lines.subscribe_at(3)) == :end and Clock.monotonic() == start
  }
}

test "the order that a handler failed on is lent to the subscriber that resumes" {
  with Orders = new_ring<Order>(4, :refuse) {
    worker = Orders.subscribe(:next)
    for number in 1..=3 { Orders.publish(Order { number }) }
    expect drain(Orders, worker, delivery => if delivery is :event(order) and order.number == 2 {
      fail Declined {}
    }) fails Declined {}

    expect Orders.leave(worker)?.position == 1

    var lent = List<Int>()
    resumed = Orders.subscribe_at(1)
    drain(Orders, resumed, delivery => if delivery is :event(order) { lent.push(order.number) })
    expect lent == [2, 3]
    expect Orders.progress(resumed) == Progress { start: 1, received: 2, missed: 0, waiting: 0 }
  }
}

test "leaving wakes a waiting reader and a waiting publisher, and nothing is kept meanwhile" {
  with Lines = new_ring<Text>(1, :refuse) {
    slow = Lines.subscribe(:next)
    Lines.publish("a")
    idle = Lines.subscribe(:next)
    _ = tasks.all(
      () => { expect wait_to_receive(Lines, idle) fails NotSubscribed {} },
      () => { expect wait_to_publish(Lines, "b") == :published },
      () => after(10ms, () => { expect Lines.leave(idle)?.position == 1 }),
      () => after(20ms, () => { expect Lines.leave(slow)?.position == 0 }),
    )

    expect Lines.subscribe_at(0) fails NoLongerHeld {}
    expect receive(Lines, Lines.subscribe_at(1)) == :event("b")
  }
}

test "a join takes back the room that a waiting publisher was woken for, until it reads" {
  with Lines = new_ring<Text>(1, :refuse) {
    reader = Lines.subscribe(:next)
    Lines.publish("a")
    start = Clock.monotonic()
    (sent, got) = tasks.all(
      () => (wait_to_publish(Lines, "b"), Clock.monotonic() - start),
      () => after(10ms, () => {
        expect Lines.leave(reader)?.position == 0
        resumed = Lines.subscribe_at(0)
        after(10ms, () => List.filled_by(2, _ => wait_to_receive(Lines, resumed)))
      }),
    )

    expect sent == (:published, 20ms) and got == [:ok(:event("a")), :ok(:event("b"))]
  }
}

test "leaving during a handler gives the lent event's position, and the handler's call fails" {
  is_overwritten = each(false, true)
  with Lines = new_ring<Text>(1, :overwrite) {
    reader = subscribe_and_publish(Lines, ["a", "b"])
    _ = tasks.all(
      () => {
        expect drain(Lines, reader, _ => _ = tasks.sleep(10ms)) fails NotSubscribed {}
      },
      () => after(15ms, () => {
        // The handler has accepted the gap, and has b.
        if is_overwritten { Lines.publish("c") }
        progress = Progress { start: 0, received: 0, missed: 1, waiting: 1 + Int(is_overwritten) }
        expect Lines.position_of(reader) == 1
        expect Lines.leave(reader) == Departure { position: 1, progress }
      }),
    )

    expect receive(Lines, Lines.subscribe_at(1))
      == if is_overwritten { :missed(1) } else { :event("b") }
  }
}

test "the order whose handler makes the worker leave is lent again after resuming" {
  does_wait = each(false, true)
  with Orders = new_ring<Order>(4, :refuse) {
    worker = Orders.subscribe(:next)
    for number in 1..=3 { Orders.publish(Order { number }) }
    if does_wait {
      expect wait_to_drain(
        Orders,
        worker,
        delivery => leave_at_2(worker, delivery),
      ) fails NotSubscribed {}
    } else {
      expect drain(Orders, worker, delivery => leave_at_2(worker, delivery)) fails NotSubscribed {}
    }

    var lent = List<Int>()
    resumed = Orders.subscribe_at(1)
    drain(Orders, resumed, delivery => if delivery is :event(order) { lent.push(order.number) })
    expect lent == [2, 3]
  }
}

fn leave_at_2(worker: Subscriber<Order>, delivery: Delivery<read Order>) {
  if delivery is :event(order) and order.number == 2 { expect Orders.leave(worker)?.position == 1 }
}
