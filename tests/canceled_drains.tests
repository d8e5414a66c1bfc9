// Tests of canceling a drain.
import broadcast { Delivery, SharedRing, Subscriber, WhenFull, drain, receive, wait_to_drain }
import tasks
import ./helpers { cancel_after, new_ring, subscribe_and_publish }

shared port Orders = SharedRing<Int>

data CutShort {}

// Runs `work` until a cancel or a deadline.
fn interrupt_after<E>(pause: Duration, is_deadline: Bool, work: fn() fails E) fails E {
  if is_deadline { tasks.limit_waits(pause, work) } else { cancel_after(pause, work) }
}

test "a canceled drain leaves the orders that it hasn't begun" {
  is_deadline = each(false, true)
  with Orders = new_ring<Int>(4, :refuse) {
    worker = subscribe_and_publish(Orders, [1, 2, 3, 4])
    var lent = List<Int>()
    interrupt_after(15ms, is_deadline, () => {
      outcome = wait_to_drain(Orders, worker, delivery => {
        if delivery is :event(order) { lent.push(order) }
        _ = tasks.sleep(10ms)
      })

      expect outcome == :ok(2)
      expect wait_to_drain(Orders, worker, _ => panic("the task is canceled")) == :canceled
    })

    expect lent == [1, 2] and Orders.leave(worker)?.position == 2

    drain(Orders, Orders.subscribe_at(2), delivery => if delivery is :event(order) {
      lent.push(order)
    })

    expect lent == [1, 2, 3, 4]
  }
}

test "a handler that fails when it's cut short keeps its order" {
  is_deadline = each(false, true)
  with Orders = new_ring<Int>(4, :refuse) {
    worker = subscribe_and_publish(Orders, [1, 2, 3, 4])
    interrupt_after(15ms, is_deadline, () => {
      expect wait_to_drain(Orders, worker, _ => if tasks.sleep(10ms) is not :woke {
        fail CutShort {}
      }) fails CutShort {}
    })

    expect Orders.leave(worker)?.position == 1
  }
}

type Few = Int where 0 <= it <= 6
type SmallCapacity = Int where 1 <= it <= 4

// Each delivery takes 10 ms, so the cancel comes during delivery number `begun`, or before any.
test "a waiting drain gives just the deliveries that begin before a cancel, and a plain one all" (
  when_full: WhenFull,
  capacity: SmallCapacity,
  published: Few,
  max_events: Few,
  begun: Few,
  is_deadline: Bool,
  does_wait: Bool,
) {
  with Orders = new_ring<Int>(capacity, when_full) {
    count = if when_full == :refuse { min(published + 1, capacity) } else { published + 1 }
    worker = subscribe_and_publish(Orders, List.filled_by(count, index => index + 1))
    gap = max(count - capacity, 0)
    var due = List.filled_by(min(count - gap, max_events), index => "event({gap + index + 1})")
    if gap > 0 and max_events > 0 { due.insert(0, "missed({gap})") }
    if does_wait { due.truncate(begun) }
    event_count = due.count(line => line.starts_with("event"))

    var lent = List<Text>()
    interrupt_after(10ms * begun + 5ms, is_deadline, () => {
      _ = tasks.sleep(10ms)
      if does_wait {
        outcome = wait_to_drain(Orders, worker, delivery => handle(edit lent, delivery), max_events)
        expect outcome == if begun == 0 { :canceled } else { :ok(event_count) }
      } else {
        drain(Orders, worker, delivery => handle(edit lent, delivery), max_events)
      }
    })

    // The rest is still there for the next reader, which doesn't have to wait for it.
    expect lent == due
    position = if due.is_empty() { 0 } else { gap + event_count }
    expect Orders.position_of(worker) == position
    expect (receive(Orders, worker) is none) == (position == count)
  }
}

fn handle(edit lent: List<Text>, delivery: Delivery<read Int>) {
  lent.push("{delivery}")
  _ = tasks.sleep(10ms)
}

// This wouldn't compile if a read that doesn't wait asked about its task.
fn skip_orders(worker: Subscriber<Int>) uses Orders {
  _ = receive(Orders, worker)
  drain(Orders, worker, _ => {})
}

test "reads that don't wait need no port but the ring" {
  with Orders = new_ring<Int>(2, :refuse) {
    worker = subscribe_and_publish(Orders, [1, 2])
    skip_orders(worker)
    expect Orders.position_of(worker) == 2
  }
}
