// Tests of canceling a drain. The numbered case is from the ticket on five faults.
import broadcast { SharedRing, Subscriber, drain, wait_to_drain }
import tasks
import ./helpers { cancel_after, new_ring }

shared port Orders = SharedRing<Int>

data CutShort {}

fn subscribe_and_publish(count: Size) -> Subscriber<Int> {
  worker = Orders.subscribe(:next)
  for order in 1..=count { Orders.publish(order) }
  worker
}

// Runs `work` until a cancel or a deadline.
fn interrupt_after<E>(pause: Duration, is_deadline: Bool, work: fn() fails E) fails E {
  if is_deadline { tasks.limit_waits(pause, work) } else { cancel_after(pause, work) }
}

test "case 3: a canceled drain leaves the orders that it hasn't begun" {
  is_deadline = each(false, true)
  with Orders = new_ring<Int>(4, :refuse) {
    worker = subscribe_and_publish(4)
    var lent = List<Int>()
    interrupt_after(15ms, is_deadline, () => {
      outcome = wait_to_drain(Orders, worker, delivery => {
        if delivery is :event(order) { lent.push(order) }
        _ = tasks.sleep(10ms)
      })

      expect outcome == :ok(2)
      expect wait_to_drain(Orders, worker, _ => panic("the task is canceled")) == :canceled
    })

    expect lent == [1, 2] and Orders.leave(worker)?.position == 2

    drain(Orders, Orders.subscribe_at(2), delivery => if delivery is :event(order) {
      lent.push(order)
    })

    expect lent == [1, 2, 3, 4]
  }
}

test "case 3: a handler that fails when it's cut short keeps its order" {
  is_deadline = each(false, true)
  with Orders = new_ring<Int>(4, :refuse) {
    worker = subscribe_and_publish(4)
    interrupt_after(15ms, is_deadline, () => {
      expect wait_to_drain(Orders, worker, _ => if tasks.sleep(10ms) is not :woke {
        fail CutShort {}
      }) fails CutShort {}
    })

    expect Orders.leave(worker)?.position == 1
  }
}
