// Tests of the subscriber that a stopped task leaves behind.
import broadcast { Full, Progress, SharedRing, Subscriber, drain, receive }
import sim
import tasks

shared port Orders = SharedRing<Int>

test "a task that panics leaves its subscriber, which blocks a refusing ring until it's removed" {
  sim.allow_panics(1)
  with Orders = SharedRing<Int>.new(1, :refuse) {
    expect tasks.isolated(() => {
      _ = Orders.subscribe(:next)
      panic("the test stops this unit")
    }) fails tasks.StopReport { .. }

    Orders.publish(1)
    expect Orders.publish(2) fails Full {}

    abandoned = Orders.slowest() else panic("the subscriber was left behind")
    expect Orders.unsubscribe(abandoned)
      == Progress { start: 0, received: 0, missed: 0, waiting: 1 }
    Orders.publish(2)
    expect Orders.published() == 2
  }
}

unique type Subscription { subscriber: Subscriber<Int> } cleanup Orders.unsubscribe(subscriber)

test "a cleanup can remove the subscriber of a task that panics" {
  sim.allow_panics(1)
  with Orders = SharedRing<Int>.new(1, :refuse) {
    expect tasks.isolated(() => {
      _subscription = Subscription { subscriber: Orders.subscribe(:next) }
      panic("the test stops this unit")
    }) fails tasks.StopReport { .. }

    for order in [1, 2] { Orders.publish(order) }
    expect Orders.subscriber_count() == 0
  }
}

test "an event that a stopped handler had is read again, or missed if it's been overwritten" {
  later = each(0..4)
  sim.allow_panics(1)
  with Orders = SharedRing<Int>.new(2, :overwrite) {
    worker = Orders.subscribe(:next)
    Orders.publish(0)
    expect tasks.isolated(() => {
      drain(Orders, worker, _ => panic("the test stops this unit"))
    }) fails tasks.StopReport { .. }

    for order in 1..=later { Orders.publish(order) }
    missed = max(later - 1, 0)
    expect Orders.progress(worker)?.missed == missed
    if missed > 0 { expect receive(Orders, worker) == :missed(missed) }
    for order in missed..=later { expect receive(Orders, worker) == :event(order) }
    expect receive(Orders, worker) is none
  }
}
