// Tests of the subscriber that a stopped task leaves behind.
import broadcast { Full, Progress, SharedRing }
import sim
import tasks

shared port Orders = SharedRing<Int>

test "a task that panics leaves its subscriber, which blocks a refusing ring until it's removed" {
  sim.allow_panics(1)
  with Orders = SharedRing<Int>.new(1, :refuse) {
    expect tasks.isolated(() => {
      _ = Orders.subscribe(:next)
      panic("the test stops this unit")
    }) fails tasks.StopReport { .. }

    Orders.publish(1)
    expect Orders.publish(2) fails Full {}

    abandoned = Orders.slowest() else panic("the subscriber was left behind")
    expect Orders.unsubscribe(abandoned)
      == Progress { start: 0, received: 0, missed: 0, waiting: 1 }
    Orders.publish(2)
    expect Orders.published() == 2
  }
}
