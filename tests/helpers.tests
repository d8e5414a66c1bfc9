// Helpers that several test files use.
import broadcast { Delivery, Ring, SharedRing, Subscriber, WhenFull, wait_to_receive }
import sim
import tasks

// What a test's handler fails with.
pub data Declined {}

pub fn publish_all<T: Owned + Copy>(edit ring: Ring<T>, events: [T]) {
  for event in events { ring.publish(event) }
}

pub fn receive_all<T: Owned + Copy>(
  edit ring: Ring<T>,
  reader: Subscriber<T>,
) -> List<Delivery<T>> {
  var deliveries = List<Delivery<T>>()
  while ring.receive(reader) is some(delivery) { deliveries.push(delivery) }
  deliveries
}

// Adds a subscriber, and then events that it hasn't read.
pub fn subscribe_and_publish<T: Owned + Copy>(
  ring: port SharedRing<T>,
  events: [T],
) -> Subscriber<T> {
  reader = ring.subscribe(:next)
  for event in events { ring.publish(event) }
  reader
}

pub fn wait_for_events<T: Owned + Copy>(
  ring: port SharedRing<T>,
  reader: Subscriber<T>,
  count: Size,
) -> List<T> {
  List.filled_by(count, _ => {
    :ok(:event(event)) = wait_to_receive(ring, reader) else panic("an event was due")
    event
  })
}

// This also stops the simulator from delaying tasks, so that a test can say exactly when each wait
// ends.
pub fn new_ring<T: Owned>(capacity: Size, when_full: WhenFull) -> SharedRing<T> {
  sim.set_max_delay(0ms)
  SharedRing.new(capacity, when_full)
}

pub fn after<R: Owned, E>(pause: Duration, act: fn() -> R fails E) -> R fails E {
  _ = tasks.sleep(pause)
  act()
}

// Runs `work` in a task that another cancels after a pause.
pub fn cancel_after<R: Owned, E>(pause: Duration, work: fn() -> R fails E) -> R fails E {
  tasks.cancel_when(work, () => after(pause, () => {}))
}

// Runs `work` in a unit of work that a panic stops after a pause.
pub fn stop_after(pause: Duration, work: concurrent fn()) {
  expect tasks.isolated(() => tasks.each_index(2, side => if side == 0 {
    work()
  } else {
    after(pause, () => panic("the test stops this unit"))
  })) fails tasks.StopReport { .. }
}
